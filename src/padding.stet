// Puts one field's value into more bytes.
import ./layout { Item }
import ./meaning { is_same_value }

pub table Encoding | space: u8 | zero: u8 | plus: u8 | minus: u8 {
  ascii            | ' '       | '0'      | '+'      | '-'
  ebcdic           | 0x40      | 0xF0     | 0x4E     | 0x60
}

// How a value is stored. `embedded` is a displayed number whose sign shares a byte with a digit. A
// packed number has an unused half-byte in front if its count of digits is even.
pub type Style =
  | text(is_justified: Bool)
  | unsigned
  | embedded(is_leading: Bool)
  | separate(is_leading: Bool)
  | packed(is_signed: Bool, has_unused_half: Bool)
  | binary(is_signed: Bool)

pub fn style_of(item: Item) -> Style {
  stored = item.field else panic("a group isn't widened")
  number = stored.number
  match stored.form {
    :text => :text(item.is_justified)
    :zoned if number.has_sign_byte => :separate(item.has_leading_sign)
    :zoned if number.is_signed => :embedded(item.has_leading_sign)
    :zoned => :unsigned
    :packed => :packed(number.is_signed, (stored.positions + number.decimals) % 2 == 0)
    :binary => :binary(number.is_signed)
    :other => panic("only plain text and plain numbers are widened")
  }
}

// Whether both add the same bytes in the same place. A sign at the end makes no difference to that.
pub fn Style.is_padded_like(self, other: Style) -> Bool {
  match self {
    :unsigned | :embedded(false) | :separate(false) =>
      other is :unsigned | :embedded(false) | :separate(false)
    :packed(_, _) => other is :packed(_, _)
    else => other == self
  }
}

// Adds the value to the output in `gain` more bytes. Returns false, and adds nothing, if it's a
// number that isn't valid.
pub fn pad(
  style: Style,
  encoding: Encoding,
  value: [u8],
  gain: Size,
  edit output: List<u8>,
) -> Bool {
  require value.size > 0
  spec start = (old output).size
  claim output.size == start + if result { value.size + gain } else { 0 }
  claim output[..start] == old output
  claim if result { is_same_value(style, encoding, value, output[start..]) }
  claim if style is :text(_) | :binary(_) { result }

  // Another view that's padded alike keeps its value too, if these bytes were one of its values.
  claim every other: Style {
    if result and style.is_padded_like(other) and is_same_value(other, encoding, value, value) {
      is_same_value(other, encoding, value, output[start..])
    }
  }

  // A half-byte that a packed number didn't use never becomes a digit of its value.
  claim if result and style is :packed(_, true) and not value.all(byte => byte == value[0]) {
    value[0] < 0x10
  }

  first = value[0]
  if style is not :binary(_) and encoding.is_fill(first) and value.all(byte => byte == first) {
    output.grow_by(value.size + gain, first)
    return true
  }

  if not is_valid(style, encoding, value) { return false }

  match style {
    :text(false) => {
      output.extend(value)
      output.grow_by(gain, encoding.space)
    }
    :separate(true) => {
      output.push(first)
      output.grow_by(gain, encoding.zero)
      output.extend(value[1..])
    }
    :embedded(true) => {
      (signed_zero, digit) = encoding.split_sign(first) else panic("the number is valid")
      at = output.size
      output.grow_by(gain, encoding.zero)
      output.extend(value)
      if gain > 0 {
        output[at] = signed_zero
        output[at + gain] = encoding.zero + digit
      }
    }
    :text(true) => pad_left(encoding.space, value, gain, edit output)
    :unsigned | :embedded(false) | :separate(false) =>
      pad_left(encoding.zero, value, gain, edit output)
    :binary(true) if first >= 0x80 => pad_left(0xFF, value, gain, edit output)
    :packed(_, _) | :binary(_) => pad_left(0, value, gain, edit output)
  }

  true
}

fn pad_left(byte: u8, value: [u8], gain: Size, edit output: List<u8>) {
  output.grow_by(gain, byte)
  output.extend(value)
}

fn is_valid(style: Style, encoding: Encoding, value: [u8]) -> Bool {
  require value.size > 0

  last = value.size - 1
  match style {
    :text(_) | :binary(_) => true
    :unsigned => encoding.are_digits(value)
    :embedded(true) => encoding.split_sign(value[0]) is not none and encoding.are_digits(value[1..])
    :embedded(false) =>
      encoding.split_sign(value[last]) is not none and encoding.are_digits(value[..last])
    :separate(true) => encoding.is_sign(value[0]) and encoding.are_digits(value[1..])
    :separate(false) => encoding.is_sign(value[last]) and encoding.are_digits(value[..last])
    :packed(is_signed, has_unused_half) => {
      sign = value[last] % 16
      (sign is 0xC | 0xF or (is_signed and sign == 0xD))
        and value[last] / 16 <= 9
        and value[..last].all(byte => byte / 16 <= 9 and byte % 16 <= 9)
        and not (has_unused_half and value[0] / 16 != 0)
    }
  }
}

// Whether a header or a trailer may have this byte all through a field.
fn Encoding.is_fill(self, byte: u8) -> Bool { byte == @space or byte is 0x00 | 0xFF }

pub fn Encoding.is_blank(self, byte: u8) -> Bool { @is_fill(byte) or byte == @zero }

fn Encoding.is_sign(self, byte: u8) -> Bool { byte == @plus or byte == @minus }

fn Encoding.are_digits(self, bytes: [u8]) -> Bool { bytes.all(byte => @zero <= byte <= @zero + 9) }

// Returns the zero that has this byte's sign, and its digit, or none if it isn't a digit.
fn Encoding.split_sign(self, byte: u8) -> (u8, u8)? {
  match (self, byte) {
    (:ascii, '0'..='9') => ('0', byte - '0')
    (:ascii, '{' | '}') => (byte, 0)
    (:ascii, 'A'..='I') => ('{', byte - 'A' + 1)
    (:ascii, 'J'..='R') => ('}', byte - 'J' + 1)
    (:ebcdic, 0xC0..=0xC9 | 0xD0..=0xD9 | 0xF0..=0xF9) => (byte - byte % 16, byte % 16)
    else => none
  }
}
