// What a field's bytes stand for. Only claims use this, and it shares no code with the padding.
import ./padding { Encoding, Style }

spec fn space_in(encoding: Encoding) -> u8 {
  if encoding is :ascii { 0x20 } else { 0x40 }
}

// A space, the digit 0, a low value or a high value.
pub spec fn is_blank(encoding: Encoding, byte: u8) -> Bool {
  byte is 0x00 | 0xFF or if encoding is :ascii { byte is 0x20 | 0x30 } else { byte is 0x40 | 0xF0 }
}

// Whether the wider bytes hold what the narrow ones did.
pub spec fn is_same_value(style: Style, encoding: Encoding, was: [u8], now: [u8]) -> Bool {
  if not (0 < was.size <= now.size) { return false }

  space = space_in(encoding)
  if style is not :binary(_)
      and (was[0] is 0x00 | 0xFF or was[0] == space)
      and is_all(was, was[0]) {
    return is_all(now, was[0])
  }

  gain = now.size - was.size
  match style {
    :text(false) => now[..was.size] == was and is_all(now[was.size..], space)
    :text(true) => now[gain..] == was and is_all(now[..gain], space)
    else => is_negative(style, encoding, now) == is_negative(style, encoding, was)
      and every power in 0..2 * now.size {
        digit_at(style, encoding, was, power) is some(digit)
          and digit_at(style, encoding, now, power) == digit
      }
  }
}

spec fn is_all(bytes: [u8], byte: u8) -> Bool {
  every each in bytes { each == byte }
}

spec fn is_negative(style: Style, encoding: Encoding, bytes: [u8]) -> Bool {
  (some(first), some(last)) = (bytes.first(), bytes.last()) else return false
  match style {
    :text(_) | :unsigned => false
    :embedded(is_leading) => {
      sign = if is_leading { first } else { last }
      if encoding is :ascii { sign is '}' | 'J'..='R' } else { sign / 16 == 0xD }
    }
    :separate(is_leading) => (if is_leading { first } else { last })
      == if encoding is :ascii { 0x2D } else { 0x60 }
    :packed(_, _) => last % 16 == 0xD
    :binary(is_signed) => is_signed and first >= 0x80
  }
}

// A number's digit for this power of its base, or none if what's there isn't a digit. A binary
// number's base is 256, and a negative one is in two's complement, so it leads with 255s, not
// zeros.
spec fn digit_at(style: Style, encoding: Encoding, bytes: [u8], power: Int) -> Int? {
  at = bytes.size - 1 - power
  match style {
    :text(_) => none
    :unsigned => if bytes.get(at) is some(byte) { plain_digit(encoding, byte) } else { 0 }
    :embedded(is_leading) => {
      byte = bytes.get(at) else return 0
      has_sign = if is_leading { at == 0 } else { power == 0 }
      if has_sign { signed_digit(encoding, byte) } else { plain_digit(encoding, byte) }
    }
    :separate(is_leading) => {
      if at < 1 { return 0 }
      byte = bytes.get(if is_leading { at } else { at - 1 }) else return 0
      plain_digit(encoding, byte)
    }
    :packed(_, _) => {
      byte = bytes.get(bytes.size - 1 - (power + 1) / 2) else return 0
      half: Int = if power % 2 == 0 { byte / 16 } else { byte % 16 }
      if half <= 9 { half } else { none }
    }
    :binary(_) => if bytes.get(at) is some(byte) {
      Int(byte)
    } else if is_negative(style, encoding, bytes) {
      255
    } else {
      0
    }
  }
}

spec fn plain_digit(encoding: Encoding, byte: u8) -> Int? {
  digit = Int(byte) - if encoding is :ascii { 0x30 } else { 0xF0 }
  if 0 <= digit <= 9 { digit } else { none }
}

spec fn signed_digit(encoding: Encoding, byte: u8) -> Int? {
  if encoding is :ebcdic {
    return if byte / 16 is 0xC | 0xD | 0xF and byte % 16 <= 9 { Int(byte % 16) } else { none }
  }

  match byte {
    '{' | '}' => 0
    'A'..='I' => Int(byte) - 0x40
    'J'..='R' => Int(byte) - 0x49
    else => plain_digit(encoding, byte)
  }
}
