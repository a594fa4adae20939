// An elementary item's storage: what its picture and usage mean in bytes, and how to resize it.

// No item can be longer than this in IBM's COBOL.
pub const max_bytes = 999_999_999
const max_picture_size = 50  // This is IBM's limit too. It leaves any picture room on a line.

pub type Count = Int where 0 <= it <= max_bytes

pub type Usage = display | national | packed | binary | without_picture(bytes: u8)

// `other` covers edited, mixed, scaled, double-byte and floating-point fields, where there's no one
// place for new positions to go.
pub table Form | max_positions: Count {
  text         | max_bytes
  zoned        | 31
  packed       | 31
  binary       | 18
  other        | 0
}

// `positions` is what widening changes: the characters, or the digits before the decimal point.
pub type Field {
  pub readonly form: Form,
  pub readonly picture: Text,
  pub readonly positions: Count,
  pub readonly bytes: Count,
  pub readonly number: Number = Number {},
}
  // A field that can be resized has the fewest bytes that hold its positions and its sign.
  claim @form is :other
    or is_just_enough(@form, @bytes, @positions + @number.decimals, @number.has_sign_byte)

spec fn is_just_enough(form: Form, bytes: Int, positions: Int, has_sign_byte: Bool) -> Bool {
  room = if has_sign_byte and form is :text | :zoned { bytes - 1 } else { bytes }
  can_hold(form, room, positions)
    and every fewer in 0..room { not can_hold(form, fewer, positions) }
}

pub data Number { decimals: Count = 0, is_signed: Bool = false, has_sign_byte: Bool = false }

// One symbol of a picture, which is repeated if it's written like X(8). `end` is an offset.
data Run { symbol: u8, count: Count, end: Int }

fn runs(picture: Str) -> List<Run>? {
  var found = List<Run>(), at = 0
  while at < picture.size {
    symbol = picture[at].upper_ascii()
    if not "AX9SVPNGZB0/,.+-*$CRDE".bytes.has(symbol) { return none }

    at += 1
    var count: Count = 1
    if picture.get(at) == '(' {
      (digits, some(_)) = picture.bytes[at + 1..].cut(')') else return none
      count = try Count.of(try digits.parse_digits(10))
      if count == 0 { return none }
      at += digits.size + 2
    }

    found.push(Run { symbol, count, end: at })
  }

  found
}

fn total(all: [Run], symbols: Str) -> Int {
  all.sum(run => if symbols.bytes.has(run.symbol) { run.count } else { 0 })
}

// Returns none if the picture is malformed, or doesn't suit the usage.
pub fn of(picture: Str, usage: Usage, separates_sign: Bool) -> Field? {
  if usage is :without_picture(bytes) {
    return if picture.is_empty() {
      Field { form: :other, picture, positions: 0, bytes }
    } else {
      none
    }
  }

  if picture.size > max_picture_size { return none }

  all = try runs(picture)
  stored = try Count.of(all.sum(run => run.count) - total(all, "SVP"))
  if stored == 0 or total(all, "S") > 1 or total(all, "V") > 1 { return none }

  var symbols = all.map(run => run.symbol)
  symbols.dedup()
  is_number = symbols.all(symbol => symbol is 'S' | '9' | 'V' | 'P')
  is_signed = symbols[0] == 'S'
  number = Number {
    is_signed,
    has_sign_byte: is_signed and separates_sign and usage is :display | :national,
  }

  form: Form = match usage {
    :packed | :binary if not is_number => return none
    :packed => :packed
    :binary => :binary
    else => if is_number { :zoned } else { :text }
  }

  if stored > form.max_positions { return none }

  is_double = usage is :national or total(all, "NG") > 0
  bytes = try Count.of(size_of(form, stored, number.has_sign_byte) * if is_double { 2 } else { 1 })
  shape = symbols.utf8_lossy()
  if is_double
      or (shape is not "X" | "A" and shape.trim_prefix("S") is not "9" | "9V" | "9V9" | "V9") {
    return Field { form: :other, picture, positions: 0, bytes }
  }

  decimals = total(all[all.find_where(run => run.symbol == 'V') else all.size..], "9")
  Field {
    form,
    picture,
    positions: stored - decimals,
    bytes,
    number: Number { ..number, decimals },
  }
}

table binary_size(digits: Int) -> Int {
  0..=4 => 2
  5..=9 => 4
  else  => 8
}

fn size_of(form: Form, positions: Count, has_sign_byte: Bool) -> Int {
  match form {
    :packed => positions / 2 + 1
    :binary => binary_size(positions)
    :text | :zoned | :other => if has_sign_byte { positions + 1 } else { positions }
  }
}

// Whether each byte is one position, with no sign or decimal point to give some a special meaning.
pub fn Field.is_plain(self) -> Bool { @form is :text | :zoned and @number == Number {} }

// Whether it can hold all that the other field could, in at least as many bytes.
pub spec fn Field.covers(self, other: Field) -> Bool {
  @form == other.form
    and @number == other.number
    and @positions >= other.positions
    and @bytes >= other.bytes
}

// A packed number has two digits in a byte, less one for its sign.
spec fn can_hold(form: Form, bytes: Int, positions: Int) -> Bool {
  match form {
    :packed => positions <= 2 * bytes - 1
    :binary => (bytes == 2 and positions <= 4)
      or (bytes == 4 and positions <= 9)
      or (bytes == 8 and positions <= 18)
    :text | :zoned | :other => positions <= bytes
  }
}

// Returns the field with another number of positions, or none if its form can't have that many.
pub fn Field.resized(self, positions: Int) -> Field? {
  // It keeps its form, sign and decimals, and has the bytes for all of its positions.
  claim if result is some(new) {
    new.positions == positions
      and new.form == @form
      and new.number == @number
      and can_hold(new.form, new.bytes, positions + @number.decimals)
  }

  // More positions never take fewer bytes.
  claim if result is some(new) and positions >= @positions { new.bytes >= @bytes }

  if @form is :other or not (0 <= positions <= @form.max_positions - @number.decimals) {
    return none
  }

  bytes = try Count.of(size_of(@form, positions + @number.decimals, @number.has_sign_byte))
  picture = picture_with(@picture, positions)
  if picture.size > max_picture_size { return none }

  Field { ..self, picture, positions, bytes }
}

// Keeps the sign, the decimals, the letter's case and a count's leading zeros as they were written.
fn picture_with(picture: Str, positions: Count) -> Text {
  all = runs(picture) else panic("a field's picture has been read once")
  start = if all[0].symbol == 'S' { all[0].end } else { 0 }
  end = picture.upper_ascii().find('V') else picture.size
  symbol = if start < end { picture[start..start + 1] } else { "9" }
  count = picture[start..end].cut('(').1?.cut(')').0 else ""
  width = if count.starts_with("0") { count.size } else { 1 }
  "{picture[..start]}{symbol}({positions.zero_pad(width)}){picture[end..]}"
}
