import codec
import ./samples { layout_of }

// Pads the value of a field that has these clauses by two bytes.
fn padded_by_two(clauses: Str, encoding: Encoding, value: [u8]) -> List<u8>? {
  item = copy layout_of("01 NO {clauses}.").items[0]
  expect item.place.size == value.size

  var output = copy "<".bytes
  is_padded = pad(style_of(item), encoding, value, 2, edit output)
  expect output[0] == '<' and (is_padded or output.size == 1)
  if is_padded { output[1..] } else { none }
}

fn in_ascii(clauses: Str, value: Str) -> Text {
  padded_by_two(clauses, :ascii, value.bytes)?.utf8_lossy() else "invalid"
}

fn in_hex(clauses: Str, value: Str, encoding: Encoding = :ebcdic) -> Text {
  bytes = codec.from_hex(value) else panic("it's hex")
  padded_by_two(clauses, encoding, bytes).map(new => codec.hex(new).upper_ascii()) else "invalid"
}

test "text gets spaces on the right, unless it's justified" {
  expect in_ascii("PIC X(3)", "A 1") == "A 1  " and in_ascii("PIC X(3)", "000") == "000  "
  expect in_ascii("PIC A(3) JUST", "AB ") == "  AB "
  expect in_hex("PIC XX", "C120") == "C1204040" and in_hex("PIC XX JUST", "C1C2") == "4040C1C2"
}

test "a displayed number gets leading zeros" {
  expect in_ascii("PIC 9V99", "123") == "00123"
  expect in_ascii("PIC S9(3)", "12L") == "0012L" and in_ascii("PIC S9(3)", "123") == "00123"
  expect in_ascii("PIC S99 TRAILING SEPARATE", "12-") == "0012-"
  expect in_hex("PIC S99", "F1D2") == "F0F0F1D2"
  expect in_hex("PIC S9 TRAILING SEPARATE", "F14E") == "F0F0F14E"
}

test "a leading sign stays in the first byte" {
  expect in_ascii("PIC S99 LEADING SEPARATE", "-12") == "-0012"
  expect in_hex("PIC S9 LEADING SEPARATE", "60F1") == "60F0F0F1"

  digit = each(0..10)
  signs = each("0123456789", "\{ABCDEFGHI", "}JKLMNOPQR")
  expect in_ascii("PIC S99 LEADING", "{signs[digit..=digit]}7") == "{signs[..1]}0{digit}7"

  zone = each("C", "D", "F")
  expect in_hex("PIC S9 LEADING", "{zone}{digit}") == "{zone}0F0F{digit}"
}

test "a SIGN clause means nothing to a number that has no S, or isn't displayed" {
  expect in_ascii("PIC 99 LEADING SEPARATE", "12") == "0012"
  expect in_hex("PIC S9 COMP-3 LEADING", "1D") == "00001D"
}

test "a displayed number has to be valid" {
  expect [" 1", "1 ", "1A", "1}", "-1", "1:", "/1"].all(
    value => in_ascii("PIC 99", value) == "invalid"
  )
  expect ["A1", "1S", "1a", "1-", "1 ", "1|", "1@"].all(
    value => in_ascii("PIC S99", value) == "invalid"
  )
  expect ["1A", "S1", "-1", " 1"].all(value => in_ascii("PIC S99 LEADING", value) == "invalid")
  expect ["3132", "F1C2", "F1FA", "2020"].all(value => in_hex("PIC 99", value) == "invalid")
  expect ["C1F2", "F1E2", "F1CA", "F17B"].all(value => in_hex("PIC S99", value) == "invalid")
}

test "a separate sign has to be valid" {
  expect in_ascii("PIC S9 LEADING SEPARATE", each("11", " 1", "1+", "+A", "+ ")) == "invalid"
  expect in_ascii("PIC S9 TRAILING SEPARATE", each("11", "1 ", "+1", "A+")) == "invalid"
  expect in_hex("PIC S9 LEADING SEPARATE", "2BF1") == "invalid"
}

test "a packed number keeps its sign, in either encoding" {
  (sign, encoding) = (each("C", "D", "F"), each(Encoding.all))
  expect in_hex("PIC S9(3) COMP-3", "123{sign}", encoding) == "0000123{sign}"
  expect in_hex("PIC 9V9 COMP-3", "012F", encoding) == "0000012F"
  expect in_hex("PIC 9 COMP-3", "1C", encoding) == "00001C"
}

test "a packed number has to be valid, and have nothing in an unused half-byte" {
  expect in_hex("PIC S9(3) COMP-3", each("1234", "A23C", "1A3C", "12AC", "123B")) == "invalid"
  expect in_hex("PIC 9(3) COMP-3", "123D") == "invalid"
  expect in_hex("PIC {each("99", "9V9")} COMP-3", "123F") == "invalid"
}

test "a binary number keeps its value, whatever its bytes look like" {
  expect in_hex("PIC S9(4) COMP", "FF85") == "FFFFFF85"
  expect in_hex("PIC S9(4) COMP-5", "8000") == "FFFF8000"
  expect in_hex("PIC S9(4) COMP", "7FFF") == "00007FFF"
  expect in_hex("PIC 9(4) COMP", "FFFF") == "0000FFFF"
  expect in_hex("PIC S9(4) COMP", "4040") == "00004040"
}

test "a field of all spaces, low values or high values gets more of the same, unless it's binary" {
  clauses = each("XX", "XX JUST", "99", "S99 LEADING", "S9 LEADING SEPARATE", "S99 COMP-3")
  encoding = each(Encoding.all)
  byte = each("00", "FF", if encoding is :ascii { "20" } else { "40" })
  expect in_hex("PIC {clauses}", byte.repeat(2), encoding) == byte.repeat(4)
}

test "a mixture of spaces, low values and high values is treated like any other value" {
  expect in_hex("PIC XX", "00FF") == "00FF4040" and in_hex("PIC 99", "4000") == "invalid"
}

test "a field that gains no bytes stays as it was, or is invalid" (
  style: Style,
  encoding: Encoding,
  byte: u8,
) {
  var output = List<u8>()
  if pad(style, encoding, [byte], 0, edit output) { expect output == [byte] }
}
