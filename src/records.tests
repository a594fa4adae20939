import ./samples { conversion_of }

const table_code = "05 T OCCURS 2. 10 NO PIC 99. 10 PIC XX. 05 A PIC X."

fn converted(record: [u8], encoding: Encoding = :ascii, may_discard: Bool = false) -> (Text, Bool) {
  var output = List<u8>()
  conversion = Conversion { ..conversion_of(table_code, 4), encoding, may_discard }
  has_discarded = conversion.convert(record, edit output)
  (output.utf8_lossy(), has_discarded)
}

test "each repetition is padded, and gives up its filler" {
  expect converted("12 0340 A") == ("00120034A", false)
}

test "only a space, a zero, a low value or a high value is blank" {
  (byte, encoding) = (u8(each(0..256)), each(Encoding.all))
  blanks: [u8; 4] = if encoding is :ascii { [0x20, 0x30, 0, 0xFF] } else { [0x40, 0xF0, 0, 0xFF] }
  record: [u8; 9] = [0, 0, 0, 0, 0, 0, 0, byte, 1]
  expect converted(record, encoding, may_discard: true).1 == not blanks.has(byte)
  if blanks.has(byte) {
    expect not converted(record, encoding).1
  } else {
    expect converted(record, encoding) fails Fault.not_blank(7)
  }
}

test "the fault is the first by its old position" {
  expect converted("1?XX3?XXA") fails Fault.invalid_number(Range { from: 0, to: 2 })
  expect converted("12 X3?XXA") fails Fault.not_blank(3)
  expect converted("12  3?XXA") fails Fault.invalid_number(Range { from: 4, to: 6 })
}

test "discarding lets filler go, but not a bad number" {
  expect converted("12XX34  A", may_discard: true) == ("00120034A", true)
  expect converted("12XX3?  A", may_discard: true) fails Fault.invalid_number(_)
}
