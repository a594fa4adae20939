import ./plan { Positions }
import ./samples { conversion_of, find_mapping }

fn mapping_of(code: Str, positions: Positions) -> Mapping { conversion_of(code, positions).mapping }

// Shows a byte that's copied as a dot, one that's taken as a dash, and a widened one as the number
// of its field, followed by a plus for each byte that it gains.
fn picture(code: Str, positions: Positions) -> Text {
  Mapping { pieces, fields, .. } = mapping_of(code, positions)
  pieces
    .map(piece => match piece.fate {
      :copied => ".".repeat(piece.size)
      :taken => "-".repeat(piece.size)
      :widened(field) => "{field}".repeat(piece.size) + "+".repeat(fields[field].gain)
    })
    .join("")
}

test "the first free bytes are taken, in every repetition" {
  expect picture("05 PIC X. 05 NO PIC XX. 05 A PIC X. 05 PIC X(3).", 4) == ".00++.--."
  expect picture("05 T OCCURS 2. 10 NO PIC X. 10 PIC X. 05 PIC X(3).", 3) == "0++-0++---."
}

test "bytes that another view uses aren't the nearest free ones" {
  code = "01 R. 05 NO PIC X. 05 PIC X(5).\n01 V REDEFINES R. 05 PIC XX. 05 A PIC XX. 05 PIC XX."
  expect picture(code, 3) == "0++-..-."
}

test "a record is as long as its longest view" {
  code = "FD F. 01 A. 05 NO PIC X. 01 B. 05 PIC X. 05 C PIC XX."
  expect mapping_of(code, 2) is Mapping { old_size: 3, new_size: 4, .. }
}

test "fields of one name take filler in turn, whatever their order in the record" {
  expect picture("05 NO PIC X. 05 NO PIC XX. 05 PIC X(4).", 3) == "0++11+---."
  code = "01 R. 05 PIC XX. 05 NO PIC X. 05 PIC XX.\n01 V REDEFINES R. 05 NO PIC X. 05 PIC X(4)."
  expect picture(code, 2) == "1+-0+-."
}

test "a later field may take the bytes on both sides of those that an earlier one took" {
  code = """
    01 R. 05 NO PIC X. 05 NO PIC X. 05 PIC X(8).
    01 V REDEFINES R. 05 PIC X. 05 A PIC X(3). 05 PIC X(6).
    """
  expect picture(code, 4) == "0+++1+++------.."
  expect mapping_of(code, 4).pieces[2..5].map(piece => Int(piece.size)) == [2, 3, 1]
}

test "the first field on the same bytes decides, and gains what both need" {
  code = "05 NO PIC S9(3). 05 NO REDEFINES NO PIC 9V99. 05 PIC X(5)."
  expect picture(code, 4) == "000+++---.."
  expect mapping_of(code, 4).fields[0].style == :embedded(false)
}

test "a sign only makes fields on the same bytes clash if it changes the padding" {
  (usage, positions, is_alike) = each(
    ("", 10, true),
    ("COMP-3", 10, true),
    ("LEADING", 10, false),
    ("COMP", 10, false),
    ("COMP", 9, true),  // This gains no bytes.
  )
  code = "FD F. 01 NO PIC 9(5) {usage}. 01 NO PIC S9(5) {usage}."
  expect (find_mapping(code, positions) is not none) == is_alike
}

test "a field may lie on one repetition of another, but not on two" {
  code = "FD F. 01 A. 05 NO PIC XX OCCURS 3.\n01 B. 05 PIC XX. 05 NO PIC"
  expect picture("{code} XX.", 5) == "00+++00+++00+++"
  expect find_mapping("{code} {each("99", "X(4)")}.", 5) is none
}

test "text and a number on the same bytes clash" {
  expect find_mapping("05 NO PIC X(3). 05 NO REDEFINES NO PIC 9V99. 05 PIC X(5).", 4) is none
}

test "text and a number on the same bytes don't clash if one is wide enough already" {
  code = "05 NO PIC X(3). 05 NO REDEFINES NO PIC 9V99. 05 PIC X(5)."
  expect picture(code, 3) == "000++--..."
  expect mapping_of(code, 3).fields[0].style == :unsigned
}
