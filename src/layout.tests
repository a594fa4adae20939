import ./samples { layout_of, layouts_of }

// Shows each item as its name, offset and size.
fn places(code: Str) -> Text {
  layouts_of(code)
    .map(
      layout => layout.items
        .map(item => "{item.label()} {item.place.start}+{item.place.size}")
        .join(", ")
    )
    .join(" | ")
}

test "groups nest, and tables count every repetition" {
  code = """
    01 R.
      05 A PIC X(2).
      05 T OCCURS 3.
        10 B PIC X.
          88 IS-B VALUE 'B'.
        10 C PIC X(2) OCCURS 2.
      05 FILLER PIC X.
    """
  expect places(code) == "R 0+18, A 0+2, T 2+5, B 2+1, C 3+2, FILLER 17+1"
  expect layout_of(code).items[4].place.repeats
    == [Repeat { start: 2, stride: 5, count: 3 }, Repeat { start: 3, stride: 2, count: 2 }]
}

test "views share bytes, and the longest decides what follows" {
  expect places(
    "01 R. 05 A PIC X(4). 05 B REDEFINES A PIC X(6).\n05 C REDEFINES A PIC X. 05 D PIC X."
  ) == "R 0+7, A 0+4, B 0+6, C 0+1, D 6+1"
}

test "records are apart unless one redefines another, or they're in one file" {
  expect places("01 A PIC X. 01 B REDEFINES A PIC X. 77 C PIC X.") == "A 0+1, B 0+1 | C 0+1"
  expect places("FD F. 01 A PIC X. 01 B PIC XX. FD G. 01 C PIC X.") == "A 0+1, B 0+2 | C 0+1"
}

test "a copybook may hold just the inside of a record" {
  expect places("05 A PIC X. 05 B PIC X. 01 C PIC X.") == "the record 0+2, A 0+1, B 1+1 | C 0+1"
}

test "members inherit a group's usage and sign" {
  expect places("01 R COMP-3. 05 A PIC 9(5).") == "R 0+3, A 0+3"
  expect places("01 R COMP-2. 05 A. 05 B.") == "R 0+16, A 0+8, B 8+8"
  expect places("01 R SIGN LEADING SEPARATE. 05 A PIC S9.") == "R 0+2, A 0+2"
}

test "each spelling of a usage gives its size" {
  expect places("01 A PIC 9(10) DISPLAY. 01 B PIC 9(10) NATIONAL.") == "A 0+10 | B 0+20"
  expect places("01 A PIC 9(10) PACKED-DECIMAL. 01 B PIC 9(10) BINARY.") == "A 0+6 | B 0+8"
  expect places("01 A POINTER. 01 B INDEX.") == "A 0+4 | B 0+4"
  comp = each("COMP", "COMPUTATIONAL")
  expect places("01 A {comp}-1. 01 B {comp}-2.") == "A 0+4 | B 0+8"
  expect places("01 A PIC 9(10) {comp}-3.") == "A 0+6"
  expect places("01 A PIC 9(10) {comp}{each("", "-4", "-5")}.") == "A 0+8"
}

test "entries that don't make a record are refused" {
  code = each(
    "01 R.",
    "01 R PIC X. 05 A PIC X.",
    "88 A VALUE 1.",
    "01 R PIC X COMP.",
    "01 R REDEFINES A PIC X.",
    "05 A PIC X. 05 B PIC X. 05 C REDEFINES A PIC X.",
    "05 A OCCURS 999999999. 10 B PIC X(999999999).",
  )
  expect layouts_of(code) fails Unreadable { line: 0, .. }
}

test "a level 66 names a run of its record's items" {
  record = "01 R. 05 A PIC X. 05 G. 10 A PIC XX. 05 B PIC X(3).\n"
  expect places("{record}66 C RENAMES A OF G THRU B. 66 D RENAMES G.")
    == "R 0+6, A 0+1, G 1+2, A 1+2, B 3+3, C 1+5, D 1+2"

  clause = each("RENAMES A", "RENAMES C", "RENAMES", "PIC X", "RENAMES B PIC X")
  expect layouts_of("{record}66 C {clause}.") fails Unreadable { line: 1, .. }
}

test "a field has its group's SIGN clause, unless it has its own" {
  code =
    "01 R SIGN LEADING SEPARATE. 05 G. 10 A PIC S9.\n10 B PIC S9 TRAILING. 05 C PIC S9 LEADING."
  fields = layout_of(code).items[2..]
  expect fields.map(item => (item.has_leading_sign, item.place.size))
    == [(true, 2), (false, 1), (true, 1)]
}

test "JUSTIFIED is kept, however it's spelled" {
  code = "05 A PIC X {each("JUST", "JUST RIGHT", "justified right")}. 05 B PIC X."
  expect layout_of(code).items[1..].map(item => item.is_justified) == [true, false]
}
