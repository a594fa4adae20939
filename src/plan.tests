import ./samples { layout_of }

// Widens NO, and shows the pictures of the layout's fields.
fn pictures(
  code: Str,
  positions: Positions,
  may_grow: Bool = false,
  names: Names = ["NO"],
  spares: List<Text> = [],
) -> Text {
  widen(layout_of(code), Request { names, positions, may_grow, spares }).layout.items
    .filter_map(item => item.field?.picture)
    .join(" ")
}

fn grown(code: Str, positions: Positions) -> Text { pictures(code, positions, may_grow: true) }

// Widens NO from 4 to 6 in a record where it's bytes 3 to 6 of 8, and which has this other view.
fn with_view(members: Str) -> Text {
  grown("01 R. 05 A PIC XX. 05 NO PIC 9(4). 05 B PIC XX.\n01 V REDEFINES R.\n{members}", 6)
    .trim_prefix("XX 9(6) XX ")
}

test "a record grows only if that's permitted, by the bytes of every repetition" {
  code = "01 R. 05 T OCCURS 3. 10 NO PIC 9(4) OCCURS 2."
  expect pictures(code, 6) fails Refusal { item: 0, reason: :no_room(12) }
  expect grown(code, 6) == "9(6)"
}

test "more digits may need no more bytes" {
  expect pictures("01 R. 05 NO PIC 9(8) COMP-3.", 9) == "9(9)"
  expect pictures("01 R. 05 NO PIC S9(5) COMP.", 9) == "S9(9)"
}

test "a field is never narrowed" { expect pictures("01 NO PIC X(9).", each(8, 9)) == "X(9)" }

test "every field of the name is widened, unless groups pick one" {
  code = "01 R. 05 A. 10 NO PIC X. 05 B. 10 C. 15 NO PIC X."
  expect grown(code, 2) == "X(2) X(2)"
  expect pictures(code, 2, may_grow: true, names: ["NO", "B", "R"]) == "X X(2)"
  expect pictures(code, 2, may_grow: true, names: ["NO", "R", "B"]) == "X X"
}

test "fields of the name take filler in turn, and don't pool their needs" {
  repeated = "05 T OCCURS 2. 10 A PIC X. 10 PIC X."
  expect pictures("05 NO PIC X. 05 NO PIC X.\n{repeated} 05 PIC XX.", 3) == "X(3) X(3) X X(0) X(0)"
  expect pictures("05 NO PIC X. 05 NO PIC X.\n{repeated}", 2) fails Refusal {
    reason: :no_room(2),
    ..,
  }
}

test "the plan lists each change, in the places that the earlier ones left" {
  code = "05 NO PIC X. 05 A PIC X. 05 NO PIC X. 05 PIC X(5)."
  changes = widen(layout_of(code), Request { names: ["NO"], positions: 3 }).changes
  expect changes.map(change => (change.index, change.target.start)) == [(1, 0), (3, 4)]
  expect changes.flat_map(change => change.removals)
    == [Place { start: 3, size: 2 }, Place { start: 5, size: 2 }]
}

test "a group, an edited field, too great a size or an uncertain place is refused" {
  expect grown("05 NO. 10 A PIC X.", 6) fails Refusal { reason: :is_group, .. }
  expect grown("05 NO PIC ZZ9.", 6) fails Refusal { reason: :has_no_plain_picture, .. }
  expect grown("05 NO PIC 9 COMP.", 19) fails Refusal { reason: :too_wide, .. }
  expect grown("05 NO PIC X OCCURS 2.", 999_999_999) fails Refusal { reason: :too_wide, .. }
  expect grown("05 NO PIC X. 05 A PIC 9 COMP SYNC.", 6) fails Refusal { reason: :obstacle(_), .. }
}

test "what holds the field in another view grows with it" {
  expect with_view("05 RAW PIC X(8).") == "X(10)"
  expect with_view("05 KEY1 PIC 9(6). 05 C PIC XX.") == "9(8) XX"
  expect with_view("05 C PIC XX. 05 SAME PIC S99V99.") == "XX S9(4)V99"
  expect with_view("05 PIC X(3). 05 PIC X(4). 05 C PIC X.") == "X(3) X(6) X"
  expect with_view("05 C PIC X. 05 PIC X(3).") == "X X(3)"
}

test "a packed alias gains the same digits, and text gains the bytes" {
  code =
    "05 NO PIC 9(8) COMP-3.\n05 A REDEFINES NO PIC 9(6)V99 COMP-3.\n05 B REDEFINES NO PIC X(5)."
  expect grown(code, 12) == "9(12) 9(10)V99 X(7)"
}

test "a view that cuts across the field is ambiguous" {
  members = each(
    "05 C PIC XX. 05 BRANCH PIC 99. 05 SERIAL PIC 99.",
    "05 C PIC X(3). 05 PIC X(5).",
    "05 PIC X(5). 05 C PIC X(3).",
    "05 C PIC X OCCURS 8.",
    "05 PIC X(3) VALUE 'ABC'. 05 PIC X(4). 05 C PIC X.",
  )
  expect with_view(members) fails Refusal { reason: :cuts_across, .. }
}

test "a named group that has a part of the field is ambiguous, even through filler" {
  members = each(
    "05 PREFIX. 10 C PIC XX. 10 PIC XX.\n05 PIC X(4).",
    "05 PIC X(4).\n05 SUFFIX. 10 PIC XX. 10 C PIC XX.",
  )
  expect with_view(members) fails Refusal { reason: :cuts_across, .. }
  expect with_view("05 FILLER. 10 C PIC XX. 10 PIC XX.\n05 PIC X(4).") == "XX XX X(6)"
}

test "a view whose bytes mean something else can't grow with the field" {
  members = each("05 C PIC XX. 05 D PIC 9(7) COMP-3.", "05 C PIC 9(6)V99.", "05 C PIC Z(7)9.")
  expect with_view(members) fails Refusal { reason: :cannot_follow, .. }
}

test "a value that spells out the field among other bytes would no longer line up" {
  members = each("05 C PIC X(8) VALUE 'AB1234CD'.", "88 IS-BANK VALUE 'AB1234'. 05 C PIC X(8).")
  expect with_view(members) fails Refusal { reason: :value_would_shift, .. }
  expect with_view("05 C PIC X(8). 88 IS-END VALUE HIGH-VALUES.") == "X(10)"
}

test "a table in another view has to hold the field alike in each repetition" {
  code = "01 R. 05 NO PIC 99 OCCURS 4.\n01 V REDEFINES R."
  expect grown("{code} 05 PAIR PIC X(4) OCCURS 2.", 3) == "9(3) X(6)"
  expect grown("{code} 05 ONE PIC XX. 05 REST PIC X(6).", 3) == "9(3) X(3) X(9)"
  expect grown("{code} 05 PAIR PIC X(4) OCCURS 3.", 3) fails Refusal {
    reason: :repeats_unevenly,
    ..,
  }
}

test "space comes from the nearest later filler, and never from earlier filler" {
  code = "05 PIC X(9). 05 NO PIC 9(4). 05 PIC X(3). 05 A PIC X.\n05 G. 10 B PIC X. 10 PIC X(5)."
  expect pictures(code, 6) == "X(9) 9(6) X(1) X X X(5)"
  expect pictures(code, 9) == "X(9) 9(9) X(0) X X X(3)"
  expect pictures(code, 13) fails Refusal { reason: :no_room(1), .. }
  expect grown(code, 13) == "X(9) 9(13) X(0) X X X(0)"
}

test "a repeated field uses its own group's filler, and then the record's for each repetition" {
  code = "05 T OCCURS 5. 10 NO PIC 9(4). 10 PIC X. 05 PIC X(12)."
  expect pictures(code, 7) == "9(7) X(0) X(2)"
  expect pictures(code, 8) fails Refusal { reason: :no_room(3), .. }
}

test "repeated filler gives a byte from each repetition" {
  code = "05 NO PIC 9(4). 05 T OCCURS 3. 10 A PIC X. 10 PIC X(4)."
  expect pictures(code, 10) == "9(10) X X(2)"
  expect pictures(code, 8) fails Refusal { reason: :no_room(1), .. }
}

test "filler that has a use isn't free" {
  rest = each(
    "05 PIC X(4) VALUE 'BANK'.",
    "05 PIC X(4). 88 IS-BLANK VALUE SPACES.",
    "05 NAME. 10 PIC X(4).",
    "05 G VALUE 'ABCDE'. 10 A PIC X. 10 PIC X(4).",
    "05 A PIC X(4). 05 REDEFINES A. 10 B PIC X. 10 PIC X(3).",
    "05 A PIC X OCCURS 4. 05 REDEFINES A PIC X(4).",
  )
  expect pictures("05 NO PIC 9(4).\n{rest}", 5) fails Refusal { reason: :no_room(1), .. }
  expect pictures("05 NO PIC 9(4). 05 PIC X(4) VALUE SPACES.", 5) == "9(5) X(3)"
}

// Widens NO from 4 to 5, where these entries come between it and the last filler.
fn past(entries: Str) -> Text { pictures("05 NO PIC 9(4).\n{entries}\n05 PIC X(9).", 5) }

test "filler before a named group's data isn't free" {
  entries = each(
    "05 G. 10 PIC XX. 10 A PIC X.",
    "05 G. 10 A PIC X. 10 PIC XX. 10 PIC X VALUE '/'.",
    "05 G. 10 FILLER. 15 A PIC X. 15 PIC XX. 10 B PIC X.",
    "05 G. 10 T OCCURS 1. 15 A PIC X. 15 PIC XX. 10 B PIC X.",
    "05 G. 10 A PIC X. 10 PIC XX. 10 RESERVED. 15 PIC X.",
    "05 G. 10 A PIC X. 10 PIC XX.\n05 V REDEFINES G. 10 PIC X(3). 10 B PIC X.",
  )
  expect past(entries).ends_with(" X(8)")
}

test "filler is free at a group's end, or in a group that has no name" {
  expect past("05 G. 10 A PIC X. 10 PIC XX.") == "9(5) X X(1) X(9)"
  expect past("05 FILLER. 10 PIC XX. 10 A PIC X.") == "9(5) X(1) X X(9)"
}

test "a level 66 that names a run of fields keeps its shape too" {
  code = "05 NO PIC 9(4). 05 A PIC X. 05 PIC X. 05 B PIC X. 05 PIC XX."
  expect pictures("{code}\n66 G RENAMES A THRU B.", 5) == "9(5) X X X X(1)"
  expect pictures("{code}\n66 G RENAMES NO THRU B.", 5) == "9(5) X X(0) X XX"
}

test "a later field of the name frees its group's filler, but only if it's being widened" {
  code = "05 A. 10 NO PIC X.\n05 B. 10 PIC X(4). 10 NO PIC X. 05 PIC X(9)."
  expect pictures(code, 2) == "X(2) X(3) X(2) X(8)"
  expect pictures(code, 2, names: ["NO", "A"]) == "X(2) X(4) X X(8)"
  expect pictures(code.replace("X. 05", "XX. 05"), 2) == "X(2) X(4) XX X(8)"
}

test "filler with an index isn't free in any view, but other filler in an indexed table is" {
  expect past("05 PIC XX OCCURS 1 INDEXED BY I.") == "9(5) XX X(8)"
  expect past("05 G. 10 A PIC X. 10 PIC X OCCURS 1.\n05 REDEFINES G PIC XX OCCURS 1 INDEXED BY I.")
    == "9(5) X X XX X(8)"
  expect past("05 OCCURS 1 INDEXED BY I. 10 A PIC X. 10 PIC XX.") == "9(5) X X(1) X(9)"
}

test "only bytes that are filler in every view are free, and they count once" {
  code = """
    01 R. 05 NO PIC 9(4). 05 PIC X(6).
    01 V REDEFINES R. 05 PIC X(5). 05 A PIC X(3). 05 PIC XX.
    """
  expect pictures(code, 7) == "9(7) X(3) X(7) X(3) X(0)"
  expect pictures(code, 8) fails Refusal { reason: :no_room(1), .. }
}

test "text that holds both the field and the filler keeps its size, but a number needs it all" {
  view = "05 V REDEFINES RAW. 10 NO PIC 9(4). 10 PIC X(6). 05 PIC X(9)."
  expect pictures("05 RAW PIC X(10).\n{view}", 7) == "X(10) 9(7) X(3) X(9)"
  expect pictures("05 RAW PIC X(10).\n{view}", 12) == "X(12) 9(12) X(0) X(7)"
  expect pictures("05 RAW PIC 9(10).\n{view}", 7) == "9(13) 9(7) X(6) X(6)"
}

test "tables that repeat alike give up filler together" {
  code = """
    01 R. 05 T OCCURS 3. 10 NO PIC 9(4). 10 PIC X(4).
    01 V REDEFINES R. 05 U OCCURS 3. 10 PIC X(7). 10 A PIC X.
    01 W REDEFINES R PIC X(24).
    """
  expect pictures(code, 7) == "9(7) X(1) X(7) X X(24)"
}

test "text may hold just some repetitions of the field, each with its own filler" {
  code = "01 R. 05 T OCCURS 3. 10 NO PIC 9(4). 10 PIC X(4).\n01 V REDEFINES R."
  expect pictures("{code} 05 HEAD PIC X(8). 05 REST PIC X(16).", 6) == "9(6) X(2) X(8) X(16)"

  // REST has two bytes of the first repetition's filler, but not its field.
  split = "{code} 05 HEAD PIC X(6). 05 REST PIC X(18)."
  expect pictures(split, 6) == "9(6) X(2) X(6) X(18)"
  expect pictures(split, 7) fails Refusal { reason: :no_room(3), .. }
}

test "a shorter record of the same file keeps its own length" {
  code = "FD F. 01 A. 05 NO PIC 9(4). 01 B. 05 PIC X(9). 05 C PIC X."
  expect pictures(code, 6) fails Refusal { item: 0, reason: :no_room(2) }
  expect grown(code, 6) == "9(6) X(9) X"
}

test "a record that ends within the field's table needs that table's own filler" {
  code = """
    01 R. 05 T OCCURS 2. 10 NO PIC X.
    10 PIC X OCCURS 2. 10 PIC X OCCURS 3. 05 PIC X(9).
    01 V REDEFINES R PIC X(6).
    """
  expect pictures(code, 4) == "X(4) X X(0) X(9) X(6)"
  expect pictures(code, 5) fails Refusal { item: 6, reason: :no_room(2) }
}

test "a record that ends within an inner table can't use the outer one's filler" {
  code = """
    01 R. 05 T OCCURS 2. 10 U OCCURS 2. 15 NO PIC X.
    15 PIC X OCCURS 2. 15 PIC X OCCURS 3. 10 PIC XX.
    01 V REDEFINES R PIC X(20).
    """
  expect pictures(code, 4) == "X(4) X X(0) XX X(20)"
}

test "a record can't outgrow the length that its file states" {
  record = "01 A. 05 NO PIC 9(4). 05 PIC X."
  clause = each("RECORD CONTAINS 5 CHARACTERS", "RECORD 5", "RECORD IS VARYING")
  expect grown("FD F {clause}.\n{record}", 6) fails Refusal { reason: :has_stated_length, .. }
  expect grown("FD F {clause}.\n{record}", 5) == "9(5) X(0)"
  expect grown("FD F LABEL RECORD IS STANDARD.\n{record}", 6) == "9(6) X(0)"
}

// Widens NO where the fields S and S2 are spare.
fn with_spares(code: Str, positions: Positions, may_grow: Bool = false) -> Text {
  pictures(code, positions, may_grow, spares: ["S", "S2"])
}

test "a spare field takes its turn with filler, and other named fields don't" {
  code = "05 S PIC X(9). 05 NO PIC X. 05 PIC X. 05 A PIC X(9).\n05 s2 PIC 9(4). 05 PIC X(9)."
  expect with_spares(code, 4) == "X(9) X(4) X(0) X(9) 9(2) X(9)"
  expect pictures(code, 4) == "X(9) X(4) X(0) X(9) 9(4) X(7)"
}

test "a spare name frees nothing where a FILLER wouldn't" {
  rest = each(
    "05 S. 10 A PIC X(4).",
    "05 S PIC S9(4).",
    "05 S PIC 99V99.",
    "05 S PIC 9(7) COMP-3.",
    "05 S PIC ZZZ9.",
    "05 S PIC X(4) VALUE 'V2'.",
    "05 S PIC X(4). 88 IS-BLANK VALUE SPACES.",
    "05 S PIC X(4) OCCURS 2 INDEXED BY I.",
    "05 G VALUE 'ABCDE'. 10 A PIC X. 10 S PIC X(4).",
    "05 G. 10 S PIC X(4).",
    "05 G. 10 S PIC X(4). 10 S2 PIC X(4).",
    "05 G. 10 S PIC X(4). 10 A PIC X.",
    "05 S PIC X(4). 05 A REDEFINES S PIC X(4).",
  )
  expect with_spares("05 NO PIC X.\n{rest}", 3) fails Refusal { reason: :no_room(2), .. }
}

test "a spare field isn't data that keeps a group in shape" {
  code = "05 NO PIC X. 05 G. 10 A PIC X. 10 PIC X. 10 S PIC X(4)."
  expect with_spares(code, 3) == "X(3) X X(0) X(3)"
}

test "a spare name that frees nothing doesn't tie up the filler beside it" {
  code = "05 NO PIC X. 05 G. 10 S PIC X(4). 10 PIC X(4)."
  expect with_spares(code, 3) == "X(3) X(4) X(2)" and pictures(code, 3) == "X(3) X(4) X(2)"
}

test "a spare field may hold a part of the field, as filler may" {
  code = "05 NO PIC X(4). 05 V REDEFINES NO. 10 S PIC XX. 10 S2 PIC XX."
  expect with_spares(code, 6, may_grow: true) fails Refusal { reason: :cuts_across, .. }

  wider =
    "01 R. 05 NO PIC X(4). 05 A PIC X.\n01 V REDEFINES R. 05 S PIC XX. 05 S2 PIC XX. 05 B PIC X."
  expect with_spares(wider, 6, may_grow: true) == "X(6) X XX X(4) X"
}

test "a level 66 keeps the bytes of spare fields that are all it has" {
  code = "01 R. 05 NO PIC X. 05 A PIC X. 05 S PIC X(4). 05 S2 PIC X(4).\n66 B RENAMES"
  expect with_spares("{code} S.", 3) == "X(3) X X(4) X(2)"
  expect with_spares("{code} S THRU S2.", 3) fails Refusal { reason: :no_room(2), .. }
  expect with_spares("{code} A THRU S.", 3) == "X(3) X X(2) X(4)"
}

test "a spare field keeps a byte, and so its name" {
  code = "05 NO PIC X. 05 S PIC X(4). 05 S2 PIC X."
  expect with_spares(code, 4) == "X(4) X(1) X"
  expect with_spares(code, 5) fails Refusal { reason: :no_room(1), .. }
  expect with_spares(code, 5, may_grow: true) == "X(5) X(1) X"
  expect with_spares("{code} 05 PIC X(4).", 6) == "X(6) X(1) X X(2)"
}

test "a spare field keeps a byte in every repetition" {
  table_of = each("05 S PIC X(3) OCCURS 2.", "05 T OCCURS 2. 10 A PIC X. 10 S PIC X(3).")
  expect with_spares("05 NO PIC X.\n{table_of}", 5).ends_with(" X(1)")
  expect with_spares("05 NO PIC X.\n{table_of}", 7) fails Refusal { reason: :no_room(2), .. }
}

test "a spare field keeps no extra byte where another view has a use for one" {
  code = "05 NO PIC X. 05 S PIC X(4).\n05 V REDEFINES S. 10 A PIC X. 10 PIC X(3)."
  expect with_spares(code, 4) == "X(4) X(1) X X(0)"
}

test "filler in another view doesn't take a spare field's last byte" {
  code = "01 R. 05 NO PIC X. 05 PIC X(6).\n01 V REDEFINES R. 05 A PIC X. 05 S PIC XX. 05 PIC X(4)."
  expect with_spares(code, 4) == "X(4) X(3) X(4) X(1) X(2)"

  repeated = "05 NO PIC X. 05 S PIC X(6).\n05 FILLER REDEFINES S PIC X(3) OCCURS 2."
  expect with_spares(repeated, 7) fails Refusal { reason: :no_room(2), .. }
}

test "one byte does for spare fields that overlap" {
  code = "05 NO PIC X. 05 S PIC X(6). 05 S2 REDEFINES S PIC XX."
  expect with_spares(code, 6) == "X(6) X(1) X(1)"
}

test "a spare field's last byte may go if the choice leaves it another" {
  code = """
    01 R. 05 NO PIC X. 05 S PIC X(4).
    01 V REDEFINES R. 05 A PIC X. 05 PIC X OCCURS 3. 05 PIC X.
    """
  expect with_spares(code, 2) == "X(2) X(3) X(2) X X(0)"
}

test "fields of one name don't use up a spare field between them" {
  code = "05 NO PIC X. 05 NO PIC X. 05 S PIC X(4). 05 PIC X(4)."
  expect with_spares(code, 3) == "X(3) X(3) X(1) X(3)"
}
