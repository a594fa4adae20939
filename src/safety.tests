import ./samples { layouts_of }

// Whether it's safe to give these sizes to a record of 4, 2 and 4 bytes, and a view of its field B.
fn allows(a: Int, b: Int, gap: Int, skipped: Int, may_grow: Bool = false) -> Bool {
  is_safe(record(4, 2, 4, 4), record(a, b, gap, skipped), may_grow, spares: [])
}

fn record(a: Int, b: Int, gap: Int, skipped: Int) -> List<Layout> {
  code = """
    05 G. 10 A PIC X({a}). 10 B PIC X({b}). 10 PIC X({gap}).
    05 V REDEFINES G. 10 PIC X({skipped}). 10 B2 PIC XX.
    """
  layouts_of(code)
}

fn allows_change(code: Str, from: Str, to: Str, spares: List<Text> = []) -> Bool {
  is_safe(layouts_of(code), layouts_of(code.replace(from, to)), may_grow: true, spares)
}

test "a fair change passes" {
  expect allows(6, 2, 2, 6) and allows(6, 2, 4, 6, may_grow: true)
}

test "a record may not grow unless that's permitted, and may never get shorter" {
  expect not allows(6, 2, 4, 6) and not allows(6, 2, 1, 6, may_grow: true)
}

test "a field may not shrink" { expect not allows(3, 2, 5, 3) }
test "a view may not be left behind" { expect not allows(6, 2, 2, each(4, 5, 7)) }
test "a record may not vanish" { expect not is_safe(record(4, 2, 4, 4), [], true, []) }

test "an unnamed item that holds data may not shrink or go" {
  item = each(
    "05 PIC X(4) VALUE 'BANK'.",
    "05 PIC X(4). 88 IS-BLANK VALUE SPACES.",
    "05 PIC S9(4).",
    "05 PIC 9(4) COMP-3.",
    "05 NAME. 10 PIC X(4).",
    "05 G VALUE 'ABCDE'. 10 B PIC X. 10 PIC X(4).",
  )
  before = layouts_of("05 A PIC X.\n{item}")
  expect is_safe(before, layouts_of("05 A PIC X(9).\n{item}"), may_grow: true, spares: [])
  after = layouts_of("05 A PIC X(9).\n{each(item.replace("(4)", "(2)"), "")}")
  expect not is_safe(before, after, may_grow: true, spares: [])
}

test "true filler may shrink or go" {
  expect allows_change(
    "05 A PIC X. 05 PIC X(4).",
    "X. 05 PIC X(4).",
    each("X(3). 05 PIC XX.", "X(5)."),
  )
}

test "a named field may only shrink if it's a spare one, and may never go" {
  code = "05 A PIC X. 05 B PIC X(4)."
  (from, shorter) = ("X. 05 B PIC X(4).", "X(3). 05 B PIC XX.")
  expect allows_change(code, from, shorter, spares: ["B"])
  expect not allows_change(code, from, shorter, spares: ["C"])
  expect not allows_change(code, from, "X(5).", spares: ["B"])
}

test "no name may go, whatever it names" {
  code = """
    05 G. 10 A PIC X. 88 B VALUE 1. 88 C VALUE 2.
    10 PIC X OCCURS 2 INDEXED BY I J.
    66 D RENAMES A.
    """
  (from, to) = each(
    ("05 G.", "05 FILLER."),
    ("88 C VALUE 2.", ""),
    (" J.", "."),
    (" INDEXED BY I J", ""),
    ("66 D RENAMES A.", ""),
  )
  expect not allows_change(code, from, to)
}

test "a field may not lose a digit, its sign, its value, its conditions or a repetition" {
  code = "05 G OCCURS 2.\n10 A PIC S9(5) COMP-3 VALUE 7. 88 B VALUE ZERO.\n10 PIC X."
  expect allows_change(code, "(5)", "(6)")
  (from, to) = each(
    ("(5)", "(4)"),
    ("S9", "9"),
    ("COMP-3", "COMP"),
    ("VALUE 7", ""),
    ("88 B VALUE ZERO.", ""),
    ("OCCURS 2", "OCCURS 3"),
  )
  expect not allows_change(code, from, to)
}

test "a view may not be left behind in a later repetition" {
  code = """
    05 G. 10 T OCCURS 2. 15 A PIC X. 15 PIC X(3). 10 PIC X(9).
    05 V REDEFINES G. 10 PIC X(4). 10 B PIC X. 10 PIC X(12).
    """
  expect not allows_change(code, "X(3). 10 PIC X(9)", "X(2). 10 PIC X(11)")
}
