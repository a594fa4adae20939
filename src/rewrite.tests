import ./plan { Request }
import ./samples { copybook }

// Widens NO to 12 positions.
fn rewritten(file: Str) -> Text {
  lines = source.split(file)
  before = layout.read(lines)
  after = [plan.widen(before[0], Request { names: ["NO"], positions: 12, may_grow: true }).layout]
  source.join(apply(lines, before, after, Refresh {})).utf8_lossy()
}

// Code that ends in column 72.
fn flush_right(code: Str) -> Text { code.pad_start(72) + "\n" }

test "sequence numbers, tags, padding and line ends stay" {
  expect rewritten(
    "000100 05 NO PIC 9(8).".pad_end(72) + "CUST0001\r\n" + "000200 05 PIC X(10).".pad_end(50)
  ) == "000100 05 NO PIC 9(12).".pad_end(72) + "CUST0001\r\n" + "000200 05 PIC X(6).".pad_end(50)
}

test "clauses and comments that were lined up keep their columns" {
  expect rewritten(copybook("05 NO PIC 9(8)    COMP-3.  *> KEY"))
    == copybook("05 NO PIC 9(12)   COMP-3.  *> KEY")
  expect rewritten(copybook("05 NO PIC 9(8) COMP-3. *> KEY"))
    == copybook("05 NO PIC 9(12) COMP-3. *> KEY")
}

test "several pictures may share a line" {
  expect rewritten(copybook("05 NO PIC X(8). 05 PIC X. 05 PIC X(10). 05 A PIC X."))
    == copybook("05 NO PIC X(12).          05 PIC X(7). 05 A PIC X.")
}

test "filler that's used up goes, with all of its lines" {
  expect rewritten(copybook("05 NO PIC X(8).\n05 FILLER, *> SPARE\n* NOTE\nPIC X(4).\n05 A PIC X."))
    == copybook("05 NO PIC X(12).\n* NOTE\n05 A PIC X.")
}

test "what would pass column 72 goes on a new line" {
  expect rewritten(flush_right("05 NO PIC 9(8) COMP-3."))
    == "05 NO PIC 9(12)".pad_start(65) + "\n" + flush_right("COMP-3.")
  expect rewritten(flush_right("05 NO PIC 9(8)."))
    == "05 NO PIC".pad_start(66) + "\n" + flush_right("9(12).")
  expect rewritten(copybook("05 NO PIC") + flush_right("9(8)."))
    == copybook("05 NO PIC") + flush_right("9(12).")
  expect rewritten(flush_right("05 NO PIC 9(8). *> KEY"))
    == "05 NO PIC 9(12).".pad_start(66) + "\n" + flush_right("*> KEY")
}

test "a new line in a file of 80-column cards is one too" {
  expect rewritten("000100" + "05 NO PIC 9(8).".pad_start(66) + "CUST0001\r\n")
    == ("000100" + "05 NO PIC".pad_start(60)).pad_end(72)
      + "CUST0001\r\n"
      + "9(12).".pad_start(72).pad_end(80)
      + "\r\n"
}

test "a continued literal keeps its columns" {
  expect rewritten(copybook("05 NO PIC X(9) VALUE 'A\n-    'B'."))
    == copybook("05 NO PIC X(12)\n               VALUE 'A\n-    'B'.")
  expect rewritten(copybook("05 NO PIC XXXXXXX VALUE 'A\n-    'B'."))
    == copybook("05 NO PIC X(12)   VALUE 'A\n-    'B'.")
}
