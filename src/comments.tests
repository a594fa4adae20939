import ./plan { Request }
import ./samples { copybook }
import ./widening

// Widens NO to 12, and returns the new file followed by the notes.
fn refreshed(file: Str) -> Text {
  done = widening.widen(file, Request { names: ["NO"], positions: 12, may_grow: true })
  done.file.utf8_lossy() + done.notes.map(note => "{note.line + 1} {note.remark}\n").join("")
}

// What becomes of a comment beside a field that moves from 9-12 to 13-16.
fn beside(comment: Str) -> Text {
  refreshed(copybook("05 NO PIC X(8).\n05 A PIC X(4). *> {comment}")).cut_text("*> ").1?.trim()
    else panic("the comment stays")
}

test "a comment keeps its own way of counting" {
  expect beside("POS 9-12") == "POS 13-16" and beside("009-012") == "013-016"
  expect beside("OFFSET 8 LEN 4") == "OFFSET 12 LEN 4" and beside("OFFSET 9") == "OFFSET 13"
  expect beside("0008") == "0012"
  expect beside("BRANCH, POS 9 TO 12, VALUES 1-5, 1998-01-05")
    == "BRANCH, POS 13 TO 16, VALUES 1-5, 1998-01-05"
}

test "among other words, a range needs a label" {
  bare = "BRANCH, 9 TO 12, VALUES 1-5, 1998-01-05"
  expect beside(bare) == "{bare}\n2 stale"

  label = each("POS", "cols", "BYTES", "COLUMNS", "POSITION IS", "OFFSET")
  expect beside("THE BRANCH, {label} 9-12") == "THE BRANCH, {label} 13-16"
}

test "among other words, a length needs a labelled position, or the words RECORD LENGTH" {
  code = "05 NO PIC X(8).\n* MASTER FILE,"
  (wide, known) = (code.replace("8", "12"), each("record  length is", "COL 1,", "RECORD LENGTH:"))
  expect refreshed(copybook("{code} {known} 8 BYTES")) == copybook("{wide} {known} 12 BYTES")

  other = each("RECORD SIZE 8", "LRECL 8", "SUBRECORD LENGTH 8", "1-8 (8 BYTES)")
  expect refreshed(copybook("{code} {other}")) == copybook("{wide} {other}") + "2 stale\n"
}

test "a length among other words gets no note if it wouldn't have changed" {
  expect beside("WAS CUT TO 4 BYTES") == "WAS CUT TO 4 BYTES"
}

test "words count on both sides of column 72" {
  comment = each("SCHOOL YEARS 9-12", "9-12 ARE THE YEARS")
  line = "       05 A PIC X(4). *>".pad_end(72 - each(1..=comment.size)) + "{comment}\n"
  expect refreshed(copybook("05 NO PIC X(8).") + line)
    == "{copybook("05 NO PIC X(12).")}{line}2 stale\n"
}

test "words in any alphabet keep a comment from going with its filler" {
  expect refreshed(copybook("05 NO PIC X(8).\n* 予備 9-12\n05 PIC X(4)."))
    == copybook("05 NO PIC X(12).\n* 予備 9-12") + "2 orphaned\n"
}

test "a position that didn't fit stays, and is pointed out" {
  expect beside("POS 30-33") == "POS 30-33\n2 unmatched"
  expect beside("POS 2 IS THE REGION") == "POS 2 IS THE REGION\n2 unmatched"
  expect beside("START 100") == "START 100\n2 unmatched"
  expect beside("1-12") == "1-12\n2 unmatched"
}

test "a position that didn't fit is treated alike with other words and without" {
  words = each("", " IN THE MASTER")
  code = "05 A PIC X(4).  *> POS 101{words}\n05 NO PIC X(8).  *> POS 105-112 LEN 8{words}"
  expect refreshed(copybook(code))
    == copybook(code.replace("(8). ", "(12).").replace("LEN 8", "LEN 12")) + "2 unmatched\n"
}

test "a comment that's off by one is told from another way of counting" {
  expect refreshed(
    copybook("05 NO PIC X(8).  *> POS 1\n05 A PIC X. *> POS 8\n05 B PIC X. *> POS 10")
  )
    == copybook("05 NO PIC X(12). *> POS 1\n05 A PIC X. *> POS 8\n05 B PIC X. *> POS 14")
      + "2 unmatched\n"
}

test "a comment on its own line may be above or below its field, or about the record" {
  before = "* RECORD LENGTH 16\n* POS 1-8 LEN 8\n05 NO PIC X(8).\n05 A PIC X(8).\n  *> POS 9-16 LEN 8\n* 16 BYTES"
  after = "* RECORD LENGTH 20\n* POS 1-12 LEN 12\n05 NO PIC X(12).\n05 A PIC X(8).\n  *> POS 13-20 LEN 8\n* 20 BYTES"
  expect refreshed(copybook(before)) == copybook(after)
}

test "a comment that fits two entries is taken for the lower one's, and is pointed out" {
  expect refreshed(copybook("05 NO PIC X(8).\n* LEN 8\n05 A PIC X(8)."))
    == copybook("05 NO PIC X(12).\n* LEN 8\n05 A PIC X(8).") + "2 ambiguous\n"
  expect refreshed(copybook("05 A PIC X(8).\n* LEN 8\n05 NO PIC X(8)."))
    == copybook("05 A PIC X(8).\n* LEN 12\n05 NO PIC X(12).") + "2 ambiguous\n"
}

test "a comment isn't deleted with filler that may not be its own" {
  expect refreshed(copybook("05 NO PIC X(8).\n05 A PIC X(4).\n* LEN 4\n05 PIC X(4)."))
    == copybook("05 NO PIC X(12).\n05 A PIC X(4).\n* LEN 4") + "3 ambiguous\n"
}

test "a table's comment may cover one repetition or all" {
  expect refreshed(
    copybook("05 T OCCURS 3. *> 1-24\n10 NO PIC X(8)\nOCCURS 1. *> 1-8\n88 A VALUE 1. *> 1-8")
  )
    == copybook("05 T OCCURS 3. *> 1-36\n10 NO PIC X(12)\nOCCURS 1. *> 1-12\n88 A VALUE 1. *> 1-8")
      + "4 narrow_value\n4 stale\n"
}

test "a comment on filler that's gone is deleted, or is pointed out if it says more" {
  expect refreshed(
    copybook("05 NO PIC X(8).\n* POS 9-10\n05 PIC XX. *> 9-10\n* SPARE 11-12\n05 PIC XX.")
  ) == copybook("05 NO PIC X(12).\n* SPARE 11-12") + "4 orphaned\n"
}

fn tagged(code: Str, tag: Str) -> Text { "       {code}".pad_end(72) + "{tag}\n" }

test "a tag changes only if it's the field's place" {
  expect refreshed(
    tagged("05 NO PIC X(8).", "001-008 ")
      + tagged("05 A PIC X.", "00000009")
      + tagged("05 B PIC X.", "CR10-10")
  )
    == tagged("05 NO PIC X(12).", "001-012 ")
      + tagged("05 A PIC X.", "00000009")
      + tagged("05 B PIC X.", "CR10-10")
}

test "a comment never passes its last column" {
  expect refreshed(tagged("05 NO PIC X(8).", "POS  1-8"))
    == tagged("05 NO PIC X(12).", "POS  1-8") + "1 too_long\n"
  full = "* POS 1-8 {"A".repeat(56)}"
  expect refreshed(copybook("{full}\n05 NO PIC X(8)."))
    == copybook("{full}\n05 NO PIC X(12).") + "1 too_long\n"
  expect refreshed(copybook("05 NO PIC X(8)." + "*> POS 1-8".pad_start(50)))
    == copybook("05 NO PIC X(12)." + "*> POS 1-12".pad_start(49))
}

test "comments in a layout that isn't widened stay, even if they're wrong" {
  other = "01 B.\n05 C PIC X. *> POS 7"
  expect refreshed(copybook("01 NO PIC X.\n{other}")) == copybook("01 NO PIC X(12).\n{other}")
}

test "a range isn't left half changed" {
  expect beside("POS 9 THROUGH 12") == "POS 13 THROUGH 16"
  expect beside("START 9 END 12") == "START 13 END 16"
}

test "an old position in a form that isn't known is pointed out" {
  expect beside("POS 9,4").cut('\n') is ("POS 9,4", some(_))
}

test "an old position in a list at the top of the file is pointed out" {
  header = "* NO      POS 1-8\n* BRANCH  POS 9-12\n01 R.\n"
  done = widening.widen(
    copybook("{header}05 NO PIC X(8).\n05 BRANCH PIC X(4).\n05 PIC X(9)."),
    Request { names: ["NO"], positions: 12 },
  )

  expect done.notes.map(note => note.line) == [0, 1]
}

test "a record's old length is pointed out, beside its FD or with a comma" {
  record = "01 R.\n05 NO PIC X(8).\n05 A PIC X(1200)."
  header = each("FD F. *> RECORD LENGTH 1208", "* LENGTH IS 1,208")
  expect refreshed(copybook("{header}\n{record}")).ends_with(".\n1 stale\n")
}

test "a length is pointed out if it fits both its neighbor and another field that it names" {
  expect refreshed(copybook("05 A PIC X(8).\n05 B PIC X.\n* A HAS LEN 8\n05 NO PIC X(8)."))
    .ends_with(".\n3 stale\n")
}

test "a length that's right for the entry that it names doesn't get its neighbor's" {
  code = "05 CUST-KEY.\n10 A PIC X(4).\n10 NO PIC X(8).\n* CUST-KEY LENGTH 12\n05 PIC X(12)."
  new_code = code.replace("X(8)", "X(12)").replace("05 PIC X(12)", "05 PIC X(8)")
  expect refreshed(copybook(code)) == copybook(new_code) + "4 stale\n"
}

test "a length is refreshed if it names another view that grows alike" {
  code = "05 NO PIC X(8).\n05 A REDEFINES NO\nPIC X(8)\n. *> NO, 8 BYTES"
  expect refreshed(copybook(code)) == copybook(code.replace("8", "12"))
}

test "numbers that weren't the place of anything that moved are left in peace" {
  expect beside("SINCE 1998, 1 = YES, 4 LETTERS") == "SINCE 1998, 1 = YES, 4 LETTERS"
}

test "a record that grows has its length refreshed, comma and all" {
  code = "01 R.\n05 NO PIC X(8).\n05 A PIC X(992).\n05 B PIC X(200).\n* RECORD LENGTH 1,200 BYTES"
  expect refreshed(copybook(code)) == copybook(code.replace("(8)", "(12)").replace(",200", ",204"))
}

test "a start and a length that read as one number are still pointed out, and an amount isn't" {
  (comment, note) = each(
    ("SORTED ON (9,100)", "2 stale\n"),
    ("AT 9,109,209,309,409,509,609,709", "2 stale\n"),
    ("UP TO 1,100 EUR", ""),
  )
  code = "05 NO PIC X(8).\n05 A PIC X(100). *> {comment}"
  expect refreshed(copybook(code)) == copybook(code.replace("(8)", "(12)")) + note
}

type Large = Int where 1000 <= it <= 400_000_000

test "any numbers with commas are refreshed, and keep them" (ahead: Large, gap: Large) {
  expect refreshed(with_commas(ahead, 8, gap)) == with_commas(ahead, 12, gap - 4)
}

fn with_commas(ahead: Int, size: Int, gap: Int) -> Text {
  copybook("""
    05 A PIC X({ahead}).
    * POS {(ahead + 1).with_commas()}-{(ahead + size).with_commas()}
    05 NO PIC X({size}).
    05 PIC X({gap}).
    * {gap.with_commas()} BYTES
    * RECORD LENGTH {(ahead + size + gap).with_commas()} BYTES
    """)
}

test "no part of a longer number is changed, wherever column 72 cuts it" {
  mark = each("", ",", ".", "'", "_", "/", ":")
  number = each("1{mark}200", "200{mark}500", "200{mark}5", "1{mark}200{mark}200")
  comment = each("#", "# BYTES", "LEN #", "RECORD LENGTH # BYTES").replace("#", number)
  start = each("      * ", "       05 PIC X(200). *> ")
  line = start.pad_end(72 - each(1..=comment.size + 2)) + comment
  filler = if start.contains("PIC") { "" } else { copybook("05 PIC X(200).") }
  expect refreshed("{copybook("05 NO PIC X(8).")}{line}\n{filler}")
    .contains(line.replace("X(200)", "X(196)"))
}

test "a range isn't changed if its other end is part of a longer number" {
  line = "       05 NO PIC X(8). *> 1.001-008\n"
  expect refreshed(line) == line.replace("(8)", "(12)") + "1 stale\n"
}

test "a number isn't pulled apart at column 72 when its comment gets shorter" {
  was = "       05 PIC X(10)." + "*> POS 11 LEN 10 SINCE 1998".pad_start(54)
  now = "       05 PIC X(8)." + "*> POS 13 LEN 8 SINCE 1998".pad_start(55)
  expect refreshed("{copybook("05 NO PIC X(10).")}{was}") == "{copybook("05 NO PIC X(12).")}{now}"
}

test "a comment that touches its tag doesn't go with its filler, though one near it does" {
  (narrow, wide) = (copybook("05 NO PIC X(8).\n05 PIC X(4)."), copybook("05 NO PIC X(12)."))
  touching = "      *{"POS 9-12".pad_start(65)}CUSTOMER\n"
  expect refreshed(narrow + touching) == "{wide}{touching}3 orphaned\n"
  expect refreshed(narrow + touching.replace(" POS 9-12", "POS 9-12 ")) == wide
}

test "an entry's name keeps a comment from going with its filler, but not from being refreshed" {
  expect refreshed(copybook("05 NO PIC X(8).\n* FILLER 9-12\n05 PIC X(4)."))
    == copybook("05 NO PIC X(12).\n* FILLER 9-12") + "2 orphaned\n"
  expect refreshed(copybook("05 NO PIC X(8).\n* FILLER 9-14\n05 PIC X(6)."))
    == copybook("05 NO PIC X(12).\n* FILLER 13-14\n05 PIC X(2).")
}

test "a comment may name an entry in the middle of another alphabet's words" {
  code = "* 支店BRANCHは @9\n01 R.\n05 NO PIC X(8).\n05 BRANCH PIC X(4).\n05 PIC X(50)."
  expect refreshed(copybook(code)).ends_with(".\n1 stale\n")
}

test "a comment and its tag each get their note, but a line is only called stale once" {
  (comment, told) = each(("X 9-12", "2 stale\n"), ("POS 30", "2 unmatched\n2 unmatched\n"))
  line = tagged("05 A PIC X(4). *> {comment}", comment)
  expect refreshed(copybook("05 NO PIC X(8).") + line) == copybook("05 NO PIC X(12).") + line + told
}

test "a comment that fits two entries and has a wrong number gets both notes" {
  code = "05 A PIC X(8).\n* POS 30-37 LEN 8\n05 NO PIC X(8)."
  expect refreshed(copybook(code))
    .ends_with("LEN 12\n       05 NO PIC X(12).\n2 ambiguous\n2 unmatched\n")
}
