import ./samples { copybook }
import ./source
import ./tokens

fn entries_of(code: Str) -> List<Entry> { read(tokens.read(source.split(copybook(code)))) }
fn entry_of(code: Str) -> Entry { entries_of(code)[0] }

test "clauses come in any order and case, over several lines" {
  entry = entry_of(
    "05 amounts redefines raw occurs 12 times ascending key is a indexed by i\nusage is comp-3 picture is s9(7)v99 value zero."
  )
  expect entry.level == 5 and entry.name == "AMOUNTS" and entry.redefines == "RAW"
  expect entry.occurs == 12 and entry.usage == :packed and entry.picture?.text == "s9(7)v99"
  expect not entry.has_literal and entry.obstacle is none
}

test "filler needn't say so" {
  expect entry_of(each("05 FILLER PIC X.", "05 PIC X.", "05.", "05 REDEFINES A.")).name is none
}

test "signs, and clauses that don't affect the size" {
  expect entry_of("05 A PIC S9 SIGN IS LEADING SEPARATE CHARACTER.").separates_sign == true
  expect entry_of("05 A PIC S9 TRAILING.").separates_sign == false
  expect entry_of("01 A IS GLOBAL PIC 9 BLANK WHEN ZERO JUST RIGHT.").name == "A"
}

test "a literal is told from a value that fills any size" {
  expect not entry_of(
    "05 A PIC X(4) VALUE {each("SPACES", "ALL ' '", "IS LOW-VALUES", "0")}."
  ).has_literal
  expect entry_of(
    "88 A VALUES {each("'AB'", "'  '", "ZERO 1", "1\n2 THRU 5\n7 8\n9")}."
  ).has_literal
}

test "what makes a record's length uncertain is an obstacle" {
  clause = each("SYNC", "OCCURS 0 TO 5 DEPENDING ON N", "OCCURS 5 DEPENDING N")
  expect entry_of("05 A PIC 9 COMP {clause}.").obstacle is not none
}

test "what isn't understood is refused" {
  code = each(
    "COPY OTHER.",
    "50 A PIC X.",
    "05 A PIC 9 COMP-X.",
    "05 A PIC.",
    "05 A OCCURS 0.",
    "05 A PIC X",
  )
  expect entries_of(code) fails Unreadable { line: 0, .. }
}

test "a missing period doesn't swallow the next entry" {
  first = each("05 A PIC X", "05 A PIC X VALUE 'A'", "05 A OCCURS 2 INDEXED BY I", "88 A VALUE 1")
  expect entries_of("{first}\n10 B PIC X.") fails Unreadable { line: 1, .. }
}
