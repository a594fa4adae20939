import ./filler
import ./place { Place }
import ./samples { copybook, layout_of }
import ./source
import ./tokens

fn entries_of(code: Str) -> List<Entry> { read(tokens.read(source.split(copybook(code)))) }
fn entry_of(code: Str) -> Entry { entries_of(code)[0] }

test "clauses come in any order and case, over several lines" {
  entry = entry_of(
    "05 amounts redefines raw occurs 12 times ascending key is a indexed by i\nusage is comp-3 picture is s9(7)v99 value zero."
  )
  expect entry.level == 5 and entry.name == "AMOUNTS" and entry.redefines == "RAW"
  expect entry.occurs == 12 and entry.usage == :packed and entry.picture?.text == "s9(7)v99"
  expect not entry.spells_out_bytes and entry.obstacle is none
}

test "index names are told from the rest of an OCCURS clause" {
  (before, after) = each(("", ""), ("ASCENDING KEY IS K ", ""), ("", " DESCENDING K"))
  code = "05 OCCURS 2 TIMES {before}\n{each("INDEXED BY", "indexed")} i, j{after} PIC X."
  expect entry_of(code).index_names == ["I", "J"]
}

test "an entry has no name if it says FILLER, or leaves the name out" {
  expect entry_of(each("05 FILLER PIC X.", "05 PIC X.", "05.", "05 REDEFINES A.")).name is none
}

test "sign clauses are read, and so are those that don't affect the size" {
  expect entry_of("05 A PIC S9 SIGN IS LEADING SEPARATE CHARACTER.").sign
    == SignClause { is_leading: true, is_separate: true }
  expect entry_of("05 A PIC S9 TRAILING.").sign == SignClause {}
  expect entry_of("01 A IS GLOBAL PIC 9 BLANK WHEN ZERO JUST RIGHT.").name == "A"
}

test "a value that spells out bytes is told from a blank one" {
  expect not entry_of(
    "05 A PIC X(4) VALUE {each("SPACES", "ALL ' '", "IS LOW-VALUES", "0")}."
  ).spells_out_bytes
  expect entry_of(
    "88 A VALUES {each("'AB'", "'  '", "ZERO 1", "1\n2 THRU 5\n7 8\n9")}."
  ).spells_out_bytes
}

test "what makes a record's length uncertain is an obstacle" {
  clause = each("SYNC", "OCCURS 0 TO 5 DEPENDING ON N", "OCCURS 5 DEPENDING N")
  expect entry_of("05 A PIC 9 COMP {clause}.").obstacle is not none
}

test "an entry that isn't understood fails its file" {
  code = each(
    "COPY OTHER.",
    "50 A PIC X.",
    "05 A PIC 9 COMP-X.",
    "05 A PIC.",
    "05 A OCCURS 0.",
    "05 A PIC X",
  )
  expect entries_of(code) fails Unreadable { line: 0, .. }
}

test "a missing period doesn't swallow the next entry" {
  first = each("05 A PIC X", "05 A PIC X VALUE 'A'", "05 A OCCURS 2 INDEXED BY I", "88 A VALUE 1")
  expect entries_of("{first}\n10 B PIC X.") fails Unreadable { line: 1, .. }
}

// One whole clause of each form, apart from the picture.
const clauses: List<Text> = [
  "USAGE IS DISPLAY",
  "COMP-3",
  "REDEFINES B",
  "OCCURS 3",
  "OCCURS 3 TIMES",
  "OCCURS 1 TO 3 DEPENDING ON N",
  "OCCURS 3 ASCENDING KEY IS K L INDEXED BY I J",
  "VALUE 0",
  "VALUE IS SPACES",
  "VALUE ALL '*'",
  "VALUE 'A' & X'0D'",
  "VALUE TAB-CHAR",
  "VALUE 'A\n-'B'",
  "SIGN IS LEADING",
  "TRAILING SEPARATE CHARACTER",
  "JUSTIFIED RIGHT",
  "BLANK WHEN ZERO",
  "SYNC LEFT",
  "IS EXTERNAL",
]

test "any two clauses are read, wherever the lines break" {
  (first, second) = (each(clauses), each(clauses))
  if first.starts_with("VALUE") and second.starts_with("VALUE") { return }

  code = "01 A\n{first}\nPIC 9 {second}.".replace(" ", each(" ", "\n"))
  expect entry_of(code).picture?.text == "9"
}

test "a word that may change the size isn't passed over after any clause" {
  word = each("COMP-X", "COMP-6", "COMPUTATIONAL-N", "DYNAMIC LENGTH")
  expect entries_of("01 A PIC 9\n{each(clauses)}\n{word}.") fails Unreadable { .. }
}

test "an unknown word isn't passed over, unless a name could stand there" {
  clause = each(clauses.filter(text => not text.contains(" ON ") and not text.contains(" BY ")))
  expect entries_of("01 A PIC 9\n{clause}\nUNHEARD-OF.") fails Unreadable { .. }
}

test "a missing period is noticed between any two entries" {
  first = each(
    clauses.map(clause => "05 A PIC 9\n{clause}")
      + ["88 A VALUE 1", "88 A VALUE 'A' THRU 'C' ZERO", "66 A RENAMES B"]
  )
  second = each("05 B PIC X.", "05 PIC X.", "05 G.", "88 B VALUE 2.")
  expect entries_of("{first}{each(" ", "\n")}{second}") fails Unreadable { .. }
}

test "a missing period is noticed between a file's entry and a field" {
  expect entries_of("FD F RECORD 80\n01 A PIC X(80).") fails Unreadable { .. }
}

test "any list of values is read" {
  values = each(
    "1 2 3",
    "1, 2,3",
    "1 2.5E1",
    "1 THRU 5 7 THROUGH 9",
    "1 ZERO",
    "1 QUOTE",
    "1 ALL '9'",
    "'A' TAB-CHAR",
  )
  expect entry_of("88 A VALUES ARE {values} {each("", "WHEN SET TO FALSE IS 0")}.").spells_out_bytes
}

test "no word in the place of a name leaves a field free to be taken for filler" {
  word = each(clause_words + ["DISPLAY", "DISPLAY-1", "NATIONAL", "BINARY", "INDEX", "IS"])
  code = "05 A PIC X. 05 {word} PIC {each("X", "9")}."
  found = layout_of(code) catch _ { return }  // It may be unreadable.
  expect not filler.classify(found.items, [])[2] or found.obstacle is not none
}

// Every word that means something to the reader.
const reserved = """
    ALL ARE ASCENDING BINARY BLANK BY CHARACTER COMP COMP-1 COMP-2 COMP-3 COMP-4 COMP-5 COMP-X
    COMPUTATIONAL COMPUTATIONAL-3 DEPENDING DESCENDING DISPLAY DISPLAY-1 DYNAMIC EJECT EXTERNAL FD
    GLOBAL IN INDEX INDEXED IS JUST JUSTIFIED LEADING LEFT NATIONAL OCCURS OF PACKED-DECIMAL PIC
    PICTURE POINTER RECORD REDEFINES RENAMES RIGHT SD SEPARATE SIGN SKIP1 SKIP2 SKIP3 SPACES SYNC
    SYNCHRONIZED THRU TIMES TO TRAILING USAGE VALUE VALUES WHEN ZERO
    """

// The names that the code defines, and each item's place and whether it's filler.
fn meaning_of(code: Str) -> (List<Text>, List<Place>, List<Bool>) {
  found = layout_of("05 A PIC X.\n{code}")
  (found.names, found.items.map(item => item.place), filler.classify(found.items, []))
}

test "any word for a name means what an ordinary name would, or else the file fails" {
  word = each(reserved.words().map(each => "{each}") + clause_words)
  code = each(
    "05 # PIC X(6).",
    "05 # PIC 9(6).",
    "05 #\nPIC S9(6) COMP-3.",
    "05\n# PIC X.",
    "05 #. 10 B PIC 9(6).",
    "88 # VALUE 'A'.",
    "66 # RENAMES A.",
    "05 B PIC 9(6) OCCURS 2 INDEXED BY #.",
  )
  written = code.replace("#", each(word, word.lower_ascii()))
  meaning = meaning_of(written) catch _ { return }  // It may be unreadable.
  (names, places, is_filler) = meaning_of(code.replace("#", "PLAIN"))
  expect meaning == (names.map(name => name.replace("PLAIN", word)), places, is_filler)
}
