fn terms_in(comment: Str) -> Text {
  found = find(comment)
  var words = found.all.map(
    term => "{term.kind.name} {term.first.value}" + (term.last.map(last => "-{last.value}") else "")
  )
  if not found.stand_alone() { words.push("prose") }
  words.join(", ")
}

fn with_first(comment: Str, value: Int) -> Text {
  replace(comment, [(find(comment).all[0].first, value)]).utf8_lossy()
}

test "each known way to write a position or a length is read as a term" {
  expect terms_in(each("*> POS 9-16", "pos. 009 - 016", "POSITIONS 9 THRU 16", "POS(9..16)"))
    == "position 9-16"
  expect terms_in("*> offset=8, len: 4") == "offset 8, length 4"
  expect terms_in("KEY 1-8 (8 BYTES)") == "loose 1-8, length 8, prose"
  expect terms_in("COLS 9-16, START 9") == "loose 9-16, loose 9"
  expect terms_in("*> 0009") == "loose 9"
}

test "a date, a reference or a price isn't a term" {
  comment = each(
    "2019-03-04",
    "CR-12-15",
    "SEE 9",
    "POS 9A",
    "1-2.50",
    "POS TERMINAL",
    "LEN 99999999999999999999",
  )
  expect terms_in(comment) == "prose"
}

test "a new number keeps its zeros, and a box keeps its border" {
  expect with_first("POS 009 A", 13) == "POS 013 A"
  expect with_first("POS 9 A", 13) == "POS 13 A"
  expect with_first("POS  9 A", 13) == "POS 13 A"
  expect with_first("POS 9 A    *", 113) == "POS 113 A  *"
  expect with_first("LEN 10 A  *", 6) == "LEN 6 A   *"
}

test "a comma between a digit and just three more is part of the number" {
  expect terms_in("POS 1,001-12,345,678 LEN 1,200") == "position 1001-12345678, length 1200"
  expect terms_in("POS 1, 200 BYTES") == "position 1, length 200"
  expect numbers_in("1,20 3,4000 5,600,7 A,800").map(number => number.value)
    == [1, 20, 3, 4000, 5600, 7, 800]
}

test "a new number has commas if the old one had" {
  expect with_first("LEN 999,999", 1_000_003) == "LEN 1,000,003"
  expect with_first("LEN 1,002", 998) == "LEN 998" and with_first("LEN 998", 1002) == "LEN 1002"
  expect with_first("POS 0,009", 13) == "POS 0,013"
}

test "any comment can be searched and changed" (pieces: List<Piece>, value: u16) {
  comment = concat(pieces.map(piece => piece.text))
  changed = replace(comment, find(comment).all.map(term => (term.first, Int(value))))
  expect changed.count(c => c.is_letter()) == comment.count(c => c.is_letter())
}

table Piece | text: Str {
  keyword   | "POS"
  unit      | "BYTES"
  space     | " "
  dash      | "-"
  comma     | ","
  zero      | "0"
  nine      | "9"
  accent    | "é"
}
