test "any file is put back together byte for byte" (pieces: List<Piece>) {
  file = concat(pieces.map(piece => piece.text))
  expect join(split(file)) == file
}

table Piece | text: Str {
  letter    | "A"
  space     | " "
  accent    | "é"
  line_feed | "\n"
  carriage  | "\r"
}

test "a line is cut into its indicator, body and tag" {
  line = split("000100*" + "B".repeat(65) + "TAG\r\n")[0]
  expect line.is_comment() and line.ending == "\r\n"
  expect line.body() == "B".repeat(65).bytes and line.tag() == "TAG".bytes
}

test "a short line has a blank indicator, and no body or tag" {
  line = split("0001")[0]
  expect line.indicator() == ' ' and line.body().is_empty() and line.tag().is_empty()
}
