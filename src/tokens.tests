import ./source

fn texts(file: Str) -> Text { read(source.split(file)).map(token => token.text).join("|") }

test "only the body of a code line is read" {
  expect texts(
    "000100 05 A PIC X.".pad_end(72) + "TAG\n000200* 05 B.\n      D 05 C.\n\n       EJECT"
  ) == "05|A|PIC|X|."
}

test "a listing statement is passed over on a line of its own, or between entries" {
  word = each("EJECT", "SKIP1", "skip2", "Skip3")
  expect texts("       05 A\n       {word} *> NEW PAGE\n       PIC X.") == "05|A|PIC|X|."
  expect texts("       05 A.\n       {word}.\n       10 B.") == "05|A|.|.|10|B|."
  expect texts("       05 A. {word}\n       10 B VALUE '{word}'.") == "05|A|.|10|B|VALUE|'{word}'|."
}

test "punctuation separates only before a space" {
  expect texts("       PIC 9,999.99. VALUE 1, 2; 3 .") == "PIC|9,999.99|.|VALUE|1|2|3|."
}

test "a literal may hold spaces, periods, quotes and a comment's mark" {
  expect texts(`       VALUE 'IT''S. *> "A' X"0D". *> 1-8`) == `VALUE|'IT''S. *> "A'|X"0D"|.`
}

test "a literal is continued" {
  expect texts("       VALUE 'ONE.\n      -    'TWO'.") == "VALUE|'ONE.|'TWO'|."
}

test "a token knows its columns" {
  expect read(source.split("\n           05 A."))[1].span == Span { line: 1, from: 7, to: 8 }
}

test "lines whose columns or words can't be trusted are refused" {
  line = each(
    "\t05 A PIC X.",
    "\t05 ADDR PIC X.",
    "       05\tA.",
    "01 CUSTOMER.",
    "      -    MER-NO PIC X.",
  )
  expect texts("\n{line}") fails Unreadable { line: 1, .. }
}
