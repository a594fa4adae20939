// Cuts a copybook into words, literals and periods, and remembers where each one is written.
import ./source { Line, Unreadable }

const card_width = 80

// Some columns of one line's body. They count from 0, which is column 8.
pub data Span { line: Int, from: Int, to: Int }

pub type Kind = word | literal | period

// A literal that's continued has one token for each of its lines.
pub data Token { kind: Kind, text: Text, span: Span }

// Where a line's code ends, and its `*>` comment starts if it has one.
pub fn code_size(line: Line) -> Int {
  if line.is_comment() { return 0 }

  body = line.body()
  var at = 0
  while at < body.size and not body[at..].starts_with("*>") {
    at = if body[at] == ' ' { at + 1 } else { token_end(body, at) }
  }

  at
}

pub fn has_code(line: Line) -> Bool { not line.body()[..code_size(line)].trim().is_empty() }

pub fn comment(line: Line) -> [u8] { line.body()[code_size(line)..].trim_end() }

pub fn read(lines: [Line]) -> List<Token> {
  var tokens = List<Token>()
  for number, line in lines {
    // Whatever follows a line end that isn't LF would pass for a comment or a tag.
    if line.text.trim_end().has('\r') or (lines.size == 1 and line.text.size > card_width) {
      fail Unreadable { line: number, reason: "lines have to end with LF or CR LF" }
    }

    code = line.body()[..code_size(line)]
    if line.text.first_items(source.body_start + code.size).has('\t') {
      fail Unreadable { line: number, reason: "a tab hides which columns the code is in" }
    }

    if line.is_comment() { continue }
    if line.indicator() is not ' ' | '-' {
      fail Unreadable { line: number, reason: "column 7 isn't that of fixed-format COBOL" }
    }

    if line.indicator() == '-' and not (code.trim_start().first() is some(c) and is_quote(c)) {
      fail Unreadable { line: number, reason: "only a literal in quotes may be continued" }
    }

    read_line(number, code, edit tokens)
  }

  without_listing_statements(tokens)
}

// Within an entry, such a word may be meant for a name, unless it has a line to itself.
fn without_listing_statements(all: [Token]) -> List<Token> {
  var kept = List<Token>()
  for line in all.chunks_by(token => token.span.line) {
    is_alone = line.count(token => token.kind is not :period) == 1
    for token in line {
      word = token.text.upper_ascii()
      if word is not "EJECT" | "SKIP1" | "SKIP2" | "SKIP3" {
        kept.push(token)
      } else if not is_alone and kept.last() is some(last) and last.kind is not :period {
        reason = "{word} is a reserved word, so it can't be part of an entry"
        fail Unreadable { line: token.span.line, reason }
      }
    }
  }

  kept
}

fn read_line(line: Int, code: [u8], edit tokens: List<Token>) {
  var from = code.skip(0, " ")
  while from < code.size {
    end = token_end(code, from)

    // Punctuation only separates when a space follows it, so the period in 9(5).99 stays.
    last = code[end - 1]
    is_open = open_quote(code[from..end]) is not none
    to = if last is '.' | ',' | ';' and not is_open { end - 1 } else { end }
    if to > from {
      text = code[from..to]
      kind: Kind = if text.any(c => is_quote(c)) { :literal } else { :word }
      tokens.push(Token { kind, text: text.utf8_lossy(), span: Span { line, from, to } })
    }

    if to < end and last == '.' {
      tokens.push(Token { kind: :period, text: ".", span: Span { line, from: to, to: end } })
    }

    from = code.skip(end, " ")
  }
}

fn is_quote(c: u8) -> Bool { c is '\'' | '"' }

// Returns the quote that's open once `c` has been read.
fn quote_after(open: u8?, c: u8) -> u8? {
  if open is none and is_quote(c) { c } else if open == c { none } else { open }
}

fn open_quote(text: [u8]) -> u8? {
  var open: u8? = none
  for c in text { open = quote_after(open, c) }
  open
}

// Finds the first space that isn't in quotes.
fn token_end(code: [u8], from: Int) -> Int {
  var at = from, open: u8? = none
  while at < code.size and (code[at] != ' ' or open is not none) {
    open = quote_after(open, code[at])
    at += 1
  }

  at
}
