// Writes a plan into a copybook's lines, changing as little as it can and staying within column 72.
import ./comments { Refresh }
import ./layout { Layout }
import ./source { Line, body_width, padded }
import ./tokens { Span }

// What's to be done to one line.
data Edits { pictures: List<(Span, Text)> = [], removals: List<Span> = [] }

// `before` has the layouts that these lines describe, and `after` what they're to become.
pub fn apply(lines: [Line], before: [Layout], after: [Layout], refresh: Refresh) -> List<Line> {
  edits = find_edits(before, after)
  var output = List<Line>()
  for number, old_line in lines {
    var line = copy old_line
    if refresh.tags.get(number) is some(tag) {
      line.text = concat([line.text[..source.body_end], tag])
    }

    if not edits.has(number) and not refresh.comments.has(number) {
      output.push(line)
      continue
    }

    // A comment is dropped with the code that was beside it.
    var rows = edit_code(line, edits.get(number) else Edits {}, is_continued(lines, number))
    if not rows.is_empty() or not tokens.has_code(line) {
      add_comment(
        edit rows,
        refresh.comments.get(number) else tokens.comment(line),
        tokens.code_size(line),
      )
    }

    output.append(assemble(line, rows, lines[0].ending))
  }

  output
}

fn find_edits(before: [Layout], after: [Layout]) -> Map<Int, Edits> {
  var edits = Map<Int, Edits>()
  for at, layout in before {
    for index, item in layout.items {
      new = after[at].items[index].field else continue
      if new.bytes == 0 {
        for span in item.spans { edits.get_or_insert(span.line, Edits {}).removals.push(span) }
      } else if item.field != new {
        span = item.picture_span else panic("only a field with a picture is resized")
        edits.get_or_insert(span.line, Edits {}).pictures.push((span, new.picture))
      }
    }
  }

  edits
}

// A continued literal takes in every column up to 72, so moving it would change its value.
fn is_continued(lines: [Line], number: Int) -> Bool {
  next = lines[number + 1..].first_where(line => tokens.has_code(line))
  next?.indicator() == '-'
}

// Returns the line's new code, in as many rows as it needs. That's none if it was all removed.
fn edit_code(line: Line, edits: Edits, is_pinned: Bool) -> List<List<u8>> {
  var first = copy line.body()[..tokens.code_size(line)]
  for span in edits.removals {
    for column in span.from..span.to { first[column] = ' ' }
  }

  // Going from right to left leaves the other pictures where their spans say.
  var rows: List<List<u8>> = [first.trim_end()]
  for (span, picture) in reverse edits.pictures {
    rows = replace_word(rows[0], span, picture, is_pinned and rows.size == 1) + rows[1..]
  }

  rows.filter(row => row.any(c => c is not ' ' | ',' | ';'))
}

fn replace_word(row: [u8], span: Span, text: Str, is_pinned: Bool) -> List<List<u8>> {
  old_end = span.to + row[span.to..].find_or_end(' ')  // A period stays with its word.
  head = row[..span.from]
  word = concat([text, row[span.to..old_end]])
  word_end = head.size + word.size
  rest_at = row.skip(old_end, " ")
  rest = row[rest_at..]

  var rows: List<List<u8>> = if word_end <= body_width {
    [concat([head, word])]
  } else {
    [head.trim_end(), indented(word, body_width - word.size)]
  }

  if rest.is_empty() { return rows }

  // What follows a wide gap was lined up on purpose, so it keeps its column if it can.
  column = if word_end < rest_at and (rest_at - old_end > 1 or is_pinned) {
    rest_at
  } else {
    word_end + 1
  }

  if column + rest.size <= body_width and (column == rest_at or not is_pinned) {
    rows[0] = concat([padded(rows[0], column), rest])
  } else {
    rows.push(indented(rest, rest_at))
  }

  rows
}

fn indented(text: [u8], column: Int) -> List<u8> { concat([padded([], column), text]) }

// Turns rows into lines. Only the first has a sequence number and a tag.
fn assemble(line: Line, rows: [List<u8>], usual_ending: Str) -> List<Line> {
  if rows.is_empty() { return [] }

  has_padding = line.text.size > source.body_end or line.text.last() == ' '
  blank = Line { text: padded([], if has_padding { line.text.size } else { 0 }), ending: "" }
  ending: Text = if not line.ending.is_empty() {
    line.ending
  } else if usual_ending == "\r\n" {
    "\r\n"
  } else {
    "\n"
  }

  var lines = List<Line>()
  for index, row in rows {
    lines.push(Line { ..(if index == 0 { line } else { blank }).with_body(row), ending })
  }

  lines[lines.size - 1].ending = line.ending
  lines
}

// A comment goes as near to its old column as it can, or else on a row of its own.
fn add_comment(edit rows: List<List<u8>>, comment: [u8], old_column: Int) {
  if comment.is_empty() { return }

  furthest = body_width - comment.size
  if rows.last() is some(last) and last.size < furthest {
    rows[rows.size - 1] = concat([padded(last, old_column.clamp(last.size + 1, furthest)), comment])
  } else {
    rows.push(indented(comment, min(old_column, furthest)))
  }
}
