// The lines of a fixed-format COBOL file. Columns 1 to 6 hold a sequence number, column 7 an
// indicator, columns 8 to 72 the body, and whatever follows is a tag that compilers ignore.
//
// Lines are kept as bytes, since old files are seldom UTF-8, and a column is one byte.

pub const body_start = 7
pub const body_end = 72
pub const body_width = body_end - body_start

// `ending` is empty on a last line that has no line break.
pub data Line { text: List<u8>, ending: Text }

// Why a file can't be read as a copybook. `line` is an index into its lines.
pub data Unreadable { line: Int, reason: Text }

pub fn split(file: [u8]) -> List<Line> {
  var lines = List<Line>(), start = 0
  while start < file.size {
    (text, rest) = file[start..].cut('\n')
    start += text.size + 1
    lines.push(
      if rest is none {
        Line { text, ending: "" }
      } else if text.strip_suffix("\r") is some(shorter) {
        Line { text: shorter, ending: "\r\n" }
      } else {
        Line { text, ending: "\n" }
      }
    )
  }

  lines
}

pub fn join(lines: [Line]) -> List<u8> {
  var file = List<u8>()
  for line in lines {
    file.extend(line.text)
    file.extend(line.ending)
  }

  file
}

// Returns as much of these columns as the line has. They count from 0.
fn Line.columns(self, from: Size, to: Size) -> [u8] {
  require from <= to

  @text[min(from, @text.size)..min(to, @text.size)]
}

pub fn Line.indicator(self) -> u8 { @text.get(body_start - 1) else ' ' }
pub fn Line.body(self) -> [u8] { @columns(body_start, body_end) }
pub fn Line.tag(self) -> [u8] { @text[min(body_end, @text.size)..] }

// Debugging lines count as comments, as they do for a compiler unless it's told otherwise.
pub fn Line.is_comment(self) -> Bool { @indicator() is '*' | '/' | 'D' | 'd' }

// Returns the line with a new body. A line that was padded with spaces keeps its length.
pub fn Line.with_body(self, body: [u8]) -> Line {
  require body.size <= body_width

  // The sequence number, the indicator and the tag keep their columns.
  claim every i in 0..@text.size {
    if i < 7 or i >= 72 { result.text.get(i) == @text[i] }
  }

  // The body is in columns 8 to 72, and nothing new is past them.
  claim every i in 0..body.size { result.text.get(7 + i) == body[i] }
  claim result.text.size <= max(72, @text.size)

  var text = padded(@columns(0, body_start), body_start)
  text.extend(body)
  if @text.size > body_end or @text.last() == ' ' { text = padded(text, min(@text.size, body_end)) }
  text.extend(@tag())
  Line { text, ending: @ending }
}

pub fn padded(text: [u8], size: Int) -> List<u8> {
  var longer = copy text
  longer.grow_to(size, ' ')
  longer
}
