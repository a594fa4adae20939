// Finds the offsets and lengths that a comment mentions, such as POS 9-16 or LEN=8, and changes
// them.
import unicode

// A `loose` term may well be a position, but needn't be. It has a keyword with other meanings, or
// it's just a range, or a number that's the whole comment.
pub type Kind = offset | position | loose | length

// A number, and where its digits are in the comment.
pub data Number { value: Int, from: Int, to: Int }

// `last` is the end of a range.
pub data Term { kind: Kind, first: Number, last: Number? = none }

pub data Terms {
  all: List<Term> = [],
  has_label: Bool = false,  // It has a labelled position, or says RECORD LENGTH.
  rest: List<u8>,           // The comment in capitals, with spaces in place of its terms.
}

// Whether there's no ASCII letter or digit outside its terms.
pub fn Terms.stand_alone(self) -> Bool { not @rest.any(c => c.is_letter() or c.is_digit()) }

table keyword(word: Str) -> Kind? {
  "OFFSET" or "OFFSETS"                        => :offset
  "POS" or "POSN" or "POSITION" or "POSITIONS" => :position
  "COL" or "COLS" or "BYTE" or "BYTES"         => :loose
  "START" or "OFF" or "DISP"                   => :loose
  "LEN" or "LENGTH" or "SIZE" or "LRECL"       => :length
  else                                         => none
}

pub fn is_unit(word: Str) -> Bool { word is "BYTE" | "BYTES" }

const digits = ascii_set("0123456789")
const name_bytes = ascii_set_where(c => c is 'A'..='Z' | '0'..='9' | '-')
const within_number = ascii_set(".,/:'_")
const after_keyword = ascii_set(" :=.(")
const frame = ascii_set(" *>")

pub fn find(comment: [u8]) -> Terms {
  text = comment.upper_ascii()
  var found = Terms { has_label: says_record_length(text), rest: text }, at = 0
  while at < text.size {
    if not text[at].is_letter() and not text[at].is_digit() {
      at += 1
    } else if read_term(text, at) is some((term, end)) {
      found.all.push(term)
      if term.kind is not :length and (term.first.from > at or ends_with_label(text[..at])) {
        found.has_label = true
      }

      found.rest[at..end].fill(' ')
      at = end
    } else {
      at = text.skip(number_end(text, at), name_bytes)
    }
  }

  found
}

fn says_record_length(text: [u8]) -> Bool {
  text.contains("RECORD ") and " {words_in(text).join(" ")} ".contains(" RECORD LENGTH ")
}

// Whether a range that comes next is plainly a position, though it has no keyword.
fn ends_with_label(text: [u8]) -> Bool {
  word = words_in(text).last_where(each => each != "IS") else return false
  word is "COLUMN" | "COLUMNS" or keyword(word) is some(:position | :offset)
}

// Returns the term that starts here, and where it ends.
fn read_term(text: [u8], at: Int) -> (Term, Int)? {
  word_end = text.skip(at, name_bytes)
  kind = keyword(text[at..word_end].utf8_lossy())
  first = try read_number(text, if kind is none { at } else { text.skip(word_end, after_keyword) })
  last = if kind == :length { none } else { read_range_end(text, first) }
  end = (last else first).to
  if goes_on(text[end..]) { return none }
  if kind is not none or last is not none {
    return (Term { kind: kind else :loose, first, last }, end)
  }

  unit_at = text.skip(end, " ")
  unit_end = text.skip(unit_at, name_bytes)
  if is_unit(text[unit_at..unit_end].utf8_lossy()) {
    return (Term { kind: :length, first }, unit_end)
  }

  is_alone = text.skip(0, frame) == at and text.skip(end, frame) == text.size
  if is_alone { (Term { kind: :loose, first }, end) } else { none }
}

fn read_number(text: [u8], from: Int) -> Number? {
  to = number_end(text, from)
  if to == from { return none }
  Number { value: try text[from..to].replace(",", "").to_int(), from, to }
}

// A comma between a digit and just three more is part of the number.
fn number_end(text: [u8], from: Int) -> Int {
  var to = text.skip(from, digits)
  while to > from and text.get(to) == ',' and text.skip(to + 1, digits) == to + 4 { to += 4 }
  to
}

fn read_range_end(text: [u8], first: Number) -> Number? {
  at = text.skip(first.to, " ")
  link = try ["-", "..", "TO", "THRU", "THROUGH", "END"].first_where(
    word => text[at..].starts_with(word)
  )
  read_number(text, text.skip(at + link.size, " "))
}

// Whether the digits before this are part of something longer, such as a date, a name or a price.
fn goes_on(rest: [u8]) -> Bool {
  next = rest.first() else return false
  name_bytes.has(next) or has_more_digits(next, rest.get(1))
}

// Takes the two bytes on one side of a number.
fn has_more_digits(near: u8?, far: u8?) -> Bool {
  next = near else return false
  next.is_digit() or (within_number.has(next) and far?.is_digit() == true)
}

// Whether these bytes are just a part of a number, as 200 is of 1.200.
pub fn is_part_of_number(text: [u8], from: Int, to: Int) -> Bool {
  has_more_digits(text.get(from - 1), text.get(from - 2))
    or has_more_digits(text.get(to), text.get(to + 1))
}

// Every number, whatever it means.
pub fn numbers_in(comment: [u8]) -> List<Number> {
  var found = List<Number>(), at = 0
  while at < comment.size {
    // One that's too long to read may be a list, so its first part stands for it.
    read = read_number(comment, at) else read_number(comment[..comment.skip(at, digits)], at)
    if read is some(number) { found.push(number) }
    at = max(number_end(comment, at), at + 1)
  }

  found
}

const joiners = ascii_set("-_")

// Every word and number, in any alphabet, so that none is overlooked. A byte that isn't UTF-8 is
// taken for a letter, and a row of dashes isn't a word.
pub fn words_in(text: [u8]) -> List<Text> {
  spaced = space_out(text, c => unicode.is_letter(c) or c == '\u{FFFD}')
  spaced.words().map(word => "{word.trim_chars(joiners)}").filter(word => not word.is_empty())
}

// Keeps what could be entries' names, in capitals. Unlike a word, a name ends where another
// alphabet begins, and keeps any hyphens at its ends, so the suffix -KEY doesn't name KEY.
pub fn only_names(text: [u8]) -> Text { space_out(text.upper_ascii(), c => c is 'A'..='Z') }

// Puts a space in place of all but these letters, digits, hyphens and underscores.
fn space_out(text: [u8], is_letter: fn(Char) -> Bool) -> Text {
  var spaced = ""
  spaced.reserve(text.size)
  for c in text.utf8_lossy().chars {
    spaced.push_char(if c is '0'..='9' | '-' | '_' or is_letter(c) { c } else { ' ' })
  }

  spaced
}

// Gives numbers new values. They have to be in the order of the comment.
pub fn replace(comment: [u8], changes: [(Number, Int)]) -> List<u8> {
  var text = copy comment
  for (number, value) in reverse changes { text = replace_one(text, number, value) }
  text
}

// Uses a wide gap to keep the rest of the comment in its columns.
fn replace_one(text: [u8], number: Number, value: Int) -> List<u8> {
  width = number.to - number.from
  written = written_like(text[number.from..number.to], value)
  (head, tail) = (text[..number.from], text[number.to..])
  growth = written.size - width
  gap = " ".repeat(max(growth, 1) + 1)
  if growth > 0 and head.ends_with(gap) {
    return concat([head[..head.size - growth], written, tail])
  }

  gap_at = tail.find_bytes(gap) else return concat([head, written, tail])
  concat([head, written, tail[..gap_at], " ".repeat(gap.size - growth), tail[gap_at + gap.size..]])
}

// Keeps the old number's leading zeros and commas.
fn written_like(was: [u8], value: Int) -> Text {
  var written = value.zero_pad(if was[0] == '0' { was.count(c => c != ',') } else { 1 })
  var at = written.size - 3
  while at > 0 and was.has(',') {
    written.insert(at, ",")
    at -= 3
  }

  written
}
