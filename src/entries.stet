// Reads the entries of a copybook, each of which runs from a level number to a period.
import ./field { Count, Usage }
import ./source { Unreadable }
import ./tokens { Span, Token }

// An FD or SD entry, which has no level number of its own.
pub const file_level = 0
pub const renames_level = 66
pub const condition_level = 88

pub data SignClause { is_leading: Bool = false, is_separate: Bool = false }

// Names are kept in capitals, since COBOL ignores their case.
pub data Entry {
  level: Int,
  spans: List<Span>,
  name: Text? = none,  // This is none for filler.
  redefines: Text? = none,
  renames: List<List<Text>> = [],  // A level 66's first and last items, each with its groups.
  picture: Token? = none,
  usage: Usage? = none,
  sign: SignClause? = none,
  is_justified: Bool = false,
  occurs: Count = 1,
  index_names: List<Text> = [],
  spells_out_bytes: Bool = false,    // It has a value that makes its bytes data.
  has_value_to_check: Bool = false,  // It has one that may depend on the field's size.
  obstacle: Text? = none,            // Why the record that it's in can't be widened.
  states_length: Bool = false,       // It's a file's entry, and says how long the records are.
}

pub fn Entry.line(self) -> Int { @spans[0].line }

pub fn read(all: [Token]) -> List<Entry> {
  var entries = List<Entry>(), start = 0
  while start < all.size {
    size = all[start..].find_where(token => token.kind is :period)
      else fail Unreadable { line: all[start].span.line, reason: "this entry has no period" }
    if size > 0 { entries.push(read_entry(all[start..start + size + 1])) }
    start += size + 1
  }

  entries
}

table usage_named(word: Str) -> Usage? {
  "DISPLAY" or "DISPLAY-1"              => :display
  "NATIONAL"                            => :national
  "COMP-3" or "COMPUTATIONAL-3" or "PACKED-DECIMAL" => :packed
  "COMP" or "COMPUTATIONAL" or "BINARY" => :binary
  "COMP-4" or "COMPUTATIONAL-4"         => :binary
  "COMP-5" or "COMPUTATIONAL-5"         => :binary
  "COMP-1" or "COMPUTATIONAL-1"         => :without_picture(4)
  "COMP-2" or "COMPUTATIONAL-2"         => :without_picture(8)
  "POINTER" or "INDEX"                  => :without_picture(4)
  else                                  => none
}

// Each of these can be a whole clause, as a usage can.
const one_word_clauses: List<Text> = [
  "LEADING", "TRAILING", "JUST", "JUSTIFIED", "SYNC", "SYNCHRONIZED", "GLOBAL", "EXTERNAL",
]

const clause_words: List<Text> = one_word_clauses
  + ["PIC", "PICTURE", "USAGE", "REDEFINES", "OCCURS", "VALUE", "VALUES", "SIGN", "BLANK"]

// These change a field's size in ways that aren't supported, so they mustn't pass for names.
const unsupported_words: List<Text> = [
  "COMP-6", "COMP-N", "COMP-X", "COMPUTATIONAL-6", "COMPUTATIONAL-N", "COMPUTATIONAL-X", "DYNAMIC",
]

fn starts_clause(word: Str) -> Bool {
  clause_words.has(word) or unsupported_words.has(word) or usage_named(word) is not none
}

// In a name's place, a whole clause would leave the entry with no name, and so pass it for filler.
fn is_refused_as_name(word: Str) -> Bool {
  one_word_clauses.has(word) or usage_named(word) is not none
}

fn starts_occurs_phrase(word: Str) -> Bool {
  word is "DEPENDING" | "ASCENDING" | "DESCENDING" | "INDEXED"
}

// What a keyword does in a VALUE clause.
type ValueKeyword =
  | blank   // It fills a field of any size with bytes that mean nothing.
  | quotes  // It fills a field of any size too, but with data.
  | starts_phrase
  | within_phrase  // It only comes within WHEN SET TO FALSE IS, and never straight after a value.

table value_keyword(word: Str) -> ValueKeyword? {
  "SPACE" or "SPACES"           => :blank
  "ZERO" or "ZEROS" or "ZEROES" => :blank
  "LOW-VALUE" or "LOW-VALUES"   => :blank
  "HIGH-VALUE" or "HIGH-VALUES" => :blank
  "NULL" or "NULLS"             => :blank
  "QUOTE" or "QUOTES"           => :quotes
  "ALL" or "THRU" or "THROUGH"  => :starts_phrase
  "WHEN" or "FALSE"             => :starts_phrase
  "SET" or "TO" or "IS"         => :within_phrase
  else                          => none
}

// Such a value keeps an item from being filler, and refuses a layout if its bytes would shift. A
// mistake here could lose data, so only the plainest blanks are let off.
fn spells_out_bytes(value: Str) -> Bool {
  value_keyword(value) != :blank and value is not "' '" | `" "` | "0" | "+0"
}

// Such values are pointed out if their field is widened. That's another question: ALL '9' is data
// but suits any size, while ' ' is blank but is written for one byte.
fn may_depend_on_size(words: [Text], starts_with_all: Bool) -> Bool {
  var follows_all = starts_with_all
  for word in words {
    suits_any_size = value_keyword(word) is not none
      or (word.has('0') and word.bytes.all(c => c is '0' | '+' | '-' | '.' | ','))
      or (follows_all and is_one_character(word))
    if not suits_any_size { return true }
    follows_all = word == "ALL"
  }

  false
}

fn is_one_character(literal: Str) -> Bool {
  quote = if literal.ends_with("'") { "'" } else { `"` }
  (prefix, rest) = literal.cut_text(quote)
  text = rest?.strip_suffix(quote) else return false
  match prefix {
    "" | "N" => text.char_count() == 1 or text == quote.repeat(2)
    "X" => text.size == 2
    "NX" => text.size == 4
    else => false
  }
}

// The tokens of one entry. The last is its period, which is never passed.
type Cursor { tokens: [Token], at: Size = 0 }

fn Cursor.word(self) -> Text { @tokens[@at].text.upper_ascii() }
fn Cursor.is_done(self) -> Bool { @tokens[@at].kind is :period }

fn Cursor.error(self, reason: Str) -> Unreadable {
  Unreadable { line: @tokens[@at].span.line, reason }
}

fn Cursor.eat(edit self, word: Str) -> Bool {
  if @word() != word { return false }
  @at += 1
  true
}

// Passes each of these optional words that comes next.
fn Cursor.skip(edit self, words: Str) {
  for word in words.words() { _ = @eat(word) }
}

fn Cursor.next_word(edit self, what: Str) -> Text {
  if @tokens[@at].kind is not :word { fail @error("expected {what}") }
  word = @word()
  @at += 1
  word
}

// A value is one word or literal, or literals that are continued or joined by &.
fn Cursor.next_value(edit self) -> Text {
  if @is_done() or starts_clause(@word()) { fail @error("expected a value") }

  var value = ""
  while value.is_empty() or @tokens[@at].kind is :literal or @eat("&") {
    if @is_done() { fail @error("expected a value") }
    value.add(@word())
    @at += 1
  }

  value
}

// After a missing period, the next entry would otherwise pass for more values or index names.
fn Cursor.is_at_next_entry(self) -> Bool {
  if @word().parse_digits(10) is none { return false }

  next = @tokens[@at + 1]
  word = next.text.upper_ascii()
  next.kind is :word
    and word.bytes.any(c => c.is_letter())
    and word.to_float() is none
    and value_keyword(word) is none | some(:within_phrase)
}

// Returns the words up to the next clause, where a list may have any number of them.
fn Cursor.operands(edit self) -> List<Text> {
  var words = List<Text>()
  while not @is_done() and not starts_clause(@word()) {
    if @is_at_next_entry() { fail @error("the entry before this has no period") }
    words.push(@word())
    @at += 1
  }

  words
}

fn read_entry(all: [Token]) -> Entry {
  var cursor = Cursor { tokens: all }
  spans = all.map(token => token.span)
  if cursor.word() is "FD" | "SD" {
    if all.any(token => token.text.upper_ascii() is "PIC" | "PICTURE") {
      fail cursor.error("this entry has no period")
    }

    return Entry { level: file_level, spans, states_length: states_length(all) }
  }

  level = cursor.word().parse_digits(10)
    else fail cursor.error("expected a level number, not {cursor.word()}")
  if level is not 1..=49 | 66 | 77 | 88 { fail cursor.error("level {level} isn't supported") }

  cursor.at += 1
  if is_refused_as_name(cursor.word()) {
    fail cursor.error("{cursor.word()} is a reserved word, so put a name or FILLER before it")
  }

  var entry = Entry { level: Int(level), spans }
  if not cursor.is_done() and not starts_clause(cursor.word()) and not cursor.eat("FILLER") {
    entry.name = cursor.next_word("a name")
  }

  if level == renames_level { entry.renames = read_renames(edit cursor) }
  while not cursor.is_done() { read_clause(edit cursor, edit entry) }
  entry
}

// RECORD has other uses, as in LABEL RECORD IS STANDARD.
fn states_length(all: [Token]) -> Bool {
  words = all.map(token => token.text.upper_ascii()).filter(word => word != "IS")
  any i in 1..words.size {
    words[i - 1] == "RECORD"
      and (words[i] is "CONTAINS" | "VARYING" or words[i].to_int() is not none)
  }
}

fn read_clause(edit cursor: Cursor, edit entry: Entry) {
  word = cursor.next_word("a clause")
  match word {
    "PIC" | "PICTURE" => {
      cursor.skip("IS")
      if entry.picture is not none { fail cursor.error("a second picture: is a period missing?") }
      entry.picture = cursor.tokens[cursor.at]
      _ = cursor.next_word("a picture")
    }
    "USAGE" => {
      cursor.skip("IS")
      if usage_named(cursor.word()) is none { fail cursor.error("expected a supported usage") }
    }
    "REDEFINES" => entry.redefines = cursor.next_word("a name")
    "OCCURS" => read_occurs(edit cursor, edit entry)
    "VALUE" | "VALUES" => {
      cursor.skip("IS ARE")
      starts_with_all = cursor.eat("ALL")
      values: List<Text> = if entry.level == condition_level {
        cursor.operands()
      } else {
        [cursor.next_value()]
      }

      if values.is_empty() { fail cursor.error("expected a value") }
      entry.spells_out_bytes = values.any(value => spells_out_bytes(value))
      if may_depend_on_size(values, starts_with_all) { entry.has_value_to_check = true }
    }
    "SIGN" => {
      cursor.skip("IS")
      if cursor.word() is not "LEADING" | "TRAILING" {
        fail cursor.error("expected LEADING or TRAILING after SIGN")
      }
    }
    "LEADING" | "TRAILING" => {
      entry.sign = SignClause { is_leading: word == "LEADING", is_separate: cursor.eat("SEPARATE") }
      cursor.skip("CHARACTER")
    }
    "SYNC" | "SYNCHRONIZED" => {
      cursor.skip("LEFT RIGHT")
      entry.obstacle =
        "SYNCHRONIZED on line {entry.line() + 1} adds bytes that depend on the compiler"
    }
    "JUST" | "JUSTIFIED" => {
      cursor.skip("RIGHT")
      entry.is_justified = true
    }
    "BLANK" => {
      cursor.skip("WHEN")
      if cursor.next_word("ZERO") is not "ZERO" | "ZEROS" | "ZEROES" {
        fail cursor.error("expected ZERO after BLANK")
      }
    }
    "IS" | "GLOBAL" | "EXTERNAL" => {}
    else =>
      entry.usage = usage_named(word) else fail cursor.error("{word} isn't a supported clause")
  }
}

fn read_renames(edit cursor: Cursor) -> List<List<Text>> {
  if not cursor.eat("RENAMES") { fail cursor.error("expected RENAMES") }

  var ends = List<List<Text>>()
  while ends.is_empty() or cursor.eat("THRU") or cursor.eat("THROUGH") {
    var names: List<Text> = [cursor.next_word("a name")]
    while cursor.eat("OF") or cursor.eat("IN") { names.push(cursor.next_word("a name")) }
    ends.push(names)
  }

  if ends.size > 2 or not cursor.is_done() { fail cursor.error("expected a period") }
  ends
}

fn read_occurs(edit cursor: Cursor, edit entry: Entry) {
  count = cursor.next_word("a repeat count").parse_digits(10)
  var varies = cursor.eat("TO")
  if varies { _ = cursor.next_word("a repeat count") }
  cursor.skip("TIMES")
  if starts_occurs_phrase(cursor.word()) {
    words = cursor.operands()
    if words.has("DEPENDING") { varies = true }
    entry.index_names.append(index_names_in(words))
    if words.has("INDEXED") and entry.index_names.is_empty() {
      fail cursor.error("expected a name that isn't a reserved word after INDEXED BY")
    }
  }

  if varies {
    entry.obstacle = "OCCURS DEPENDING ON on line {entry.line() + 1} makes its length vary"
  } else if count is some(times) and 1 <= times <= field.max_bytes {
    entry.occurs = Count(times)
  } else {
    fail cursor.error("a repeat count has to be from 1 to {field.max_bytes}")
  }
}

// Picks the names after INDEXED BY from the phrases of an OCCURS clause.
fn index_names_in(words: [Text]) -> List<Text> {
  var names = List<Text>(), is_indexing = false
  for word in words {
    if starts_occurs_phrase(word) {
      is_indexing = word == "INDEXED"
    } else if is_indexing and word != "BY" {
      names.push(word)
    }
  }

  names
}
