// Widens random layouts that have values and conditions of every form, on items of every kind.
import random
import ./model/cells { Cell, Entry, cells_of }
import ./plan { Request }
import ./model/random_layouts { Shape, narrow_ids, random_field, random_layout }
import ./report
import ./samples { copybook }
import ./widening

const harmless: List<Text> = [
  "ZERO", "zeros", "ZEROES", "SPACE", "SPACES", "HIGH-VALUE", "HIGH-VALUES", "LOW-VALUE",
  "LOW-VALUES", "QUOTE", "QUOTES", "NULL", "NULLS", "ALL SPACES", "ALL '9'", "all \"*\"", "ALL ' '",
  "ALL ''''", "ALL \"'\"", "ALL '.'", "ALL X'FF'", "ALL N'A'", "ALL 'Ü'", "0", "+0", "-0",
  "00000000", "0.00", "+0,00",
]

const telling: List<Text> = [
  "99999999", "1", "-1", "100", "0.01", "'00000000'", "'0'", "'9'", "' '", "'ZERO'", "X'FF'",
  "ALL '09'", "ALL X'FFFF'", "ALL '9' & '8'", "ALL 'A\n-'B'", "TOP-NUMBER",
]

const links: List<Text> = [" ", ", ", "\n ", " THRU ", " THROUGH ", "\nWHEN SET TO FALSE IS "]

const message = "this value was written for the narrower field, so check it by hand"

fn lines_noted(code: Str) -> List<Int> {
  done = widening.widen(copybook(code), Request { names: ["NO"], positions: 9, may_grow: true })
  expect done.file == copybook(code.replace("(8)", "(9)")).bytes
  expect done.notes.all(note => report.describe_note("a", note) == "a:{note.line + 1}: {message}")
  done.notes.map(note => note.line + 1)
}

test "a value is pointed out unless it's harmless" {
  value = each(harmless + telling)
  code = "01 R.\n05 NO\nPIC X(8) VALUE {each("", "IS ")}{value}."
  expect lines_noted(code) == if telling.has(value) { [2] } else { [] }
}

test "a condition is pointed out once, unless all of its values are harmless" {
  (value, other) = (each(harmless + telling), each("ZERO", "ALL '9'", "7.5"))
  values = each([value, other], [other, value]).join(each(links))
  code = "01 NO PIC X(8).\n88 A\nVALUES ARE {values}."
  expect lines_noted(code) == if telling.has(value) or other == "7.5" { [2] } else { [] }
}

// An entry's value, which is on the item that has this id.
data Value { id: Int, line: Int, is_telling: Bool }

// `values` are in the order of `code`.
data Copybook { code: Text = "", values: List<Value> = [] }

// Half of the values spell nothing out, so that they don't refuse a layout wherever they are.
fn Copybook.add_value(edit self, edit rng: random.Rng, id: Int, line: Int) {
  choices: List<Text> = if rng.below(2) == 0 { harmless + telling } else { ["ZERO", "' '"] }
  value = choices[rng.below(choices.size)]
  @code += "VALUE {value}\n"
  @values.push(Value { id, line, is_telling: telling.has(value) })
}

fn Copybook.add(edit self, edit rng: random.Rng, entry: Entry) {
  Entry { node, heading } = entry
  line = @code.count("\n")
  @code += "{heading}\n"
  if node.kind is :constant {
    @values.push(Value { id: node.id, line, is_telling: true })
  } else if rng.below(6) == 0 {
    @add_value(edit rng, node.id, line)
  }

  @code += "{node.storage()}\n"
  while rng.below(6) == 0 {
    condition_line = @code.count("\n")
    @code += "88 C{condition_line}\n"
    @add_value(edit rng, node.id, condition_line)
    @code += ".\n"
  }
}

// Returns how many values were pointed out.
fn check_case(seed: u64, shape: Shape) -> Int {
  var rng = random.new(seed), book = Copybook {}
  var layout = random_layout(edit rng, shape)
  layout.choose_targets(List.filled_by(1 + rng.below(2), _ => random_field(edit rng, layout)))
  for entry in layout.entries() { book.add(edit rng, entry) }

  request = Request { names: ["NO"], positions: 3 + rng.below(4), may_grow: true }
  done = widening.widen(copybook(book.code), request)
  narrow = narrow_ids(layout, request)
  cells = cells_of(layout)
  widened: List<Cell> = if done.outcomes is [:widened(_)] {
    cells.filter(cell => narrow.has(cell.id))
  } else {
    []
  }

  exact = cells.filter(cell => widened.any(field => field.holds(cell) and cell.holds(field)))
  due = book.values.filter(value => value.is_telling and exact.any(cell => cell.id == value.id))
  expect done.notes.map(note => report.describe_note("a", note))
    == due.map(value => "a:{value.line + 1}: {message}")
  due.size
}

test "just the values on a widened field's exact bytes are pointed out" (seed: u64, shape: Shape) {
  set_time_limit(120s)
  _ = check_case(seed, shape)
}

test "many of the random values are pointed out" {
  set_time_limit(120s)
  shape = Shape { has_views: true, has_tables: each(false, true), has_records: each(false, true) }
  expect List.filled_by(500, seed => check_case(u64(seed), shape)).sum() >= 25
}

test "each entry has its own note, even on one line or under a level 66" {
  code = "01 R. 05 NO PIC X(8) VALUE 1. 88 A VALUE 2.\n66 N RENAMES NO.\n88 B VALUE 3."
  expect lines_noted(code) == [1, 1, 3]
}

test "notes on values and on comments are in order of line, with values first" {
  code = "01 A.\n05 NO PIC X VALUE 1.\n05 B PIC X. *> START 50\n01 NO PIC X VALUE 1. *> 7-9"
  done = widening.widen(copybook(code), Request { names: ["NO"], positions: 9, may_grow: true })
  expect done.notes.map(note => "{note.line + 1} {note.remark}").join(", ")
    == "2 narrow_value, 3 unmatched, 4 narrow_value, 4 unmatched"
}

test "a field that gains digits but no bytes has its values pointed out too" {
  expect lines_noted("01 NO PIC 9(8) COMP-3.\n88 TRAILER VALUE 99999999.") == [2]
}

test "a harmless value that spells out the field among other bytes still refuses the layout" {
  code = "01 R VALUE {each("ALL '9'", "QUOTES", "00")}. 05 NO PIC X. 05 A PIC X."
  done = widening.widen(copybook(code), Request { names: ["NO"], positions: 9, may_grow: true })
  expect done.outcomes is [:refused(plan.Refusal { reason: :value_would_shift, .. })]
}
