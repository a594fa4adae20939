// Widens random copybooks that have offset comments in every form and spot, and several layouts.
// Each comment is compared with the one that the model would write for the new layout.
import random
import ./cells { Cell, Entry, Node, cells_of, first_cell }
import ./notes { Remark }
import ./plan { Request }
import ./random_layouts { Shape, random_field, random_layout }
import ./widening

type Spot = beside | above | below | tag

// %a is the first position, %z the last and %n the length. A tag only has room for the short forms.
table Form      | pattern: Str           | is_offset: Bool | fits_in_tag: Bool {
  position      | "POS %a"               | false           | true
  span          | "pos. %a - %z"         | false           | false
  words         | "POSITIONS %a THRU %z" | false           | false
  offset        | "OFFSET %a"            | true            | false
  offset_length | "OFFSET=%a, LEN=%n"    | true            | false
  length        | "LEN %n"               | false           | true
  record_length | "RECORD LENGTH %n"     | false           | false
  bytes         | "%n BYTES"             | false           | false
  range         | "%a-%z"                | false           | true
  prose         | "KEY, COLS %a TO %z"   | false           | false
  number        | "%a"                   | false           | false
}

// How a file writes all of its comments. It may count from 1 where 0 is usual, and the reverse.
data Style { spot: Spot, has_zeros: Bool, counts_unusually: Bool }

// A comment on the item that has this id. `times` is how many repetitions it describes.
data Comment { id: Int, form: Form, times: Int }

fn Style.write(self, form: Form, cell: Cell, times: Int) -> Text {
  first = if form.is_offset == @counts_unusually { cell.start + 1 } else { cell.start }
  size = (cell.end - cell.start) * times
  width = if @has_zeros { 5 } else { 1 }
  form.pattern
    .replace("%a", first.zero_pad(width))
    .replace("%z", (first + size - 1).zero_pad(width))
    .replace("%n", size.zero_pad(width))
}

// A line of a copybook, which is found again by its sequence number.
data Row { layout: Int, id: Int, code: Text = "", comment: Comment? = none }

fn add_rows(edit rng: random.Rng, entry: Entry, at: Int, spot: Spot, edit rows: List<Row>) {
  Entry { node, heading } = entry
  forms = Form.all.filter(form => form.fits_in_tag or spot is not :tag)
  form = forms[rng.below(forms.size)]
  times = if rng.below(2) == 0 { node.occurs } else { 1 }
  comment: Comment? = if rng.below(4) > 0 { Comment { id: node.id, form, times } } else { none }

  row = Row { layout: at, id: node.id }
  if spot is :above and comment is not none { rows.push(Row { ..row, comment }) }
  rows.push(Row { ..row, code: heading })
  rows.push(Row {
    ..row,
    code: node.storage(),
    comment: if spot is :beside | :tag { comment } else { none },
  })

  if spot is :below and comment is not none { rows.push(Row { ..row, comment }) }
}

fn Style.line(self, number: Int, row: Row, cells: [Cell]) -> Text {
  start = "{number.zero_pad(6)} {row.code}"
  Comment { id, form, times } = row.comment else return start
  text = @write(form, first_cell(cells, id), times)
  match @spot {
    :beside => "{start} *> {text}"
    :above | :below => "{number.zero_pad(6)}* {text}"
    :tag => start.pad_end(72) + text
  }
}

fn line_numbered(lines: [Str], number: Int) -> Text? {
  line = try lines.first_where(line => line.starts_with(number.zero_pad(6)))
  "{line}"
}

fn read_back(edit layout: Node, at: Int, rows: [Row], lines: [Str]) {
  layout.resize(node => {
    number = rows.find_last_where(row => row.layout == at and row.id == node.id and row.code != "")
      else panic("each item is written")
    line_numbered(lines, number)?.cut('(').1?.cut(')').0.to_int() else 0
  })
}

// Whether some other item could have been given the very same comment.
fn Style.fits_another(self, row: Row, cells: [List<Cell>]) -> Bool {
  Comment { id, form, times } = row.comment else return false
  text = @write(form, first_cell(cells[row.layout], id), times)
  any at in 0..cells.size {
    cells[at].any(
      other => (at, other.id) != (row.layout, id)
        and [1, other.tables.last()?.count else 1].any(count => @write(form, other, count) == text)
    )
  }
}

// How many comments were changed, and how many were left for a person to check.
data Counts { changed: Int = 0, noted: Int = 0 }

fn check_case(seed: u64, shape: Shape, spot: Spot) -> Counts {
  var rng = random.new(seed), layouts = List<Node>(), rows = List<Row>()

  // On a line of its own, a number that's off by one may fit another entry. By NOTES.md, the usual
  // way of counting then wins.
  counts_unusually = spot is :beside | :tag and rng.below(2) == 0
  style = Style { spot, has_zeros: spot is not :tag and rng.below(2) == 0, counts_unusually }
  for at in 0..1 + rng.below(3) {
    var layout = random_layout(edit rng, shape)
    if rng.below(4) > 0 { layout.choose_targets([random_field(edit rng, layout)]) }
    for entry in layout.entries() { add_rows(edit rng, entry, at, spot, edit rows) }

    layouts.push(layout)
  }

  before = layouts.map(layout => cells_of(layout))
  old_lines = List.filled_by(rows.size, i => style.line(i, rows[i], before[rows[i].layout]))
  request = Request { names: ["NO"], positions: 3 + rng.below(8), may_grow: rng.below(2) == 0 }
  done = widening.widen(old_lines.join("\n"), request)
  new_file = done.file.utf8_lossy()
  lines = new_file.lines()
  for at in 0..layouts.size { read_back(edit layouts[at], at, rows, lines) }
  after = layouts.map(layout => cells_of(layout))

  var counts = Counts {}
  for number, row in rows {
    line = line_numbered(lines, number)
    (was, now) = (first_cell(before[row.layout], row.id), first_cell(after[row.layout], row.id))
    if done.notes.first_where(note => note.line == number and note.remark != :narrow_value)
        is some(note) {
      counts.noted += 1
      expect row.comment is not none and match note.remark {
        :too_long => spot is :tag and now.end >= 100
        :orphaned => now.start == now.end
        :ambiguous => spot is :above | :below and style.fits_another(row, before)
        :narrow_value | :unmatched | :stale => false
      }
    } else if now.start == now.end {
      expect line is none
    } else if done.outcomes[row.layout] is not :widened(_)
        or (row.comment is none and not row.code.contains("PIC")) {
      expect line == old_lines[number]
    } else if row.comment is not none {
      expected = style.line(number, row, after[row.layout])
      expect comment_in(line else "") == comment_in(expected)
      if expected != old_lines[number] { counts.changed += 1 }
    }
  }

  expect lines.all(line => any number in 0..rows.size { line.starts_with(number.zero_pad(6)) })
  counts
}

// The words of a line's comment or tag, without the gaps between them.
fn comment_in(line: Str) -> Text {
  text = if line.size > 72 { line[72..] } else { line.cut('*').1 else "" }
  text.words().list().join(" ")
}

test "any offset comment is right afterwards, or is pointed out" (
  seed: u64,
  shape: Shape,
  spot: Spot,
) {
  set_time_limit(120s)
  _ = check_case(seed, shape, spot)
}

test "many comments change in each spot, and few are left to a person" {
  set_time_limit(120s)
  spot = each(Spot.all)
  shape = Shape { has_views: each(false, true), has_tables: true, has_records: each(false, true) }
  counts = List.filled_by(100, seed => check_case(u64(seed), shape, spot))
  changed = counts.sum(each => each.changed)
  expect changed >= 100 and counts.sum(each => each.noted) * 5 <= changed
}

// A comment that runs on is cut in two by column 72. One at the top names its item.
type Setting = beside | runs_on | above | below | at_top

// Makes up a way to give an item's place, which the program may never have heard of.
fn random_wording(edit rng: random.Rng) -> Text {
  starts = ["POS ", "START ", "FROM ", "POS-", "POSITION IS ", "@", "(", ""]
  ends = ["", ",%n", ":%n)", " %z %n", "/%z", "-%z", " THROUGH %z", ", END %z", " LENGTH IS %n"]
  "{starts[rng.below(starts.size)]}%a{ends[rng.below(ends.size)]}"
}

fn in_words(wording: Str, cell: Cell) -> Text {
  wording
    .replace("%a", "{cell.start + 1}")
    .replace("%z", "{cell.end}")
    .replace("%n", "{cell.end - cell.start}")
}

// Widens a layout that has one comment. Returns whether that had numbers to change.
fn check_wording(seed: u64, shape: Shape, setting: Setting) -> Bool {
  var rng = random.new(seed), rows = List<Row>()
  var layout = random_layout(edit rng, shape)
  layout.choose_targets([random_field(edit rng, layout)])
  for entry in layout.entries() { add_rows(edit rng, entry, 0, :beside, edit rows) }

  cell = first_cell(cells_of(layout), random_field(edit rng, layout))
  wording = random_wording(edit rng)
  text = in_words(wording, cell)
  var lines = List.filled_by(rows.size, i => "{i.zero_pad(6)} {rows[i].code}")
  first = rows.find_where(row => row.id == cell.id) else panic("each item is written")
  at = match setting {
    :at_top => 0
    :above => first
    :beside | :runs_on => first + 1
    :below => first + 2
  }

  match setting {
    :beside => lines[at] += " *> {text}"
    :runs_on => lines[at] = lines[at].pad_end(69 - rng.below(text.size)) + "*> {text}"
    :above | :below => lines.insert(at, "      * {text}")
    :at_top => lines.insert(at, "      * {rows[first].code.split(' ').get(1) else ""} {text}")
  }

  request = Request { names: ["NO"], positions: 3 + rng.below(8), may_grow: true }
  done = widening.widen(lines.join("\n") + "\n", request)
  new_file = done.file.utf8_lossy()
  read_back(edit layout, 0, rows, new_file.lines())
  new_text = in_words(wording, first_cell(cells_of(layout), cell.id))

  // What's past column 72 stays on its line, even if the rest of the comment is wrapped.
  is_right = new_file.replace(" ", "").contains(new_text.replace(" ", "") + "\n")
    or (setting is :runs_on and new_text == text)
  expect is_right or done.notes.any(note => note.line == at)
  new_text != text
}

test "a comment in any words has its new numbers afterwards, or is pointed out" {
  set_time_limit(120s)
  setting = each(Setting.all)
  shape = Shape { has_views: each(false, true), has_tables: true, has_records: each(false, true) }
  changes = List.filled_by(400, seed => check_wording(u64(seed), shape, setting))
  expect changes.count(has_changed => has_changed) >= 50
}

// Widens a layout whose comments count from further back, as a fragment's or a prefixed record's
// do. Returns how many were pointed out.
fn check_shifted(seed: u64, shape: Shape, spot: Spot) -> Int {
  var rng = random.new(seed), rows = List<Row>()
  var layout = random_layout(edit rng, shape)
  layout.choose_targets([random_field(edit rng, layout)])
  for entry in layout.entries() { add_rows(edit rng, entry, 0, spot, edit rows) }

  // Lengths fit however positions are counted.
  for edit row in rows {
    if row.comment is some(comment) and comment.form.pattern.contains("%n") { row.comment = none }
  }

  // On a line of its own, a comment mustn't fit any other entry either.
  before = cells_of(layout)
  shift = 2 + rng.below(100) + if spot is :above | :below { before[before.size - 1].end } else { 0 }
  shifted = before.map(cell => Cell { ..cell, start: cell.start + shift, end: cell.end + shift })
  style = Style { spot, has_zeros: false, counts_unusually: false }
  old_lines = List.filled_by(rows.size, i => style.line(i, rows[i], shifted))
  request = Request { names: ["NO"], positions: 3 + rng.below(8), may_grow: true }
  done = widening.widen(old_lines.join("\n"), request)
  new_file = done.file.utf8_lossy()
  lines = new_file.lines()
  read_back(edit layout, 0, rows, lines)
  after = cells_of(layout)

  var noted = 0
  for number, row in rows {
    comment = row.comment else continue
    (was, now) = (first_cell(before, row.id), first_cell(after, row.id))
    if now.start == now.end and spot is :beside | :tag { continue }  // It went with its line.

    expect comment_in(line_numbered(lines, number) else "") == comment_in(old_lines[number])
    if spot is :beside | :tag and now.start != was.start and comment.form is not :prose {
      expect done.notes.any(note => note.line == number and note.remark == :unmatched)
      noted += 1
    }
  }

  noted
}

test "no number that didn't fit the old layout is changed" (seed: u64, shape: Shape, spot: Spot) {
  set_time_limit(120s)
  _ = check_shifted(seed, shape, spot)
}

test "many such numbers are pointed out" {
  set_time_limit(120s)
  shape = Shape { has_views: each(false, true), has_tables: true, has_records: false }
  expect List.filled_by(100, seed => check_shifted(u64(seed), shape, :beside)).sum() >= 25
}

// Widens a layout with one length or bare range, first alone and then with more words. Returns
// whether it was changed when it was alone.
fn check_words(seed: u64, shape: Shape, spot: Spot) -> Bool {
  var rng = random.new(seed), rows = List<Row>()
  var layout = random_layout(edit rng, shape)
  target = random_field(edit rng, layout)
  layout.choose_targets([target])
  for entry in layout.entries() { add_rows(edit rng, entry, 0, :beside, edit rows) }

  id = if rng.below(2) == 0 { target } else { random_field(edit rng, layout) }
  forms = ["%a-%z", "%a TO %z", "LEN %n", "%n BYTES", "LENGTH %n BYTES", "%a-%z (SIZE=%n)"]
  text = in_words(forms[rng.below(forms.size)], first_cell(cells_of(layout), id))
  first = rows.find_where(row => row.id == id) else panic("each item is written")
  name = rows[first].code.split(' ').get(1) else panic("it has a name")
  request = Request { names: ["NO"], positions: 5 + rng.below(8), may_grow: true }
  (alone, remarks) = refresh_one(rows, first, spot, text, request)

  named = ["{name} #", "# ({name.lower_ascii()})", "--{name}: # --"][rng.below(3)]
  expect refresh_one(rows, first, spot, named.replace("#", text), request).0
      == named.replace("#", alone)
    or remarks == [:ambiguous]

  others = [
    "WAS #",
    "# only",
    "{name} WAS #",
    "2004-05-11 #",
    "ГОДЫ #",
    "{name}-OLD #",
    "RECORD: #",
  ]
  wordy = others[rng.below(others.size)].replace("#", text)
  (kept, told) = refresh_one(rows, first, spot, wordy, request)
  expect kept == wordy and (alone == text or told == [:stale])
  alone != text
}

// Gives a comment to the entry that begins at this row. Returns what becomes of it, and its notes.
fn refresh_one(
  rows: [Row],
  first: Int,
  spot: Spot,
  text: Str,
  request: Request,
) -> (Text, List<Remark>) {
  var lines = rows.map(row => " {row.code}")
  at = match spot {
    :above => first
    :beside | :tag => first + 1
    :below => first + 2
  }

  match spot {
    :beside => lines[at] += " *> {text}"
    :tag => lines[at] = "{lines[at].pad_end(66)}{text}    "
    :above | :below => lines.insert(at, "* {text}")
  }

  file = List.filled_by(lines.size, i => "{i.zero_pad(6)}{lines[i]}\n").join("")
  done = widening.widen(file, request)
  line = line_numbered(done.file.utf8_lossy().lines(), at) else ""
  (
    comment_in(line).trim_prefix("> "),
    done.notes.filter(note => note.line == at).map(note => note.remark),
  )
}

test "a length or a range among other words stays, and is pointed out if it would have changed" {
  set_time_limit(120s)
  spot = each(Spot.all)
  shape = Shape { has_views: each(false, true), has_tables: true, has_records: false }
  changes = List.filled_by(300, seed => check_words(u64(seed), shape, spot))
  expect changes.count(has_changed => has_changed) >= 75
}
