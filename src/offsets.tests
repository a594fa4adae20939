// Widens random copybooks that have offset comments in every form and spot, and several layouts.
// Each comment is compared with the one that the model would write for the new layout.
import random
import ./model/cells { Cell, Node, cells_of, first_cell }
import ./notes { Remark }
import ./plan { Request }
import ./model/random_layouts { Shape, random_field, random_layout }
import ./widening { Widening }

// A comment that runs on is cut in two by column 72. One at the top is far from its entry.
type Spot = beside | above | below | tag | runs_on | at_top

// Where the program undertakes to refresh a comment.
type KnownSpot = Spot where it is not :runs_on | :at_top

// %a is the first position, %z the last and %n the length. A tag only has room for the short forms.
table Form      | wording: Str           | fits_in_tag: Bool {
  position      | "POS %a"               | true
  span          | "pos. %a - %z"         | false
  words         | "POSITIONS %a THRU %z" | false
  offset        | "OFFSET %a"            | false
  offset_length | "OFFSET=%a, LEN=%n"    | false
  length        | "LEN %n"               | true
  record_length | "RECORD LENGTH %n"     | false
  bytes         | "%n BYTES"             | false
  range         | "%a-%z"                | true
  prose         | "KEY, COLS %a TO %z"   | false
  number        | "%a"                   | false
}

data Comment {
  wording: Text,
  spot: Spot,
  times: Int = 1,   // How many repetitions it describes.
  cut_at: Int = 0,  // If it runs on, how much of it is within column 72.
}

// How a file writes all of its comments.
data Style {
  has_zeros: Bool = false,
  counts_unusually: Bool = false,  // It counts from 1 where 0 is usual, and the reverse.
  shift: Int = 0,                  // It counts from this far before the record.
}

fn Style.write(self, comment: Comment, cell: Cell) -> Text {
  is_from_one = comment.wording.starts_with("OFFSET") == @counts_unusually
  first = cell.start + @shift + if is_from_one { 1 } else { 0 }
  size = (cell.end - cell.start) * comment.times
  width = if @has_zeros { 5 } else { 1 }
  comment.wording
    .replace("%a", first.zero_pad(width))
    .replace("%z", (first + size - 1).zero_pad(width))
    .replace("%n", size.zero_pad(width))
}

// A line about the item that has this id. It's found again by its sequence number.
data Row { layout: Int, id: Int, code: Text = "", comment: Comment? = none }

// A copybook as the model sees it. `cells` has those of each layout.
data Sample {
  style: Style = Style {},
  layouts: List<Node> = [],
  cells: List<List<Cell>> = [],
  rows: List<Row> = [],
}

// It has one layout, with a field to widen and no comments.
fn random_sample(edit rng: random.Rng, shape: Shape) -> Sample {
  var sample = Sample {}
  sample.add_layout(edit rng, shape, has_field: true)
  sample
}

// Each entry takes two rows.
fn Sample.add_layout(edit self, edit rng: random.Rng, shape: Shape, has_field: Bool) {
  var layout = random_layout(edit rng, shape)
  if has_field { layout.choose_targets([random_field(edit rng, layout)]) }
  for entry in layout.entries() {
    row = Row { layout: @layouts.size, id: entry.node.id }
    @rows.push(Row { ..row, code: entry.heading })
    @rows.push(Row { ..row, code: entry.node.storage() })
  }

  @cells.push(cells_of(layout))
  @layouts.push(layout)
}

// Gives a comment to the entry that begins at this row, and returns the comment's row.
fn Sample.add_comment(edit self, first: Int, comment: Comment) -> Int {
  at = match comment.spot {
    :at_top => 0
    :above => first
    :beside | :tag | :runs_on => first + 1
    :below => first + 2
  }

  if at != first + 1 { @rows.insert(at, Row { ..@rows[first], code: "" }) }
  @rows[at].comment = comment
  at
}

// Gives most entries a comment in one of the known forms.
fn Sample.add_comments(edit self, edit rng: random.Rng, spot: KnownSpot, forms: [Form]) {
  fitting = forms.filter(form => form.fits_in_tag or spot is not :tag)
  entries = @layouts.flat_map(layout => layout.entries())
  for index, entry in reverse entries {
    wording = fitting[rng.below(fitting.size)].wording
    times = if rng.below(2) == 0 { entry.node.occurs } else { 1 }
    if rng.below(4) > 0 {
      _ = @add_comment(2 * index, Comment { wording, spot, times })
    }
  }
}

// The first row of the field that has this id, and its name.
fn Sample.find_field(self, id: Int) -> (Int, Text) {
  first = @rows.find_where(row => row.id == id) else panic("each item is written")
  (first, @rows[first].code.split(' ').get(1) else panic("it has a name"))
}

fn Sample.cell_at(self, number: Int) -> Cell {
  first_cell(@cells[@rows[number].layout], @rows[number].id)
}

fn Sample.comment_at(self, number: Int) -> Text {
  @style.write(@rows[number].comment else panic("it has a comment"), @cell_at(number))
}

fn Sample.line(self, number: Int) -> Text {
  start = "{number.zero_pad(6)} {@rows[number].code}"
  comment = @rows[number].comment else return start
  text = @comment_at(number)
  match comment.spot {
    :beside => "{start} *> {text}"
    :runs_on => "{start.pad_end(69 - comment.cut_at)}*> {text}"
    :above | :below | :at_top => "{number.zero_pad(6)}* {text}"
    :tag => start.pad_end(72) + text
  }
}

// Whether some other item could have been given the very same comment.
fn Sample.fits_another(self, number: Int) -> Bool {
  row = @rows[number]
  comment = row.comment else return false
  text = @comment_at(number)
  any at in 0..@cells.size {
    @cells[at].any(
      other => (at, other.id) != (row.layout, row.id)
        and [1, other.tables.last()?.count else 1].any(
          times => @style.write(Comment { ..comment, times }, other) == text
        )
    )
  }
}

// What the program made of a sample. `wide` has the new sizes, so it writes the right comments.
data Trial { done: Widening, lines: List<Text>, wide: Sample }

fn Sample.widen(self, positions: Int, may_grow: Bool = true) -> Trial {
  file = List.filled_by(@rows.size, number => @line(number)).join("\n")
  done = widening.widen(file, Request { names: ["NO"], positions, may_grow })
  lines = done.file.utf8_lossy().lines().map(line => "{line}")

  var wide = copy self
  for at in 0..@layouts.size {
    wide.layouts[at].resize(node => {
      number = @rows.find_last_where(
        row => row.layout == at and row.id == node.id and row.code != ""
      ) else panic("each item is written")
      line_numbered(lines, number)?.cut('(').1?.cut(')').0.to_int() else 0
    })
  }

  wide.cells = wide.layouts.map(layout => cells_of(layout))
  Trial { done, lines, wide }
}

fn line_numbered(lines: [Text], number: Int) -> Text? {
  lines.first_where(line => line.starts_with(number.zero_pad(6)))
}

// The words of a line's comment or tag, without the gaps between them.
fn comment_in(line: Str) -> Text {
  text = if line.size > 72 { line[72..] } else { line.cut('*').1 else "" }
  text.words().list().join(" ")
}

fn Trial.comment_at(self, number: Int) -> Text { comment_in(line_numbered(@lines, number) else "") }

fn Trial.remarks_at(self, number: Int) -> List<Remark> {
  @done.notes.filter(note => note.line == number).map(note => note.remark)
}

// How many comments were changed, and how many were left for a person to check.
data Counts { changed: Int = 0, noted: Int = 0 }

fn check_known_forms(seed: u64, shape: Shape, spot: KnownSpot) -> Counts {
  var rng = random.new(seed), sample = Sample {}
  for _ in 0..1 + rng.below(3) {
    has_field = rng.below(4) > 0
    sample.add_layout(edit rng, shape, has_field)
  }

  // On a line of its own, a number that's off by one may fit another entry. By NOTES.md, the usual
  // way of counting then wins.
  sample.style.counts_unusually = spot is :beside | :tag and rng.below(2) == 0
  sample.style.has_zeros = spot is not :tag and rng.below(2) == 0
  sample.add_comments(edit rng, spot, Form.all)
  trial = sample.widen(3 + rng.below(8), may_grow: rng.below(2) == 0)

  var counts = Counts {}
  for number, row in sample.rows {
    (line, now) = (line_numbered(trial.lines, number), trial.wide.cell_at(number))
    remarks = trial.remarks_at(number)
    if remarks.first_where(each => each != :narrow_value) is some(remark) {
      counts.noted += 1
      expect row.comment is not none and match remark {
        :too_long => spot is :tag and now.end >= 100
        :orphaned => now.start == now.end
        :ambiguous => spot is :above | :below and sample.fits_another(number)
        else => false
      }
    } else if now.start == now.end {
      expect line is none
    } else if trial.done.outcomes[row.layout] is not :widened(_)
        or (row.comment is none and not row.code.contains("PIC")) {
      expect line == sample.line(number)
    } else if row.comment is not none {
      expected = trial.wide.line(number)
      expect trial.comment_at(number) == comment_in(expected)
      if expected != sample.line(number) { counts.changed += 1 }
    }
  }

  expect trial.lines.all(line => any number in 0..sample.rows.size {
    line.starts_with(number.zero_pad(6))
  })

  counts
}

test "any offset comment is right afterwards, or is pointed out" (
  seed: u64,
  shape: Shape,
  spot: KnownSpot,
) {
  set_time_limit(120s)
  _ = check_known_forms(seed, shape, spot)
}

test "many comments change in each spot, and few are left to a person" {
  set_time_limit(120s)
  spot: Spot = each(:beside, :above, :below, :tag)
  shape = Shape { has_views: each(false, true), has_tables: true, has_records: each(false, true) }
  counts = List.filled_by(100, seed => check_known_forms(u64(seed), shape, spot))
  changed = counts.sum(each => each.changed)
  expect changed >= 100 and counts.sum(each => each.noted) * 5 <= changed
}

// Makes up a way to give an item's place, which the program may never have heard of.
fn random_wording(edit rng: random.Rng) -> Text {
  starts = ["POS ", "START ", "FROM ", "POS-", "POSITION IS ", "@", "(", ""]
  ends = ["", ",%n", ":%n)", " %z %n", "/%z", "-%z", " THROUGH %z", ", END %z", " LENGTH IS %n"]
  "{starts[rng.below(starts.size)]}%a{ends[rng.below(ends.size)]}"
}

// Widens a layout that has one comment. Returns whether that had numbers to change.
fn check_any_wording(seed: u64, shape: Shape, spot: Spot) -> Bool {
  var rng = random.new(seed)
  var sample = random_sample(edit rng, shape)
  (first, name) = sample.find_field(random_field(edit rng, sample.layouts[0]))
  place = Comment { wording: random_wording(edit rng), spot }
  text = sample.style.write(place, sample.cell_at(first))
  wording = if spot is :at_top { "{name} {place.wording}" } else { place.wording }
  at = sample.add_comment(first, Comment { wording, spot, cut_at: rng.below(text.size) })
  trial = sample.widen(3 + rng.below(8))
  new_text = sample.style.write(place, trial.wide.cell_at(at))

  // What's past column 72 stays on its line, even if the rest of the comment is wrapped.
  is_right = trial.lines.any(line => line.replace(" ", "").ends_with(new_text.replace(" ", "")))
    or (spot is :runs_on and new_text == text)
  expect is_right or not trial.remarks_at(at).is_empty()
  new_text != text
}

test "a comment in any words has its new numbers afterwards, or is pointed out" {
  set_time_limit(120s)
  spot: Spot = each(:beside, :runs_on, :above, :below, :at_top)
  shape = Shape { has_views: each(false, true), has_tables: true, has_records: each(false, true) }
  changes = List.filled_by(400, seed => check_any_wording(u64(seed), shape, spot))
  expect changes.count(has_changed => has_changed) >= 50
}

// Widens a layout whose comments count from further back, as a fragment's or a prefixed record's
// do. Returns how many were pointed out.
fn check_shifted(seed: u64, shape: Shape, spot: KnownSpot) -> Int {
  var rng = random.new(seed)
  var sample = random_sample(edit rng, shape)

  // Lengths fit however positions are counted.
  sample.add_comments(edit rng, spot, Form.all.filter(form => not form.wording.contains("%n")))

  // On a line of its own, a comment mustn't fit any other entry either.
  length = first_cell(sample.cells[0], sample.layouts[0].id).end
  sample.style.shift = 2 + rng.below(100) + if spot is :above | :below { length } else { 0 }
  trial = sample.widen(3 + rng.below(8))

  var noted = 0
  for number, row in sample.rows {
    comment = row.comment else continue
    (was, now) = (sample.cell_at(number), trial.wide.cell_at(number))
    if now.start == now.end and spot is :beside | :tag { continue }  // It went with its line.

    expect trial.comment_at(number) == comment_in(sample.line(number))
    if spot is :beside | :tag and now.start != was.start and comment.wording != Form.prose.wording {
      expect trial.remarks_at(number).has(:unmatched)
      noted += 1
    }
  }

  noted
}

test "no number that didn't fit the old layout is changed" (
  seed: u64,
  shape: Shape,
  spot: KnownSpot,
) {
  set_time_limit(120s)
  _ = check_shifted(seed, shape, spot)
}

test "many numbers that didn't fit the old layout are pointed out" {
  set_time_limit(120s)
  shape = Shape { has_views: each(false, true), has_tables: true, has_records: false }
  expect List.filled_by(100, seed => check_shifted(u64(seed), shape, :beside)).sum() >= 25
}

// Widens a layout with one length or bare range, first alone and then with more words. Returns
// whether it was changed when it was alone.
fn check_other_words(seed: u64, shape: Shape, spot: KnownSpot) -> Bool {
  var rng = random.new(seed)
  sample = random_sample(edit rng, shape)
  target = sample.cells[0].first_where(cell => cell.is_target) else panic("it has the field")
  id = if rng.below(2) == 0 { target.id } else { random_field(edit rng, sample.layouts[0]) }
  (first, name) = sample.find_field(id)
  forms = ["%a-%z", "%a TO %z", "LEN %n", "%n BYTES", "LENGTH %n BYTES", "%a-%z (SIZE=%n)"]
  place = Comment { wording: forms[rng.below(forms.size)], spot }
  text = sample.style.write(place, sample.cell_at(first))
  positions = 5 + rng.below(8)
  (alone, remarks) = refresh_one(sample, first, spot, text, positions)

  named = ["{name} #", "# ({name.lower_ascii()})", "--{name}: # --"][rng.below(3)]
  expect refresh_one(sample, first, spot, named.replace("#", text), positions).0
      == named.replace("#", alone)
    or remarks == [:ambiguous]

  others = [
    "WAS #",
    "# only",
    "{name} WAS #",
    "2004-05-11 #",
    "ГОДЫ #",
    "{name}-OLD #",
    "RECORD: #",
  ]
  wordy = others[rng.below(others.size)].replace("#", text)
  (kept, told) = refresh_one(sample, first, spot, wordy, positions)
  expect kept == wordy and (alone == text or told == [:stale])
  alone != text
}

// Gives a comment to the entry that begins at this row. Returns what becomes of it, and its notes.
fn refresh_one(
  take sample: Sample,
  first: Int,
  spot: KnownSpot,
  text: Str,
  positions: Int,
) -> (Text, List<Remark>) {
  room = if spot is :tag { "    " } else { "" }
  at = sample.add_comment(first, Comment { wording: text + room, spot })
  trial = sample.widen(positions)
  (trial.comment_at(at).trim_prefix("> "), trial.remarks_at(at))
}

test "a length or a range among other words stays, and is pointed out if it would have changed" {
  set_time_limit(120s)
  spot: Spot = each(:beside, :above, :below, :tag)
  shape = Shape { has_views: each(false, true), has_tables: true, has_records: false }
  changes = List.filled_by(300, seed => check_other_words(u64(seed), shape, spot))
  expect changes.count(has_changed => has_changed) >= 75
}
