// Widens random layouts, and judges the new text by a plain model that spells out every repetition.
// The model uses none of the program's code.
import random
import ./plan { Request }
import ./report
import ./widening

type Kind = text | digits | packed | filler | group

// `id` is written in the entry's tag, by which it's found again. Filler that's gone has 0
// positions.
data Node {
  id: Int = 0,
  kind: Kind,
  is_target: Bool = false,
  positions: Int = 0,
  occurs: Int = 1,
  is_view: Bool = false,
  members: List<Node> = [],
}

// One repetition of one item.
data Cell { id: Int, kind: Kind, is_target: Bool, start: Int, end: Int }

fn Cell.is_data(self) -> Bool { @kind is :text | :digits | :packed }
fn Cell.overlaps(self, other: Cell) -> Bool { @start < other.end and other.start < @end }
fn Cell.holds(self, other: Cell) -> Bool { @start <= other.start and other.end <= @end }

// Adds the cells of all of a node's repetitions, and returns where they end.
fn spell_out(node: Node, from: Int, edit cells: List<Cell>) -> Int {
  var start = from
  for _ in 0..node.occurs {
    var end = start + if node.kind is :packed { node.positions / 2 + 1 } else { node.positions }
    var shared_start = start
    for member in node.members {
      if not member.is_view { shared_start = end }
      end = max(end, spell_out(member, shared_start, edit cells))
    }

    cells.push(Cell { id: node.id, kind: node.kind, is_target: node.is_target, start, end })
    start = end
  }

  start
}

// The last cell is the record's.
fn cells_of(record: Node) -> List<Cell> {
  var cells = List<Cell>()
  _ = spell_out(record, 0, edit cells)
  cells
}

fn first_cell(cells: [Cell], id: Int) -> Cell {
  cells.first_where(cell => cell.id == id) else panic("it has one")
}

data Shape { has_views: Bool, has_tables: Bool }

fn random_node(edit rng: random.Rng, shape: Shape, depth: Int) -> Node {
  occurs = if shape.has_tables and depth > 0 and rng.below(5) == 0 { 2 + rng.below(2) } else { 1 }
  if depth > 0 and (depth == 3 or rng.below(4) > 0) {
    kind = [Kind.text, :text, :digits, :packed, :filler, :filler, :filler][rng.below(7)]
    return Node { kind, positions: 1 + rng.below(if kind is :filler { 8 } else { 4 }), occurs }
  }

  var members = List<Node>()
  for _ in 0..2 + rng.below(3) {
    member = random_node(edit rng, shape, depth + 1)
    members.push(member)
    while shape.has_views and member.kind is not :filler and rng.below(3) == 0 {
      view = if rng.below(4) == 0 {
        random_node(edit rng, shape, depth + 1)
      } else {
        blur(edit rng, member)
      }

      members.push(Node { ..view, is_view: true })
    }
  }

  Node { kind: :group, occurs, members: with_data(members) }
}

// The filler of a group that has nothing else isn't spare, and plain tests cover that.
fn with_data(take members: List<Node>) -> List<Node> {
  if members.all(member => member.kind is :filler) {
    members.push(Node { kind: :text, positions: 1 })
  }

  members
}

// Makes another view of the same bytes, in which some items are merged into text or filler.
fn blur(edit rng: random.Rng, node: Node) -> Node {
  if rng.below(3) > 0 {
    var members = List<Node>()
    for member in node.members {
      if not member.is_view { members.push(blur(edit rng, member)) }
    }

    return Node { ..node, members: if node.kind is :group { with_data(members) } else { members } }
  }

  occurs = if rng.below(2) == 0 { node.occurs } else { 1 }
  bytes = cells_of(node).last()?.end else panic("it has one")
  Node { kind: if rng.below(3) == 0 { :text } else { :filler }, positions: bytes / occurs, occurs }
}

fn number(edit node: Node, edit next: Int) {
  node.id = next
  next += 1
  for edit member in node.members { number(edit member, edit next) }
}

fn choose_target(edit node: Node, id: Int) {
  if node.id == id { node.is_target = true }
  for edit member in node.members { choose_target(edit member, id) }
}

fn Node.name(self) -> Text {
  if @kind is :filler { "FILLER" } else if @is_target { "NO" } else { "F{@id}" }
}

fn tag_of(id: Int) -> Text { "ID{id.zero_pad(6)}" }

// Some entries end at column 72, so that they have to be wrapped.
fn write(node: Node, level: Int, base: Str, cells: [Cell], edit file: Text) {
  var code = "{level.zero_pad(2)} {node.name()}"
  if node.is_view { code += " REDEFINES {base}" }
  if node.occurs > 1 { code += " OCCURS {node.occurs}" }
  code += match node.kind {
    :group => "."
    :text | :filler => " PIC X({node.positions})."
    :digits => " PIC 9({node.positions})."
    :packed => " PIC 9({node.positions}) COMP-3."
  }

  code += " *> POS {first_cell(cells, node.id).start + 1}"
  file += "{node.id.zero_pad(6)} {if node.id % 2 == 0 { code.pad_end(65) } else { code.pad_start(65) }}{tag_of(node.id)}\n"

  var last_base = ""
  for member in node.members {
    if not member.is_view { last_base = member.name() }
    write(member, level + 5, last_base, cells, edit file)
  }
}

// Columns 8 to 72 of the entry's line, and of any that were added after it.
fn entry_text(file: Str, id: Int) -> Text? {
  lines = file.lines()
  first =
    try lines.find_where(line => line.starts_with(id.zero_pad(6)) and line[72..] == tag_of(id))
  added = lines[first + 1..].find_where(line => line[0] != ' ') else lines.size - first - 1
  lines[first..=first + added].map(line => line[7..72]).join(" ")
}

fn number_after(text: Str, mark: Str) -> Int {
  text.cut_text(mark).1?.split_in(ends_number).first()?.to_int() else panic("no {mark} in {text}")
}

const ends_number = ascii_set(" )")

fn read_back(edit node: Node, file: Str) {
  if node.kind is not :group {
    node.positions = entry_text(file, node.id).map(text => number_after(text, "(")) else 0
  }

  for edit member in node.members { read_back(edit member, file) }
}

fn positions_of(node: Node, id: Int) -> Int {
  if node.id == id { node.positions } else { node.members.sum(member => positions_of(member, id)) }
}

fn is_cut_across(cells: [Cell]) -> Bool {
  targets = cells.filter(cell => cell.is_target)
  cells.any(
    cell => cell.is_data()
      and targets.any(target => cell.overlaps(target) and not cell.holds(target))
  )
}

// Says whether later filler can give exactly this many bytes, unless there are both views and
// tables.
fn has_room(cells: [Cell], target: Cell, need: Int, shape: Shape) -> Bool? {
  if not shape.has_tables {
    var spare = 0
    for at in target.end..cells[cells.size - 1].end {
      users = cells.filter(cell => cell.start <= at < cell.end)
      if users.any(cell => cell.kind is :filler)
          and users.all(cell => not cell.is_data() or (cell.kind is :text and cell.holds(target))) {
        spare += 1
      }
    }

    return spare >= need
  }

  if shape.has_views { return none }

  var totals = Set.of([0])
  for filler in cells {
    if filler.kind is not :filler
        or filler.start < target.end
        or filler != first_cell(cells, filler.id) {
      continue
    }

    times = cells.count(cell => cell.id == filler.id)
    for total in totals.keys() {
      for bytes in 0..=filler.end - filler.start {
        if total + bytes * times <= need { totals.add(total + bytes * times) }
      }
    }
  }

  totals.has(need)
}

fn expect_data_is_kept(before: [Cell], after: [Cell]) {
  targets = before.filter(cell => cell.is_target)
  var edges = List<(Int, Int)>()
  for i, was in before {
    if not was.is_data() { continue }

    now = after[i]
    growth = (now.end - now.start) - (was.end - was.start)
    expect if targets.any(target => was.holds(target)) { growth >= 0 } else { growth == 0 }
    edges.extend([(was.start, now.start), (was.end, now.end)])
    for j in 0..i {
      if before[j].is_data() { expect now.overlaps(after[j]) == was.overlaps(before[j]) }
    }
  }

  edges.sort()
  for i in 1..edges.size {
    expect edges[i - 1].1 <= edges[i].1
    if edges[i - 1].0 == edges[i].0 { expect edges[i - 1].1 == edges[i].1 }
  }
}

fn expect_moves_are_told(before: [Cell], after: [Cell], file: Str, printed: Str) {
  for id in Set.of(before.map(cell => cell.id)) {
    has_changed = any i in 0..before.size { before[i].id == id and before[i] != after[i] }
    if has_changed { expect printed.contains("line {id + 1} ") }
    if entry_text(file, id) is some(text) {
      expect number_after(text, "*> POS ") == first_cell(after, id).start + 1
    }
  }
}

// Returns whether the layout was widened.
fn check_case(seed: u64, shape: Shape) -> Bool {
  var rng = random.new(seed), next = 0
  var record = random_node(edit rng, shape, 0)
  while cells_of(record).size > 150 { record = random_node(edit rng, shape, 0) }
  number(edit record, edit next)
  fields = cells_of(record).filter(cell => cell.is_data())
  target = first_cell(fields, fields[rng.below(fields.size)].id)
  choose_target(edit record, target.id)

  before = cells_of(record)
  var file = ""
  write(record, 1, "", before, edit file)
  positions = positions_of(record, target.id) + 1 + rng.below(8)
  request = Request { names: ["NO"], positions, may_grow: rng.below(3) == 0 }
  done = widening.widen(file, request)
  new_file = done.file.utf8_lossy()

  new_bytes = if target.kind is :packed { positions / 2 + 1 } else { positions }
  need = (new_bytes - (target.end - target.start)) * before.count(cell => cell.is_target)
  room = has_room(before, target, need, shape)
  if done.outcomes[0] is :refused(refusal) {
    expect new_file == file
    match refusal.reason {
      :cuts_across => expect is_cut_across(before)
      :no_room(_) => expect room != true and not request.may_grow
      :repeats_unevenly => expect shape.has_views and shape.has_tables
      :cannot_follow => expect before.any(
        cell => cell.kind is :digits | :packed
          and not cell.is_target
          and before.any(other => other.is_target and cell.holds(other))
      )
      else => expect target.kind is :digits | :packed and positions > 31
    }

    return false
  }

  expect not is_cut_across(before)
  expect new_file.lines().all(line => line.size == 80) and done.notes.is_empty()

  read_back(edit record, new_file)
  after = cells_of(record)
  expect positions_of(record, target.id) == positions
  growth = after[after.size - 1].end - before[before.size - 1].end
  expect growth == 0 or (growth > 0 and request.may_grow and room != true)
  expect_data_is_kept(before, after)
  expect_moves_are_told(
    before,
    after,
    new_file,
    report.describe("a", done.layouts[0], done.outcomes[0], request),
  )
  expect widening.widen(done.file, request).file == done.file
  true
}

test "any layout is widened by the rules, or refused for a true reason" (seed: u64, shape: Shape) {
  set_time_limit(120s)
  _ = check_case(seed, shape)
}

test "many of the model's layouts are widened, and some are refused" {
  set_time_limit(120s)
  shape = Shape { has_views: each(false, true), has_tables: each(false, true) }
  var widened = 0
  for seed in 0..200 {
    if check_case(u64(seed), shape) { widened += 1 }
  }

  expect 60 <= widened < 200
}
