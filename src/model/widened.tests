// Widens random layouts, and judges the new text and the report by the model.
import random
import ../layout as layouts
import ../plan { Reason, Request }
import ../report
import ../source
import ../widening
import ./cards { entry_text, number_after, read_back, write_layout }
import ./cells { Cell, Node, cells_of, first_cell, positions_of }
import ./free_bytes {
  groups_holding, list_free_bytes, possible_growths, shapes_without, without_kept_bytes,
}
import ./random_layouts {
  Shape, add_spares, narrow_ids, random_cut_tables, random_field, random_layout, random_request,
}

// Whether anything that a program can name has just a part of the field. A record may, since it has
// to keep its length wherever that ends.
fn is_cut_across(cells: [Cell], records: [Cell]) -> Bool {
  targets = cells.filter(cell => cell.is_target)
  cells.any(
    cell => cell.kind is not :filler
      and not (cell.kind is :group and records.has(cell))
      and targets.any(target => cell.overlaps(target) and not cell.holds(target))
  )
}

// Whether a value spells out the field among other bytes.
fn is_spelled_out(cells: [Cell]) -> Bool {
  targets = cells.filter(cell => cell.is_target)
  cells.any(
    cell => cell.kind is :constant
      and targets.any(target => cell.holds(target) and not target.holds(cell))
  )
}

// Whether the repetitions of some field or filler would gain different numbers of bytes.
fn is_uneven(cells: [Cell]) -> Bool {
  targets = cells.filter(cell => cell.is_target)
  var gains = Map<Int, Int>()
  for cell in cells {
    gain = targets.count(target => cell.has(target.end - 1))
    if cell.kind is not :group and gains.get_or_insert(cell.id, gain) != gain { return true }
  }

  false
}

// Cuts the record wherever data begins or ends. The pieces have to stay in order, and all that may
// happen to one is that it's the field and grows, or that it loses free bytes.
fn expect_data_is_kept(before: [Cell], after: [Cell], free: [List<Int>], gain: Int) {
  targets = before.filter(cell => cell.is_target)
  var edges: List<(Int, Int)> = [(0, 0), (before[before.size - 1].end, after[after.size - 1].end)]
  for i, was in before {
    if not was.is_data() { continue }

    now = after[i]
    growth = (now.end - now.start) - (was.end - was.start)
    expect if targets.any(target => was.holds(target)) { growth >= 0 } else { growth == 0 }
    edges.extend([(was.start, now.start), (was.end, now.end)])
    for j in 0..i {
      if before[j].is_data() { expect now.overlaps(after[j]) == was.overlaps(before[j]) }
    }
  }

  edges.sort()
  for i in 1..edges.size {
    (from, to) = (edges[i - 1].0, edges[i].0)
    growth = (edges[i].1 - edges[i - 1].1) - (to - from)
    if targets.any(target => target.start == from and target.end == to) {
      expect growth == gain
    } else {
      expect -free.sum(bytes => bytes.count(offset => from <= offset < to)) <= growth <= 0
    }
  }
}

fn columns_of(cell: Cell) -> Text { "{cell.start + 1}-{cell.end}" }

fn expect_moves_are_told(before: [Cell], after: [Cell], file: Str, printed: Str) {
  for id in 1..=(before.map(cell => cell.id).max() else 0) {
    (was, now) = (first_cell(before, id), first_cell(after, id))
    if was.start == was.end { continue }

    if any i in 0..before.size { before[i].id == id and before[i] != after[i] } {
      row = printed.lines().first_where(line => line.contains("line {id + 1} ")) else ""
      words = "{row.words().list().join(" ")} "
      expect words.contains(" line {id + 1} {columns_of(was)} ")
      expect if now.start == now.end {
        words.starts_with("removed ")
      } else {
        words.contains(" {columns_of(was)} -> {columns_of(now)} ")
      }
    }

    if entry_text(file, id) is some(text) { expect number_after(text, "*> POS ") == now.start + 1 }
  }
}

// The heading may only say that a length is kept if every record's is.
fn expect_growth_is_told(layout: Node, before: [Cell], after: [Cell], printed: Str) {
  heading = printed.lines()[0]
  var kept = List<Text>(), grown = List<Text>()
  for record in layout.members {
    (was, now) = (first_cell(before, record.id).end, first_cell(after, record.id).end)
    kept.push("a: {record.name()} keeps its {was.with_noun("byte", "bytes")}")
    if now != was {
      grown.push("a: {record.name()} grows from {was.with_commas()} to {now.with_commas()} bytes")
    }
  }

  expect if grown.is_empty() { kept.has(heading) } else { grown.has(heading) }
}

type Answer = rewritten(Node) | refused(Reason)

// Widens the layout's text, and checks what holds however many fields were widened.
fn widen_text(layout: Node, request: Request, is_file: Bool) -> Answer {
  file = write_layout(layout, is_file)
  done = widening.widen(file, request)
  if done.outcomes[0] is :refused(refusal) {
    expect done.file == file.bytes
    return :refused(refusal.reason)
  }

  new_file = done.file.utf8_lossy()
  expect new_file.lines().all(line => line.size == 80)

  wide = read_back(layout, new_file)
  (before, after) = (cells_of(layout), cells_of(wide))
  printed = report.describe_layout("a", done.layouts[0], done.outcomes[0], request)
  expect_moves_are_told(before, after, new_file, printed)
  if done.outcomes[0] is :widened(_) { expect_growth_is_told(layout, before, after, printed) }

  for node in layout.all().filter(each => each.is_indexed) {
    expect new_file.contains(" INDEXED I{node.id} ")
      and positions_of(wide, node.id) >= node.positions
  }

  for node in wide.all() {
    if node.is_spare {
      expect node.positions > 0 and new_file.contains(" {node.name()} ")
    }
  }

  // The only notes are on constants that have just a widened field's bytes.
  narrow = narrow_ids(layout, request)
  fields = before.filter(cell => narrow.has(cell.id))
  constants = before.filter(
    cell => cell.kind is :constant and fields.any(field => field.holds(cell) and cell.holds(field))
  )
  expect done.notes.map(note => note.line) == Set.of(constants.map(cell => cell.id)).keys().sorted()

  // A program that moves bytes into any other group still finds each field where it was.
  shapes = shapes_without(layout, narrow)
  for node in wide.all() {
    if shapes.get(node.id) is some(offsets) { expect node.data_offsets() == offsets }
  }

  expect widening.widen(done.file, request).file == done.file
  :rewritten(wide)
}

// The groups whose filler is only free because the other fields with these ids are being widened.
fn freed_groups(layout: Node, ids: [Int]) -> Set<Int> {
  cells = cells_of(layout)
  var freed = groups_holding(cells, ids)
  targets = cells.filter(cell => cell.is_target)
  for cell in cells {
    if targets.any(target => cell.overlaps(target)) { _ = freed.swap_remove(cell.id) }
  }

  freed
}

// Widens one field as if those with these ids were being widened too, which frees the filler in
// their groups. Taking away a group's name does that.
fn widen_among(layout: Node, ids: [Int], request: Request, is_file: Bool) -> Answer {
  freed = freed_groups(layout, ids)
  if freed.is_empty() { return widen_text(layout, request, is_file) }

  widen_unnamed(layout, freed, request, is_file)
}

// The same, if each spare field were a FILLER and the record could grow. It's none if there are no
// spare fields, or the layout is refused even so.
fn widen_as_filler(layout: Node, ids: [Int], request: Request, is_file: Bool) -> Node? {
  if request.spares.is_empty() { return none }

  var unnamed = freed_groups(layout, ids)
  unnamed.extend(layout.all().filter(node => node.is_spare).map(node => node.id))
  plain = Request { ..request, may_grow: true, spares: [] }
  :rewritten(wide) = widen_unnamed(layout, unnamed, plain, is_file) else return none
  wide
}

// Takes away the names of the items with these ids, but only once they're read, as views need them.
// An item's id is also the index of its line.
fn widen_unnamed(layout: Node, unnamed: Set<Int>, request: Request, is_file: Bool) -> Answer {
  var as_read = copy layouts.read(source.split(write_layout(layout, is_file)))[0]
  for edit item in as_read.items {
    if unnamed.has(item.line) { item.name = none }
  }

  planned = plan.widen(as_read, request) catch refusal { return :refused(refusal.reason) }
  var wide = copy layout
  items = planned.layout.items
  wide.resize(node => items.first_where(item => item.line == node.id)?.field?.positions else 0)
  :rewritten(wide)
}

// Widens the field that has this id, which is one of `ids`, the fields that are being widened.
// Returns why the layout was refused, if it was.
fn check_widening(
  edit layout: Node,
  id: Int,
  ids: [Int],
  request: Request,
  is_file: Bool,
) -> Reason? {
  layout.choose_targets([id])
  before = cells_of(layout)
  target = first_cell(before, id)
  answer = widen_among(layout, ids, request, is_file)

  positions = request.positions
  new_bytes = if target.kind is :packed { positions / 2 + 1 } else { positions }
  gain = new_bytes - (target.end - target.start)
  free = list_free_bytes(before, shapes_without(layout, ids))
  records = layout.members.map(record => first_cell(before, record.id))
  targets = before.filter(cell => cell.is_target)

  // Spare fields only keep their last bytes if one would be used up.
  as_filler = widen_as_filler(layout, ids, request, is_file)
  is_keeping = as_filler?.all().any(node => node.is_spare and node.positions == 0) == true
  offered = if is_keeping { without_kept_bytes(layout, before, free) } else { free }
  growths = possible_growths(records, targets, offered, gain)
  least = growths.keys().min_by(growth => growth.sum()) else panic("taking nothing is a choice")
  if answer is :refused(reason) {
    match reason {
      :cuts_across => expect is_cut_across(before, records)
      :no_room(missing) => {
        expect least.sum() > 0 and not request.may_grow
        if records.size == 1 { expect missing == least[0] }
      }
      :repeats_unevenly => expect is_uneven(before)
      :value_would_shift => expect is_spelled_out(before)
      :cannot_follow => expect before.any(
        cell => cell.kind is :digits | :packed
          and not cell.is_target
          and before.any(other => other.is_target and cell.holds(other))
      )
      else => expect target.kind is :digits | :packed and positions > 31
    }

    return reason
  }

  expect not is_cut_across(before, records) and not is_uneven(before) and not is_spelled_out(before)
  if answer is :rewritten(wide) { layout = wide }
  if not request.spares.is_empty() and not is_keeping { expect as_filler == layout }

  after = cells_of(layout)
  expect positions_of(layout, target.id) == positions
  growth = records.map(record => first_cell(after, record.id).end - record.end)
  expect growths.has(growth) and (growth.sum() == 0 or request.may_grow)
  if records.size == 1 or least.sum() == 0 { expect growth == least }
  expect_data_is_kept(before, after, offered, gain)
  none
}

fn check_case(seed: u64, shape: Shape, has_spares: Bool = false) -> Reason? {
  var rng = random.new(seed)
  var layout = random_layout(edit rng, shape)
  if has_spares { add_spares(edit rng, edit layout) }
  id = random_field(edit rng, layout)
  request = random_request(edit rng, layout, id)
  check_widening(edit layout, id, [id], request, is_file: rng.below(2) == 0)
}

// Widening several fields of one name has to give what the model accepts for each in turn, or else
// change nothing. Returns how many it widened.
fn check_namesakes(seed: u64, shape: Shape, has_spares: Bool = false) -> Int {
  var rng = random.new(seed)
  var layout = random_layout(edit rng, shape)
  if has_spares { add_spares(edit rng, edit layout) }
  ids = List.filled_by(2 + rng.below(2), _ => random_field(edit rng, layout)).sorted()
  request = random_request(edit rng, layout, ids[ids.size - 1])
  is_file = rng.below(2) == 0
  layout.choose_targets(ids)
  answer = widen_text(layout, request, is_file)

  narrow = narrow_ids(layout, request)
  var in_turn = copy layout, widened = 0
  for id in ids {
    if positions_of(in_turn, id) >= request.positions { continue }
    if check_widening(edit in_turn, id, narrow, request, is_file) is not none {
      expect answer is :refused(_)
      return 0
    }

    widened += 1
  }

  in_turn.choose_targets(ids)
  expect answer == :rewritten(in_turn)
    and ids.all(id => positions_of(in_turn, id) >= request.positions)
  widened
}

test "any layout is widened by the rules, or refused for a true reason" (seed: u64, shape: Shape) {
  set_time_limit(120s)
  _ = check_case(seed, shape)
}

test "many of the model's layouts are widened, and some are refused" {
  set_time_limit(120s)
  shape = Shape {
    has_views: each(false, true),
    has_tables: each(false, true),
    has_records: each(false, true),
  }

  var widened = 0
  for seed in 0..220 {
    if check_case(u64(seed), shape) is none { widened += 1 }
  }

  expect 60 <= widened < 220
}

test "layouts with both views and tables are refused for each reason" {
  set_time_limit(120s)
  shape = Shape { has_views: true, has_tables: true, has_records: each(false, true) }
  reasons = List.filled_by(1500, seed => check_case(u64(seed), shape))
  expect reasons.count(reason => reason is some(:no_room(_))) >= 100
  expect reasons.count(reason => reason == :repeats_unevenly) >= 10
  expect reasons.count(reason => reason == :cuts_across) >= 10
}

test "layouts with constants are widened, and refused for their values" {
  set_time_limit(120s)
  shape = Shape { has_views: true, has_tables: true, has_records: false, has_constants: true }
  reasons = List.filled_by(1000, seed => check_case(u64(seed), shape))
  expect reasons.count(reason => reason is none) >= 250
  expect reasons.count(reason => reason == :value_would_shift) >= 10
}

test "layouts with indexes are widened" {
  set_time_limit(120s)
  shape = Shape {
    has_views: each(false, true),
    has_tables: true,
    has_records: false,
    has_indexes: true,
  }

  reasons = List.filled_by(1000, seed => check_case(u64(seed), shape))
  expect reasons.count(reason => reason is none) >= 250
}

test "text that begins anywhere in a table frees just the filler that it should" {
  set_time_limit(120s)
  var widened = 0
  for seed in 0..1000 {
    var rng = random.new(u64(seed))
    var layout = random_cut_tables(edit rng)
    id = random_field(edit rng, layout)
    request = Request {
      ..random_request(edit rng, layout, id),
      positions: positions_of(layout, id) + 2,
    }

    if check_widening(edit layout, id, [id], request, is_file: false) is none { widened += 1 }
  }

  expect 250 <= widened < 1000
}

test "any fields of one name are widened in turn, or none is" (seed: u64, shape: Shape) {
  set_time_limit(120s)
  _ = check_namesakes(seed, shape)
}

test "many layouts have several fields widened" {
  set_time_limit(120s)
  shape = Shape { has_views: true, has_tables: each(false, true), has_records: each(false, true) }
  counts = List.filled_by(500, seed => check_namesakes(u64(seed), shape))
  expect counts.count(widened => widened > 1) >= 25
}

test "spare fields count as filler in any layout, and keep their names" (seed: u64, shape: Shape) {
  set_time_limit(120s)
  _ = check_case(seed, shape, has_spares: true)
  _ = check_namesakes(seed, shape, has_spares: true)
}

test "many layouts with spare fields are widened" {
  set_time_limit(120s)
  shape = Shape { has_views: true, has_tables: each(false, true), has_records: each(false, true) }
  seeds = List.filled_by(600, seed => u64(seed))
  expect seeds.count(seed => check_case(seed, shape, has_spares: true) is none) >= 150
  expect seeds.count(seed => check_namesakes(seed, shape, has_spares: true) > 1) >= 25
}
