// A plain model of which bytes a widening may take. It asks of each byte in each repetition, and
// uses none of the program's code.
import ./cells { Cell, Node, cells_of, first_cell }

// The repetitions of the field that a byte of filler would go to: those in its own repetition of
// each table that they're both in.
fn served_by(filler: Cell, targets: [Cell]) -> List<Cell> {
  var served = copy targets
  for around in filler.tables {
    if served.any(target => target.tables.has(around)) {
      served.retain(
        target => around.repetition_at(target.start) == around.repetition_at(filler.start)
      )
    }
  }

  served
}

// The ids of the groups that hold the bytes of one of these fields, in any view.
pub fn groups_holding(cells: [Cell], ids: [Int]) -> Set<Int> {
  fields = cells.filter(cell => ids.has(cell.id))
  holders = cells.filter(cell => cell.kind is :group and fields.any(field => cell.holds(field)))
  Set.of(holders.map(cell => cell.id))
}

// Where the data is in each group that holds none of these fields, by the group's id.
pub fn shapes_without(layout: Node, ids: [Int]) -> Map<Int, List<Int>> {
  holders = groups_holding(cells_of(layout), ids)
  others = layout.all().filter(node => node.kind is :group and not holders.has(node.id))
  Map.of(others, group => (group.id, group.data_offsets()))
}

fn is_free(
  cells: [Cell],
  targets: [Cell],
  shapes: Map<Int, List<Int>>,
  filler: Cell,
  offset: Int,
) -> Bool {
  offset >= targets[0].end
    and not filler.is_indexed
    and cells
      .filter(cell => cell.has(offset))
      .all(
        cell => filler.tables.first_items(cell.tables.size) == cell.tables
          and not (shapes.get(cell.id) is some(data) and data.any(at => cell.start + at > offset))
          and (not (cell.is_data() or (cell.kind is :filler and cell.is_indexed))
            or (cell.kind is :text | :filler
              and served_by(filler, targets).all(target => cell.holds(target))))
      )
}

// Lists the free bytes. Those in one list are the same byte of each repetition of some filler, and
// can only be taken together.
pub fn list_free_bytes(cells: [Cell], shapes: Map<Int, List<Int>>) -> List<List<Int>> {
  targets = cells.filter(cell => cell.is_target)
  var free = Set<List<Int>>()
  for id in Set.of(cells.filter(cell => cell.kind is :filler).map(cell => cell.id)) {
    fillers = cells.filter(cell => cell.id == id)
    for at in 0..fillers[0].end - fillers[0].start {
      if fillers.all(filler => is_free(cells, targets, shapes, filler, filler.start + at)) {
        free.add(fillers.map(filler => filler.start + at))
      }
    }
  }

  free.keys()
}

// Leaves out the last byte of each spare field that could otherwise lose them all.
pub fn without_kept_bytes(
  layout: Node,
  cells: [Cell],
  take free: List<List<Int>>,
) -> List<List<Int>> {
  named = layout.all().filter(node => node.is_spare).map(node => first_cell(cells, node.id))
  for cell in named.sorted_by(each => each.end) {
    if every offset in cell.start..cell.end { free.any(bytes => bytes.has(offset)) } {
      free.retain(bytes => not bytes.has(cell.end - 1))
    }
  }

  free
}

// Tries every choice of free bytes that makes no record shorter. For each, lists how much the
// records would grow.
pub fn possible_growths(
  records: [Cell],
  targets: [Cell],
  free: [List<Int>],
  gain: Int,
) -> Set<List<Int>> {
  var growths =
    Set.of([records.map(record => gain * targets.count(target => record.has(target.end - 1)))])
  for bytes in free {
    losses = records.map(record => bytes.count(offset => record.has(offset)))
    for growth in growths.keys() {
      less = List.filled_by(records.size, i => growth[i] - losses[i])
      if less.all(each => each >= 0) { growths.add(less) }
    }
  }

  growths
}
