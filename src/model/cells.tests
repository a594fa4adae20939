// A plain model of a layout for the other tests, which spells out every repetition. It uses none of
// the program's code.

// A constant is a FILLER that has a value.
pub type Kind = text | digits | packed | constant | filler | group

pub fn Kind.has_name(self) -> Bool { self is not :constant | :filler }

// `id` is written in the entry's tag, by which it's found again. Filler that's gone has 0
// positions.
pub data Node {
  id: Int = 0,
  kind: Kind,
  is_target: Bool = false,
  positions: Int = 0,
  occurs: Int = 1,
  is_view: Bool = false,
  is_indexed: Bool = false,
  is_spare: Bool = false,  // It's filler that has a name, which has to be given as a spare one.
  members: List<Node> = [],
}

pub fn Node.choose_targets(edit self, ids: [Int]) {
  @is_target = ids.has(@id)
  for edit member in @members { member.choose_targets(ids) }
}

// Gives each field in it a new number of positions.
pub fn Node.resize(edit self, new_positions: fn(Node) -> Int) {
  if @kind is not :group { @positions = new_positions(self) }
  for edit member in @members { member.resize(new_positions) }
}

fn Node.has_name(self) -> Bool { @kind.has_name() or @is_spare }

pub fn Node.name(self) -> Text {
  if not @has_name() { "FILLER" } else if @is_target { "NO" } else { "F{@id}" }
}

// The first half of its entry. `base` is the item that it redefines, if it's a view.
fn Node.heading(self, level: Int, base: Str) -> Text {
  var code = level.zero_pad(2)
  if @has_name() or not @is_indexed { code += " {@name()}" }  // This leaves room for an index.
  if @is_view { code += " REDEFINES {base}" }
  if @occurs > 1 { code += " OCCURS {@occurs}" }
  if @is_indexed { code += " INDEXED I{@id}" }
  code
}

// An item as it's written, with the first half of its entry.
pub data Entry { node: Node, heading: Text }

// Lists all that's in a layout, in the order of the source.
pub fn Node.entries(self, level: Int = 1) -> List<Entry> {
  var entries = List<Entry>(), base = ""
  for member in @members {
    if not member.is_view { base = member.name() }
    entries.push(Entry { node: member, heading: member.heading(level, base) })
    entries.append(member.entries(level + 5))
  }

  entries
}

// The rest of an entry.
pub fn Node.storage(self) -> Text {
  match @kind {
    :group => "DISPLAY."
    :text | :filler => "PIC X({@positions})."
    :constant => "PIC X({@positions}) VALUE 'A'."
    :digits => "PIC 9({@positions})."
    :packed => "PIC 9({@positions}) COMP-3."
  }
}

// A table that's in another one is a different table in each of that one's repetitions.
pub data Table { start: Int, stride: Int, count: Int }

pub fn Table.repetition_at(self, offset: Int) -> Int { (offset - @start) / @stride }

// One repetition of one item. Its tables are listed from the outermost.
pub data Cell {
  id: Int,
  kind: Kind,
  is_target: Bool,
  is_indexed: Bool,
  start: Int,
  end: Int,
  tables: List<Table> = [],
}

pub fn Cell.is_data(self) -> Bool { @kind is not :filler | :group }
pub fn Cell.has(self, offset: Int) -> Bool { @start <= offset < @end }
pub fn Cell.overlaps(self, other: Cell) -> Bool { @start < other.end and other.start < @end }
pub fn Cell.holds(self, other: Cell) -> Bool { @start <= other.start and other.end <= @end }

// Adds the cells of all of a node's repetitions, and returns where they end.
fn spell_out(node: Node, from: Int, edit cells: List<Cell>) -> Int {
  first = cells.size
  var start = from
  for _ in 0..node.occurs {
    var end = start + if node.kind is :packed { node.positions / 2 + 1 } else { node.positions }
    var shared_start = start
    for member in node.members {
      if not member.is_view { shared_start = end }
      end = max(end, spell_out(member, shared_start, edit cells))
    }

    cells.push(Cell {
      id: node.id,
      kind: node.kind,
      is_target: node.is_target,
      is_indexed: node.is_indexed,
      start,
      end,
    })

    start = end
  }

  if node.occurs > 1 {
    own = Table { start: from, stride: (start - from) / node.occurs, count: node.occurs }
    for i in first..cells.size { cells[i].tables.insert(0, own) }
  }

  start
}

// The last cell is the node's own.
pub fn cells_of(node: Node) -> List<Cell> {
  var cells = List<Cell>()
  _ = spell_out(node, 0, edit cells)
  cells
}

pub fn first_cell(cells: [Cell], id: Int) -> Cell {
  cells.first_where(cell => cell.id == id) else panic("it has one")
}

// The node and all that's in it.
pub fn Node.all(self) -> List<Node> { [self] + @members.flat_map(member => member.all()) }

// How far each of its data fields is from its start, leaving out a table's later repetitions.
pub fn Node.data_offsets(self) -> List<Int> {
  var offsets = Map<Int, Int>()
  for cell in cells_of(self) {
    if cell.is_data() and not offsets.has(cell.id) { offsets[cell.id] = cell.start }
  }

  offsets.values()
}

pub fn positions_of(node: Node, id: Int) -> Int {
  if node.id == id { node.positions } else { node.members.sum(member => positions_of(member, id)) }
}
