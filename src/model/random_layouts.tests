// Makes random layouts and requests for the other tests.
import random
import ./cells { Kind, Node, cells_of, positions_of }
import ../plan { Request }

pub data Shape {
  has_views: Bool,
  has_tables: Bool,
  has_records: Bool,
  has_constants: Bool = false,
  has_indexes: Bool = false,
}

// A layout is a group that isn't written, whose members are its level-01 records.
pub fn random_layout(edit rng: random.Rng, shape: Shape) -> Node {
  first = random_node(edit rng, shape, 0)
  var records: List<Node> = [first]
  while shape.has_records and (records.size == 1 or rng.below(3) == 0) {
    view = random_view(edit rng, first, shape, 0)
    record = if view.occurs == 1 { view } else { Node { kind: :group, members: [view] } }
    records.push(Node { ..record, is_view: true })
  }

  var layout = Node { kind: :group, members: records }, next = 0
  number(edit layout, edit next)
  if shape.has_indexes { add_indexes(edit rng, edit layout) }
  if cells_of(layout).size <= 150 { layout } else { random_layout(edit rng, shape) }
}

fn random_node(edit rng: random.Rng, shape: Shape, depth: Int) -> Node {
  occurs = if shape.has_tables and depth > 0 and rng.below(5) == 0 { 2 + rng.below(2) } else { 1 }
  if depth > 0 and (depth == 3 or rng.below(4) > 0) {
    kind =
      [text_kind(edit rng, shape), :text, :digits, :packed, :filler, :filler, :filler][rng.below(7)]
    return Node { kind, positions: 1 + rng.below(if kind is :filler { 8 } else { 4 }), occurs }
  }

  var members = List<Node>()
  for _ in 0..2 + rng.below(3) {
    member = random_node(edit rng, shape, depth + 1)
    members.push(member)
    while shape.has_views and member.kind.has_name() and rng.below(3) == 0 {
      members.push(Node { ..random_view(edit rng, member, shape, depth + 1), is_view: true })
    }
  }

  Node { kind: :group, occurs, members: with_data(members) }
}

fn text_kind(edit rng: random.Rng, shape: Shape) -> Kind {
  if shape.has_constants and rng.below(2) == 0 { :constant } else { :text }
}

fn random_view(edit rng: random.Rng, base: Node, shape: Shape, depth: Int) -> Node {
  match rng.below(4) {
    0 => random_node(edit rng, shape, depth)
    1 => slice(edit rng, base, shape)
    else => blur(edit rng, base, shape)
  }
}

// The filler of a group that has nothing else isn't free, and plain tests cover that.
fn with_data(take members: List<Node>) -> List<Node> {
  if members.all(member => not member.kind.has_name()) {
    members.push(Node { kind: :text, positions: 1 })
  }

  members
}

// Makes another view of the same bytes, in which some items are merged into text or filler.
fn blur(edit rng: random.Rng, node: Node, shape: Shape) -> Node {
  if rng.below(3) > 0 {
    var members = List<Node>()
    for member in node.members {
      if not member.is_view { members.push(blur(edit rng, member, shape)) }
    }

    return Node { ..node, members: if node.kind is :group { with_data(members) } else { members } }
  }

  occurs = if rng.below(2) == 0 { node.occurs } else { 1 }
  bytes = cells_of(node).last()?.end else panic("it has one")
  kind: Kind = if rng.below(3) == 0 { text_kind(edit rng, shape) } else { :filler }
  Node { kind, positions: bytes / occurs, occurs }
}

// Makes a view that cuts the same bytes into pieces where fields end, with no regard for groups or
// repetitions. It may stop short, or be a table of another shape.
fn slice(edit rng: random.Rng, node: Node, shape: Shape) -> Node {
  ends = Set.of(cells_of(node).map(cell => cell.end)).keys().sorted()
  bytes = ends[if rng.below(3) == 0 { rng.below(ends.size) } else { ends.size - 1 }]
  times = 2 + rng.below(3)
  occurs = if shape.has_tables and bytes % times == 0 { times } else { 1 }
  var members = List<Node>(), start = 0
  for end in ends.filter(end => end < bytes / occurs) + [bytes / occurs] {
    if end < bytes / occurs and rng.below(3) > 0 { continue }

    kind: Kind = if rng.below(2) == 0 { :text } else { :filler }
    members.push(Node { kind, positions: end - start })
    start = end
  }

  if members.all(member => member.kind is :filler) { members[0].kind = :text }
  Node { kind: :group, occurs, members }
}

fn number(edit node: Node, edit next: Int) {
  node.id = next
  next += 1
  for edit member in node.members { number(edit member, edit next) }
}

fn add_indexes(edit rng: random.Rng, edit node: Node) {
  node.is_indexed = node.occurs > 1 and node.kind is :filler | :group and rng.below(2) == 0
  for edit member in node.members { add_indexes(edit rng, edit member) }
}

// Gives some filler a name, and turns some text into such filler, which other views may redefine.
pub fn add_spares(edit rng: random.Rng, edit node: Node) {
  for at in 0..node.members.size {
    has_other_data = node.members.count(member => member.kind.has_name()) > 1
    edit member = node.members[at]
    if (member.kind is :filler or (member.kind is :text and has_other_data)) and rng.below(2) == 0 {
      member.kind = :filler
      member.is_spare = true
    }

    add_spares(edit rng, edit member)
  }
}

// Returns the id of a field that can be widened.
pub fn random_field(edit rng: random.Rng, layout: Node) -> Int {
  rng.choice(cells_of(layout).filter(cell => cell.is_data() and cell.kind.has_name()))?.id
    else panic("it has data")
}

pub fn random_request(edit rng: random.Rng, layout: Node, id: Int) -> Request {
  positions = positions_of(layout, id) + 1 + rng.below(8)

  // Naming a group or a packed number frees nothing.
  has_spares = layout.all().any(node => node.is_spare)
  named =
    layout.all().filter(node => node.is_spare or (has_spares and node.kind is :group | :packed))
  Request {
    names: ["NO"],
    positions,
    may_grow: rng.below(3) == 0,
    spares: named.map(node => node.name()),
  }
}

// The ids of the fields that have the name and are too narrow.
pub fn narrow_ids(layout: Node, request: Request) -> List<Int> {
  narrow = layout.all().filter(node => node.is_target and node.positions < request.positions)
  narrow.map(node => node.id)
}

// Makes a record of nested tables, each of which is followed by filler. Another view cuts it into
// pieces of text at any bytes.
pub fn random_cut_tables(edit rng: random.Rng) -> Node {
  var record = Node { kind: :text, positions: 1 }
  depth = 1 + rng.below(2)
  for level in 0..=depth {
    ahead = Node { kind: :text, positions: 1 + rng.below(2) }
    filler = Node { kind: :filler, positions: 1 + rng.below(1 + 8 * level) }
    occurs = if level < depth { 2 + rng.below(2) } else { 1 }
    record = Node { kind: :group, occurs, members: [ahead, record, filler] }
  }

  var pieces = List<Node>(), left = cells_of(record).last()?.end else panic("it has one")
  while left > 0 {
    positions = min(left, 1 + rng.below(if pieces.is_empty() { 6 } else { 3 * left }))
    pieces.push(Node { kind: :text, positions })
    left -= positions
  }

  view = Node { kind: :group, is_view: true, members: pieces }
  var layout = Node { kind: :group, members: [record, view] }, next = 0
  number(edit layout, edit next)
  layout
}
