// Checks that the fields of a layout lie against one another as they did, in every repetition.
import ./place { Place, Range, Repeat }

// Where a field was, and where it is now.
pub data Move { was: Place, now: Place }

// Fields that shared bytes still do, and those that didn't still don't. No edge has passed another,
// and fields that began or ended together still do.
pub fn is_kept(moves: [Move]) -> Bool {
  moves.all(move => counts(move.was) == counts(move.now)) and are_aligned(moves)
}

fn counts(place: Place) -> List<Int> { place.repeats.map(repeat => repeat.count) }

fn are_aligned(moves: [Move]) -> Bool {
  if not keeps_order(moves) { return false }

  blocks = blocks_of(moves)
  for at, block in blocks {
    // Within a table, one repetition stands for all.
    if block.moves.size > 1 and not are_aligned(block.moves.map(move => move.inside_table())) {
      return false
    }

    for other in blocks[at + 1..] {
      if other.reach.from >= block.reach.to { break }
      if not block.moves.all(a => other.moves.all(b => stay_aligned(a, b))) { return false }
    }
  }

  true
}

// One field, or all that were in one table and still are.
data Block { reach: Range, moves: List<Move> }

// Returns them in the order that they began.
fn blocks_of(moves: [Move]) -> List<Block> {
  var blocks = List<Block>(), tables = Map<(Repeat, Repeat), Int>()
  for move in moves {
    var index = blocks.size
    if (move.was.repeats.first(), move.now.repeats.first()) is (some(was), some(now)) {
      index = tables.get_or_insert((was, now), index)
    }

    if index == blocks.size {
      blocks.push(Block { reach: move.was.reach_beside(Place {}), moves: [] })
    }

    blocks[index].moves.push(move)
  }

  blocks.sort_by_int(block => block.reach.from)
  blocks
}

fn Move.inside_table(self) -> Move {
  Move {
    was: Place { ..@was, repeats: @was.repeats[1..] },
    now: Place { ..@now, repeats: @now.repeats[1..] },
  }
}

// Where one repetition was, and where it is now.
data Cell { was: Range, now: Range }

fn Move.cell(self, repetition: Int) -> Cell {
  Cell { was: @was.bytes_of(repetition), now: @now.bytes_of(repetition) }
}

// Of each field's first and last repetitions, edges that met still meet, and none has passed
// another. That settles any two blocks that don't overlap.
fn keeps_order(moves: [Move]) -> Bool {
  var edges = List<(Int, Int)>()
  for move in moves {
    for repetition in 0..move.was.count() by max(move.was.count() - 1, 1) {
      Cell { was, now } = move.cell(repetition)
      edges.extend([(was.from, now.from), (was.to, now.to)])
    }
  }

  edges.sort()
  every i in 1..edges.size {
    stay_in_order(edges[i - 1].0, edges[i].0, edges[i - 1].1, edges[i].1)
  }
}

// Two edges may come to meet, since the filler between them may be used up.
fn stay_in_order(was_a: Int, was_b: Int, a: Int, b: Int) -> Bool {
  if was_a == was_b { a == b } else if was_a < was_b { a <= b } else { a >= b }
}

fn stay_aligned(a: Move, b: Move) -> Bool {
  if a.shift() is some(shift) and b.shift() == shift { return true }
  if a.was.count() <= b.was.count() { each_agrees(a, b) } else { each_agrees(b, a) }
}

// How far it moved, if all of its bytes moved alike.
fn Move.shift(self) -> Int? {
  is_rigid = @was.size == @now.size
    and every i in 0..@was.repeats.size { @was.repeats[i].stride == @now.repeats[i].stride }
  if is_rigid { @now.start - @was.start } else { none }
}

// A field's own repetitions stay in order, so it's enough to look at the nearest to each edge.
fn each_agrees(few: Move, many: Move) -> Bool {
  count = many.was.count()
  for repetition in 0..few.was.count() {
    cell = few.cell(repetition)
    for edge in [cell.was.from, cell.was.to] {
      passed = many.was.ends_between(0, edge)
      if passed > 0 and not agree(cell, many.cell(passed - 1)) { return false }
      if passed < count and not agree(cell, many.cell(passed)) { return false }
    }
  }

  true
}

fn agree(a: Cell, b: Cell) -> Bool {
  a.was.overlaps(b.was) == a.now.overlaps(b.now)
    and stay_in_order(a.was.from, b.was.from, a.now.from, b.now.from)
    and stay_in_order(a.was.to, b.was.to, a.now.to, b.now.to)
}
