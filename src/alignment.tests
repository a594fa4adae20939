import random
import ./model/cells { Node, cells_of }
import ./model/random_layouts { Shape, random_layout }
import ./samples { layout_of }

// Whether the named fields stay aligned if the first code becomes the second.
fn allows(before: Str, after: Str) -> Bool {
  (was, now) = (places_in(before), places_in(after))
  is_kept(List.filled_by(was.size, i => Move { was: was[i], now: now[i] }))
}

fn places_in(code: Str) -> List<Place> {
  layout_of(code).items
    .filter_map(item => if item.name is none or item.field is none { none } else { item.place })
}

fn tables(gap: Int, other_gap: Int, count: Int = 3) -> Text {
  """
    01 R. 05 T OCCURS {count}.
    10 A PIC XX. 10 PIC X({gap}).
    01 V REDEFINES R. 05 U OCCURS {count}.
    10 B PIC XX. 10 PIC X({other_gap}).
    """
}

test "tables that agree only in their first repetitions have drifted apart" {
  expect allows(tables(4, 4), tables(2, 2)) and not allows(tables(4, 4), tables(2, 3))
}

test "a field may not lose sight of a repetition in the middle" {
  view = "\n01 W REDEFINES R. 05 PIC X(12). 05 C PIC XX."
  expect allows(tables(4, 4, 5) + view, tables(2, 2, 5) + view.replace("12", "8"))
  expect not allows(tables(4, 4, 5) + view, tables(2, 2, 5) + view)
}

test "fields that overlapped may not come to touch only" {
  code = "01 R. 05 A PIC X(4).\n01 V REDEFINES R. 05 PIC XX. 05 B PIC X(4)."
  expect not allows(code, code.replace("PIC XX.", "PIC X(4)."))
}

test "long tables aren't spelled out" {
  raw = "\n01 RAW REDEFINES R PIC X(600000000)."
  expect allows(tables(4, 4, 100_000_000) + raw, tables(3, 3, 100_000_000) + raw)
}

fn code_of(layout: Node) -> Text {
  layout.entries().map(entry => "{entry.heading} {entry.node.storage()}\n").join("")
}

// Compares every two cells of the model, and all of their edges. An end that met a start needn't
// still meet it, unless the comparison is strict.
fn is_aligned(pairs: [(cells.Cell, cells.Cell)], is_strict: Bool) -> Bool {
  for (a, new_a) in pairs {
    for (b, new_b) in pairs {
      if a.overlaps(b) != new_a.overlaps(new_b)
          or (a.start <= b.start and new_a.start > new_b.start)
          or (a.end <= b.end and new_a.end > new_b.end)
          or (is_strict and a.end == b.start and new_a.end != new_b.start) {
        return false
      }
    }
  }

  true
}

type Verdict = aligned | wrong_at_first | wrong_later

// Resizes a few items of a random layout at will.
fn check_case(seed: u64) -> Verdict {
  var rng = random.new(seed)
  before = random_layout(edit rng, Shape { has_views: true, has_tables: true, has_records: false })
  old_cells = cells_of(before)
  var after = copy before
  for _ in 0..1 + rng.below(3) {
    (id, change) = (old_cells[rng.below(old_cells.size)].id, rng.below(5) - 2)
    after.resize(node => {
      is_chosen = node.id == id and node.kind is :text | :filler
      if is_chosen { max(node.positions + change, 1) } else { node.positions }
    })
  }

  var pairs = List<(cells.Cell, cells.Cell)>()
  for i, now in cells_of(after) {
    if now.is_data() { pairs.push((old_cells[i], now)) }
  }

  if allows(code_of(before), code_of(after)) {
    expect is_aligned(pairs, is_strict: false)
    return :aligned
  }

  expect not is_aligned(pairs, is_strict: true)
  firsts = pairs.filter(pair => pair.0 == cells.first_cell(old_cells, pair.0.id))
  if is_aligned(firsts, is_strict: true) { :wrong_later } else { :wrong_at_first }
}

test "the alignment check agrees with a model that spells out every repetition" (seed: u64) {
  _ = check_case(seed)
}

test "many random resizings spoil the alignment only in a later repetition" {
  set_time_limit(120s)
  verdicts = List.filled_by(5000, seed => check_case(u64(seed)))
  for verdict in Verdict.all { expect verdicts.count(each => each == verdict) >= 50 }
}
