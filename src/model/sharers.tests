// Runs the command on random layouts, and judges its notes on shared bytes by the model.
import random
import server/scenarios { run_command, write_file }
import ../command/shared_bytes { shares }
import ../main { with_tool }
import ./cards { write_layout }
import ./cells { cells_of }
import ./random_layouts {
  Shape, add_spares, narrow_ids, random_field, random_layout, random_request,
}

// converted.tests shows that a field keeps its bytes if it shares none with a widened one. All the
// rest have to be pointed out. Returns how many were.
fn check_sharers(seed: u64, shape: Shape) -> Int {
  var rng = random.new(seed)
  var drawn = random_layout(edit rng, shape)
  if rng.below(2) == 0 { add_spares(edit rng, edit drawn) }
  ids = List.filled_by(1 + rng.below(3), _ => random_field(edit rng, drawn))
  request = random_request(edit rng, drawn, ids[0])
  drawn.choose_targets(ids)
  write_file("a", write_layout(drawn, is_file: rng.below(2) == 0))
  write_file("old", "")
  spares = request.spares.map(name => "--spare {name}").join(" ")
  done = run_command("NO {request.positions} a --convert old --to new --grow -n {spares}")
  if done.exit_code == 1 { return 0 }

  (cells, targets) = (cells_of(drawn), narrow_ids(drawn, request))
  widened = cells.filter(cell => targets.has(cell.id))
  changed = cells.filter(cell => cell.is_data() and widened.any(other => other.overlaps(cell)))
  sharers = drawn.all().filter(
    node => node.kind.has_name()
      and not targets.has(node.id)
      and changed.any(cell => cell.id == node.id)
  )

  notes = sharers.map(node => "a:{node.id + 1}: {node.name()} {shares}\n").join("")
  expect done.exit_code == 0 and done.stdout.cut_text("old: 0 records").0 == notes
  sharers.size
}

test "in any layout, just the named fields that a conversion may change are pointed out"
    with scenarios {
  set_time_limit(120s)
  shape = Shape {
    has_views: true,
    has_tables: each(false, true),
    has_records: each(false, true),
    has_constants: true,
    has_indexes: true,
  }

  with_tool(() => {
    expect List.filled_by(300, seed => check_sharers(u64(seed), shape)).sum() >= 50
  })
}
