// The last check on a rewritten copybook. It compares the layouts that are read from the old and
// the new text, and knows nothing of how the change was planned.
import ./alignment { Move }
import ./filler
import ./layout { Item, Layout }

pub fn is_safe(before: [Layout], after: [Layout], may_grow: Bool, spares: [Text]) -> Bool {
  before.size == after.size and every i in 0..before.size {
    keeps_lengths(before[i].lengths(), after[i].lengths(), may_grow)
      and after[i].names == before[i].names
      and keeps_fields(data_fields(before[i], spares), data_fields(after[i], spares))
  }
}

fn keeps_lengths(before: [Int], after: [Int], may_grow: Bool) -> Bool {
  before.size == after.size
    and every i in 0..before.size { after[i] == before[i] or (may_grow and after[i] > before[i]) }
}

// Every field but true filler. That takes in unnamed ones, such as a FILLER that has a value.
fn data_fields(layout: Layout, spares: [Text]) -> List<Item> {
  var fields = List<Item>()
  for index, is_filler in filler.classify(layout.items, spares) {
    item = layout.items[index]
    if item.field is not none and not is_filler { fields.push(item) }
  }

  fields
}

fn keeps_fields(before: [Item], after: [Item]) -> Bool {
  before.size == after.size
    and (every i in 0..before.size { loses_nothing(before[i], after[i]) })
    and alignment.is_kept(List.filled_by(before.size, i => Move {
      was: before[i].place,
      now: after[i].place,
    }))
}

fn loses_nothing(before: Item, after: Item) -> Bool {
  (some(was), some(now)) = (before.field, after.field) else return false
  after.name == before.name
    and after.occurs == before.occurs
    and after.place.count() == before.place.count()
    and after.spells_out_bytes == before.spells_out_bytes
    and after.has_conditions == before.has_conditions
    and now.form == was.form
    and now.number == was.number
    and now.bytes >= was.bytes
    and now.positions >= was.positions
}
