// Decides the new size of every field in a layout.
//
// Widening inserts bytes into the record at the end of each repetition of the field, and removes
// free bytes further on. Every item in every view changes by the bytes that were inserted in it
// and removed from it, so the views can't drift apart.
import ./field { Count, Field }
import ./filler { Rigid, has_a_use }
import ./geometry { is_measured, length_of }
import ./layout { Item, Layout }
import ./place { Place }
import ./share { Offer }

// The field's name, and then those of any groups that it has to be in.
pub type Names = List<Text> where it.size > 0
pub type Positions = Int where 1 <= it <= field.max_bytes

// `spares` are the names of fields that count as filler, in capitals.
pub data Request {
  names: Names,
  positions: Positions,
  may_grow: Bool = false,
  spares: List<Text> = [],
} where not spares.has(names[0])

pub type Reason =
  | obstacle(Text)
  | is_group
  | has_no_plain_picture
  | too_wide
  | cuts_across
  | repeats_unevenly
  | cannot_follow
  | value_would_shift
  | has_stated_length
  | no_room(missing_bytes: Int)

// `item` is the index of the item that's in the way.
pub data Refusal { item: Int, reason: Reason }

// One field's widening. The item at `index`, whose bytes are at `target`, becomes `wide`, and the
// bytes at `removals` go. The places are those in the layout that the earlier changes left.
pub data Change { index: Int, target: Place, wide: Field, removals: List<Place> }

// The new layout, and the changes that lead to it, in order.
pub data Plan { layout: Layout, changes: List<Change> }

// Reads a name as COBOL writes one, such as CUST-NO or CUST-NO OF PAYER IN PAYMENT.
pub fn parse_names(text: Str) -> Names? {
  var names = List<Text>()
  capitals = text.upper_ascii()
  words = capitals.words().list()
  if words.size % 2 == 0 { return none }

  for index, word in words {
    if index % 2 == 0 { names.push(word) } else if word is not "OF" | "IN" { return none }
  }

  names
}

// Reads a single name. Any marks may be in it, as in :TAG:-FILLER, but those of a list, a literal
// or a pattern. No name begins with a hyphen.
pub fn parse_name(text: Str) -> Text? {
  [name] = try parse_names(text) else return none
  is_name = not name.starts_with("-") and not name.bytes.any(c => `,;.'"*?`.has(c))
  if is_name { name } else { none }
}

// Whether the items differ only in their pictures and places.
spec fn has_same_entries(before: [Item], after: [Item]) -> Bool {
  after.size == before.size and every i in 0..before.size {
    after[i] == Item { ..before[i], field: after[i].field, place: after[i].place }
  }
}

spec fn loses_nothing(before: Field?, after: Field?) -> Bool {
  if before is some(was) { after is some(now) and now.covers(was) } else { after is none }
}

spec fn only_filler_shrinks(before: [Item], after: [Item], is_filler: [Bool]) -> Bool {
  after.size == before.size and is_filler.size == before.size and every i in 0..before.size {
    is_filler[i] or loses_nothing(before[i].field, after[i].field)
  }
}

// Finds the fields that have the name, and are narrower than was asked.
pub fn find_narrow(layout: Layout, request: Request) -> List<Int> {
  layout.find_named(request.names).filter(
    index => layout.items[index].field is some(stored) and stored.positions < request.positions
  )
}

// Widens every field of that name that's narrower than was asked. The items keep their indexes,
// so filler that's used up stays, with a size of 0.
pub fn widen(before: Layout, request: Request) -> Plan {
  proved require is_measured(before.items)

  // The plan's sizes and offsets are the true ones for its pictures.
  claim if succeeds {
    is_measured(result.layout.items) and has_same_entries(before.items, result.layout.items)
  }

  // Without permission to grow, every record keeps its exact length.
  claim if succeeds and not request.may_grow {
    every i in 0..before.items.size {
      if before.items[i].parent is none {
        result.layout.items.get(i)?.place.size == before.items[i].place.size
      }
    }
  }

  // That goes for its true length too, which counts every repetition.
  claim if succeeds and not request.may_grow {
    every i, item in before.items {
      if item.parent is none and item.renames is none {
        length_of(result.layout.items, i) == length_of(before.items, i)
      }
    }
  }

  // Only filler and the spare fields shrink. No item that has a use loses a byte or a digit, even
  // if it has no name or a spare one.
  claim if succeeds {
    every i, item in before.items {
      if has_a_use(before.items, i, request.spares) {
        loses_nothing(item.field, result.layout.items[i].field)
      }
    }
  }

  is_filler = filler.classify(before.items, request.spares)
  rigid = filler.find_rigid(before, is_filler, find_narrow(before, request))
  var layout = copy before, changes = List<Change>()
  for target in before.find_named(request.names) {
    // Each field is widened from a layout that keeps the rules so far.
    invariant is_measured(layout.items) and has_same_entries(before.items, layout.items)

    // What no one change takes from a field, they don't take together.
    invariant only_filler_shrinks(before.items, layout.items, is_filler)

    narrow = layout.items[target].field else fail Refusal { item: target, reason: :is_group }
    if narrow.form is :other { fail Refusal { item: target, reason: :has_no_plain_picture } }
    if narrow.positions >= request.positions { continue }
    if layout.obstacle is some(why) { fail Refusal { item: target, reason: :obstacle(why) } }

    wide = narrow.resized(request.positions) else fail Refusal { item: target, reason: :too_wide }
    change = find_change(layout, is_filler, rigid, target, wide)
    layout = apply(layout, is_filler, change)
    changes.push(change)
  }

  for index, item in before.items {
    growth = layout.items[index].place.size - item.place.size
    if item.parent is not none or growth == 0 { continue }
    if not request.may_grow {
      fail Refusal { item: index, reason: :no_room(growth * item.occurs) }
    }

    if before.has_stated_length { fail Refusal { item: index, reason: :has_stated_length } }
  }

  Plan { layout, changes }
}

fn find_change(
  before: Layout,
  is_filler: [Bool],
  rigid: [Rigid],
  index: Int,
  wide: Field,
) -> Change {
  target = before.items[index].place
  need = Count.of((wide.bytes - target.size) * target.count())
    else fail Refusal { item: index, reason: :too_wide }

  // Filler past the end of a record that holds the field can't keep that record's length, so it's
  // a last resort.
  spare_fields = filler.find_spare_fields(before, is_filler)
  within_records = filler.find_free_bytes(before, is_filler, rigid, target, before.lengths())
  var removals = borrow(within_records, spare_fields, need)
  if removals.sum(removal => removal.size * removal.count()) < need {
    anywhere = filler.find_free_bytes(before, is_filler, rigid, target, [])
    removals = borrow(anywhere, spare_fields, need)
  }

  Change { index, target, wide, removals }
}

fn apply(before: Layout, is_filler: [Bool], change: Change) -> Layout {
  claim if succeeds {
    is_measured(result.items) and has_same_entries(before.items, result.items)
  }

  claim if succeeds and is_filler.size == before.items.size {
    only_filler_shrinks(before.items, result.items, is_filler)
  }

  var after = copy before
  for index, item in before.items {
    if item.place.size == 0 { continue }

    after.items[index].field = new_field(item, is_filler[index], change) catch reason {
      fail Refusal { item: index, reason }
    }
  }

  after.measure() catch e { fail Refusal { item: e.index, reason: :too_wide } }
  after
}

// Returns the parts of these stretches to remove. A spare field isn't used up, since its name has
// to stay defined.
fn borrow(take stretches: List<Place>, spare_fields: [Place], need: Count) -> List<Place> {
  removals = choose_parts(stretches, need)
  if not spare_fields.any(own => filler.is_used_up(own, removals)) { return removals }

  choose_parts(filler.keep_last_bytes(spare_fields, stretches), need)
}

fn choose_parts(stretches: [Place], need: Count) -> List<Place> {
  offers = stretches.map(stretch => Offer { size: stretch.size, times: stretch.count() })
  var removals = List<Place>()
  for index, taken in share.choose(offers, need) {
    if taken.size > 0 {
      removals.push(Place { ..stretches[index], size: taken.size })
    }
  }

  removals
}

fn new_field(item: Item, is_filler: Bool, change: Change) -> Field? {
  claim if succeeds and not is_filler { loses_nothing(item.field, result) }

  Change { target, wide, removals, .. } = change
  (start, end) = (item.place.start, item.place.end())
  held = target.ends_between(start, end)
  check_repetitions(item, is_filler, target, held)

  is_alias = held == 1 and item.place.size == target.size
  removed = removals.sum(removal => removal.bytes_between(start, end))
  if item.spells_out_bytes and ((held > 0 and not is_alias) or removed > 0) {
    fail Reason.value_would_shift
  }

  current = try item.field
  growth = held * (wide.bytes - target.size) - removed
  if not is_filler and growth < 0 { panic("only free bytes are removed") }

  positions = if is_filler {
    current.positions + growth
  } else if held > 0 {
    positions_to_follow(current, wide, is_alias, growth) else fail Reason.cannot_follow
  } else {
    current.positions
  }

  if positions == current.positions { return current }
  current.resized(positions) else fail Reason.cannot_follow
}

// Each repetition of a field has to hold the same number of the target's, as they share one
// picture. Only filler may hold a part of one, since nothing says which part gets the new bytes.
// That goes for a named group too, but not for a record, whose end is settled by its length.
fn check_repetitions(item: Item, is_filler: Bool, target: Place, held: Int) {
  own = item.place
  repeats = own.repeats_without(target)
  if repeats.first() is some(outer) and target.bytes_between(outer.start, outer.end()) == 0 {
    return
  }

  is_group = item.field is none
  may_split = if is_group { item.name is none or item.parent is none } else { is_filler }
  for repetition in 0..place.repetitions(repeats) {
    start = own.start + place.distance_of(repetition, repeats)
    end = start + own.size
    if not may_split and (target.is_split_at(start) or target.is_split_at(end)) {
      fail Reason.cuts_across
    }

    if not is_group and target.ends_between(start, end) != held { fail Reason.repeats_unevenly }
  }
}

// The positions that a field needs if it holds the widened one, or none if its bytes mean something
// else. An alias is a field with exactly the same bytes, as the widened one itself is.
fn positions_to_follow(holder: Field, wide: Field, is_alias: Bool, growth: Int) -> Int? {
  match holder.form {
    :text => holder.positions + growth
    :zoned if wide.form is :text | :zoned and (is_alias or holder.is_plain()) =>
      holder.positions + growth
    :packed | :binary if is_alias and wide.form == holder.form =>
      max(holder.positions, wide.positions + wide.number.decimals - holder.number.decimals)
    :zoned | :packed | :binary | :other => none
  }
}
