// The rules on which bytes a widening may take. They turn on three ideas, in this order:
// - Filler is an item that a program has no use for.
// - Free bytes are those of filler that one field's widening can take without harming any view.
// - A spare field is one that --spare names. It may count as filler, but always keeps a byte.
import ./field
import ./layout { Item, Layout }
import ./place { Place, Range, Repeat }

// Whether a program could rely on an item's bytes: it has a name that isn't one of the spares, a
// condition, a sign or some other special form, or a value spells them out.
pub spec fn has_a_use(items: [Item], index: Int, spares: [Text]) -> Bool {
  item = items.get(index) else return false
  stored = item.field else return true
  (item.name is some(name) and not spares.has(name))
    or item.has_conditions
    or stored.form is :packed | :binary | :other
    or stored.number.is_signed
    or stored.number.decimals > 0
    or is_spelled_out(items, index)
}

// Whether it or a group around it has a value that spells out its bytes.
spec fn is_spelled_out(items: [Item], index: Int) -> Bool {
  decreases index

  item = items.get(index) else return false
  item.spells_out_bytes
    or (item.parent is some(group) and 0 <= group < index and is_spelled_out(items, group))
}

// Says of each item whether it's true filler: bytes that the program has no use for. That leaves
// out a constant, bytes that a condition or a group's value describes, and all that a group has.
// A field with one of the spare names is judged as if it were a FILLER.
pub fn classify(items: [Item], spares: [Text]) -> List<Bool> {
  claim result.size == items.size
  claim every i in 0..items.size {
    if result[i] { not has_a_use(items, i, spares) }
  }

  var is_filler = items.map(
    item => (if item.name is some(name) { spares.has(name) } else { true })
      and not item.spells_out_bytes
      and not item.has_conditions
      and item.field?.is_plain() == true
  )

  holds_data = find_holders(items, index => not is_filler[index])
  holds_name = find_holders(items, index => items[index].name is not none)

  spec plain = is_filler
  var is_described = items.map(item => item.spells_out_bytes)
  for index, item in items {
    invariant every i in 0..items.size {
      (if items[i].spells_out_bytes or (i < index and is_spelled_out(items, i)) { is_described[i] })
        and if is_filler[i] { plain[i] and (i >= index or not is_spelled_out(items, i)) }
    }

    group = item.parent else continue
    if is_described[group] { is_described[index] = true }

    // In a group that has no data, a spare field stays a field, so a FILLER isn't all that it has.
    has_more = holds_data[group] or (item.name is none and holds_name[group])
    if is_described[index] or not has_more { is_filler[index] = false }
  }

  for index in find_renamed_alone(items, holds_data) { is_filler[index] = false }
  is_filler
}

// Says of each item whether it's one of the chosen fields, or a group that has one at any depth.
fn find_holders(items: [Item], is_chosen: fn(Int) -> Bool) -> List<Bool> {
  var holds = List.filled(items.size, false)
  for index, item in reverse items {
    if item.field is not none and is_chosen(index) { holds[index] = true }
    if item.parent is some(group) and holds[index] { holds[group] = true }
  }

  holds
}

// Finds the named items in each run that a level 66 renames, if that run has no data.
fn find_renamed_alone(items: [Item], holds_data: [Bool]) -> List<Int> {
  var found = List<Int>()
  for item in items {
    (first, last) = item.renames else continue
    (from, to) = (min(first, last), max(first, last))

    // A group that begins within the run may end after it, so only its fields count.
    if holds_data[to] or (any at in from..to { holds_data[at] and items[at].field is not none }) {
      continue
    }

    for at in from..=to {
      if items[at].name is not none { found.push(at) }
    }
  }

  found
}

// A named group that has to keep its shape, since a program may move bytes into it as a whole. No
// byte is free from its start to that of its last data. Both are indexes of items.
pub data Rigid { group: Int, last_data: Int }

// Returns the named groups that hold none of these fields, which are being widened.
pub fn find_rigid(layout: Layout, is_filler: [Bool], targets: [Int]) -> List<Rigid> {
  items = layout.items
  var found = List<Rigid>()
  for index, group in items {
    if group.name is none or group.field is not none { continue }
    if targets.any(target => group.place.holds(items[target].place)) { continue }

    fields = layout.inside(index).filter(at => items[at].field is not none and not is_filler[at])
    last_data = fields.max_by(at => items[at].place.start) else continue
    found.push(Rigid { group: index, last_data })
  }

  found
}

// Returns the stretches of filler after the target that can help records of these lengths to keep
// them, nearest first. No two of them overlap, and each is free in all of its repetitions.
pub fn find_free_bytes(
  layout: Layout,
  is_filler: [Bool],
  rigid: [Rigid],
  target: Place,
  lengths: [Int],
) -> List<Place> {
  var stretches = List<Place>()
  for index, item in layout.items {
    if not can_give(item, is_filler[index]) or item.place.size == 0 { continue }

    own = item.place
    var used = List<Range>()
    mark(Range { from: 0, to: target.end() }, own.repeats, edit used)
    for length in lengths {
      used.push(Range { from: end_of_room(length, own, target), to: field.max_bytes })
    }

    for each in rigid {
      range = each.kept_from(own, layout.items) else continue
      mark(range, own.repeats_without(layout.items[each.group].place), edit used)
    }

    for other_index, other in layout.items {
      if other.field is none or not other.place.reaches(own) { continue }

      range =
        kept_by_view(other, is_filler[other_index], other_index < index, own, target) else continue
      mark(range, own.repeats_without(other.place), edit used)
    }

    stretches.append(unused_parts(own, used))
  }

  stretches.sort_by_int(stretch => stretch.start)
  stretches
}

// Filler that defines an index has to stay, so it's treated as a field would be.
fn can_give(item: Item, is_filler: Bool) -> Bool { is_filler and not item.is_indexed }

// Returns the bytes that the group keeps, or none if this filler is nowhere near them.
fn Rigid.kept_from(self, filler: Place, items: [Item]) -> Range? {
  group = items[@group].place
  before_data = Range { from: group.start, to: items[@last_data].place.start }
  if before_data.overlaps(filler.reach_beside(group)) { before_data } else { none }
}

// Returns the bytes that this filler can't offer, because of a field that it overlaps.
fn kept_by_view(
  other: Item,
  is_filler: Bool,
  comes_first: Bool,
  filler: Place,
  target: Place,
) -> Range? {
  reach = other.place.reach_beside(filler)

  // Bytes can only leave a table from every repetition, so its own filler has to offer them.
  if not other.place.repeats_without(filler).is_empty() { return reach }

  // Where two fillers repeat alike, the first one offers the bytes.
  if can_give(other, is_filler) {
    repeats_alike = filler.repeats_without(other.place).is_empty()
    return if repeats_alike and comes_first { reach } else { none }
  }

  // Data keeps all of its bytes, unless it's text that holds the target too.
  if other.field?.form != :text { return reach }
  Range { ..reach, to: min(reach.to, start_of_room(other.place, filler, target)) }
}

// Returns the offset up to which this filler helps a record to keep its length. A record that ends
// among the target's repetitions needs as large a share of the filler's as it has of those.
fn end_of_room(length: Int, filler: Place, target: Place) -> Int {
  share = target.ends_between(0, length) * filler.count()
  if share == 0 { return filler.end() }
  if share % target.count() != 0 { return 0 }

  length - place.distance_of(share / target.count() - 1, filler.repeats)
}

// Returns the offset from which this filler may be taken from under a text field. Filler serves the
// targets in its own repetition of the tables that it shares with them. Text that holds all of
// those gains at least as many bytes as it gives up.
fn start_of_room(text: Place, filler: Place, target: Place) -> Int {
  served = Place {
    start: target.start,
    size: target.reach_beside(filler).to - target.start,
    repeats: target.repeats[..target.repeats.size - target.repeats_without(filler).size],
  }

  begun = served.bytes_before(text.start).ceil_div(served.size)
  if begun == served.count() or not text.repeats_without(target).is_empty() { return text.end() }

  served.start + place.distance_of(begun, served.repeats)
}

// Returns the places of the spare fields that count as filler, in the order that they end.
pub fn find_spare_fields(layout: Layout, is_filler: [Bool]) -> List<Place> {
  var fields = List<Place>()
  for index, item in layout.items {
    if is_filler[index] and item.name is not none { fields.push(item.place) }
  }

  fields.sorted_by(own => own.end())
}

// Whether these stretches have all of a field's bytes.
pub fn is_used_up(own: Place, stretches: [Place]) -> Bool {
  stretches.sum(stretch => stretch.bytes_between(own.start, own.end())) == own.size
}

// Leaves out the last byte of each of these fields that the stretches could use up.
pub fn keep_last_bytes(spare_fields: [Place], take stretches: List<Place>) -> List<Place> {
  for own in spare_fields {
    if not is_used_up(own, stretches) { continue }

    last = Range { from: own.end() - 1, to: own.end() }
    at = stretches.find_where(stretch => stretch.bytes_between(last.from, last.to) > 0)
      else panic("the stretches have all of its bytes")
    stretch = stretches.remove(at)
    var used = List<Range>()
    mark(last, stretch.repeats, edit used)
    stretches.append(unused_parts(stretch, used))
  }

  stretches.sort_by_int(stretch => stretch.start)
  stretches
}

// Records a range as used, after moving each part of it into the first repetition of these tables.
fn mark(range: Range, repeats: [Repeat], edit used: List<Range>) {
  outer = repeats.first() else return used.push(range)
  from = max(range.from, outer.start)
  size = min(min(range.to, outer.end()) - from, outer.stride)
  if size <= 0 { return }

  first_end = outer.start + outer.stride
  start = if size == outer.stride {
    outer.start
  } else {
    outer.start + (from - outer.start) % outer.stride
  }

  mark(Range { from: start, to: min(start + size, first_end) }, repeats[1..], edit used)
  if start + size > first_end {
    mark(Range { from: outer.start, to: start + size - outer.stride }, repeats[1..], edit used)
  }
}

fn unused_parts(filler: Place, take used: List<Range>) -> List<Place> {
  used.push(Range { from: filler.end(), to: filler.end() })
  used.sort_by_int(range => range.from)

  var parts = List<Place>(), start = filler.start
  for range in used {
    end = min(range.from, filler.end())
    if start < end {
      parts.push(Place { start, size: end - start, repeats: filler.repeats })
    }

    start = max(start, range.to)
  }

  parts
}
