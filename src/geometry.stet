// What COBOL's rules make of a layout's entries: the true size and offset of each item. Only claims
// use this. It works from the pictures, the repeat counts and the nesting, and reads no `place`.
import ./layout { Item }
import ./place { Place }

// The items as they're declared, without the places that were worked out for them.
pub spec fn declared(items: [Item]) -> [Item] {
  items.map(item => Item { ..item, place: Place {} })
}

// Lays out those of a group's members that come before the index `to`. Returns where the last of
// them starts and where they all end, from the group's start. With no group, they're the records.
pub spec fn lay_out(items: [Item], group: Int?, to: Int) -> (Int, Int) {
  decreases (items.size - (group else -1), to + 1)

  if not (0 <= (group else -1) + 1 < to <= items.size) { return (0, 0) }

  (last_start, end) = lay_out(items, group, to - 1)
  member = items[to - 1]
  if member.parent != group or member.renames is not none { return (last_start, end) }

  start = if member.is_view { last_start } else { end }
  (start, max(end, start + size_of(items, to - 1) * member.occurs))
}

// The bytes in one repetition of an item.
pub spec fn size_of(items: [Item], index: Int) -> Int {
  decreases (items.size - index, items.size + 2)

  item = items.get(index) else return 0
  if item.field is some(stored) { stored.bytes } else { lay_out(items, index, items.size).1 }
}

// The offset of an item's first repetition in its record.
pub spec fn start_of(items: [Item], index: Int) -> Int {
  decreases index

  item = items.get(index) else return 0
  outer = if item.parent is some(group) and 0 <= group < index { start_of(items, group) } else { 0 }
  outer + lay_out(items, item.parent, index + 1).0
}

// The bytes in all of an item's own repetitions. For a record, that's its length.
pub spec fn length_of(items: [Item], index: Int) -> Int {
  size_of(declared(items), index) * (items.get(index)?.occurs else 0)
}

// Whether an item's place has its true size and offset. A level 66 has no bytes of its own.
pub spec fn is_placed(entries: [Item], index: Int, item: Item) -> Bool {
  item.renames is not none
    or (item.place.size == size_of(entries, index) and item.place.start == start_of(entries, index))
}

pub spec fn is_measured(items: [Item]) -> Bool {
  every i in 0..items.size { is_placed(declared(items), i, items[i]) }
}

// A group has room for every repetition of each member, and only a view starts before they've
// ended.
pub proof fn members_have_room(items: [Item], group: Int, member: Int, later: Int) {
  require 0 <= group < member < items.size, items[group].field is none
  require items[member].parent == group, items[member].renames is none

  spec end = start_of(items, member) + size_of(items, member) * items[member].occurs
  claim end <= start_of(items, group) + size_of(items, group)
  claim if member < later < items.size
      and items[later].parent == group
      and items[later].renames is none
      and not items[later].is_view {
    end <= start_of(items, later)
  }

  end_only_grows(items, group, member + 1, items.size)
  if member < later < items.size { end_only_grows(items, group, member + 1, later) }
}

proof fn end_only_grows(items: [Item], group: Int, from: Int, to: Int) {
  require 0 <= group < from <= to <= items.size
  claim lay_out(items, group, from).1 <= lay_out(items, group, to).1

  if from < to { end_only_grows(items, group, from, to - 1) }
}
