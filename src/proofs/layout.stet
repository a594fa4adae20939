// Why measuring gives each item its true size and offset.
part of layout

// Whether the items in this range are the group's members, and what's inside those.
spec fn are_inside(items: [Item], group: Int?, from: Int, to: Int) -> Bool {
  every i in 0..items.size {
    if from <= i < to {
      items[i].parent == group or (items[i].parent is some(outer) and from <= outer < i)
    }
  }
}

// Whether no group in this range has a member after it.
spec fn are_complete(items: [Item], from: Int, to: Int) -> Bool {
  every i in 0..items.size {
    if i >= to and items[i].parent is some(group) { not (from <= group < to) }
  }
}

proof fn others_add_nothing(items: [Item], group: Int?, from: Int, to: Int) {
  require 0 <= from <= to <= items.size, every i in from..to { items[i].parent != group }
  claim lay_out(items, group, to) == lay_out(items, group, from)

  if from < to { others_add_nothing(items, group, from, to - 1) }
}
