// Arranges entries into record layouts, and works out where each item is.
part proofs/layout

import ./entries { Entry, SignClause }
import ./field { Count, Field, Usage }
import ./geometry { declared, is_measured, is_placed, lay_out, start_of }
import ./place { Place, Repeat }
import ./source { Line, Unreadable }
import ./tokens { Span }

pub data Item {
  name: Text?,
  line: Int,
  spans: List<Span>,
  picture_span: Span?,
  parent: Int?,
  is_view: Bool,  // It starts where the item before it on its level does.
  occurs: Count,
  field: Field?,           // This is none for a group.
  spells_out_bytes: Bool,  // Its value does, or that of one of its conditions.
  has_conditions: Bool = false,
  is_indexed: Bool = false,
  is_justified: Bool = false,
  has_leading_sign: Bool = false,  // This only matters to a signed displayed number.
  value_lines_to_check: List<Int> = [],  // Its entries whose values may depend on its size.
  renames: (Int, Int)? = none,  // A level 66 has no bytes of its own, but names a run of items.
  place: Place = Place {},
}

pub fn Item.label(self) -> Text {
  @name else if @spans.is_empty() { "the record" } else { "FILLER" }
}

// Where the last of its own repetitions ends.
pub fn Item.end(self) -> Int { @place.start + @place.size * @occurs }

// A record, and any others that are views of the same bytes. Items are in the order of the source.
pub data Layout {
  items: List<Item> = [],
  names: List<Text> = [],  // All that it defines, including conditions and indexes.
  obstacle: Text? = none,
  has_stated_length: Bool = false,
}

// The item at this index is longer than COBOL allows.
pub data TooLong { index: Int }

// A group that later entries may belong to, and the clauses that they inherit from it.
data OpenItem { index: Int, level: Int, usage: Usage, sign: SignClause }

type Builder {
  layouts: List<Layout> = [],
  open: List<OpenItem> = [],
  is_in_file: Bool = false,  // The records of a file are all views of one another.
}

pub fn read(lines: [Line]) -> List<Layout> {
  claim if succeeds {
    every layout in result { is_measured(layout.items) }
  }

  var builder = Builder {}
  for entry in entries.read(tokens.read(lines)) { builder.add(entry) }

  var layouts = take builder.layouts
  layouts.retain(layout => not layout.items.is_empty())
  for edit layout in layouts {
    layout.check_groups()
    layout.measure() catch e {
      item = layout.items[e.index]
      fail Unreadable { line: item.line, reason: "{item.label()} is longer than COBOL allows" }
    }
  }

  layouts
}

fn Builder.add(edit self, entry: Entry) {
  if entry.level == entries.file_level {
    @start_layout()
    @layouts[@layouts.size - 1].has_stated_length = entry.states_length
    @is_in_file = true
  } else if entry.level == entries.condition_level {
    @add_condition(entry)
  } else if entry.level == entries.renames_level {
    @add_renaming(entry)
  } else if entry.level is 1 | 77 {
    if @layouts.is_empty() or (entry.redefines is none and not @is_in_file) { @start_layout() }
    @open.clear()
    @add_item(entry)
  } else {
    if @open.is_empty() { @add_implied_record(entry) }
    @open.retain(group => group.level < entry.level)
    @add_item(entry)
  }

  edit names = @layouts[@layouts.size - 1].names
  if entry.name is some(name) { names.push(name) }
  names.extend(entry.index_names)
}

fn Builder.start_layout(edit self) {
  @layouts.push(Layout {})
  @open.clear()
}

// A copybook may hold just the inside of a record, whose level 01 is in the program.
fn Builder.add_implied_record(edit self, first: Entry) {
  if not @is_in_file { @start_layout() }
  @add_item(Entry { level: 1, spans: first.spans })
  @layouts[@layouts.size - 1].items[0].spans.clear()
}

fn Builder.add_condition(edit self, entry: Entry) {
  owner = @open.last()
    else fail Unreadable { line: entry.line(), reason: "a condition needs a field" }
  edit item = @layouts[@layouts.size - 1].items[owner.index]
  item.has_conditions = true
  if entry.spells_out_bytes { item.spells_out_bytes = true }
  if entry.has_value_to_check { item.value_lines_to_check.push(entry.line()) }
}

fn Builder.add_renaming(edit self, entry: Entry) {
  if @open.is_empty() {
    fail Unreadable { line: entry.line(), reason: "RENAMES needs a record" }
  }

  @open.truncate(1)
  record = @open[0].index
  @add_item(entry)
  edit layout = @layouts[@layouts.size - 1]
  own = layout.items.size - 1
  ends = entry.renames.map(names => {
    [index] = layout.find_named(names).filter(found => record < found < own) else fail Unreadable {
      line: entry.line(),
      reason: "{names[0]} isn't one item of this record",
    }

    index
  })

  layout.items[own].field = none
  layout.items[own].renames = (ends[0], ends[ends.size - 1])
}

fn Builder.add_item(edit self, entry: Entry) {
  edit layout = @layouts[@layouts.size - 1]
  line = entry.line()
  group = @open.last()
  parent = group?.index
  if entry.redefines is some(name) and not layout.can_redefine(parent, name) {
    fail Unreadable { line, reason: "{name} isn't the item before this one on its level" }
  }

  usage = entry.usage else group?.usage else Usage.display
  sign = entry.sign else group?.sign else SignClause {}
  stored = field.of(entry.picture?.text else "", usage, sign.is_separate)
  if entry.picture is some(picture) and stored is none {
    fail Unreadable { line, reason: "the picture {picture.text} isn't valid here" }
  }

  // A group may have a usage such as COMP-2, which only shows once it's given a member.
  if parent is some(index) and layout.items[index].picture_span is none {
    layout.items[index].field = none
  }

  @open.push(OpenItem {
    index: layout.items.size,
    level: if parent is none { 1 } else { entry.level },
    usage,
    sign,
  })

  layout.obstacle = layout.obstacle else entry.obstacle
  layout.items.push(Item {
    name: entry.name,
    line,
    spans: entry.spans,
    picture_span: entry.picture?.span,
    parent,
    is_view: entry.redefines is not none or (parent is none and not layout.items.is_empty()),
    occurs: entry.occurs,
    field: stored,
    spells_out_bytes: entry.spells_out_bytes,
    is_indexed: not entry.index_names.is_empty(),
    is_justified: entry.is_justified,
    has_leading_sign: sign.is_leading,
    value_lines_to_check: if entry.has_value_to_check { [line] } else { [] },
  })
}

// Whether the name is that of the last item in this group, or of another view of the same bytes.
fn Layout.can_redefine(self, parent: Int?, name: Str) -> Bool {
  for item in reverse @items {
    if item.parent != parent { continue }
    if item.name == name { return true }
    if not item.is_view { break }
  }

  false
}

fn Layout.check_groups(self) {
  for index, item in @items {
    has_members = @items.get(index + 1)?.parent == index
    if has_members == (item.field is none and item.renames is none) { continue }

    problem = if has_members { "both a picture and members" } else { "no picture and no members" }
    fail Unreadable { line: item.line, reason: "{item.label()} has {problem}" }
  }
}

// Sets each item's place from the sizes of the fields.
pub fn Layout.measure(edit self) {
  // Each item gets its true size and offset, counting every repetition, and nothing else changes.
  claim if succeeds {
    is_measured(@items) and declared(@items) == declared(old @items)
  }

  var next = 0
  _ = place_members(edit @items, none, 0, edit next)
  if next != @items.size { panic("a group's members follow it") }

  for index in 0..@items.size {
    Item { parent, occurs, place: Place { start, size, .. }, .. } = @items[index]
    var repeats: List<Repeat> = if parent is some(group) { @items[group].place.repeats } else { [] }
    if occurs > 1 and size > 0 { repeats.push(Repeat { start, stride: size, count: occurs }) }
    @items[index].place.repeats = repeats
  }
}

// Places the members of a group, which begin at the index `next`, and returns where they end.
fn place_members(edit items: List<Item>, parent: Int?, group_start: Int, edit next: Int) -> Int {
  proved require 0 <= next <= items.size and next == (parent else -1) + 1
  spec entries = declared(old items)
  spec from = old next
  spec starts_truly = group_start == start_of(entries, from - 1)
  claim if succeeds {
    from <= next <= items.size
      and declared(items) == entries
      and (every i in 0..from { items[i] == (old items)[i] })
      and are_inside(entries, parent, from, next)
  }

  // That no group here has a member further on is only known once every item has been passed.
  claim if succeeds and starts_truly and are_complete(entries, from, next) {
    result == group_start + lay_out(entries, parent, next).1
      and every i in from..next { is_placed(entries, i, items[i]) }
  }

  var start = group_start, end = group_start
  while next < items.size and items[next].parent == parent {
    invariant from <= next <= items.size and declared(items) == entries
    invariant if starts_truly and are_complete(entries, from, next) {
      start == group_start + lay_out(entries, parent, next).0
        and end == group_start + lay_out(entries, parent, next).1
        and every i in from..next { is_placed(entries, i, items[i]) }
    }

    index = next
    next += 1
    if items[index].renames is some((first, last)) {
      items[index].place = place_across(items[first], items[last])
      continue
    }

    if not items[index].is_view { start = end }

    size =
      items[index].field?.bytes else (place_members(edit items, index, start, edit next) - start)
    items[index].place = Place { start, size }
    end = max(end, items[index].end())

    // The items inside this one add no more to the group, and those after it add nothing to it.
    prove lay_out(entries, parent, next) == lay_out(entries, parent, index + 1) by {
      others_add_nothing(entries, parent, index + 1, next)
    }

    prove if are_complete(entries, index, next) {
      lay_out(entries, index, entries.size) == lay_out(entries, index, next)
    } by {
      others_add_nothing(entries, index, next, entries.size)
    }

    if end > field.max_bytes { fail TooLong { index } }
  }

  end
}

fn place_across(first: Item, last: Item) -> Place {
  start = min(first.place.start, last.place.start)
  Place { start, size: max(first.end(), last.end()) - start }
}

// Finds the items that have the first of these names, and are inside groups that have the rest.
pub fn Layout.find_named(self, names: [Text]) -> List<Int> {
  var found = List<Int>()
  for index in 0..@items.size {
    if @is_named(index, names) { found.push(index) }
  }

  found
}

fn Layout.is_named(self, index: Int, names: [Text]) -> Bool {
  if @items[index].name != names[0] { return false }

  var matched = 1, next = @items[index].parent
  while next is some(group) and matched < names.size {
    if @items[group].name == names[matched] { matched += 1 }
    next = @items[group].parent
  }

  matched == names.size
}

// Finds the items in a group, at any depth. For a level 66, they're those of its record that begin
// within its bytes.
pub fn Layout.inside(self, index: Int) -> List<Int> {
  group = @items[index]
  var found = List<Int>()
  if group.renames is not none and group.parent is some(record) {
    for at in record + 1..index {
      if group.place.start <= @items[at].place.start < group.end() { found.push(at) }
    }
  } else {
    for at in index + 1..@items.size {
      if not (@items[at].parent is some(outer) and outer >= index) { break }
      found.push(at)
    }
  }

  found
}

// The length of each level-01 record.
pub fn Layout.lengths(self) -> List<Int> {
  @items.filter_map(item => if item.parent is none { item.end() } else { none })
}
