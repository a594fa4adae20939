// What the report points out for a person to check.
import ./layout { Item, Layout }
import ./plan { Request }

pub data Note { line: Int, remark: Remark }

pub table Remark | message: Str {
  narrow_value   | "this value was written for the narrower field, so check it by hand"
  unmatched      | "this comment doesn't match the old layout, so check it by hand"
  ambiguous      | "this comment fits more than one entry, so check it by hand"
  stale          | "this comment's numbers may not fit the new layout, so check it by hand"
  orphaned       | "this comment is about filler that's gone, so check it by hand"
  too_long       | "this comment has no room for its new offsets, so change it by hand"
}

// Points out the values on each item that has exactly the bytes of a field that's being widened.
pub fn on_values(before: Layout, request: Request) -> List<Note> {
  targets = plan.find_narrow(before, request).map(index => before.items[index].place)
  var found = List<Note>()
  for item in before.items {
    for line in item.sized_value_lines {
      if targets.any(target => item.place.lies_on(target)) {
        found.push(Note { line, remark: :narrow_value })
      }
    }
  }

  found
}

// Finds the named fields that a conversion may change, though they aren't being widened. A plan has
// a field hold the widened ones alike in each repetition, so its first stands for all.
pub fn find_sharers(before: Layout, request: Request) -> List<Item> {
  targets = plan.find_narrow(before, request)
  is_filler = before.find_filler(request.spares)
  var found = List<Item>()
  for index, item in before.items {
    if item.name is none or item.field is none or is_filler[index] or targets.has(index) {
      continue
    }

    if targets.any(target => item.place.meets(before.items[target].place)) { found.push(item) }
  }

  found
}
