// What the report points out for a person to check.
import ./filler
import ./layout { Layout }
import ./plan { Request }

pub data Note { line: Int, remark: Remark }

// The first two are about entries, and the rest about comments.
pub type Remark =
  | narrow_value
  | shares_bytes(name: Text)
  | unmatched
  | ambiguous
  | stale
  | orphaned
  | too_long

// Points out the values on each item that has exactly the bytes of a field that's being widened.
pub fn on_values(before: Layout, request: Request) -> List<Note> {
  targets = plan.find_narrow(before, request).map(index => before.items[index].place)
  var found = List<Note>()
  for item in before.items {
    for line in item.value_lines_to_check {
      if targets.any(target => item.place.lies_on(target)) {
        found.push(Note { line, remark: :narrow_value })
      }
    }
  }

  found
}

// Points out the named fields that a conversion may change, though they aren't being widened. A
// plan has a field hold the widened ones alike in each repetition, so its first stands for all.
pub fn on_shared_bytes(before: Layout, request: Request) -> List<Note> {
  targets = plan.find_narrow(before, request)
  is_filler = filler.classify(before.items, request.spares)
  var found = List<Note>()
  for index, item in before.items {
    name = item.name else continue
    if item.field is none or is_filler[index] or targets.has(index) { continue }

    if targets.any(target => item.place.meets(before.items[target].place)) {
      found.push(Note { line: item.line, remark: :shares_bytes(name) })
    }
  }

  found
}
