// Works out what a plan does to each byte of a record.
import ./layout { Layout }
import ./padding { Style }
import ./plan { Change, Plan, Request }

// `field` is an index into the mapping's fields.
pub type Fate = copied | taken | widened(field: u32)

// A run of the old record's bytes. It's kept small, as every repetition of a field has its own.
pub data Piece { size: u32, fate: Fate }

// How a widened field is stored, and how many bytes each repetition gains.
pub data Growth { style: Style, gain: Size }

// The pieces are in order, and make up the old record. The sizes are those of the longest view.
pub data Mapping { pieces: List<Piece>, fields: List<Growth>, old_size: Size, new_size: Size }

// Returns none if no record could give each widened field its old value.
pub fn of(before: Layout, planned: Plan, request: Request) -> Mapping? {
  narrow = plan.find_narrow(before, request)
  if narrow.any(one => narrow.any(other => clash(before, planned, one, other))) { return none }

  old_size = longest(before)
  var pieces: List<Piece> = [Piece { size: u32(old_size), fate: :copied }], fields = List<Growth>()
  for change in planned.changes {
    pieces = cut(pieces, padding.style_of(before.items[change.index]), change, edit fields)
  }

  new_size = longest(planned.layout)
  if pieces.sum(piece => piece.new_size(fields)) != new_size {
    panic("the pieces make up the planned record")
  }

  Mapping { pieces, fields, old_size, new_size }
}

// Whether two widened fields share bytes, and yet differ in their bytes or their padding. A plan
// has a field hold the widened ones alike in each repetition, so its first stands for all.
fn clash(before: Layout, planned: Plan, index: Int, other_index: Int) -> Bool {
  one = before.items[index]
  other = before.items[other_index]
  if not one.place.meets(other.place) { return false }
  if not one.place.lies_on(other.place) { return true }

  is_padded = planned.layout.items[index].place.size > one.place.size
  is_padded and not padding.style_of(one).is_padded_like(padding.style_of(other))
}

fn longest(layout: Layout) -> Size { layout.lengths().max() else panic("a layout has a record") }

fn Piece.new_size(self, fields: [Growth]) -> Int {
  match @fate {
    :copied => @size
    :taken => 0
    :widened(field) => @size + fields[field].gain
  }
}

// Cuts the pieces further, for one more change, and adds its field.
fn cut(pieces: [Piece], style: Style, change: Change, edit fields: List<Growth>) -> List<Piece> {
  earlier = copy fields
  gain = change.wide.bytes - change.target.size
  fields.push(Growth { style, gain })

  // The offsets are those in the record that the earlier changes made.
  var smaller = List<Piece>(), at = 0
  for piece in pieces {
    end = at + piece.new_size(earlier)
    if piece.fate is :copied {
      while at < end {
        part = first_piece(at, end, change, u32(earlier.size))
        smaller.push(part)
        at += part.size
      }
    } else {
      // An earlier field on the same bytes keeps them, and gains what this one does too.
      if piece.fate is :widened(field) and change.target.bytes_between(at, end) > 0 {
        fields[field].gain = earlier[field].gain + gain
      }

      smaller.push(piece)
      at = end
    }
  }

  smaller
}

// Returns the longest run at the start of these bytes that the change treats alike.
fn first_piece(from: Int, to: Int, change: Change, field: u32) -> Piece {
  var end = to
  if change.target.next_from(from) is some(next) and next.from < to {
    if next.from < from or next.to > to { panic("widened fields share all their bytes or none") }
    if next.from == from {
      return Piece { size: u32(next.to - from), fate: :widened(field) }
    }

    end = next.from
  }

  for removal in change.removals {
    next = removal.next_from(from) else continue
    if next.from <= from {
      return Piece { size: u32(min(next.to, end) - from), fate: :taken }
    }

    end = min(end, next.from)
  }

  Piece { size: u32(end - from), fate: :copied }
}
