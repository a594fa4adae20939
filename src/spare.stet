// Finds the filler that can be given up without harming any view.
import ./field
import ./layout { Layout }
import ./place { Place, Range, Repeat }

// A named group that has to keep its shape, since a program may move bytes into it as a whole. No
// byte is spare from its start to that of its last data. Both are indexes of items.
pub data Rigid { group: Int, last_data: Int }

// Returns the named groups that hold none of these fields, which are being widened.
pub fn find_rigid(layout: Layout, is_filler: [Bool], targets: [Int]) -> List<Rigid> {
  items = layout.items
  var found = List<Rigid>()
  for index, group in items {
    if group.name is none or group.field is not none { continue }
    if targets.any(target => group.place.holds(items[target].place)) { continue }

    fields = layout.inside(index).filter(at => items[at].field is not none and not is_filler[at])
    last_data = fields.max_by(at => items[at].place.start) else continue
    found.push(Rigid { group: index, last_data })
  }

  found
}

// Returns the stretches of filler after the target that can help records of these lengths to keep
// them, nearest first. No two of them overlap, and each is spare in all of its repetitions.
pub fn find(
  layout: Layout,
  is_filler: [Bool],
  rigid: [Rigid],
  target: Place,
  lengths: [Int],
) -> List<Place> {
  var stretches = List<Place>()
  for index, filler in layout.items {
    // Filler that defines an index has to stay, so it's spared as a field would be.
    if not is_filler[index] or filler.is_indexed or filler.place.size == 0 { continue }

    own = filler.place
    var used = List<Range>()
    mark(Range { from: 0, to: target.end() }, own.repeats, edit used)
    for length in lengths {
      used.push(Range { from: end_of_room(length, own, target), to: field.max_bytes })
    }

    for each in rigid {
      group = layout.items[each.group].place
      before_data = Range { from: group.start, to: layout.items[each.last_data].place.start }
      if before_data.overlaps(own.reach_beside(group)) {
        mark(before_data, own.repeats_without(group), edit used)
      }
    }

    for other_index, other in layout.items {
      stored = other.field else continue
      var reach = other.place.reach_beside(own)
      if not reach.overlaps(own.reach_beside(other.place)) { continue }

      // Bytes can only leave a table from every repetition, so its own filler has to offer them.
      // Where two fillers repeat alike, the first one does.
      own_repeats = own.repeats_without(other.place)
      if other.place.repeats_without(own).is_empty() {
        if is_filler[other_index] and not other.is_indexed {
          if other_index >= index or not own_repeats.is_empty() { continue }
        } else if stored.form is :text {
          reach.to = min(reach.to, start_of_room(other.place, own, target))
        }
      }

      mark(reach, own_repeats, edit used)
    }

    stretches.append(unused_parts(own, used))
  }

  stretches.sort_by_int(stretch => stretch.start)
  stretches
}

// Returns the places of the filler that has a name, in the order that they end.
pub fn find_named(layout: Layout, is_filler: [Bool]) -> List<Place> {
  var named = List<Place>()
  for index, item in layout.items {
    if is_filler[index] and item.name is not none { named.push(item.place) }
  }

  named.sorted_by(own => own.end())
}

// Whether these stretches have all of a field's bytes.
pub fn is_used_up(own: Place, stretches: [Place]) -> Bool {
  stretches.sum(stretch => stretch.bytes_between(own.start, own.end())) == own.size
}

// Leaves out the last byte of each of these fields that the stretches could use up.
pub fn keep_last_bytes(named: [Place], take stretches: List<Place>) -> List<Place> {
  for own in named {
    if not is_used_up(own, stretches) { continue }

    last = Range { from: own.end() - 1, to: own.end() }
    at = stretches.find_where(stretch => stretch.bytes_between(last.from, last.to) > 0)
      else panic("the stretches have all of its bytes")
    stretch = stretches.remove(at)
    var used = List<Range>()
    mark(last, stretch.repeats, edit used)
    stretches.append(unused_parts(stretch, used))
  }

  stretches.sort_by_int(stretch => stretch.start)
  stretches
}

// Returns the offset up to which this filler helps a record to keep its length. A record that ends
// among the target's repetitions needs as large a share of the filler's as it has of those.
fn end_of_room(length: Int, filler: Place, target: Place) -> Int {
  share = target.ends_between(0, length) * filler.count()
  if share == 0 { return filler.end() }
  if share % target.count() != 0 { return 0 }

  length - place.distance_of(share / target.count() - 1, filler.repeats)
}

// Returns the offset from which this filler may be taken from under a text field. Filler serves the
// targets in its own repetition of the tables that it shares with them. Text that holds all of
// those gains at least as many bytes as it gives up.
fn start_of_room(text: Place, filler: Place, target: Place) -> Int {
  served = Place {
    start: target.start,
    size: target.reach_beside(filler).to - target.start,
    repeats: target.repeats[..target.repeats.size - target.repeats_without(filler).size],
  }

  begun = served.bytes_before(text.start).ceil_div(served.size)
  if begun == served.count() or not text.repeats_without(target).is_empty() { return text.end() }

  served.start + place.distance_of(begun, served.repeats)
}

// Records a range as used, after moving each part of it into the first repetition of these tables.
fn mark(range: Range, repeats: [Repeat], edit used: List<Range>) {
  outer = repeats.first() else return used.push(range)
  from = max(range.from, outer.start)
  size = min(min(range.to, outer.end()) - from, outer.stride)
  if size <= 0 { return }

  first_end = outer.start + outer.stride
  start = if size == outer.stride {
    outer.start
  } else {
    outer.start + (from - outer.start) % outer.stride
  }

  mark(Range { from: start, to: min(start + size, first_end) }, repeats[1..], edit used)
  if start + size > first_end {
    mark(Range { from: outer.start, to: start + size - outer.stride }, repeats[1..], edit used)
  }
}

fn unused_parts(filler: Place, take used: List<Range>) -> List<Place> {
  used.push(Range { from: filler.end(), to: filler.end() })
  used.sort_by_int(range => range.from)

  var parts = List<Place>(), start = filler.start
  for range in used {
    end = min(range.from, filler.end())
    if start < end {
      parts.push(Place { start, size: end - start, repeats: filler.repeats })
    }

    start = max(start, range.to)
  }

  parts
}
