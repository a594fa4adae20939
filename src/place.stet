// Where an item's bytes are in its record. Offsets count from 0. A table is described by its
// pattern and never spelled out, since it may repeat millions of times.

// A table: `count` repetitions of `stride` bytes, the first of which begins at `start`.
pub data Repeat { start: Int, stride: Int, count: Int }

pub fn Repeat.end(self) -> Int { @start + @stride * @count }

// `start` and `size` are those of the first repetition. `repeats` are the tables that it repeats
// with, outermost first.
pub data Place { start: Int = 0, size: Int = 0, repeats: List<Repeat> = [] }

pub fn Place.end(self) -> Int { @start + @size }

// How many times it occurs in the record.
pub fn Place.count(self) -> Int { repetitions(@repeats) }

pub fn repetitions(repeats: [Repeat]) -> Int {
  var product = 1
  for repeat in repeats { product *= repeat.count }
  product
}

// Counts its bytes that come before an offset, in all of its repetitions.
pub fn Place.bytes_before(self, offset: Int) -> Int {
  var passed = 0, at = offset
  for repeat in @repeats {
    // Step back to the same spot in the table's first repetition.
    index = ((at - repeat.start) / repeat.stride).clamp(0, repeat.count - 1)
    passed = passed * repeat.count + index
    at -= index * repeat.stride
  }

  passed * @size + (at - @start).clamp(0, @size)
}

pub fn Place.bytes_between(self, from: Int, to: Int) -> Int {
  @bytes_before(to) - @bytes_before(from)
}

// Counts the repetitions whose last byte is in this range.
pub fn Place.ends_between(self, from: Int, to: Int) -> Int {
  @bytes_before(to) / @size - @bytes_before(from) / @size
}

// Whether its first repetition has all the bytes of one of the other's.
pub fn Place.holds(self, other: Place) -> Bool {
  other.bytes_before(@start).ceil_div(other.size) < other.bytes_before(@end()) / other.size
}

// Whether it has just those bytes.
pub fn Place.lies_on(self, other: Place) -> Bool { @size == other.size and @holds(other) }

// Whether its first repetition has any of the other's bytes.
pub fn Place.meets(self, other: Place) -> Bool { other.bytes_between(@start, @end()) > 0 }

// Whether the offset falls between two bytes of one repetition.
pub fn Place.is_split_at(self, offset: Int) -> Bool { @bytes_before(offset) % @size != 0 }

// Returns its tables apart from those that the other place repeats with too. What's true of the two
// places in the first repetition of a table that they share is true in all the rest.
pub fn Place.repeats_without(self, other: Place) -> [Repeat] {
  var same = 0
  while same < @repeats.size and other.repeats.get(same) == @repeats[same] { same += 1 }
  @repeats[same..]
}

pub data Range { from: Int, to: Int }

pub fn Range.overlaps(self, other: Range) -> Bool { max(@from, other.from) < min(@to, other.to) }

// The bytes within which it repeats, in the first repetition of the tables that it shares.
pub fn Place.reach_beside(self, other: Place) -> Range {
  outer = @repeats_without(other).first() else return Range { from: @start, to: @end() }
  Range { from: outer.start, to: outer.end() }
}

// Whether they overlap, if each is taken for all of the bytes within which it repeats.
pub fn Place.reaches(self, other: Place) -> Bool {
  @reach_beside(other).overlaps(other.reach_beside(self))
}

// How far a repetition is from the first, if those of these tables are numbered in order.
pub fn distance_of(repetition: Int, repeats: [Repeat]) -> Int {
  var distance = 0, left = repetition
  for repeat in reverse repeats {
    distance += left % repeat.count * repeat.stride
    left /= repeat.count
  }

  distance
}

// The bytes of one repetition, if they're numbered in order.
pub fn Place.bytes_of(self, repetition: Int) -> Range {
  from = @start + distance_of(repetition, @repeats)
  Range { from, to: from + @size }
}

// The first repetition that ends after this offset.
pub fn Place.next_from(self, offset: Int) -> Range? {
  passed = @bytes_before(offset) / @size
  if passed < @count() { @bytes_of(passed) } else { none }
}
