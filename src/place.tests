type Small = Int where 0 <= it <= 3

// The bytes around a place in one repetition of a table.
data Table { before: Small, after: Small, more_times: Small }

// Returns a place in nested tables, and a picture of the record in which its bytes are `#`.
fn nest(size: Int, tables: [Table]) -> (Place, Text) {
  var place = Place { size }, picture = "#".repeat(size)
  for Table { before, after, more_times } in tables {
    place.start += before
    for edit repeat in place.repeats { repeat.start += before }
    row = ".".repeat(before) + picture + ".".repeat(after)
    place.repeats.insert(0, Repeat { start: 0, stride: row.size, count: more_times + 1 })
    picture = row.repeat(more_times + 1)
  }

  (place, picture)
}

test "counting agrees with a picture of the record" (
  more_bytes: Small,
  tables: [Table; 3],
  depth: Small,
) {
  size = more_bytes + 1
  (place, picture) = nest(size, tables[..depth])
  expect place.count() * size == picture.count("#")
  for offset in 0..picture.size + 3 {
    expect place.bytes_before(offset) == picture.first_bytes(offset).count("#")
    next = (picture + "...")[offset..].find('#')
    expect place.next_from(offset).map(range => max(range.from - offset, 0)) == next
  }

  for repetition in 0..place.count() {
    start = place.start + distance_of(repetition, place.repeats)
    expect picture[start] == '#' and picture[..start].count("#") == repetition * size
    expect not place.is_split_at(start) and place.is_split_at(start + 1) == (size > 1)
    expect place.ends_between(0, start + size) == repetition + 1
  }
}
