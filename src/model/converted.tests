// Converts records of random layouts, and judges them by the model.
import random
import ../mapping
import ../records { Conversion, Fault }
import ../widening
import ./cards { read_back, write_layout }
import ./cells { Cell, Node, cells_of, positions_of }
import ./free_bytes { list_free_bytes, shapes_without, without_kept_bytes }
import ./random_layouts {
  Shape, add_spares, narrow_ids, random_field, random_layout, random_request,
}

// The indexes of the cells that decide how their bytes are padded, for widening these fields.
fn deciding_cells(cells: [Cell], ids: [Int]) -> List<Int> {
  var found = List<Int>()
  for id in ids.sorted() {
    for index, cell in cells {
      if cell.id == id and not found.any(at => cells[at].overlaps(cell)) { found.push(index) }
    }
  }

  found
}

// Whether two of these fields share a byte, and yet differ in their bytes or their padding.
fn have_clash(fields: [Cell]) -> Bool {
  fields.any(
    a => fields.any(b => a.overlaps(b) and (a.start, a.end, a.kind) != (b.start, b.end, b.kind))
  )
}

// Every byte is a letter, and so isn't blank, apart from those of these fields that are numbers.
fn random_record(edit rng: random.Rng, layout: Node, fields: [Cell], size: Int) -> List<u8> {
  var record = List.filled_by(size, _ => u8(0x41 + rng.below(26)))
  for cell in fields {
    for at in cell.start..cell.end {
      if cell.kind is :digits { record[at] = u8(0x30 + rng.below(10)) }
      if cell.kind is :packed {
        is_unused = at == cell.start and positions_of(layout, cell.id) % 2 == 0
        high = if is_unused { 0 } else { rng.below(10) }
        record[at] = u8(16 * high + if at == cell.end - 1 { 15 } else { rng.below(10) })
      }
    }
  }

  record
}

fn padded(value: [u8], cell: Cell) -> List<u8> {
  gain = cell.end - cell.start - value.size
  match cell.kind {
    :digits => concat(["0".repeat(gain), value])
    :packed => concat([List.filled(gain, u8(0)), value])
    else => concat([value, " ".repeat(gain)])
  }
}

// Blanks each byte that the conversion objects to, until it gives a record. Returns that record,
// and the offsets of those bytes in the order that they were named.
fn convert_by_blanking(conversion: Conversion, take record: List<u8>) -> (List<u8>, List<Int>) {
  var lost = List<Int>()
  loop {
    var output = List<u8>()
    has_discarded = conversion.convert(record, edit output) catch Fault.not_blank(offset) {
      expect not lost.has(offset)
      lost.push(offset)
      record[offset] = ' '
      continue
    }

    expect not has_discarded
    return (output, lost)
  }
}

// Converts a record for widening up to three fields, and judges it by the new text. Returns how
// many fields had a say, or 0 if the layout or the conversion was refused.
fn check_conversion(seed: u64, shape: Shape, has_spares: Bool = false) -> Int {
  var rng = random.new(seed)
  var layout = random_layout(edit rng, shape)
  if has_spares { add_spares(edit rng, edit layout) }
  ids = List.filled_by(1 + rng.below(3), _ => random_field(edit rng, layout))
  request = random_request(edit rng, layout, ids[0])
  layout.choose_targets(ids)
  done = widening.widen(write_layout(layout, is_file: rng.below(2) == 0), request)
  :widened(planned) = done.outcomes[0] else return 0

  wide = read_back(layout, done.file.utf8_lossy())
  (before, after) = (cells_of(layout), cells_of(wide))
  narrow = narrow_ids(layout, request)
  found = mapping.of(done.layouts[0], planned, request)
  expect (found is none) == have_clash(before.filter(cell => narrow.has(cell.id)))

  conversion = Conversion { mapping: found else return 0 }
  deciding = deciding_cells(before, narrow)
  fields = deciding.map(index => before[index])
  record = random_record(edit rng, layout, fields, before[before.size - 1].end)
  (output, lost) = convert_by_blanking(conversion, record)
  expect output.size == after[after.size - 1].end and lost.is_sorted()

  // Each field is at its new place, in every view and repetition.
  for index, was in before {
    (value, now) = (record[was.start..was.end], after[index])
    if narrow.has(was.id) {
      expect output[now.start..now.end] == padded(value, now)
    } else if was.is_data() and not fields.any(field => field.overlaps(was)) {
      expect output[now.start..now.end] == value
    }
  }

  // All other bytes are there in order, apart from those that were objected to.
  var expected = List<u8>()
  for at, byte in record {
    if deciding.first_where(index => before[index].has(at)) is some(index) {
      was = before[index]
      if at == was.start { expected.append(padded(record[at..was.end], after[index])) }
    } else if not lost.has(at) {
      expected.push(byte)
    }
  }

  expect output == expected

  // Discarding loses just those.
  var discarded = List<u8>()
  expect Conversion { ..conversion, may_discard: true }.convert(record, edit discarded)
    == not lost.is_empty()
  expect discarded == output

  // They're free, and none is taken in place of the one before it, unless a spare field keeps
  // that.
  if ids.size == 1 {
    free = list_free_bytes(before, shapes_without(layout, narrow))
    expect lost.all(offset => free.any(bytes => bytes.has(offset)))
    offered = without_kept_bytes(layout, before, free)
    for bytes in free {
      nearer = bytes.map(offset => offset - 1)
      if bytes.all(offset => lost.has(offset)) and offered.has(nearer) {
        expect nearer.all(offset => lost.has(offset))
      }
    }
  }

  Set.of(fields.map(cell => cell.id)).size
}

test "a converted record fits any layout's new text" (seed: u64, shape: Shape) {
  set_time_limit(120s)
  _ = check_conversion(seed, shape)
}

test "many records are converted, some for several fields" {
  set_time_limit(120s)
  shape = Shape { has_views: true, has_tables: each(false, true), has_records: each(false, true) }
  counts = List.filled_by(1000, seed => check_conversion(u64(seed), shape))
  expect counts.count(fields => fields > 0) >= 100 and counts.count(fields => fields > 1) >= 25
}

test "a converted record fits any layout that has spare fields" (seed: u64, shape: Shape) {
  set_time_limit(120s)
  _ = check_conversion(seed, shape, has_spares: true)
}

test "many records with spare fields are converted" {
  set_time_limit(120s)
  shape = Shape { has_views: true, has_tables: each(false, true), has_records: each(false, true) }
  counts = List.filled_by(600, seed => check_conversion(u64(seed), shape, has_spares: true))
  expect counts.count(fields => fields > 0) >= 60
}
