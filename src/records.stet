// Converts one record from the old layout to the new.
import ./mapping { Mapping, Piece }
import ./meaning { is_blank, is_same_value }
import ./padding { Encoding }
import ./place { Range }

// Why a record is bad. Offsets are those in the old record.
pub type Fault = wrong_length(Int) | invalid_number(Range) | not_blank(offset: Int)

pub data Conversion { mapping: Mapping, encoding: Encoding = :ascii, may_discard: Bool = false }

// Where a piece starts in the old record, and in the new.
spec fn old_start(pieces: [Piece], index: Int) -> Int {
  if 0 <= index <= pieces.size { pieces[..index].sum(piece => piece.size) } else { 0 }
}

spec fn new_start(map: Mapping, index: Int) -> Int {
  if not (0 <= index <= map.pieces.size) { return 0 }
  map.pieces[..index].sum(piece => match piece.fate {
    :copied => Int(piece.size)
    :taken => 0
    :widened(field) => piece.size + (map.fields.get(field)?.gain else 0)
  })
}

// Whether a piece that's copied is the same, one that's widened has its value, and one that's taken
// is blank, unless data may be lost.
spec fn Conversion.keeps(self, index: Int, record: [u8], new: [u8], may_lose: Bool) -> Bool {
  piece = @mapping.pieces.get(index) else return false
  was = record.slice(old_start(@mapping.pieces, index), old_start(@mapping.pieces, index + 1))
    else return false
  now = new.slice(new_start(@mapping, index), new_start(@mapping, index + 1)) else return false
  match piece.fate {
    :copied => now == was
    :taken => may_lose or every byte in was { is_blank(@encoding, byte) }
    :widened(field) => @mapping.fields.get(field) is some(growth)
      and is_same_value(growth.style, @encoding, was, now)
  }
}

// Adds the new record to the output, and returns whether that discarded any data. It fails with the
// record's first fault, and may then have added a part of it.
pub fn Conversion.convert(self, record: [u8], edit output: List<u8>) -> Bool {
  require record.size == @mapping.old_size
  spec start = (old output).size
  claim if succeeds {
    record.size == old_start(@mapping.pieces, @mapping.pieces.size)
      and output.size == start + new_start(@mapping, @mapping.pieces.size)
      and output[..start] == old output
      and every i in 0..@mapping.pieces.size { @keeps(i, record, output[start..], result) }
  }

  // Data is only lost with permission.
  claim if succeeds and result { @may_discard }

  var from = 0, has_discarded = false
  for done, piece in @mapping.pieces {
    invariant from == old_start(@mapping.pieces, done)
    invariant output.size == start + new_start(@mapping, done) and output[..start] == old output
    invariant every i in 0..done { @keeps(i, record, output[start..], has_discarded) }

    to = from + piece.size
    bytes = record[from..to]
    match piece.fate {
      :copied => output.extend(bytes)
      :taken => if bytes.find_where(byte => not @encoding.is_blank(byte)) is some(at) {
        if not @may_discard { fail Fault.not_blank(from + at) }
        has_discarded = true
      }
      :widened(index) => {
        field = @mapping.fields[index]
        if not padding.pad(field.style, @encoding, bytes, field.gain, edit output) {
          fail Fault.invalid_number(Range { from, to })
        }
      }
    }

    from = to
  }

  if from != record.size { panic("the pieces make up the old record") }
  has_discarded
}
