// Converts one record from the old layout to the new.
import ./mapping { Mapping }
import ./padding { Encoding }
import ./place { Range }

// Why a record is bad. Offsets are those in the old record.
pub type Fault = wrong_length(Int) | invalid_number(Range) | not_blank(offset: Int)

pub data Conversion { mapping: Mapping, encoding: Encoding = :ascii, may_discard: Bool = false }

// Adds the new record to the output, and returns whether that discarded any data. It fails with the
// record's first fault, and may then have added a part of it.
pub fn Conversion.convert(self, record: [u8], edit output: List<u8>) -> Bool {
  require record.size == @mapping.old_size

  var from = 0, has_discarded = false
  for piece in @mapping.pieces {
    to = from + piece.size
    bytes = record[from..to]
    match piece.fate {
      :copied => output.extend(bytes)
      :taken => if bytes.find_where(byte => not @encoding.is_blank(byte)) is some(at) {
        if not @may_discard { fail Fault.not_blank(from + at) }
        has_discarded = true
      }
      :widened(index) => {
        field = @mapping.fields[index]
        if not padding.pad(field.style, @encoding, bytes, field.gain, edit output) {
          fail Fault.invalid_number(Range { from, to })
        }
      }
    }

    from = to
  }

  has_discarded
}
