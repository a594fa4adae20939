// Converts a data file a chunk at a time, keeping no more of it than one record.
import ./records { Conversion, Fault }

const max_listed = 20
const write_size = 256 * 1024

// `record` counts from 1.
pub data BadRecord { record: Int, fault: Fault }

// `listed` has the first of the bad records.
pub data Totals { records: Int = 0, discarded: Int = 0, bad: Int = 0, listed: List<BadRecord> = [] }

pub type Converter {
  pub readonly conversion: Conversion,
  has_lines: Bool,
  pub readonly totals: Totals = Totals {},
  record: List<u8> = [],  // What has come of the current one. A line that's too long is cut short.
  length: Int = 0,        // This counts what was cut off too.
  ends_with_cr: Bool = false,
  output: List<u8> = [],
}

pub fn Converter.new(take conversion: Conversion, has_lines: Bool) -> Converter {
  Converter { conversion, has_lines }
}

// Takes the next bytes of the old file. `write` gets the new one's, until a record is bad.
pub fn Converter.add<E>(edit self, chunk: [u8], write: fn([u8]) fails E) {
  size = @conversion.mapping.old_size
  var at = 0
  while at < chunk.size {
    rest = chunk[at..]
    count = if @has_lines { rest.find_or_end('\n') } else { min(rest.size, size - @length) }
    @record.extend(rest[..count].first_items(size - @record.size))
    @length += count
    at += count
    if @has_lines {
      if count > 0 { @ends_with_cr = rest[count - 1] == '\r' }
      if at == chunk.size { break }

      at += 1
      if @ends_with_cr { @end_record(@length - 1, "\r\n") } else { @end_record(@length, "\n") }
    } else if @length == size {
      @end_record(size, "")
    }

    if @output.size >= write_size { @flush(write) }
  }
}

// Takes the end of the old file.
pub fn Converter.finish<E>(edit self, write: fn([u8]) fails E) {
  if @length > 0 { @end_record(@length, "") }
  @flush(write)
}

fn Converter.flush<E>(edit self, write: fn([u8]) fails E) {
  if @totals.bad == 0 { write(@output) }
  @output.clear()
}

fn Converter.end_record(edit self, length: Int, ending: Str) {
  @totals.records += 1
  {
    if length != @conversion.mapping.old_size { fail Fault.wrong_length(length) }
    if @conversion.convert(@record, edit @output) { @totals.discarded += 1 }
    @output.extend(ending)
  } catch fault {
    @totals.bad += 1
    if @totals.listed.size < max_listed {
      @totals.listed.push(BadRecord { record: @totals.records, fault })
    }
  }

  @record.clear()
  @length = 0
  @ends_with_cr = false
}
