// Helpers for the other tests.
import ./layout
import ./mapping
import ./plan { Positions, Request }
import ./records { Conversion }
import ./source

// Moves each line of code to column 8. A line that starts with `*` or `-` goes in column 7.
pub fn copybook(code: Str) -> Text {
  code.lines()
    .map(line => if line.first_bytes(1) is "*" | "-" {
      "      {line}\n"
    } else {
      "       {line}\n"
    })
    .join("")
}

// The mapping for widening NO in this code, where the record may grow.
pub fn find_mapping(code: Str, positions: Positions) -> mapping.Mapping? {
  before = copy layout.read(source.split(copybook(code)))[0]
  request = Request { names: ["NO"], positions, may_grow: true }
  mapping.of(before, plan.widen(before, request), request)
}

pub fn conversion_of(code: Str, positions: Positions) -> Conversion {
  Conversion { mapping: find_mapping(code, positions) else panic("no fields clash") }
}
