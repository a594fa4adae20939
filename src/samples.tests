// Helpers for the other tests.
import ./layout { Layout }
import ./mapping
import ./plan { Positions, Request }
import ./records { Conversion }
import ./source

// Moves each line of code to column 8. A line that starts with `*` or `-` goes in column 7.
pub fn copybook(code: Str) -> Text {
  code.lines()
    .map(line => if line.first_bytes(1) is "*" | "-" {
      "      {line}\n"
    } else {
      "       {line}\n"
    })
    .join("")
}

pub fn layouts_of(code: Str) -> List<Layout> { layout.read(source.split(copybook(code))) }
pub fn layout_of(code: Str) -> Layout { layouts_of(code)[0] }

// The mapping for widening NO in this code, where the record may grow.
pub fn find_mapping(code: Str, positions: Positions) -> mapping.Mapping? {
  before = layout_of(code)
  request = Request { names: ["NO"], positions, may_grow: true }
  mapping.of(before, plan.widen(before, request), request)
}

pub fn conversion_of(code: Str, positions: Positions) -> Conversion {
  Conversion { mapping: find_mapping(code, positions) else panic("no fields clash") }
}
