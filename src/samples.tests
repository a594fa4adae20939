// Helpers for the other tests.

// Moves each line of code to column 8. A line that starts with `*` or `-` goes in column 7.
pub fn copybook(code: Str) -> Text {
  code.lines()
    .map(line => if line.first_bytes(1) is "*" | "-" {
      "      {line}\n"
    } else {
      "       {line}\n"
    })
    .join("")
}
