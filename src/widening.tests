import ./samples { copybook }

test "each layout of a file has its own outcome, and a refused one isn't touched" {
  others = """
    01 B. 05 NO PIC 99. 05 PIC X(9).
    01 C REDEFINES B. 05 HALF PIC 9.
    01 D. 05 NO PIC 9(5).
    01 E PIC X.
    """
  done = widen(copybook("01 A. 05 NO PIC 99. 05 PIC X(9).\n{others}"), Request {
    names: ["NO"],
    positions: 4,
  })

  expect done.file == copybook("01 A. 05 NO PIC 9(4). 05 PIC X(7).\n{others}").bytes
  expect done.outcomes
    is [:widened(_), :refused(Refusal { reason: :cuts_across, .. }), :wide_enough, :absent]
}

test "a file with no layouts stays as it is" {
  file = each("", "\n", "      * NOTHING")
  expect widen(file, Request { names: ["NO"], positions: 4 }).file == file.bytes
}

const example: [u8] = embed "../examples/customer.cpy"

// Bytes that mean something in a copybook, and so lead further than random ones.
const marks = " \n.,()'*>-0169XSV"

fn expect_survives(file: [u8], may_grow: Bool) {
  request = Request { names: ["CUST-NO"], positions: 25, may_grow }
  done = widen(file, request) catch _ { return }  // It may be unreadable.
  expect (done.file != file) == done.outcomes.any(outcome => outcome is :widened(_))
  expect widen(done.file, request).file == done.file
}

test "a damaged copybook is widened once or left alone, and never a crash" (
  changes: [(u16, u8); 3],
  is_any_byte: Bool,
) {
  var file = copy example
  for (at, byte) in changes {
    file[Int(at) % file.size] = if is_any_byte { byte } else { marks[Int(byte) % marks.size] }
    expect_survives(file, may_grow: true)
  }
}

test "a copybook with any one mark in any column is widened once or left alone" {
  set_time_limit(120s)
  for at in 0..example.size {
    for mark in marks.bytes {
      var file = copy example
      file[at] = mark
      expect_survives(file, may_grow: false)
    }
  }
}

fn widen_no(file: Str) -> Widening { widen(file, Request { names: ["NO"], positions: 12 }) }

test "a field whose name is a reserved word isn't deleted as filler" {
  expect widen_no(
    copybook("05 NO PIC 9(8).\n05 SIGN PIC X.\n05 PIC X(9).")
  ) fails source.Unreadable { line: 1, .. }
}

test "an unknown usage isn't passed over after a value" {
  expect widen_no(
    copybook("05 NO PIC 9(8) VALUE 0 COMP-X.\n05 PIC X(9).")
  ) fails source.Unreadable { line: 0, .. }
}

test "a file of 80-column cards with no line ends isn't passed over" {
  cards = ["      * CUSTOMER", "       01 NO PIC 9(8)."].map(line => line.pad_end(80)).join("")
  expect widen_no(cards) fails source.Unreadable { line: 0, .. }
}

test "however its lines end, a copybook's entries are all read or the file fails" {
  ending = each("\n", "\r\n", "\r", "\n\r", "\u{85}", "\u{2028}", "")
  width = if ending.is_empty() { 80 } else { each(0, 72, 80) }
  code = copybook("* CUSTOMER\n01 R.\n* KEY\n05 NO PIC 9(8).\n05 PIC X(9).")
  lines = code.lines().map(line => line.pad_end(width))

  // A stray CR may also be the only odd one.
  file = if ending == "\r" and each(false, true) {
    "{lines[..3].join("\n")}\r{lines[3..].join("\n")}"
  } else {
    lines.join(ending) + each("", "\n")
  }

  done = widen_no(file) catch _ {
    expect ending is not "\n" | "\r\n"
    return
  }

  expect done.outcomes is [:widened(_)]
}

test "a picture with two signs fails its file, and doesn't stop the run" {
  expect widen_no(copybook("05 NO PIC SS9(8).\n05 PIC X(9).")) fails source.Unreadable { .. }
}
