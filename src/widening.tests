import ./samples { copybook }

test "each layout of a file has its own outcome, and a refused one isn't touched" {
  others = """
    01 B. 05 NO PIC 99. 05 PIC X(9).
    01 C REDEFINES B. 05 HALF PIC 9.
    01 D. 05 NO PIC 9(5).
    01 E PIC X.
    """
  done = widen(copybook("01 A. 05 NO PIC 99. 05 PIC X(9).\n{others}"), Request {
    names: ["NO"],
    positions: 4,
  })

  expect done.file == copybook("01 A. 05 NO PIC 9(4). 05 PIC X(7).\n{others}").bytes
  expect done.outcomes
    is [:widened(_), :refused(Refusal { reason: :cuts_across, .. }), :wide_enough, :absent]
}

test "a file with no layouts stays as it is" {
  file = each("", "\n", "      * NOTHING")
  expect widen(file, Request { names: ["NO"], positions: 4 }).file == file.bytes
}
