import ./samples { copybook }

fn report_on(code: Str, may_grow: Bool = false) -> Text {
  request = Request { names: ["NO"], positions: 6, may_grow }
  done = widening.widen(copybook(code), request)
  describe_layout("a.cpy", done.layouts[0], done.outcomes[0], request)
}

test "everything that changed is listed, and nothing else" {
  code = """
    01 R.
      05 KIND PIC X.
      05 RAW PIC X(12).
      05 V REDEFINES RAW.
        10 NO PIC 9(4).
        10 PIC X.
        10 NAME PIC X(4).
        10 PIC X(3).
      05 LAST PIC X.
    """
  expect report_on(code) == """
    a.cpy: R keeps its 14 bytes
      affected  RAW     line 3  2-13   -> 2-13   NO is in it
      widened   NO      line 5  2-5    -> 2-7    9(4) -> 9(6)
      removed   FILLER  line 6  6-6
      moved     NAME    line 7  7-10   -> 8-11
      shrank    FILLER  line 8  11-13  -> 12-13  X(3) -> X(2)

    """
}

test "a field has moved even if only its later repetitions have" {
  expect report_on("01 R.\n05 T OCCURS 3.\n10 A PIC X.\n10 NO PIC X(4).", may_grow: true) == """
    a.cpy: R grows from 15 to 21 bytes
      grew     R   line 1  1-15  -> 1-21
      grew     T   line 2  1-5   -> 1-7   every 5 -> 7 bytes
      moved    A   line 3  1-1   -> 1-1   every 5 -> 7 bytes
      widened  NO  line 4  2-5   -> 2-7   X(4) -> X(6), every 5 -> 7 bytes

    """
}

test "a layout that isn't changed gets one line, or none if it doesn't have the field" {
  expect report_on("01 A PIC X.") == ""
  expect report_on("01 NO PIC X(7).") == "a.cpy: NO is wide enough already\n"
  expect report_on("01 R. 05 NO PIC XX.\n05 HALF REDEFINES NO PIC X.")
    == "a.cpy: R stays unchanged: HALF (line 2) cuts across NO in another view\n"
}

test "a level 66 follows the fields that it names" {
  expect report_on("05 NO PIC X(4).\n05 A PIC X.\n05 PIC XX.\n66 B RENAMES A.") == """
    a.cpy: the record keeps its 7 bytes
      widened  NO      line 1  1-4  -> 1-6  X(4) -> X(6)
      moved    A       line 2  5-5  -> 7-7
      removed  FILLER  line 3  6-7
      moved    B       line 4  5-5  -> 7-7

    """
}

test "each refusal says what's in the way, and why" {
  (code, why) = each(
    (
      "05 NO PIC X.\n05 A PIC 9 COMP SYNC.",
      "NO (line 2) has no certain place, since SYNCHRONIZED on line 3 adds bytes that depend on the compiler",
    ),
    ("05 NO. 10 A PIC X.", "NO (line 2) is a group, so name the field in it to widen"),
    ("05 NO PIC ZZ9.", "NO (line 2) isn't plain text or a plain number"),
    ("05 NO PIC X. 05 A PIC X(999999998).", "A (line 2) would be longer than COBOL allows"),
    (
      "05 NO PIC X.\n05 A REDEFINES NO PIC X OCCURS 2.",
      "A (line 3) repeats in another view, and its repetitions don't hold NO alike",
    ),
    (
      "05 NO PIC X.\n05 A REDEFINES NO PIC 9(31).",
      "A (line 3) holds NO in another view, and its picture can't be widened to match",
    ),
    (
      "05 NO PIC X.\n05 REDEFINES NO PIC XX VALUE 'AB'.",
      "FILLER (line 3) has a value that would no longer line up with its fields",
    ),
  )
  expect report_on("01 R.\n{code}", may_grow: true) == "a.cpy: R stays unchanged: {why}\n"
}

test "a refusal for a file's stated length names the record, and says why" {
  expect report_on("FD F RECORD 1.\n01 R. 05 NO PIC X.", may_grow: true)
    == "a.cpy: R stays unchanged: R (line 2) would grow, but its FD's RECORD clause fixes its length\n"
}

test "the heading tells of growth in a record that isn't the first" {
  code = "FD F.\n01 HEAD PIC X.\n01 R. 05 A PIC X. 05 NO PIC X(4)."
  expect report_on(code, may_grow: true).lines()[0] == "a.cpy: R grows from 5 to 7 bytes"
}
