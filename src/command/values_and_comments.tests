// What a widening does to values and comments, and what it says of them.
import server/scenarios { CommandResult, run_command, write_file }
import ../main { expect_run, with_tool }

test "conditions on the field and on a view of it are pointed out, and stay as written"
    with scenarios {
  code = """
    01 REC.
       05 CUST-NO PIC 9(8) VALUE 0.
          88 TRAILER VALUE 99999999.
          88 UNSET VALUE ZERO.
       05 NO-X REDEFINES CUST-NO PIC X(8).
          88 AT-END VALUE HIGH-VALUES.
          88 NO-NUMBER VALUE SPACES
                             '00000000'.
          88 NINES VALUE ALL '9'.
       05 KIND PIC X.
          88 SAVINGS VALUE 'S'.
       05 FILLER PIC X(11).
    """
  printed = """
    c.cpy: REC keeps its 20 bytes
      widened  CUST-NO  line 2   1-8    -> 1-12   9(8) -> 9(12)
      grew     NO-X     line 5   1-8    -> 1-12   X(8) -> X(12), CUST-NO is in it
      moved    KIND     line 10  9-9    -> 13-13
      shrank   FILLER   line 12  10-20  -> 14-20  X(11) -> X(7)
    c.cpy:3: this value was written for the narrower field, so check it by hand
    c.cpy:7: this value was written for the narrower field, so check it by hand
    1 layout widened
    """
  expect_run(code, printed, code.replace("(8)", "(12)").replace("X(11)", "X(7)"))
}

test "the field's value is pointed out, as is a condition on a group with just its bytes"
    with scenarios {
  code = """
    01 REC.
       05 CUST-KEY.
          88 HOUSE VALUE '00000001'.
          10 CUST-NO PIC X(8) VALUE '99999999'.
       05 FILLER PIC X(12).
    """
  printed = """
    c.cpy: REC keeps its 20 bytes
      grew     CUST-KEY  line 2  1-8   -> 1-12
      widened  CUST-NO   line 4  1-8   -> 1-12   X(8) -> X(12)
      shrank   FILLER    line 5  9-20  -> 13-20  X(12) -> X(8)
    c.cpy:3: this value was written for the narrower field, so check it by hand
    c.cpy:4: this value was written for the narrower field, so check it by hand
    1 layout widened
    """
  expect_run(
    code,
    printed,
    code.replace("X(8)", "X(12)").replace("FILLER PIC X(12)", "FILLER PIC X(8)"),
  )
}

test "positions that count from another record stay, and are pointed out" with scenarios {
  code = """
    05 CUST-NO PIC 9(8).        *> POS 101-108
    05 CUST-NAME PIC X(10).     *> POS 109-118
    05 FILLER PIC X(20).        *> POS 119-138
    """
  printed = """
    c.cpy: the record keeps its 38 bytes
      widened  CUST-NO    line 1  1-8    -> 1-12   9(8) -> 9(12)
      moved    CUST-NAME  line 2  9-18   -> 13-22
      shrank   FILLER     line 3  19-38  -> 23-38  X(20) -> X(16)
    c.cpy:1: this comment doesn't match the old layout, so check it by hand
    c.cpy:2: this comment doesn't match the old layout, so check it by hand
    c.cpy:3: this comment doesn't match the old layout, so check it by hand
    1 layout widened
    """
  expect_run(code, printed, code.replace("9(8). ", "9(12).").replace("X(20)", "X(16)"))
}

test "a record's length with a comma in it stays, with no note" with scenarios {
  code = """
    01 R.
       05 CUST-NO PIC 9(8).
       05 NM PIC X(992).
       05 FILLER PIC X(200).
    * RECORD LENGTH 1,200 BYTES
    """
  printed = """
    c.cpy: R keeps its 1,200 bytes
      widened  CUST-NO  line 2  1-8        -> 1-12       9(8) -> 9(12)
      moved    NM       line 3  9-1000     -> 13-1004
      shrank   FILLER   line 4  1001-1200  -> 1005-1200  X(200) -> X(196)
    1 layout widened
    """
  expect_run(code, printed, code.replace("9(8)", "9(12)").replace("X(200)", "X(196)"))
}

test "comments that only look like offsets stay, and are pointed out" with scenarios {
  code = """
    01 R.
    * 2004-05-11 CUST-NO WAS WIDENED TO 8 BYTES
       05 CUST-NO PIC 9(8).
       05 GRADE PIC X(4). *> SCHOOL YEARS 9-12 ONLY
    """
  printed = """
    c.cpy: R keeps its 16 bytes
      widened  CUST-NO  line 3  1-8    -> 1-12   9(8) -> 9(12)
      moved    GRADE    line 4  9-12   -> 13-16
      removed  FILLER   line 5  13-16
    c.cpy:2: this comment's numbers may not fit the new layout, so check it by hand
    c.cpy:4: this comment's numbers may not fit the new layout, so check it by hand
    1 layout widened
    """
  expect_run("{code}\n   05 FILLER PIC X(4).", printed, code.replace("9(8)", "9(12)"))
}

test "a labelled position or an entry's name still lets a length be refreshed" with scenarios {
  code = """
    01 R.
       05 CUST-KEY.
          10 BRANCH PIC X(4).
          10 CUST-NO PIC 9(8). *> CUSTOMER NUMBER, POS 5 LEN 8
    * KEY LENGTH 12
       05 FILLER PIC X(12). *> FILLER 12 BYTES
    """
  printed = """
    c.cpy: R keeps its 24 bytes
      grew     CUST-KEY  line 2  1-12   -> 1-16
      widened  CUST-NO   line 4  5-12   -> 5-16   9(8) -> 9(12)
      shrank   FILLER    line 6  13-24  -> 17-24  X(12) -> X(8)
    c.cpy:5: this comment's numbers may not fit the new layout, so check it by hand
    1 layout widened
    """
  new_code = code
    .replace("9(8)", "9(12)")
    .replace("LEN 8", "LEN 12")
    .replace("X(12). *> FILLER 12", "X(8).  *> FILLER 8")
  expect_run(code, printed, new_code)
}

test "comments stay if they have no room, fit two entries or are about filler that's gone"
    with scenarios {
  code = """
    01 R.
       05 CUST-NO PIC X(8).                                          POS  1-8
    * LEN 8
       05 NM PIC X(8).
    * SPARE 17-20
    """
  printed = """
    c.cpy: R keeps its 20 bytes
      widened  CUST-NO  line 2  1-8    -> 1-12   X(8) -> X(12)
      moved    NM       line 4  9-16   -> 13-20
      removed  FILLER   line 6  17-20
    c.cpy:2: this comment has no room for its new offsets, so change it by hand
    c.cpy:3: this comment fits more than one entry, so check it by hand
    c.cpy:5: this comment is about filler that's gone, so check it by hand
    1 layout widened
    """
  expect_run("{code}\n   05 FILLER PIC X(4).", printed, code.replace("X(8). ", "X(12)."))
}
