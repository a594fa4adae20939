// Which filler a widening takes, and which it leaves.
import server/scenarios { CommandResult, read_file, run_command, write_file }
import ../main { expect_run, with_tool }
import ../samples { copybook }

const dated = """
    01 REC.
       05 CUST-NO PIC 9(8).
       05 OPENED.
          10 YYYY PIC 9(4).
          10 FILLER PIC X.
          10 MM PIC 99.
          10 FILLER PIC X.
          10 DD PIC 99.
    """

test "a later date keeps its separators" with scenarios {
  printed = """
    c.cpy: REC keeps its 38 bytes
      widened  CUST-NO  line 2  1-8    -> 1-12   9(8) -> 9(12)
      moved    OPENED   line 3  9-18   -> 13-22
      moved    YYYY     line 4  9-12   -> 13-16
      moved    FILLER   line 5  13-13  -> 17-17
      moved    MM       line 6  14-15  -> 18-19
      moved    FILLER   line 7  16-16  -> 20-20
      moved    DD       line 8  17-18  -> 21-22
      shrank   FILLER   line 9  19-38  -> 23-38  X(20) -> X(16)
    1 layout widened
    """
  code = "{dated}\n   05 FILLER PIC X(20)."
  expect_run(code, printed, code.replace("9(8)", "9(12)").replace("X(20)", "X(16)"))
}

test "a later date keeps its separators, even if the layout is then refused" with scenarios {
  printed = """
    c.cpy: REC stays unchanged: REC (line 1) needs 1 more byte than later filler can give (--grow permits that)
    0 layouts widened, 1 refused
    """
  code = "{dated}\n   05 FILLER PIC X(3)."
  expect_run(code, printed, code, exit_code: 1)
}

test "a later date keeps its separators, even if the record then has to grow" with scenarios {
  printed = """
    c.cpy: REC grows from 21 to 22 bytes
      grew     REC      line 1  1-21   -> 1-22
      widened  CUST-NO  line 2  1-8    -> 1-12   9(8) -> 9(12)
      moved    OPENED   line 3  9-18   -> 13-22
      moved    YYYY     line 4  9-12   -> 13-16
      moved    FILLER   line 5  13-13  -> 17-17
      moved    MM       line 6  14-15  -> 18-19
      moved    FILLER   line 7  16-16  -> 20-20
      moved    DD       line 8  17-18  -> 21-22
      removed  FILLER   line 9  19-21
    1 layout widened
    """
  code = "{dated}\n   05 FILLER PIC X(3)."
  expect_run(code, printed, dated.replace("9(8)", "9(12)"), options: "--grow")
}

test "a date that a level 66 names keeps its separator" with scenarios {
  code = """
    01 R.
       05 CUST-NO PIC S9(9) COMP-3.
       05 YY PIC 99.
       05 FILLER PIC X.
       05 MM PIC 99.
       05 FILLER PIC X(5).
    66 OPENED RENAMES YY THRU MM.
    """
  printed = """
    c.cpy: R keeps its 15 bytes
      widened  CUST-NO  line 2  1-5    -> 1-7    S9(9) -> S9(12)
      moved    YY       line 3  6-7    -> 8-9
      moved    FILLER   line 4  8-8    -> 10-10
      moved    MM       line 5  9-10   -> 11-12
      shrank   FILLER   line 6  11-15  -> 13-15  X(5) -> X(3)
      moved    OPENED   line 7  6-10   -> 8-12
    1 layout would be widened
    """
  expect_run(code, printed, code, options: "--dry-run")
}

test "filler is free in the field's group or at a table's end, but not before an outer group's data"
    with scenarios {
  code = """
    01 REC.
       05 CUST-KEY.
          10 CUST-NO PIC 9(8).
          10 FILLER PIC X.
          10 SUFFIX PIC X.
       05 CONTACT.
          10 HOME.
             15 CITY PIC X(10).
             15 FILLER PIC X(5).
          10 PHONE PIC X(10).
       05 ACCOUNTS.
          10 ACCOUNT OCCURS 2.
             15 KIND PIC X.
             15 FILLER PIC X.
       05 FILLER PIC X(6).
    """
  printed = """
    c.cpy: REC keeps its 45 bytes
      grew     CUST-KEY  line 2   1-10   -> 1-13
      widened  CUST-NO   line 3   1-8    -> 1-12   9(8) -> 9(12)
      removed  FILLER    line 4   9-9
      moved    SUFFIX    line 5   10-10  -> 13-13
      moved    CONTACT   line 6   11-35  -> 14-38
      moved    HOME      line 7   11-25  -> 14-28
      moved    CITY      line 8   11-20  -> 14-23
      moved    FILLER    line 9   21-25  -> 24-28
      moved    PHONE     line 10  26-35  -> 29-38
      shrank   ACCOUNTS  line 11  36-39  -> 39-40
      shrank   ACCOUNT   line 12  36-37  -> 39-39  every 2 -> 1 bytes
      moved    KIND      line 13  36-36  -> 39-39  every 2 -> 1 bytes
      removed  FILLER    line 14  37-37
      shrank   FILLER    line 15  40-45  -> 41-45  X(6) -> X(5)
    1 layout widened
    """
  new_code = code
    .replace("9(8).\n      10 FILLER PIC X.", "9(12).")
    .replace("\n         15 FILLER PIC X.", "")
    .replace("X(6)", "X(5)")
  expect_run(code, printed, new_code)
}

test "filler that defines an index stays" with scenarios {
  code = """
    01 REC.
       05 CUST-NO PIC 9(8).
       05 FILLER PIC X OCCURS 4 INDEXED BY IX.
       05 FILLER PIC X(8).
    """
  printed = """
    c.cpy: REC keeps its 20 bytes
      widened  CUST-NO  line 2  1-8    -> 1-12   9(8) -> 9(12)
      moved    FILLER   line 3  9-9    -> 13-13
      shrank   FILLER   line 4  13-20  -> 17-20  X(8) -> X(4)
    1 layout widened
    """
  expect_run(code, printed, code.replace("9(8)", "9(12)").replace("X(8)", "X(4)"))
}

test "filler is free under text that begins within the table, and holds each repetition"
    with scenarios {
  code = """
    01 R.
       05 T OCCURS 2.
          10 A PIC X.
          10 NR PIC X.
       05 FILLER PIC X(4).
    01 V REDEFINES R.
       05 B PIC X.
       05 REST PIC X(7).
    """
  printed = """
    c.cpy: R keeps its 8 bytes
      grew      T       line 2  1-2  -> 1-3  every 2 -> 3 bytes
      moved     A       line 3  1-1  -> 1-1  every 2 -> 3 bytes
      widened   NR      line 4  2-2  -> 2-3  X -> X(2), every 2 -> 3 bytes
      shrank    FILLER  line 5  5-8  -> 7-8  X(4) -> X(2)
      affected  REST    line 8  2-8  -> 2-8  NR is in it
    1 layout widened
    """
  with_tool(() => {
    write_file("c.cpy", copybook(code))
    expect run_command("NR 2 c.cpy {each("", "--grow")}") == CommandResult { stdout: "{printed}\n" }
    expect read_file("c.cpy")
      == copybook(code.replace("NR PIC X", "NR PIC X(2)").replace("X(4)", "X(2)"))
  })
}
