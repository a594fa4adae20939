// These tests run the real main on a simulated machine.
import server/scenarios {
  CommandResult, check_all_or_nothing, check_concurrent, read_file, read_file_bytes, run_command,
  write_file,
}
import ./samples { copybook }

const narrow = "       01 R.\n       05 NO PIC 9(4).\n       05 ID PIC X.\n       05 PIC X(5).\n"
const wide = "       01 R.\n       05 NO PIC 9(6).\n       05 ID PIC X.\n       05 PIC X(3).\n"
const full = "       01 FULL.\n       05 NO PIC 9(4).\n"

const changes = """
  a: R keeps its 10 bytes
    widened  NO      line 2  1-4   -> 1-6   9(4) -> 9(6)
    moved    ID      line 3  5-5   -> 7-7
    shrank   FILLER  line 4  6-10  -> 8-10  X(5) -> X(3)
  """

pub fn with_tool(scene: fn()) {
  scenarios.run(
    main,
    autostart: false,
    files: [
      ("a", narrow),
      ("full", full),
      ("other", "       01 A PIC X.\n"),
      ("prose", "Dear customer,\n"),
    ],
    scene,
  )
}

test "a field is widened in place, and a second run has nothing to do" with scenarios {
  with_tool(() => {
    expect run_command("no 6 a other")
      == CommandResult { stdout: "{changes}\n1 layout widened, 1 file without the field\n" }
    expect run_command("'no of r' 6 a") == CommandResult {
      stdout: "a: R is wide enough already\n0 layouts widened, 1 wide enough already\n",
    }

    expect read_file("a") == wide
  })
}

test "a dry run reports the same, and changes nothing" with scenarios {
  with_tool(() => {
    expect run_command("NO 6 a --dry-run")
      == CommandResult { stdout: "{changes}\n1 layout would be widened\n" }
    expect read_file("a") == narrow
  })
}

test "a refused layout doesn't stop the others, and --grow lets it through" with scenarios {
  with_tool(() => {
    refusal =
      "full: FULL stays unchanged: FULL (line 1) needs 2 more bytes than later filler can give"
    expect run_command("NO 6 full a") == CommandResult {
      exit_code: 1,
      stdout: "{refusal} (--grow permits that)\n{changes}\n1 layout widened, 1 refused\n",
    }

    expect read_file("full") == full and read_file("a") == wide
    expect run_command("NO 6 full --grow").exit_code == 0
    expect read_file("full") == full.replace("9(4)", "9(6)")
  })
}

test "a comment that needs a person is named by its line, and isn't an error" with scenarios {
  with_tool(() => {
    write_file("a", narrow.replace("ID PIC X.", "ID PIC X. *> START 100"))
    note = "a:3: this comment doesn't match the old layout, so check it by hand"
    expect run_command("NO 6 a")
      == CommandResult { stdout: "{changes}\n{note}\n1 layout widened\n" }
  })
}

test "files that can't be read are named, and don't stop the others" with scenarios {
  with_tool(() => {
    expect run_command("NO 6 gone prose a") == CommandResult {
      exit_code: 2,
      stdout: "{changes}\n1 layout widened, 2 files failed\n",
      stderr: "widen: gone: no such file or folder\nwiden: prose:1: column 7 isn't that of fixed-format COBOL\n",
    }
  })
}

test "a name that's found nowhere isn't a success" with scenarios {
  with_tool(() => {
    expect run_command("TYPO 6 a")
      == CommandResult { exit_code: 1, stdout: "0 layouts widened, 1 file without the field\n" }
  })
}

test "a wrong command line changes nothing" with scenarios {
  with_tool(() => {
    arguments = each(
      "NO 6",
      "NO 0 a",
      "NO 1000000000 a",
      "NO six a",
      "'' 6 a",
      "'NO OF' 6 a",
      "'NO AT R' 6 a",
    )
    expect run_command(arguments).exit_code == 2 and read_file("a") == narrow
  })
}

test "two runs at once don't lose each other's edits" with scenarios {
  with_tool(() => check_concurrent("NO 6 a", each("ID 2 a", "NO 6 a", "NO 6 a -n"), busy: [
    "changed",
  ]))
}

test "whatever fails, a file is the old one or the new one" with scenarios {
  with_tool(() => check_all_or_nothing("NO 6 a"))
}

// Widens a field to 12 in this code, which has to print this and become that.
fn expect_run(
  code: Str,
  printed: Str,
  new_code: Str,
  options: Str = "",
  exit_code: u8 = 0,
  name: Str = "CUST-NO",
) {
  with_tool(() => {
    write_file("c.cpy", copybook(code))
    expect run_command("{name} 12 c.cpy {options}")
      == CommandResult { exit_code, stdout: "{printed}\n" }
    expect read_file("c.cpy") == copybook(new_code)
  })
}

const dated = """
    01 REC.
       05 CUST-NO PIC 9(8).
       05 OPENED.
          10 YYYY PIC 9(4).
          10 FILLER PIC X.
          10 MM PIC 99.
          10 FILLER PIC X.
          10 DD PIC 99.
    """

test "a later date keeps its separators" with scenarios {
  printed = """
    c.cpy: REC keeps its 38 bytes
      widened  CUST-NO  line 2  1-8    -> 1-12   9(8) -> 9(12)
      moved    OPENED   line 3  9-18   -> 13-22
      moved    YYYY     line 4  9-12   -> 13-16
      moved    FILLER   line 5  13-13  -> 17-17
      moved    MM       line 6  14-15  -> 18-19
      moved    FILLER   line 7  16-16  -> 20-20
      moved    DD       line 8  17-18  -> 21-22
      shrank   FILLER   line 9  19-38  -> 23-38  X(20) -> X(16)
    1 layout widened
    """
  code = "{dated}\n   05 FILLER PIC X(20)."
  expect_run(code, printed, code.replace("9(8)", "9(12)").replace("X(20)", "X(16)"))
}

test "even if the layout is then refused" with scenarios {
  printed = """
    c.cpy: REC stays unchanged: REC (line 1) needs 1 more byte than later filler can give (--grow permits that)
    0 layouts widened, 1 refused
    """
  code = "{dated}\n   05 FILLER PIC X(3)."
  expect_run(code, printed, code, exit_code: 1)
}

test "or has to grow" with scenarios {
  printed = """
    c.cpy: REC grows from 21 to 22 bytes
      grew     REC      line 1  1-21   -> 1-22
      widened  CUST-NO  line 2  1-8    -> 1-12   9(8) -> 9(12)
      moved    OPENED   line 3  9-18   -> 13-22
      moved    YYYY     line 4  9-12   -> 13-16
      moved    FILLER   line 5  13-13  -> 17-17
      moved    MM       line 6  14-15  -> 18-19
      moved    FILLER   line 7  16-16  -> 20-20
      moved    DD       line 8  17-18  -> 21-22
      removed  FILLER   line 9  19-21
    1 layout widened
    """
  code = "{dated}\n   05 FILLER PIC X(3)."
  expect_run(code, printed, dated.replace("9(8)", "9(12)"), options: "--grow")
}

test "filler is spare in the field's group or at a table's end, but not before an outer group's data"
    with scenarios {
  code = """
    01 REC.
       05 CUST-KEY.
          10 CUST-NO PIC 9(8).
          10 FILLER PIC X.
          10 SUFFIX PIC X.
       05 CONTACT.
          10 HOME.
             15 CITY PIC X(10).
             15 FILLER PIC X(5).
          10 PHONE PIC X(10).
       05 ACCOUNTS.
          10 ACCOUNT OCCURS 2.
             15 KIND PIC X.
             15 FILLER PIC X.
       05 FILLER PIC X(6).
    """
  printed = """
    c.cpy: REC keeps its 45 bytes
      grew     CUST-KEY  line 2   1-10   -> 1-13
      widened  CUST-NO   line 3   1-8    -> 1-12   9(8) -> 9(12)
      removed  FILLER    line 4   9-9
      moved    SUFFIX    line 5   10-10  -> 13-13
      moved    CONTACT   line 6   11-35  -> 14-38
      moved    HOME      line 7   11-25  -> 14-28
      moved    CITY      line 8   11-20  -> 14-23
      moved    FILLER    line 9   21-25  -> 24-28
      moved    PHONE     line 10  26-35  -> 29-38
      shrank   ACCOUNTS  line 11  36-39  -> 39-40
      shrank   ACCOUNT   line 12  36-37  -> 39-39  every 2 -> 1 bytes
      moved    KIND      line 13  36-36  -> 39-39  every 2 -> 1 bytes
      removed  FILLER    line 14  37-37
      shrank   FILLER    line 15  40-45  -> 41-45  X(6) -> X(5)
    1 layout widened
    """
  new_code = code
    .replace("9(8).\n      10 FILLER PIC X.", "9(12).")
    .replace("\n         15 FILLER PIC X.", "")
    .replace("X(6)", "X(5)")
  expect_run(code, printed, new_code)
}

test "conditions on the field and on a view of it are pointed out, and stay as written"
    with scenarios {
  code = """
    01 REC.
       05 CUST-NO PIC 9(8) VALUE 0.
          88 TRAILER VALUE 99999999.
          88 UNSET VALUE ZERO.
       05 NO-X REDEFINES CUST-NO PIC X(8).
          88 AT-END VALUE HIGH-VALUES.
          88 NO-NUMBER VALUE SPACES
                             '00000000'.
          88 NINES VALUE ALL '9'.
       05 KIND PIC X.
          88 SAVINGS VALUE 'S'.
       05 FILLER PIC X(11).
    """
  printed = """
    c.cpy: REC keeps its 20 bytes
      widened  CUST-NO  line 2   1-8    -> 1-12   9(8) -> 9(12)
      grew     NO-X     line 5   1-8    -> 1-12   X(8) -> X(12), CUST-NO is in it
      moved    KIND     line 10  9-9    -> 13-13
      shrank   FILLER   line 12  10-20  -> 14-20  X(11) -> X(7)
    c.cpy:3: this value was written for the narrower field, so check it by hand
    c.cpy:7: this value was written for the narrower field, so check it by hand
    1 layout widened
    """
  expect_run(code, printed, code.replace("(8)", "(12)").replace("X(11)", "X(7)"))
}

test "so are the field's value, and a condition on a group with just its bytes" with scenarios {
  code = """
    01 REC.
       05 CUST-KEY.
          88 HOUSE VALUE '00000001'.
          10 CUST-NO PIC X(8) VALUE '99999999'.
       05 FILLER PIC X(12).
    """
  printed = """
    c.cpy: REC keeps its 20 bytes
      grew     CUST-KEY  line 2  1-8   -> 1-12
      widened  CUST-NO   line 4  1-8   -> 1-12   X(8) -> X(12)
      shrank   FILLER    line 5  9-20  -> 13-20  X(12) -> X(8)
    c.cpy:3: this value was written for the narrower field, so check it by hand
    c.cpy:4: this value was written for the narrower field, so check it by hand
    1 layout widened
    """
  expect_run(
    code,
    printed,
    code.replace("X(8)", "X(12)").replace("FILLER PIC X(12)", "FILLER PIC X(8)"),
  )
}

test "positions that count from another record stay, and are pointed out" with scenarios {
  code = """
    05 CUST-NO PIC 9(8).        *> POS 101-108
    05 CUST-NAME PIC X(10).     *> POS 109-118
    05 FILLER PIC X(20).        *> POS 119-138
    """
  printed = """
    c.cpy: the record keeps its 38 bytes
      widened  CUST-NO    line 1  1-8    -> 1-12   9(8) -> 9(12)
      moved    CUST-NAME  line 2  9-18   -> 13-22
      shrank   FILLER     line 3  19-38  -> 23-38  X(20) -> X(16)
    c.cpy:1: this comment doesn't match the old layout, so check it by hand
    c.cpy:2: this comment doesn't match the old layout, so check it by hand
    c.cpy:3: this comment doesn't match the old layout, so check it by hand
    1 layout widened
    """
  expect_run(code, printed, code.replace("9(8). ", "9(12).").replace("X(20)", "X(16)"))
}

test "filler that defines an index stays" with scenarios {
  code = """
    01 REC.
       05 CUST-NO PIC 9(8).
       05 FILLER PIC X OCCURS 4 INDEXED BY IX.
       05 FILLER PIC X(8).
    """
  printed = """
    c.cpy: REC keeps its 20 bytes
      widened  CUST-NO  line 2  1-8    -> 1-12   9(8) -> 9(12)
      moved    FILLER   line 3  9-9    -> 13-13
      shrank   FILLER   line 4  13-20  -> 17-20  X(8) -> X(4)
    1 layout widened
    """
  expect_run(code, printed, code.replace("9(8)", "9(12)").replace("X(8)", "X(4)"))
}

// Converts old.dat to new.dat for this code, and expects this result and that file, if any. The
// other two files have to stay as they were.
pub fn expect_conversion(
  code: Str,
  arguments: Str,
  old_data: [u8],
  expected: CommandResult,
  new_data: Str? = none,
  name: Str = "CUST-NO",
) {
  with_tool(() => {
    write_file("c.cpy", copybook(code))
    write_file("old.dat", old_data)
    expect run_command("{name} {arguments} c.cpy --convert old.dat --to new.dat") == expected
    expect read_file("new.dat") == new_data
    expect read_file("c.cpy") == copybook(code) and read_file_bytes("old.dat") == old_data
  })
}

test "a wrong command line converts nothing, and widens nothing" with scenarios {
  with_tool(() => {
    write_file("old", "")
    arguments = each(
      "--convert old",
      "--to new",
      "--lines",
      "--ebcdic",
      "--discard",
      "--convert old --lines",
      "full --convert old --to new",
      "--convert old --to new --lines --ebcdic",
    )
    expect run_command("NO 6 a {arguments}").exit_code == 2
    expect read_file("a") == narrow and read_file("new") is none
  })
}

const named_filler = """
    01 CUSTOMER.
       05 CM-CUST-NO PIC 9(8).
       05 CM-NAME PIC X(4).
       05 CM-FILLER PIC X(10).
    """

// Widens CM-CUST-NO to 12 in this code, which has to be refused for lack of this many bytes.
fn expect_no_room(code: Str, options: Str, missing: Str) {
  printed = """
    c.cpy: CUSTOMER stays unchanged: CUSTOMER (line 1) needs {missing} than later filler can give (--grow permits that)
    0 layouts widened, 1 refused
    """
  expect_run(code, printed, code, options, exit_code: 1, name: "CM-CUST-NO")
}

test "a named field isn't filler, unless --spare gives its whole name" with scenarios {
  expect_no_room(named_filler, each("", "--spare RESERVED", "--spare FILLER"), "4 more bytes")
}

test "a spare field gives its bytes, and is listed by its name" with scenarios {
  printed = """
    c.cpy: CUSTOMER keeps its 22 bytes
      widened  CM-CUST-NO  line 2  1-8    -> 1-12   9(8) -> 9(12)
      moved    CM-NAME     line 3  9-12   -> 13-16
      shrank   CM-FILLER   line 4  13-22  -> 17-22  X(10) -> X(6)
    1 layout widened
    """
  options = "--spare cm-filler {each("", "--grow", "--spare CM-FILLER --spare :TAG:-FILLER")}"
  new_code = named_filler.replace("9(8)", "9(12)").replace("X(10)", "X(6)")
  expect_run(named_filler, printed, new_code, options, name: "CM-CUST-NO")
}

test "spare fields take their turn with filler, in several copybooks" with scenarios {
  in_table = copybook("""
    01 CUSTOMER.
       05 CM-CUST-NO PIC 9(8).
       05 CM-ACCT OCCURS 2.
          10 CM-KIND PIC X.
          10 CM-FILLER PIC X(5).
    """)
  among_filler = copybook("""
    01 TRANS.
       05 CM-CUST-NO PIC 9(8).
       05 FILLER PIC X.
       05 TX-CODE PIC X(2).
       05 RESERVED PIC X(9).
       05 FILLER PIC X(5).
    """)
  printed = """
    c.cpy: CUSTOMER keeps its 20 bytes
      widened  CM-CUST-NO  line 2  1-8    -> 1-12   9(8) -> 9(12)
      shrank   CM-ACCT     line 3  9-14   -> 13-16  every 6 -> 4 bytes
      moved    CM-KIND     line 4  9-9    -> 13-13  every 6 -> 4 bytes
      shrank   CM-FILLER   line 5  10-14  -> 14-16  X(5) -> X(3), every 6 -> 4 bytes
    t.cpy: TRANS keeps its 25 bytes
      widened  CM-CUST-NO  line 2  1-8    -> 1-12   9(8) -> 9(12)
      removed  FILLER      line 3  9-9
      moved    TX-CODE     line 4  10-11  -> 13-14
      shrank   RESERVED    line 5  12-20  -> 15-20  X(9) -> X(6)
    2 layouts would be widened
    """
  with_tool(() => {
    write_file("c.cpy", in_table)
    write_file("t.cpy", among_filler)
    expect run_command("CM-CUST-NO 12 c.cpy t.cpy --spare CM-FILLER --spare RESERVED --dry-run")
      == CommandResult { stdout: "{printed}\n" }
    expect read_file("c.cpy") == in_table and read_file("t.cpy") == among_filler
  })
}

test "a spare field keeps the bytes that another view uses" with scenarios {
  code = """
    01 CUSTOMER.
       05 CM-CUST-NO PIC 9(8).
       05 CM-FILLER PIC X(10).
       05 CM-EXTRA REDEFINES CM-FILLER.
          10 CM-PHONE PIC X(7).
          10 FILLER PIC X(3).
    """
  expect_no_room(code, "--spare CM-FILLER", "1 more byte")
}

test "naming a field that has a value or a sign frees nothing" with scenarios {
  code = """
    01 CUSTOMER.
       05 CM-CUST-NO PIC 9(8).
       05 CM-FILLER PIC X(10) VALUE 'V2'.
       05 RESERVED PIC S9(9) COMP-3.
    """
  expect_no_room(code, "--spare CM-FILLER --spare RESERVED", "4 more bytes")
}

test "a spare field is never deleted, even if the record then has to grow" with scenarios {
  code = named_filler.replace("X(10)", "X(4)")
  expect_no_room(code, "--spare CM-FILLER", "1 more byte")

  printed = """
    c.cpy: CUSTOMER grows from 16 to 17 bytes
      grew     CUSTOMER    line 1  1-16   -> 1-17
      widened  CM-CUST-NO  line 2  1-8    -> 1-12   9(8) -> 9(12)
      moved    CM-NAME     line 3  9-12   -> 13-16
      shrank   CM-FILLER   line 4  13-16  -> 17-17  X(4) -> X(1)
    1 layout widened
    """
  new_code = named_filler.replace("9(8)", "9(12)").replace("X(10)", "X(1)")
  expect_run(code, printed, new_code, "--spare CM-FILLER --grow", name: "CM-CUST-NO")
}

test "the bytes that are taken from a spare field have to be blank, or be discarded"
    with scenarios {
  (good, bad) = ("12345678ANNA         Z\n", "00000007BERT Y        \n")
  arguments = "12 --spare CM-FILLER --lines"
  printed = """
    old.dat: record 2: byte 14 isn't blank (--discard lets it go)
    old.dat: nothing converted, 1 bad record
    """
  expect_conversion(
    named_filler,
    arguments,
    good + bad,
    CommandResult { exit_code: 1, stdout: "{printed}\n" },
    name: "CM-CUST-NO",
  )
  expect_conversion(
    named_filler,
    arguments,
    good,
    CommandResult { stdout: "old.dat: 1 record converted, from 22 to 22 bytes\n" },
    "000012345678ANNA     Z\n",
    name: "CM-CUST-NO",
  )
  expect_conversion(
    named_filler,
    "{arguments} --discard",
    bad,
    CommandResult {
      stdout: "old.dat: 1 record converted, from 22 to 22 bytes, 1 with data discarded\n",
    },
    "000000000007BERT      \n",
    name: "CM-CUST-NO",
  )
}

test "a spare name has to be a single name, and not the field's own" with scenarios {
  with_tool(() => {
    write_file("c.cpy", copybook(named_filler))
    write_file("old", "")
    field = each("CM-CUST-NO", "'CM-CUST-NO OF CUSTOMER'")
    mode = each("", "--convert old --to new")
    spare = each(
      " cm-cust-no",
      " ''",
      " 'A B'",
      " 'A OF B'",
      " A,B",
      " A.",
      " 'CM-*'",
      "=-A",
      " --dry-run",
      "",
    )
    done = run_command("{field} 12 c.cpy {mode} --spare CM-FILLER --spare{spare}")
    expect done.exit_code == 2 and done.stdout == "" and done.stderr.contains("--spare")
    expect read_file("c.cpy") == copybook(named_filler) and read_file("new") is none
  })
}

test "a file with a field named SKIP1 fails, and stays as it was" with scenarios {
  file = copybook("01 R.\n05 CUST-NO PIC 9(8).\n05 SKIP1 PIC 9(6).\n05 FILLER PIC X(4).")
  with_tool(() => {
    write_file("c.cpy", file)
    done = run_command("CUST-NO 12 c.cpy")
    expect done.exit_code == 2 and done.stdout == "0 layouts widened, 1 file failed\n"
    expect done.stderr.starts_with("widen: c.cpy:3: SKIP1 ") and read_file("c.cpy") == file
  })
}

test "a record's length with a comma in it stays, with no note" with scenarios {
  code = """
    01 R.
       05 CUST-NO PIC 9(8).
       05 NM PIC X(992).
       05 FILLER PIC X(200).
    * RECORD LENGTH 1,200 BYTES
    """
  printed = """
    c.cpy: R keeps its 1,200 bytes
      widened  CUST-NO  line 2  1-8        -> 1-12       9(8) -> 9(12)
      moved    NM       line 3  9-1000     -> 13-1004
      shrank   FILLER   line 4  1001-1200  -> 1005-1200  X(200) -> X(196)
    1 layout widened
    """
  expect_run(code, printed, code.replace("9(8)", "9(12)").replace("X(200)", "X(196)"))
}

test "comments that only look like offsets stay, and are pointed out" with scenarios {
  code = """
    01 R.
    * 2004-05-11 CUST-NO WAS WIDENED TO 8 BYTES
       05 CUST-NO PIC 9(8).
       05 GRADE PIC X(4). *> SCHOOL YEARS 9-12 ONLY
    """
  printed = """
    c.cpy: R keeps its 16 bytes
      widened  CUST-NO  line 3  1-8    -> 1-12   9(8) -> 9(12)
      moved    GRADE    line 4  9-12   -> 13-16
      removed  FILLER   line 5  13-16
    c.cpy:2: this comment's numbers may not fit the new layout, so check it by hand
    c.cpy:4: this comment's numbers may not fit the new layout, so check it by hand
    1 layout widened
    """
  expect_run("{code}\n   05 FILLER PIC X(4).", printed, code.replace("9(8)", "9(12)"))
}

test "a labelled position or an entry's name still lets a length be refreshed" with scenarios {
  code = """
    01 R.
       05 CUST-KEY.
          10 BRANCH PIC X(4).
          10 CUST-NO PIC 9(8). *> CUSTOMER NUMBER, POS 5 LEN 8
    * KEY LENGTH 12
       05 FILLER PIC X(12). *> FILLER 12 BYTES
    """
  printed = """
    c.cpy: R keeps its 24 bytes
      grew     CUST-KEY  line 2  1-12   -> 1-16
      widened  CUST-NO   line 4  5-12   -> 5-16   9(8) -> 9(12)
      shrank   FILLER    line 6  13-24  -> 17-24  X(12) -> X(8)
    c.cpy:5: this comment's numbers may not fit the new layout, so check it by hand
    1 layout widened
    """
  new_code = code
    .replace("9(8)", "9(12)")
    .replace("LEN 8", "LEN 12")
    .replace("X(12). *> FILLER 12", "X(8).  *> FILLER 8")
  expect_run(code, printed, new_code)
}

test "filler is spare under text that begins within the table, and holds each repetition"
    with scenarios {
  code = """
    01 R.
       05 T OCCURS 2.
          10 A PIC X.
          10 NR PIC X.
       05 FILLER PIC X(4).
    01 V REDEFINES R.
       05 B PIC X.
       05 REST PIC X(7).
    """
  printed = """
    c.cpy: R keeps its 8 bytes
      grew      T       line 2  1-2  -> 1-3  every 2 -> 3 bytes
      moved     A       line 3  1-1  -> 1-1  every 2 -> 3 bytes
      widened   NR      line 4  2-2  -> 2-3  X -> X(2), every 2 -> 3 bytes
      shrank    FILLER  line 5  5-8  -> 7-8  X(4) -> X(2)
      affected  REST    line 8  2-8  -> 2-8  NR is in it
    1 layout widened
    """
  with_tool(() => {
    write_file("c.cpy", copybook(code))
    expect run_command("NR 2 c.cpy {each("", "--grow")}") == CommandResult { stdout: "{printed}\n" }
    expect read_file("c.cpy")
      == copybook(code.replace("NR PIC X", "NR PIC X(2)").replace("X(4)", "X(2)"))
  })
}

test "OF picks one field of the name, and a later run widens the other" with scenarios {
  code = """
    01 PAY.
       05 PAYER.
          10 CUST-NO PIC 9(8).
       05 PAYEE.
          10 CUST-NO PIC 9(8).
       05 FILLER PIC X(10).
    """
  first = """
    c.cpy: PAY keeps its 26 bytes
      grew     PAYER    line 2  1-8    -> 1-12
      widened  CUST-NO  line 3  1-8    -> 1-12   9(8) -> 9(12)
      moved    PAYEE    line 4  9-16   -> 13-20
      moved    CUST-NO  line 5  9-16   -> 13-20
      shrank   FILLER   line 6  17-26  -> 21-26  X(10) -> X(6)
    1 layout widened
    """
  second = """
    c.cpy: PAY keeps its 26 bytes
      grew     PAYEE    line 4  13-20  -> 13-24
      widened  CUST-NO  line 5  13-20  -> 13-24  9(8) -> 9(12)
      shrank   FILLER   line 6  21-26  -> 25-26  X(6) -> X(2)
    1 layout widened
    """
  halfway = code.replace("9(8).\n   05 PAYEE", "9(12).\n   05 PAYEE").replace("X(10)", "X(6)")
  expect_run(code, first, halfway, name: "'cust-no of payer'")
  expect_run(halfway, second, code.replace("9(8)", "9(12)").replace("X(10)", "X(2)"))
}

test "each layout that isn't widened is told of, counted and left as it was" with scenarios {
  file = copybook("""
    01 SPLIT.
       05 CUST-NO PIC 9(8).
       05 PARTS REDEFINES CUST-NO.
          10 BASE-NO PIC 9(7).
          10 CHECK-NO PIC 9.
       05 FILLER PIC X(9).
    01 DONE.
       05 CUST-NO PIC 9(12).
    01 VARIED.
       05 CUST-NO PIC 9(8).
       05 N PIC 9.
       05 T PIC X OCCURS 1 TO 5 DEPENDING ON N.
    FD F RECORD CONTAINS 9 CHARACTERS.
    01 FIXED.
       05 CUST-NO PIC 9(8).
       05 FILLER PIC X.
    """)
  printed = """
    c.cpy: SPLIT stays unchanged: BASE-NO (line 4) cuts across CUST-NO in another view
    c.cpy: DONE is wide enough already
    c.cpy: VARIED stays unchanged: CUST-NO (line 10) has no certain place, since OCCURS DEPENDING ON on line 12 makes its length vary
    c.cpy: FIXED stays unchanged: FIXED (line 14) would grow, but its FD's RECORD clause fixes its length
    0 layouts widened, 1 wide enough already, 3 refused, 1 file without the field
    """
  with_tool(() => {
    write_file("c.cpy", file)
    write_file("d.cpy", copybook("01 RATE PIC 9V99."))
    expect run_command("CUST-NO 12 c.cpy d.cpy --grow")
      == CommandResult { exit_code: 1, stdout: "{printed}\n" }
    expect read_file("c.cpy") == file
  })
}

test "a field named NATIONAL fails its file, and a listing statement doesn't" with scenarios {
  bad = copybook("01 R.\n05 NATIONAL PIC X(8).\n05 CUST-NO PIC 9(8).\n05 FILLER PIC X(4).")
  good = copybook("01 R.\n05 CUST-NO PIC 9(8).\nSKIP1\n05 FILLER PIC X(6).")
  printed = """
    c.cpy: R keeps its 14 bytes
      widened  CUST-NO  line 2  1-8   -> 1-12   9(8) -> 9(12)
      shrank   FILLER   line 4  9-14  -> 13-14  X(6) -> X(2)
    1 layout widened, 1 file failed
    """
  with_tool(() => {
    write_file("bad.cpy", bad)
    write_file("c.cpy", good)
    expect run_command("CUST-NO 12 bad.cpy c.cpy") == CommandResult {
      exit_code: 2,
      stdout: "{printed}\n",
      stderr: "widen: bad.cpy:2: NATIONAL is a reserved word, so put a name or FILLER before it\n",
    }

    expect read_file("bad.cpy") == bad
    expect read_file("c.cpy") == good.replace("9(8)", "9(12)").replace("X(6)", "X(2)")
  })
}

test "a date that a level 66 names keeps its separator" with scenarios {
  code = """
    01 R.
       05 CUST-NO PIC S9(9) COMP-3.
       05 YY PIC 99.
       05 FILLER PIC X.
       05 MM PIC 99.
       05 FILLER PIC X(5).
    66 OPENED RENAMES YY THRU MM.
    """
  printed = """
    c.cpy: R keeps its 15 bytes
      widened  CUST-NO  line 2  1-5    -> 1-7    S9(9) -> S9(12)
      moved    YY       line 3  6-7    -> 8-9
      moved    FILLER   line 4  8-8    -> 10-10
      moved    MM       line 5  9-10   -> 11-12
      shrank   FILLER   line 6  11-15  -> 13-15  X(5) -> X(3)
      moved    OPENED   line 7  6-10   -> 8-12
    1 layout would be widened
    """
  expect_run(code, printed, code, options: "--dry-run")
}

test "comments stay if they have no room, fit two entries or are about filler that's gone"
    with scenarios {
  code = """
    01 R.
       05 CUST-NO PIC X(8).                                          POS  1-8
    * LEN 8
       05 NM PIC X(8).
    * SPARE 17-20
    """
  printed = """
    c.cpy: R keeps its 20 bytes
      widened  CUST-NO  line 2  1-8    -> 1-12   X(8) -> X(12)
      moved    NM       line 4  9-16   -> 13-20
      removed  FILLER   line 6  17-20
    c.cpy:2: this comment has no room for its new offsets, so change it by hand
    c.cpy:3: this comment fits more than one entry, so check it by hand
    c.cpy:5: this comment is about filler that's gone, so check it by hand
    1 layout widened
    """
  expect_run("{code}\n   05 FILLER PIC X(4).", printed, code.replace("X(8). ", "X(12)."))
}
