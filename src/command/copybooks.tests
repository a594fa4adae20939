// Widening copybooks in place: the report, refusals, bad files, and saving.
import server/scenarios {
  CommandResult, check_all_or_nothing, check_concurrent, read_file, run_command, write_file,
}
import ../main { expect_run, full, narrow, with_tool }
import ../samples { copybook }

const wide = "       01 R.\n       05 NO PIC 9(6).\n       05 ID PIC X.\n       05 PIC X(3).\n"

const changes = """
  a: R keeps its 10 bytes
    widened  NO      line 2  1-4   -> 1-6   9(4) -> 9(6)
    moved    ID      line 3  5-5   -> 7-7
    shrank   FILLER  line 4  6-10  -> 8-10  X(5) -> X(3)
  """

test "a field is widened in place, and a second run has nothing to do" with scenarios {
  with_tool(() => {
    expect run_command("no 6 a other")
      == CommandResult { stdout: "{changes}\n1 layout widened, 1 file without the field\n" }
    expect run_command("'no of r' 6 a") == CommandResult {
      stdout: "a: R is wide enough already\n0 layouts widened, 1 wide enough already\n",
    }

    expect read_file("a") == wide
  })
}

test "OF picks one field of the name, and a later run widens the other" with scenarios {
  code = """
    01 PAY.
       05 PAYER.
          10 CUST-NO PIC 9(8).
       05 PAYEE.
          10 CUST-NO PIC 9(8).
       05 FILLER PIC X(10).
    """
  first = """
    c.cpy: PAY keeps its 26 bytes
      grew     PAYER    line 2  1-8    -> 1-12
      widened  CUST-NO  line 3  1-8    -> 1-12   9(8) -> 9(12)
      moved    PAYEE    line 4  9-16   -> 13-20
      moved    CUST-NO  line 5  9-16   -> 13-20
      shrank   FILLER   line 6  17-26  -> 21-26  X(10) -> X(6)
    1 layout widened
    """
  second = """
    c.cpy: PAY keeps its 26 bytes
      grew     PAYEE    line 4  13-20  -> 13-24
      widened  CUST-NO  line 5  13-20  -> 13-24  9(8) -> 9(12)
      shrank   FILLER   line 6  21-26  -> 25-26  X(6) -> X(2)
    1 layout widened
    """
  halfway = code.replace("9(8).\n   05 PAYEE", "9(12).\n   05 PAYEE").replace("X(10)", "X(6)")
  expect_run(code, first, halfway, name: "'cust-no of payer'")
  expect_run(halfway, second, code.replace("9(8)", "9(12)").replace("X(10)", "X(2)"))
}

test "a dry run prints a widening's report, and changes nothing" with scenarios {
  with_tool(() => {
    expect run_command("NO 6 a --dry-run")
      == CommandResult { stdout: "{changes}\n1 layout would be widened\n" }
    expect read_file("a") == narrow
  })
}

test "a refused layout doesn't stop the others, and --grow lets it through" with scenarios {
  with_tool(() => {
    refusal =
      "full: FULL stays unchanged: FULL (line 1) needs 2 more bytes than later filler can give"
    expect run_command("NO 6 full a") == CommandResult {
      exit_code: 1,
      stdout: "{refusal} (--grow permits that)\n{changes}\n1 layout widened, 1 refused\n",
    }

    expect read_file("full") == full and read_file("a") == wide
    expect run_command("NO 6 full --grow").exit_code == 0
    expect read_file("full") == full.replace("9(4)", "9(6)")
  })
}

test "each layout that isn't widened is told of, counted and left as it was" with scenarios {
  file = copybook("""
    01 SPLIT.
       05 CUST-NO PIC 9(8).
       05 PARTS REDEFINES CUST-NO.
          10 BASE-NO PIC 9(7).
          10 CHECK-NO PIC 9.
       05 FILLER PIC X(9).
    01 DONE.
       05 CUST-NO PIC 9(12).
    01 VARIED.
       05 CUST-NO PIC 9(8).
       05 N PIC 9.
       05 T PIC X OCCURS 1 TO 5 DEPENDING ON N.
    FD F RECORD CONTAINS 9 CHARACTERS.
    01 FIXED.
       05 CUST-NO PIC 9(8).
       05 FILLER PIC X.
    """)
  printed = """
    c.cpy: SPLIT stays unchanged: BASE-NO (line 4) cuts across CUST-NO in another view
    c.cpy: DONE is wide enough already
    c.cpy: VARIED stays unchanged: CUST-NO (line 10) has no certain place, since OCCURS DEPENDING ON on line 12 makes its length vary
    c.cpy: FIXED stays unchanged: FIXED (line 14) would grow, but its FD's RECORD clause fixes its length
    0 layouts widened, 1 wide enough already, 3 refused, 1 file without the field
    """
  with_tool(() => {
    write_file("c.cpy", file)
    write_file("d.cpy", copybook("01 RATE PIC 9V99."))
    expect run_command("CUST-NO 12 c.cpy d.cpy --grow")
      == CommandResult { exit_code: 1, stdout: "{printed}\n" }
    expect read_file("c.cpy") == file
  })
}

test "a comment that needs a person is named by its line, and isn't an error" with scenarios {
  with_tool(() => {
    write_file("a", narrow.replace("ID PIC X.", "ID PIC X. *> START 100"))
    note = "a:3: this comment doesn't match the old layout, so check it by hand"
    expect run_command("NO 6 a")
      == CommandResult { stdout: "{changes}\n{note}\n1 layout widened\n" }
  })
}

test "a name that's found nowhere isn't a success" with scenarios {
  with_tool(() => {
    expect run_command("TYPO 6 a")
      == CommandResult { exit_code: 1, stdout: "0 layouts widened, 1 file without the field\n" }
  })
}

test "files that can't be read are named, and don't stop the others" with scenarios {
  with_tool(() => {
    expect run_command("NO 6 gone prose a") == CommandResult {
      exit_code: 2,
      stdout: "{changes}\n1 layout widened, 2 files failed\n",
      stderr: "widen: gone: no such file or folder\nwiden: prose:1: column 7 isn't that of fixed-format COBOL\n",
    }
  })
}

test "a file with a field named SKIP1 fails, and stays as it was" with scenarios {
  file = copybook("01 R.\n05 CUST-NO PIC 9(8).\n05 SKIP1 PIC 9(6).\n05 FILLER PIC X(4).")
  with_tool(() => {
    write_file("c.cpy", file)
    done = run_command("CUST-NO 12 c.cpy")
    expect done.exit_code == 2 and done.stdout == "0 layouts widened, 1 file failed\n"
    expect done.stderr.starts_with("widen: c.cpy:3: SKIP1 ") and read_file("c.cpy") == file
  })
}

test "a field named NATIONAL fails its file, and a listing statement doesn't" with scenarios {
  bad = copybook("01 R.\n05 NATIONAL PIC X(8).\n05 CUST-NO PIC 9(8).\n05 FILLER PIC X(4).")
  good = copybook("01 R.\n05 CUST-NO PIC 9(8).\nSKIP1\n05 FILLER PIC X(6).")
  printed = """
    c.cpy: R keeps its 14 bytes
      widened  CUST-NO  line 2  1-8   -> 1-12   9(8) -> 9(12)
      shrank   FILLER   line 4  9-14  -> 13-14  X(6) -> X(2)
    1 layout widened, 1 file failed
    """
  with_tool(() => {
    write_file("bad.cpy", bad)
    write_file("c.cpy", good)
    expect run_command("CUST-NO 12 bad.cpy c.cpy") == CommandResult {
      exit_code: 2,
      stdout: "{printed}\n",
      stderr: "widen: bad.cpy:2: NATIONAL is a reserved word, so put a name or FILLER before it\n",
    }

    expect read_file("bad.cpy") == bad
    expect read_file("c.cpy") == good.replace("9(8)", "9(12)").replace("X(6)", "X(2)")
  })
}

test "two runs at once don't lose each other's edits" with scenarios {
  with_tool(() => check_concurrent("NO 6 a", each("ID 2 a", "NO 6 a", "NO 6 a -n"), busy: [
    "changed",
  ]))
}

test "whatever fails, a file is the old one or the new one" with scenarios {
  with_tool(() => check_all_or_nothing("NO 6 a"))
}
