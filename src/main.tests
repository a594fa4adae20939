// These tests run the real main on a simulated machine.
import server/scenarios {
  CommandResult, check_all_or_nothing, check_concurrent, read_file, run_command, write_file,
}

const narrow = "       01 R.\n       05 NO PIC 9(4).\n       05 ID PIC X.\n       05 PIC X(5).\n"
const wide = "       01 R.\n       05 NO PIC 9(6).\n       05 ID PIC X.\n       05 PIC X(3).\n"
const full = "       01 FULL.\n       05 NO PIC 9(4).\n"

const changes = """
  a: R keeps its 10 bytes
    widened  NO      line 2  1-4   -> 1-6   9(4) -> 9(6)
    moved    ID      line 3  5-5   -> 7-7
    shrank   FILLER  line 4  6-10  -> 8-10  X(5) -> X(3)
  """

fn with_tool(scene: fn()) {
  scenarios.run(
    main,
    autostart: false,
    files: [
      ("a", narrow),
      ("full", full),
      ("other", "       01 A PIC X.\n"),
      ("prose", "Dear customer,\n"),
    ],
    scene,
  )
}

test "a field is widened in place, and a second run has nothing to do" with scenarios {
  with_tool(() => {
    expect run_command("no 6 a other")
      == CommandResult { stdout: "{changes}\n1 layout widened, 1 file without the field\n" }
    expect run_command("'no of r' 6 a") == CommandResult {
      stdout: "a: R is wide enough already\n0 layouts widened, 1 wide enough already\n",
    }

    expect read_file("a") == wide
  })
}

test "a dry run reports the same, and changes nothing" with scenarios {
  with_tool(() => {
    expect run_command("NO 6 a --dry-run")
      == CommandResult { stdout: "{changes}\n1 layout would be widened\n" }
    expect read_file("a") == narrow
  })
}

test "a refused layout doesn't stop the others, and --grow lets it through" with scenarios {
  with_tool(() => {
    refusal =
      "full: FULL stays unchanged: FULL (line 1) needs 2 more bytes than later filler can give"
    expect run_command("NO 6 full a") == CommandResult {
      exit_code: 1,
      stdout: "{refusal} (--grow permits that)\n{changes}\n1 layout widened, 1 refused\n",
    }

    expect read_file("full") == full and read_file("a") == wide
    expect run_command("NO 6 full --grow").exit_code == 0
    expect read_file("full") == full.replace("9(4)", "9(6)")
  })
}

test "a comment that needs a person is named by its line, and isn't an error" with scenarios {
  with_tool(() => {
    write_file("a", narrow.replace("ID PIC X.", "ID PIC X. *> START 100"))
    note = "a:3: this comment doesn't match the old layout, so check it by hand"
    expect run_command("NO 6 a")
      == CommandResult { stdout: "{changes}\n{note}\n1 layout widened\n" }
  })
}

test "files that can't be read are named, and don't stop the others" with scenarios {
  with_tool(() => {
    expect run_command("NO 6 gone prose a") == CommandResult {
      exit_code: 2,
      stdout: "{changes}\n1 layout widened, 2 files failed\n",
      stderr: "widen: gone: no such file or folder\nwiden: prose:1: column 7 isn't that of fixed-format COBOL\n",
    }
  })
}

test "a name that's found nowhere isn't a success" with scenarios {
  with_tool(() => {
    expect run_command("TYPO 6 a")
      == CommandResult { exit_code: 1, stdout: "0 layouts widened, 1 file without the field\n" }
  })
}

test "a wrong command line changes nothing" with scenarios {
  with_tool(() => {
    arguments = each(
      "NO 6",
      "NO 0 a",
      "NO 1000000000 a",
      "NO six a",
      "'' 6 a",
      "'NO OF' 6 a",
      "'NO AT R' 6 a",
    )
    expect run_command(arguments).exit_code == 2 and read_file("a") == narrow
  })
}

test "two runs at once don't lose each other's edits" with scenarios {
  with_tool(() => check_concurrent("NO 6 a", each("ID 2 a", "NO 6 a", "NO 6 a -n"), busy: [
    "changed",
  ]))
}

test "whatever fails, a file is the old one or the new one" with scenarios {
  with_tool(() => check_all_or_nothing("NO 6 a"))
}
