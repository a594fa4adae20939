// Runs the real main on a simulated machine. The command line is tested here, and each other
// subject in a file of command/.
import server/scenarios { CommandResult, read_file, read_file_bytes, run_command, write_file }
import ./samples { copybook }

pub const narrow =
  "       01 R.\n       05 NO PIC 9(4).\n       05 ID PIC X.\n       05 PIC X(5).\n"

pub const full = "       01 FULL.\n       05 NO PIC 9(4).\n"

pub fn with_tool(scene: fn()) {
  scenarios.run(
    main,
    autostart: false,
    files: [
      ("a", narrow),
      ("full", full),
      ("other", "       01 A PIC X.\n"),
      ("prose", "Dear customer,\n"),
    ],
    scene,
  )
}

// Widens a field to 12 in this code, which has to print this and become that.
pub fn expect_run(
  code: Str,
  printed: Str,
  new_code: Str,
  options: Str = "",
  exit_code: u8 = 0,
  name: Str = "CUST-NO",
) {
  with_tool(() => {
    write_file("c.cpy", copybook(code))
    expect run_command("{name} 12 c.cpy {options}")
      == CommandResult { exit_code, stdout: "{printed}\n" }
    expect read_file("c.cpy") == copybook(new_code)
  })
}

// Converts old.dat to new.dat for this code, and expects this result and that file, if any. The
// other two files have to stay as they were.
pub fn expect_conversion(
  code: Str,
  arguments: Str,
  old_data: [u8],
  expected: CommandResult,
  new_data: Str? = none,
  name: Str = "CUST-NO",
) {
  with_tool(() => {
    write_file("c.cpy", copybook(code))
    write_file("old.dat", old_data)
    expect run_command("{name} {arguments} c.cpy --convert old.dat --to new.dat") == expected
    expect read_file("new.dat") == new_data
    expect read_file("c.cpy") == copybook(code) and read_file_bytes("old.dat") == old_data
  })
}

test "a wrong command line changes nothing" with scenarios {
  with_tool(() => {
    arguments = each(
      "NO 6",
      "NO 0 a",
      "NO 1000000000 a",
      "NO six a",
      "'' 6 a",
      "'NO OF' 6 a",
      "'NO AT R' 6 a",
    )
    expect run_command(arguments).exit_code == 2 and read_file("a") == narrow
  })
}

test "a wrong command line converts nothing, and widens nothing" with scenarios {
  with_tool(() => {
    write_file("old", "")
    arguments = each(
      "--convert old",
      "--to new",
      "--lines",
      "--ebcdic",
      "--discard",
      "--convert old --lines",
      "full --convert old --to new",
      "--convert old --to new --lines --ebcdic",
    )
    expect run_command("NO 6 a {arguments}").exit_code == 2
    expect read_file("a") == narrow and read_file("new") is none
  })
}
