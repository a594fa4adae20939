// Converting a data file: its records, its copybook, and saving the new file.
import server/scenarios {
  CommandResult, check_all_or_nothing, check_concurrent, read_file, run_command, write_file,
}
import ../main { expect_conversion, with_tool }
import ../samples { copybook }

const customer = "01 REC.\n05 CUST-NO PIC 9(8).\n05 NM PIC X(4).\n05 FILLER PIC X(6)."
const accounts = "01 REC.\n05 ACCT OCCURS 2.\n10 CUST-NO PIC S9(3) SIGN LEADING.\n10 FILLER PIC X."

test "lines are converted, with their endings and their headers" with scenarios {
  expect_conversion(
    customer,
    "12 --lines",
    "12345678ANNA 0 0 Z\n        HEAD      \r\n",
    CommandResult { stdout: "old.dat: 2 records converted, from 18 to 18 bytes\n" },
    "000012345678ANNA Z\n            HEAD  \r\n",
  )
}

test "a converted record grows if that's permitted, and leading signs stay in front"
    with scenarios {
  expect_conversion(
    accounts,
    "5 --grow",
    "J23 045 ",
    CommandResult { stdout: "old.dat: 1 record converted, from 8 to 10 bytes\n" },
    "}012300045",
  )
}

test "a conversion whose record may not grow prints just the refusal" with scenarios {
  expect_conversion(accounts, "5", "J23 045 ", CommandResult {
    exit_code: 1,
    stdout: "c.cpy: REC stays unchanged: REC (line 1) needs 2 more bytes than later filler can give (--grow permits that)\n",
  })
}

test "bad records are listed, and no file is made" with scenarios {
  printed = """
    old.dat: record 2: CUST-NO at 1-8 isn't a valid number
    old.dat: record 3: byte 14 isn't blank (--discard lets it go)
    old.dat: record 4: has 7 bytes, not 18
    old.dat: nothing converted, 3 bad records
    """
  expect_conversion(
    customer,
    each("12 --lines", "12 --lines --dry-run"),
    "12345678ANNA      \n1234 678BERTX     \n00000007CARL XY   \n1234567\n",
    CommandResult { exit_code: 1, stdout: "{printed}\n" },
  )
}

test "--discard lets hidden data go, and counts the records" with scenarios {
  expect_conversion(
    customer,
    "12 --lines --discard",
    "12345678ANNA      \n00000007CARL XY   ",
    CommandResult {
      stdout: "old.dat: 2 records converted, from 18 to 18 bytes, 1 with data discarded\n",
    },
    "000012345678ANNA  \n000000000007CARL  ",
  )
}

test "a packed number is converted among EBCDIC spaces" with scenarios {
  expect_conversion(
    "01 REC.\n05 CUST-NO PIC S9(3) COMP-3.\n05 FILLER PIC X(3).",
    "5 --ebcdic",
    "\u{12}=@@@",
    CommandResult { stdout: "old.dat: 1 record converted, from 5 to 5 bytes\n" },
    "\0\u{12}=@@",
  )
}

test "a dry run converts nothing" with scenarios {
  expect_conversion(
    "01 REC.\n05 CUST-NO PIC X(4) JUSTIFIED RIGHT.\n05 FILLER PIC X(2).",
    "6 --dry-run",
    "AB12    CD  ",
    CommandResult { stdout: "old.dat: 2 records would be converted, from 6 to 6 bytes\n" },
  )
}

test "an empty file is converted to an empty one" with scenarios {
  printed = "old.dat: 0 records converted, from 18 to 18 bytes\n"
  expect_conversion(customer, "12", "", CommandResult { stdout: printed }, "")
}

test "a conversion needs just one layout, with something to widen" with scenarios {
  (code, why) = each(
    ("{customer}\n01 OTHER PIC X.", "has 2 layouts, and --convert needs just one"),
    ("01 OTHER PIC X.", "nothing to widen, as it doesn't have the field"),
    ("* NO ENTRIES", "nothing to widen, as it doesn't have the field"),
    ("01 CUST-NO PIC X(12).", "nothing to widen, as the field is wide enough already"),
  )
  expect_conversion(code, "12", "", CommandResult { exit_code: 1, stderr: "widen: c.cpy: {why}\n" })
}

test "two records with no FD are two layouts, so nothing is converted" with scenarios {
  code = "01 A.\n05 CUST-NO PIC 9(8).\n05 FILLER PIC X(4).\n01 B PIC X(12)."
  expect_conversion(code, "12 --lines", "12345678    \n", CommandResult {
    exit_code: 1,
    stderr: "widen: c.cpy: has 2 layouts, and --convert needs just one\n",
  })
}

test "an existing file is never replaced, and a dry run says so too" with scenarios {
  with_tool(() => {
    write_file("c.cpy", copybook(customer))
    write_file("old.dat", "12345678ANNA      ")
    write_file("new.dat", "KEEP")
    name = each("new.dat", "old.dat", "c.cpy")
    was = read_file(name)
    expect run_command("CUST-NO 12 c.cpy --convert old.dat --to {name} {each("", "--lines", "-n")}")
      == CommandResult { exit_code: 2, stderr: "widen: {name}: it already exists\n" }
    expect read_file(name) == was
  })
}

test "a file that can't be read or saved is named" with scenarios {
  with_tool(() => {
    write_file("old", "1234A     ")
    (arguments, name) = each(
      ("gone --convert old --to new", "gone"),
      ("prose --convert old --to new", "prose"),
      ("a --convert gone --to new", "gone"),
      ("a --convert . --to new", "."),
      ("a --convert old --to gone/new", "gone/new"),
      ("a --convert old --to new/", "new/"),
    )
    done = run_command("NO 6 {arguments} {each("", "-n")}")
    expect done.exit_code == 2 and done.stdout == "" and done.stderr.starts_with("widen: {name}:")
    expect read_file("new") is none
  })
}

const to_new = "NO 6 a --convert old --to new"

test "whatever fails, the converted file is whole or absent, and no other changes" with scenarios {
  with_tool(() => {
    // The larger file takes several writes.
    write_file("old", "1234A     ".repeat(each(1, 30_000)))
    check_all_or_nothing(to_new)
  })
}

test "of two conversions to one name at once, just one makes the file" with scenarios {
  with_tool(() => {
    write_file("old", "1234A     ")
    check_concurrent(to_new, "NO 7 a --convert old --to new", busy: ["busy"])
  })
}

test "a conversion that fails leaves nothing behind, even after it has begun to write"
    with scenarios {
  with_tool(() => {
    is_full = each(false, true)
    write_file("old", "1234A     ".repeat(30_000) + if is_full { "" } else { "?" })
    var names = List<Text>()
    scenarios.main_host().edit_disk(disk => {
      names = disk.files.keys()
      if is_full { disk.free_bytes = 280_000 }
    })

    expect run_command(to_new).exit_code == if is_full { 2 } else { 1 }
    scenarios.main_host().edit_disk(disk => { expect disk.files.keys() == names })
  })
}
