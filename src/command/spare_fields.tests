// Fields that --spare names, in a widening and in a conversion.
import server/scenarios { CommandResult, read_file, run_command, write_file }
import ../main { expect_conversion, expect_run, with_tool }
import ../samples { copybook }

const named_filler = """
    01 CUSTOMER.
       05 CM-CUST-NO PIC 9(8).
       05 CM-NAME PIC X(4).
       05 CM-FILLER PIC X(10).
    """

// Widens CM-CUST-NO to 12 in this code, which has to be refused for lack of this many bytes.
fn expect_no_room(code: Str, options: Str, missing: Str) {
  printed = """
    c.cpy: CUSTOMER stays unchanged: CUSTOMER (line 1) needs {missing} than later filler can give (--grow permits that)
    0 layouts widened, 1 refused
    """
  expect_run(code, printed, code, options, exit_code: 1, name: "CM-CUST-NO")
}

test "a named field isn't filler, unless --spare gives its whole name" with scenarios {
  expect_no_room(named_filler, each("", "--spare RESERVED", "--spare FILLER"), "4 more bytes")
}

test "a spare field gives its bytes, and is listed by its name" with scenarios {
  printed = """
    c.cpy: CUSTOMER keeps its 22 bytes
      widened  CM-CUST-NO  line 2  1-8    -> 1-12   9(8) -> 9(12)
      moved    CM-NAME     line 3  9-12   -> 13-16
      shrank   CM-FILLER   line 4  13-22  -> 17-22  X(10) -> X(6)
    1 layout widened
    """
  options = "--spare cm-filler {each("", "--grow", "--spare CM-FILLER --spare :TAG:-FILLER")}"
  new_code = named_filler.replace("9(8)", "9(12)").replace("X(10)", "X(6)")
  expect_run(named_filler, printed, new_code, options, name: "CM-CUST-NO")
}

test "spare fields take their turn with filler, in several copybooks" with scenarios {
  in_table = copybook("""
    01 CUSTOMER.
       05 CM-CUST-NO PIC 9(8).
       05 CM-ACCT OCCURS 2.
          10 CM-KIND PIC X.
          10 CM-FILLER PIC X(5).
    """)
  among_filler = copybook("""
    01 TRANS.
       05 CM-CUST-NO PIC 9(8).
       05 FILLER PIC X.
       05 TX-CODE PIC X(2).
       05 RESERVED PIC X(9).
       05 FILLER PIC X(5).
    """)
  printed = """
    c.cpy: CUSTOMER keeps its 20 bytes
      widened  CM-CUST-NO  line 2  1-8    -> 1-12   9(8) -> 9(12)
      shrank   CM-ACCT     line 3  9-14   -> 13-16  every 6 -> 4 bytes
      moved    CM-KIND     line 4  9-9    -> 13-13  every 6 -> 4 bytes
      shrank   CM-FILLER   line 5  10-14  -> 14-16  X(5) -> X(3), every 6 -> 4 bytes
    t.cpy: TRANS keeps its 25 bytes
      widened  CM-CUST-NO  line 2  1-8    -> 1-12   9(8) -> 9(12)
      removed  FILLER      line 3  9-9
      moved    TX-CODE     line 4  10-11  -> 13-14
      shrank   RESERVED    line 5  12-20  -> 15-20  X(9) -> X(6)
    2 layouts would be widened
    """
  with_tool(() => {
    write_file("c.cpy", in_table)
    write_file("t.cpy", among_filler)
    expect run_command("CM-CUST-NO 12 c.cpy t.cpy --spare CM-FILLER --spare RESERVED --dry-run")
      == CommandResult { stdout: "{printed}\n" }
    expect read_file("c.cpy") == in_table and read_file("t.cpy") == among_filler
  })
}

test "a spare field keeps the bytes that another view uses" with scenarios {
  code = """
    01 CUSTOMER.
       05 CM-CUST-NO PIC 9(8).
       05 CM-FILLER PIC X(10).
       05 CM-EXTRA REDEFINES CM-FILLER.
          10 CM-PHONE PIC X(7).
          10 FILLER PIC X(3).
    """
  expect_no_room(code, "--spare CM-FILLER", "1 more byte")
}

test "naming a field that has a value or a sign frees nothing" with scenarios {
  code = """
    01 CUSTOMER.
       05 CM-CUST-NO PIC 9(8).
       05 CM-FILLER PIC X(10) VALUE 'V2'.
       05 RESERVED PIC S9(9) COMP-3.
    """
  expect_no_room(code, "--spare CM-FILLER --spare RESERVED", "4 more bytes")
}

test "a spare field is never deleted, even if the record then has to grow" with scenarios {
  code = named_filler.replace("X(10)", "X(4)")
  expect_no_room(code, "--spare CM-FILLER", "1 more byte")

  printed = """
    c.cpy: CUSTOMER grows from 16 to 17 bytes
      grew     CUSTOMER    line 1  1-16   -> 1-17
      widened  CM-CUST-NO  line 2  1-8    -> 1-12   9(8) -> 9(12)
      moved    CM-NAME     line 3  9-12   -> 13-16
      shrank   CM-FILLER   line 4  13-16  -> 17-17  X(4) -> X(1)
    1 layout widened
    """
  new_code = named_filler.replace("9(8)", "9(12)").replace("X(10)", "X(1)")
  expect_run(code, printed, new_code, "--spare CM-FILLER --grow", name: "CM-CUST-NO")
}

test "the bytes that are taken from a spare field have to be blank, or be discarded"
    with scenarios {
  (good, bad) = ("12345678ANNA         Z\n", "00000007BERT Y        \n")
  arguments = "12 --spare CM-FILLER --lines"
  printed = """
    old.dat: record 2: byte 14 isn't blank (--discard lets it go)
    old.dat: nothing converted, 1 bad record
    """
  expect_conversion(
    named_filler,
    arguments,
    good + bad,
    CommandResult { exit_code: 1, stdout: "{printed}\n" },
    name: "CM-CUST-NO",
  )
  expect_conversion(
    named_filler,
    arguments,
    good,
    CommandResult { stdout: "old.dat: 1 record converted, from 22 to 22 bytes\n" },
    "000012345678ANNA     Z\n",
    name: "CM-CUST-NO",
  )
  expect_conversion(
    named_filler,
    "{arguments} --discard",
    bad,
    CommandResult {
      stdout: "old.dat: 1 record converted, from 22 to 22 bytes, 1 with data discarded\n",
    },
    "000000000007BERT      \n",
    name: "CM-CUST-NO",
  )
}

test "a spare name has to be a single name, and not the field's own" with scenarios {
  with_tool(() => {
    write_file("c.cpy", copybook(named_filler))
    write_file("old", "")
    field = each("CM-CUST-NO", "'CM-CUST-NO OF CUSTOMER'")
    mode = each("", "--convert old --to new")
    spare = each(
      " cm-cust-no",
      " ''",
      " 'A B'",
      " 'A OF B'",
      " A,B",
      " A.",
      " 'CM-*'",
      "=-A",
      " --dry-run",
      "",
    )
    done = run_command("{field} 12 c.cpy {mode} --spare CM-FILLER --spare{spare}")
    expect done.exit_code == 2 and done.stdout == "" and done.stderr.contains("--spare")
    expect read_file("c.cpy") == copybook(named_filler) and read_file("new") is none
  })
}
