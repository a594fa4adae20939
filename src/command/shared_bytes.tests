// Converting data whose widened field shares its bytes with other fields.
import server/scenarios { CommandResult, read_file, run_command, write_file }
import ../main { expect_conversion, with_tool }
import ../samples { copybook }

const clash = "c.cpy: CUST-NO can't keep its value in every view, so nothing is converted\n"

const two_sizes = """
    FD F.
    01 A.
       05 CUST-NO PIC X(8).
       05 CHECK-NO PIC 99.
       05 FILLER PIC X(4).
    01 B.
       05 CUST-NO PIC X(10).
       05 FILLER PIC X(4).
    """

test "nothing is converted if one widened field has just a part of another" with scenarios {
  arguments = "12 --lines {each("", "--discard", "--dry-run")}"
  refusal = CommandResult { exit_code: 1, stdout: clash }
  expect_conversion(two_sizes, arguments, "1234567890    \n", refusal)
}

test "a copybook is still widened if one widened field has just a part of another" with scenarios {
  with_tool(() => {
    write_file("c.cpy", copybook(two_sizes))
    expect run_command("CUST-NO 12 c.cpy").exit_code == 0
    new_code = two_sizes.replace("X(8)", "X(12)").replace("X(10)", "X(14)")
    expect read_file("c.cpy") == copybook(new_code.replace("\n   05 FILLER PIC X(4).", ""))
  })
}

test "a signed and an unsigned view of the field are converted together" with scenarios {
  code = """
    FD F.
    01 A.
       05 CUST-NO PIC S9(8).
       05 FILLER PIC X(4).
    01 B.
       05 CUST-NO PIC 9(8).
       05 FILLER PIC X(4).
    """
  done = CommandResult { stdout: "old.dat: 1 record converted, from 12 to 12 bytes\n" }
  expect_conversion(code, "12 --lines", "1234567J    \n", done, "00001234567J\n")
}

// A value of four bytes in each form. In more bytes, it has as many of `pad` as it needs at the
// `|`.
table Stored     | clauses: Str              | value: Str | pad: Str {
  text           | "X(4)"                    | "1234|"    | " "
  justified      | "X(4) JUST"               | "|1234"    | " "
  unsigned       | "9(4)"                    | "|1234"    | "0"
  decimals       | "99V99"                   | "|1234"    | "0"
  trailing       | "S9(4)"                   | "|123M"    | "0"
  leading        | "S9(4) LEADING"           | "}|234"    | "0"
  trailing_apart | "S9(3) TRAILING SEPARATE" | "|123-"    | "0"
  leading_apart  | "S9(3) LEADING SEPARATE"  | "-|123"    | "0"
  packed         | "9(7) COMP-3"             | "|123?"    | "\0"
  signed_packed  | "S9(7) COMP-3"            | "|123="    | "\0"
  binary         | "9(9) COMP-5"             | "|é34"     | "\0"
  signed_binary  | "S9(9) COMP-5"            | "|1234"    | "\0"
}

test "whichever of two views a record uses, its value is kept or no file is made" with scenarios {
  views = [each(Stored.all), each(Stored.all)]
  used = views[each(0, 1)]
  code = "FD F.\n" + views.map(view => "01 CUST-NO PIC {view.clauses}.").join("\n")
  with_tool(() => {
    write_file("c.cpy", copybook(code))
    write_file("old", used.value.replace("|", ""))
    done = run_command("CUST-NO 12 c.cpy --convert old --to new --grow --discard")
    if read_file("new") is some(new) {
      expect new == used.value.replace("|", used.pad.repeat(new.size - 4))
    } else {
      expect done.exit_code == 1 and views[0] != views[1]
    }
  })
}

pub const shares = "shares bytes with the widened field, so check its data by hand"

const with_trailer = """
    FD F.
    01 A.
       05 KIND PIC X(5).
       05 CUST-NO PIC 9(8).
       05 NM PIC X(3).
       05 FILLER PIC X(4).
    01 T.
       05 T-KIND PIC X.
       05 TOTAL PIC 9(15).
       05 FILLER PIC X(4).
    """

test "a trailer's total that a conversion changes is pointed out" with scenarios {
  printed = "c.cpy:9: TOTAL {shares}\nold.dat: 1 record converted, from 20 to 20 bytes\n"
  expect_conversion(
    with_trailer,
    "12 --lines",
    "T123456789012345    \n",
    CommandResult { stdout: printed },
    "T1234000056789012345\n",
  )
}

test "a trailer's total isn't pointed out if nothing is converted" with scenarios {
  printed = "old.dat: record 1: has 1 byte, not 20\nold.dat: nothing converted, 1 bad record\n"
  expect_conversion(with_trailer, "12", "T", CommandResult { exit_code: 1, stdout: printed })
}

test "a dry run points out fields on shared bytes, but no group, filler or widened field"
    with scenarios {
  code = """
    FD F.
    01 A.
       05 A-KEY.
          10 CUST-NO PIC 9(8).
       05 NO-X REDEFINES A-KEY PIC X(8).
       05 FILLER PIC X(6).
    01 B.
       05 CUST-NO PIC 9(8).
       05 FILLER PIC X(6).
    01 C.
       05 FILLER PIC X(8).
       05 FLAG PIC X.
       05 FILLER PIC X(5).
    01 WHOLE PIC X(14).
    """
  printed = """
    c.cpy:5: NO-X {shares}
    c.cpy:14: WHOLE {shares}
    old.dat: 2 records would be converted, from 14 to 14 bytes
    """
  old_data = "12345678Y     \n00000007      \n"
  expect_conversion(code, "12 --lines --dry-run", old_data, CommandResult { stdout: "{printed}\n" })
}

test "a field of the name that isn't being widened is pointed out, and a level 66 isn't"
    with scenarios {
  code = "FD F.\n01 A. 05 CUST-NO PIC X(8). 05 PIC X(4).\n66 B RENAMES CUST-NO.\n01 C. 05 CUST-NO"
  (name, rest) = each(("CUST-NO", "PIC X(12)."), ("'CUST-NO OF A'", "PIC 9(8). 05 PIC X(4)."))
  printed = "c.cpy:4: CUST-NO {shares}\nold.dat: 0 records converted, from 12 to 12 bytes\n"
  expect_conversion("{code} {rest}", "12", "", CommandResult { stdout: printed }, "", name)
}
