import ./samples { copybook }
import ./source

// Whether it's safe to give these sizes to a record of 4, 2 and 4 bytes, and a view of its field B.
fn allows(a: Int, b: Int, filler: Int, skipped: Int, may_grow: Bool = false) -> Bool {
  is_safe(record(4, 2, 4, 4), record(a, b, filler, skipped), may_grow)
}

fn record(a: Int, b: Int, filler: Int, skipped: Int) -> List<Layout> {
  code = """
    05 G. 10 A PIC X({a}). 10 B PIC X({b}). 10 PIC X({filler}).
    05 V REDEFINES G. 10 PIC X({skipped}). 10 B2 PIC XX.
    """
  layout.read(source.split(copybook(code)))
}

test "a fair change passes" {
  expect allows(6, 2, 2, 6) and allows(6, 2, 4, 6, may_grow: true)
}

test "a record may not grow unless that's permitted, and may never get shorter" {
  expect not allows(6, 2, 4, 6) and not allows(6, 2, 1, 6, may_grow: true)
}

test "a field may not shrink" { expect not allows(3, 2, 5, 3) }
test "a view may not be left behind" { expect not allows(6, 2, 2, each(4, 5, 7)) }
test "a record may not vanish" { expect not is_safe(record(4, 2, 4, 4), [], true) }
