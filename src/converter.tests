import ./samples { conversion_of }

// Widens two digits to three, at the cost of the last of four bytes.
fn converter(has_lines: Bool, may_discard: Bool = false) -> Converter {
  conversion = conversion_of("05 NO PIC 99. 05 A PIC X. 05 PIC X.", 3)
  Converter(Conversion { ..conversion, may_discard }, has_lines)
}

fn run(take tool: Converter, file: [u8], chunk_size: Int) -> (Text, Totals) {
  var written = List<u8>()
  for chunk in file.chunks(chunk_size) { tool.add(chunk, bytes => written.extend(bytes)) }
  tool.finish(bytes => written.extend(bytes))
  (written.utf8_lossy(), tool.totals)
}

fn faults(has_lines: Bool, file: Str) -> List<(Int, Fault)> {
  run(converter(has_lines), file, 3).1.listed.map(bad => (bad.record, bad.fault))
}

test "records lie end to end, even if they hold line ends" {
  expect run(converter(false), "12\n 34\r ", each(1..=9)) == ("012\n034\r", Totals { records: 2 })
  expect faults(false, "12A \n") == [(2, :wrong_length(1))]
}

test "each line keeps its own ending, or lack of one" {
  expect run(converter(true), "12A \n34\r \r\n56C ", each(1..=16))
    == ("012A\n034\r\r\n056C", Totals { records: 3 })
}

test "an empty file has no records" {
  expect run(converter(each(false, true)), "", 1) == ("", Totals {})
}

test "a line's length leaves out its ending, but not a CR with no LF" {
  expect faults(true, "\n\r\n12A\r\n12A  \n12A \r\r\n12A \r") == [
    (1, :wrong_length(0)),
    (2, :wrong_length(0)),
    (3, :wrong_length(3)),
    (4, :wrong_length(5)),
    (5, :wrong_length(5)),
    (6, :wrong_length(5)),
  ]
}

test "a line that's too long is counted, and not kept" {
  var tool = converter(true)
  for _ in 0..1000 {
    tool.add("0123456789", _ => {})
  }

  expect tool.record.size == 4
  expect run(tool, "\r\n12A \n", 9).1 == Totals {
    records: 2,
    bad: 1,
    listed: [BadRecord { record: 1, fault: :wrong_length(10_000) }],
  }
}

test "the first 20 bad records are listed, and all are counted" {
  (written, totals) = run(converter(false), "12A 12AX".repeat(25), 7)
  expect written == "" and totals.records == 50 and totals.bad == 25
  expect totals.listed
    == List.filled_by(20, i => BadRecord { record: 2 * i + 2, fault: :not_blank(3) })
}

test "records that lose data are counted" {
  expect run(converter(false, may_discard: true), "12AX34B056CY", 5)
    == ("012A034B056C", Totals { records: 3, discarded: 2 })
}

test "output is written as it's made, even within one chunk" {
  var tool = converter(false), written = 0
  tool.add("12A ".repeat(200_000), bytes => {
    expect bytes.size < write_size + 4
    written += bytes.size
  })

  expect written + tool.output.size == 800_000 and tool.output.size < write_size
}

table Part | text: Str {
  record   | "12A "
  digit    | "0"
  lf       | "\n"
  cr       | "\r"
  cr_lf    | "\r\n"
}

type ChunkSize = Int where 1 <= it <= 12

test "any file is cut into the same lines as it would be whole" (
  parts: List<Part>,
  size: ChunkSize,
) {
  file = parts.map(part => part.text).join("")
  var lengths = List<Int>(), rest = file[..]
  while not rest.is_empty() {
    (line, after) = rest.cut('\n')
    lengths.push(if after is none { line.size } else { line.trim_suffix("\r").size })
    rest = after else ""
  }

  (written, totals) = run(converter(true), file, size)
  expect (written, totals) == run(converter(true), file, file.size + 1)
  expect totals.records == lengths.size and totals.bad >= lengths.count(length => length != 4)
  for bad in totals.listed {
    length = lengths[bad.record - 1]
    expect if length == 4 {
      bad.fault is not :wrong_length(_)
    } else {
      bad.fault == :wrong_length(length)
    }
  }
}
