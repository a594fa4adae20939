// Widens a field in each copybook, and reports what became of them.
part of main

// Returns the exit code. A file that fails doesn't stop the others.
fn widen_files(files: [cli.File], request: Request, is_dry_run: Bool) -> u8 {
  var tally = Tally {}
  for file in files {
    if attempt(file, () => widen_file(file.path(), request, is_dry_run)) is some(done) {
      // The report comes after the save, so that it never tells of a change that wasn't made.
      print_lines(report.describe_widening(file.text(), done, request))
      tally.add(done.outcomes)
    } else {
      tally.failed += 1
    }
  }

  Console.print(report.describe_tally(tally, is_dry_run))
  if tally.failed > 0 { return 2 }
  if tally.refused > 0 or tally.widened + tally.wide_enough == 0 { 1 } else { 0 }
}

fn widen_file(path: Path, request: Request, is_dry_run: Bool) -> Widening {
  if is_dry_run { widening.widen(io.read(path), request) } else { widen_in_place(path, request) }
}

// Runs that change the same file take turns. A file whose bytes stay the same isn't replaced.
fn widen_in_place(path: Path, request: Request) -> Widening {
  var done: Widening? = none
  io.update(path, contents => {
    widened = widening.widen(contents else fail io.error(path, :missing), request)
    done = widened
    widened.file
  })

  done else panic("an update that succeeds has read the file")
}
