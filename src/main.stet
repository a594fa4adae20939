// widen FIELD SIZE FILE... [--grow] [--dry-run]
//
// The command line and the files. Nothing else in the program uses a port.
import cli
import io
import printf
import ./plan { Request }
import ./report
import ./source { Unreadable }
import ./widening { Outcome, Widening }

// With the claim on `run`, this says that a dry run changes no file.
claim never uses files except [files.read, widen_in_place]

// Widens a field in COBOL copybooks, in place, and lists every field that moved.
data Options {
  field: Text,           // the field's name, or "NAME OF GROUP" for just the one in that group
  size: plan.Positions,  // its new number of characters, or of digits before the decimal point
  files: Files,
  grow: Bool,     // let a record get longer if its filler isn't enough
  dry_run: Bool,  // print the report, but change no file
}

type Files = List<cli.File> where it.size > 0

Options is cli.Cli {
  field as "FIELD", size as "SIZE", files as "FILE", dry_run as "-n --dry-run"
}

// The first three count layouts, and the rest count files.
data Tally {
  widened: Int = 0,
  wide_enough: Int = 0,
  refused: Int = 0,
  without: Int = 0,
  failed: Int = 0,
}

fn Tally.add(edit self, outcomes: [Outcome]) {
  if outcomes.all(outcome => outcome is :absent) { @without += 1 }
  for outcome in outcomes {
    match outcome {
      :absent => {}
      :wide_enough => @wide_enough += 1
      :widened(_) => @widened += 1
      :refused(_) => @refused += 1
    }
  }
}

fn Tally.summary(self, is_dry_run: Bool) -> Text {
  var parts: List<Text> = [
    "{@widened.with_noun("layout", "layouts")} {if is_dry_run { "would be widened" } else { "widened" }}",
  ]
  if @wide_enough > 0 { parts.push("{@wide_enough} wide enough already") }
  if @refused > 0 { parts.push("{@refused} refused") }
  if @without > 0 {
    parts.push("{@without.with_noun("file", "files")} without the field")
  }

  if @failed > 0 { parts.push("{@failed.with_noun("file", "files")} failed") }
  parts.join(", ")
}

fn Tally.exit_code(self) -> u8 {
  if @failed > 0 { 2 } else if @refused > 0 or @widened + @wide_enough == 0 { 1 } else { 0 }
}

// Runs that change the same file take turns. A file whose bytes stay the same isn't replaced.
fn widen_in_place(path: Path, request: Request) -> Widening {
  var done: Widening? = none
  io.update(path, contents => {
    widened = widening.widen(contents else fail io.error(path, :missing), request)
    done = widened
    widened.file
  })

  done else panic("an update that succeeds has read the file")
}

// The report comes after the save, so that it never tells of a change that wasn't made.
fn widen_file(file: cli.File, request: Request, is_dry_run: Bool, edit tally: Tally) {
  done = if is_dry_run {
    widening.widen(io.read(file.path()), request)
  } else {
    widen_in_place(file.path(), request)
  }

  tally.add(done.outcomes)
  for index, outcome in done.outcomes {
    for line in report.describe(file.text(), done.layouts[index], outcome, request).lines() {
      Console.print(line)
    }
  }

  for note in done.notes {
    Console.print(
      printf.replace_control_chars("{file.text()}:{note.line + 1}: {note.remark.message}")
    )
  }
}

fn run(options: Options) -> u8 {
  claim if options.dry_run { widen_in_place never called }

  names = plan.parse_names(options.field)
    else return cli.report(cli.invalid("widen", "FIELD has to be a name, or \"NAME OF GROUP\""))
  request = Request { names, positions: options.size, may_grow: options.grow }

  var tally = Tally {}
  for file in options.files {
    widen_file(file, request, options.dry_run, edit tally) catch e {
      tally.failed += 1
      message = match e {
        Unreadable(problem) => "{file.text()}:{problem.line + 1}: {problem.reason}"
        io.Error(problem) => problem.unquoted()
      }

      io.print_error("widen: {printf.replace_control_chars(message)}")
    }
  }

  Console.print(tally.summary(options.dry_run))
  tally.exit_code()
}

fn main() -> u8 {
  options = cli.read<Options>("widen") catch e { return cli.report(e) }
  run(options)
}
