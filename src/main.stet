// widen FIELD SIZE FILE... [--spare NAME]... [--grow] [--dry-run]
// widen FIELD SIZE COPYBOOK --convert OLD --to NEW [--lines | --ebcdic] [--discard] ...
//
// The command line, and a part for each job. Nothing else in the program uses a port.
part jobs/convert, jobs/widen

import cli
import file_changes { SaveOptions }
import io
import printf
import system
import ./converter { Converter }
import ./layout { Layout }
import ./mapping { Mapping }
import ./notes
import ./plan { Request }
import ./records { Conversion }
import ./report
import ./source { Unreadable }
import ./widening { Tally, Widening }

// With the claims on `run`, this says that a dry run changes no file.
claim never uses files except [files.read, widen_in_place, save_converted, io.Folder.open_to_edit]

// Widens a field in COBOL copybooks, in place, and lists every field that moved.
data Options {
  field: Text,           // the field's name, or "NAME OF GROUP" for just the one in that group
  size: plan.Positions,  // its new number of characters, or of digits before the decimal point
  files: Files,
  spare: List<Text>,   // count the fields of this name as filler
  grow: Bool,          // let a record get longer if its filler isn't enough
  dry_run: Bool,       // print the report, but change no file
  convert: cli.File?,  // convert this data file to match, and leave the copybook alone
  to: cli.File?,       // where to save the converted file, which mustn't exist
  lines: Bool,         // each record to convert is a line
  ebcdic: Bool,        // the records are in EBCDIC
  discard: Bool,       // convert even if the filler that's taken isn't blank
}
  where (convert is none) == (to is none), "--convert and --to need each other",
    convert is not none or not (lines or ebcdic or discard),
    "--lines, --ebcdic and --discard need --convert and --to",
    convert is none or files.size == 1, "--convert takes just one copybook",
    not (lines and ebcdic), "--lines can't be used with --ebcdic"

type Files = List<cli.File> where it.size > 0

Options is cli.Cli {
  field as "FIELD",
  size as "SIZE",
  files as "FILE",
  spare as "--spare NAME",
  dry_run as "-n --dry-run",
  convert as "--convert OLD",
  to as "--to NEW"
}

fn main() -> u8 {
  options = cli.read<Options>("widen") catch e { return cli.report(e) }
  run(options)
}

fn run(options: Options) -> u8 {
  claim if options.dry_run { widen_in_place never called and save_converted never called }

  // Converting leaves the copybook alone.
  claim if options.convert is not none { widen_in_place never called }

  request = request_of(options) catch e { return cli.report(e) }
  if (options.convert, options.to) is (some(from), some(to)) {
    attempt(options.files[0], () => convert(from, to, options, request)) else 2
  } else {
    widen_files(options.files, request, options.dry_run)
  }
}

fn request_of(options: Options) -> Request {
  names = plan.parse_names(options.field)
    else fail cli.invalid("widen", "FIELD has to be a name, or \"NAME OF GROUP\"")
  spares = options.spare.map(
    text => plan.parse_name(text) else fail cli.invalid("widen", "each --spare takes a single name")
  )
  if spares.has(names[0]) {
    fail cli.invalid("widen", "--spare can't name the field that's being widened")
  }

  Request { names, positions: options.size, may_grow: options.grow, spares }
}

// Does some work on this copybook. If a file can't be read or saved, it says so and returns none.
fn attempt<T>(copybook: cli.File, work: fn() -> T fails Unreadable | io.Error) -> T? {
  some(work()) catch e {
    complain(match e {
      Unreadable(problem) => report.describe_unreadable(copybook.text(), problem)
      io.Error(problem) => problem.unquoted()
    })

    none
  }
}

fn complain(message: Str) {
  io.print_error("widen: {printf.replace_control_chars(message)}")
}

fn print_lines(lines: [Text]) {
  for line in lines { Console.print(line) }
}
