// widen FIELD SIZE FILE... [--spare NAME]... [--grow] [--dry-run]
// widen FIELD SIZE COPYBOOK --convert OLD --to NEW [--lines | --ebcdic] [--discard] ...
//
// The command line and the files. Nothing else in the program uses a port.
import cli
import file_changes { SaveOptions }
import io
import printf
import system
import ./converter { Converter }
import ./layout { Layout }
import ./mapping
import ./notes
import ./plan { Plan, Request }
import ./records { Conversion }
import ./report
import ./source { Unreadable }
import ./widening { Tally, Widening }

// With the claims on `run`, this says that a dry run changes no file.
claim never uses files except [files.read, widen_in_place, save_converted, io.Folder.open_to_edit]

// Widens a field in COBOL copybooks, in place, and lists every field that moved.
data Options {
  field: Text,           // the field's name, or "NAME OF GROUP" for just the one in that group
  size: plan.Positions,  // its new number of characters, or of digits before the decimal point
  files: Files,
  spare: List<Text>,   // count the fields of this name as filler
  grow: Bool,          // let a record get longer if its filler isn't enough
  dry_run: Bool,       // print the report, but change no file
  convert: cli.File?,  // convert this data file to match, and leave the copybook alone
  to: cli.File?,       // where to save the converted file, which mustn't exist
  lines: Bool,         // each record to convert is a line
  ebcdic: Bool,        // the records are in EBCDIC
  discard: Bool,       // convert even if the filler that's taken isn't blank
}
  where (convert is none) == (to is none), "--convert and --to need each other",
    convert is not none or not (lines or ebcdic or discard),
    "--lines, --ebcdic and --discard need --convert and --to",
    convert is none or files.size == 1, "--convert takes just one copybook",
    not (lines and ebcdic), "--lines can't be used with --ebcdic"

type Files = List<cli.File> where it.size > 0

Options is cli.Cli {
  field as "FIELD",
  size as "SIZE",
  files as "FILE",
  spare as "--spare NAME",
  dry_run as "-n --dry-run",
  convert as "--convert OLD",
  to as "--to NEW"
}

// Runs that change the same file take turns. A file whose bytes stay the same isn't replaced.
fn widen_in_place(path: Path, request: Request) -> Widening {
  var done: Widening? = none
  io.update(path, contents => {
    widened = widening.widen(contents else fail io.error(path, :missing), request)
    done = widened
    widened.file
  })

  done else panic("an update that succeeds has read the file")
}

// The report comes after the save, so that it never tells of a change that wasn't made.
fn widen_file(file: cli.File, request: Request, is_dry_run: Bool, edit tally: Tally) {
  done = if is_dry_run {
    widening.widen(io.read(file.path()), request)
  } else {
    widen_in_place(file.path(), request)
  }

  tally.add(done.outcomes)
  for index, outcome in done.outcomes {
    for line in report.describe_layout(file.text(), done.layouts[index], outcome, request).lines() {
      Console.print(line)
    }
  }

  for note in done.notes { Console.print(report.describe_note(file.text(), note)) }
}

// Passes all of the old file through the converter.
fn read_records<E>(
  old_file: io.File,
  edit converter: Converter,
  write: fn([u8]) fails E | io.Error,
) {
  old_file.read_with(chunk => converter.add(chunk, write))
  converter.finish(write)
}

// Returns the folder that a new file goes in, and its name there. Fails if that name is taken.
fn find_room(file: cli.File) -> (io.Folder, Text) {
  path = file.path()
  if io.exists(path) { fail io.error(path, :exists) }

  name = path.name() else fail io.error(path, :not_file)
  if file.text().ends_with("/") { fail io.error(path, :not_file) }

  // Check can't trace this folder, and warns of it. The limits still allow just the one name in it.
  folder = io.Folder.open_to_edit("{file.setting().parent_folder()}") catch e {
    fail io.error(path, e.reason)
  }

  (folder, system.decode_file_name(name.bytes))
}

// Unlike `io.save_with`, this can't replace a file that appears while a long conversion runs.
fn save_converted(old_file: io.File, folder: io.Folder, name: Str, edit converter: Converter) {
  // The new file only gets its name if no record was bad, and never in place of another file.
  claim if converter.totals.bad != 0 { file_changes.PendingFile.commit never called }
  claim before file_changes.with_uncommitted_file_in(_, _, given, _) { given.overwrite is :nothing }

  options = SaveOptions { mode: 0o666, overwrite: :nothing }
  file_changes.with_uncommitted_file_in(folder, name, options, draft => {
    var size = 0
    read_records(old_file, edit converter, bytes => {
      draft.file.write_at(size, bytes) catch reason { fail folder.error(name, reason) }
      size += bytes.size
    })

    if converter.totals.bad == 0 { draft.commit() }
  })
}

// Returns the copybook's one layout and the plan for it, or else says why there's none.
fn plan_conversion(copybook: cli.File, request: Request) -> (Layout, Plan)? {
  done = widening.widen(io.read(copybook.path()), request)
  name = copybook.text()
  match done.outcomes {
    [:widened(planned)] => return (done.layouts[0], planned)
    [:refused(_)] => Console.print(
      report.describe_layout(name, done.layouts[0], done.outcomes[0], request).trim_end()
    )
    else => complain(report.describe_unconvertible(name, done.outcomes))
  }

  none
}

// Returns the exit code.
fn convert(from: cli.File, to: cli.File, options: Options, request: Request) -> u8 {
  copybook = options.files[0]
  (before, planned) = plan_conversion(copybook, request) else return 1
  map = mapping.of(before, planned, request) else {
    Console.print(report.describe_clash(copybook.text(), request))
    return 1
  }

  old_file = io.open(from.path())
  (folder, name) = find_room(to)
  conversion = Conversion {
    mapping: map,
    encoding: if options.ebcdic { :ebcdic } else { :ascii },
    may_discard: options.discard,
  }

  var converter = Converter(conversion, options.lines)
  if options.dry_run {
    read_records(old_file, edit converter, _ => {})
  } else {
    save_converted(old_file, folder, name, edit converter)
  }

  has_succeeded = converter.totals.bad == 0
  if has_succeeded {
    for note in notes.on_shared_bytes(before, request) {
      Console.print(report.describe_note(copybook.text(), note))
    }
  }

  for line in report.describe_conversion(from.text(), converter, request, options.dry_run) {
    Console.print(line)
  }

  if has_succeeded { 0 } else { 1 }
}

fn complain(message: Str) {
  io.print_error("widen: {printf.replace_control_chars(message)}")
}

fn run(options: Options) -> u8 {
  claim if options.dry_run { widen_in_place never called and save_converted never called }

  // Converting leaves the copybook alone.
  claim if options.convert is not none { widen_in_place never called }

  names = plan.parse_names(options.field)
    else return cli.report(cli.invalid("widen", "FIELD has to be a name, or \"NAME OF GROUP\""))
  spares = options.spare.filter_map(text => plan.parse_name(text))
  if spares.size < options.spare.size {
    return cli.report(cli.invalid("widen", "each --spare takes a single name"))
  }

  if spares.has(names[0]) {
    return cli.report(cli.invalid("widen", "--spare can't name the field that's being widened"))
  }

  request = Request { names, positions: options.size, may_grow: options.grow, spares }
  if (options.convert, options.to) is (some(from), some(to)) {
    return convert(from, to, options, request) catch e {
      match e {
        Unreadable(problem) =>
          complain(report.describe_unreadable(options.files[0].text(), problem))
        io.Error(problem) => complain(problem.unquoted())
      }

      2
    }
  }

  var tally = Tally {}
  for file in options.files {
    widen_file(file, request, options.dry_run, edit tally) catch e {
      tally.failed += 1
      message = match e {
        Unreadable(problem) => report.describe_unreadable(file.text(), problem)
        io.Error(problem) => problem.unquoted()
      }

      complain(message)
    }
  }

  Console.print(report.describe_tally(tally, options.dry_run))
  if tally.failed > 0 { return 2 }
  if tally.refused > 0 or tally.widened + tally.wide_enough == 0 { 1 } else { 0 }
}

fn main() -> u8 {
  options = cli.read<Options>("widen") catch e { return cli.report(e) }
  run(options)
}
