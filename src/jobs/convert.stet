// Converts a data file to the layout that widening its copybook would give.
part of main

// Returns the exit code. The copybook is judged before either data file.
fn convert(from: cli.File, to: cli.File, options: Options, request: Request) -> u8 {
  copybook = options.files[0]
  (before, map) = plan_conversion(copybook, request) else return 1
  old_file = io.open(from.path())
  (folder, name) = find_destination(to)
  conversion = Conversion {
    mapping: map,
    encoding: if options.ebcdic { :ebcdic } else { :ascii },
    may_discard: options.discard,
  }

  var converter = Converter(conversion, options.lines)
  if options.dry_run {
    read_records(old_file, edit converter, _ => {})
  } else {
    save_converted(old_file, folder, name, edit converter)
  }

  has_succeeded = converter.totals.bad == 0
  if has_succeeded {
    for note in notes.on_shared_bytes(before, request) {
      Console.print(report.describe_note(copybook.text(), note))
    }
  }

  print_lines(report.describe_conversion(from.text(), converter, request, options.dry_run))
  if has_succeeded { 0 } else { 1 }
}

// Returns the copybook's one layout and what becomes of its bytes, or else prints why there's none.
fn plan_conversion(copybook: cli.File, request: Request) -> (Layout, Mapping)? {
  done = widening.widen(io.read(copybook.path()), request)
  name = copybook.text()
  match done.outcomes {
    [:widened(planned)] => {
      before = done.layouts[0]
      if mapping.of(before, planned, request) is some(map) { return (before, map) }
      Console.print(report.describe_clash(name, request))
    }
    [:refused(_)] => Console.print(
      report.describe_layout(name, done.layouts[0], done.outcomes[0], request).trim_end()
    )
    else => complain(report.describe_unconvertible(name, done.outcomes))
  }

  none
}

// Returns the folder that a new file goes in, and its name there. Fails if that name is taken.
fn find_destination(file: cli.File) -> (io.Folder, Text) {
  path = file.path()
  if io.exists(path) { fail io.error(path, :exists) }

  name = path.name() else fail io.error(path, :not_file)
  if file.text().ends_with("/") { fail io.error(path, :not_file) }

  // Check can't trace this folder, and warns of it. The limits still allow just the one name in it.
  folder = io.Folder.open_to_edit("{file.setting().parent_folder()}") catch e {
    fail io.error(path, e.reason)
  }

  (folder, system.decode_file_name(name.bytes))
}

// Unlike `io.save_with`, this can't replace a file that appears while a long conversion runs.
fn save_converted(old_file: io.File, folder: io.Folder, name: Str, edit converter: Converter) {
  // The new file only gets its name if no record was bad, and never in place of another file.
  claim if converter.totals.bad != 0 { file_changes.PendingFile.commit never called }
  claim before file_changes.with_uncommitted_file_in(_, _, given, _) { given.overwrite is :nothing }

  options = SaveOptions { mode: 0o666, overwrite: :nothing }
  file_changes.with_uncommitted_file_in(folder, name, options, draft => {
    var size = 0
    read_records(old_file, edit converter, bytes => {
      draft.file.write_at(size, bytes) catch reason { fail folder.error(name, reason) }
      size += bytes.size
    })

    if converter.totals.bad == 0 { draft.commit() }
  })
}

// Passes all of the old file through the converter.
fn read_records<E>(
  old_file: io.File,
  edit converter: Converter,
  write: fn([u8]) fails E | io.Error,
) {
  old_file.read_with(chunk => converter.add(chunk, write))
  converter.finish(write)
}
