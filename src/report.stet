// The wording of all that the program says of a copybook or a data file. Positions count from 1,
// and lines are the old file's.
import printf
import unicode
import ./converter { Converter }
import ./layout { Item, Layout }
import ./notes { Note, Remark }
import ./place { Place }
import ./plan { Plan, Reason, Request }
import ./source { Unreadable }
import ./widening { Outcome, Tally, Widening }

// Returns the lines that tell of one copybook: each of its layouts, and then the notes.
pub fn describe_widening(file_name: Str, done: Widening, request: Request) -> List<Text> {
  var lines = List<Text>()
  for index, outcome in done.outcomes {
    text = describe_layout(file_name, done.layouts[index], outcome, request)
    for line in text.lines() { lines.push(line) }
  }

  lines + done.notes.map(note => describe_note(file_name, note))
}

// Returns whole lines, or nothing for a layout that doesn't have the field.
pub fn describe_layout(file_name: Str, before: Layout, outcome: Outcome, request: Request) -> Text {
  var rows = "", record = 0
  verdict = match outcome {
    :absent => return ""
    :wide_enough => "is wide enough already"
    :refused(refusal) => {
      item = before.items[refusal.item]
      "stays unchanged: {item.label()} (line {item.line + 1}) {explain(refusal.reason, request)}"
    }
    :widened(Plan { layout: after, .. }) => {
      rows = table_of_changes(before, after, request)
      record = first_grown(before, after) else 0
      (was, now) = (before.items[record].end(), after.items[record].end())
      if was == now {
        "keeps its {was.with_noun("byte", "bytes")}"
      } else {
        "grows from {was.with_commas()} to {now.with_commas()} bytes"
      }
    }
  }

  printf.replace_control_chars("{file_name}: {before.items[record].label()} {verdict}")
    + "\n"
    + rows
}

// Returns the index of the first record that got longer.
fn first_grown(before: Layout, after: Layout) -> Int? {
  for index, item in before.items {
    if item.parent is none and after.items[index].end() != item.end() { return index }
  }

  none
}

fn explain(reason: Reason, request: Request) -> Text {
  name = request.names[0]
  match reason {
    :obstacle(why) => "has no certain place, since {why}"
    :is_group => "is a group, so name the field in it to widen"
    :has_no_plain_picture => "isn't plain text or a plain number"
    :too_wide => "would be longer than COBOL allows"
    :cuts_across => "cuts across {name} in another view"
    :repeats_unevenly => "repeats in another view, and its repetitions don't hold {name} alike"
    :cannot_follow => "holds {name} in another view, and its picture can't be widened to match"
    :value_would_shift => "has a value that would no longer line up with its fields"
    :has_stated_length => "would grow, but its FD's RECORD clause fixes its length"
    :no_room(missing) => "needs {missing.with_noun("more byte", "more bytes")} than later filler can give (--grow permits that)"
  }
}

fn table_of_changes(before: Layout, after: Layout, request: Request) -> Text {
  targets = before.find_named(request.names)
  resized = targets.filter(index => after.items[index].place.size != before.items[index].place.size)
  var rows = List<List<Text>>()
  for index, was in before.items {
    now = after.items[index]
    holds_target = was.field is not none
      and not targets.has(index)
      and resized.any(target => was.place.meets(before.items[target].place))
    word = verb(was, now, targets.has(index), holds_target) else continue

    var details = List<Text>()
    if now.place.size > 0 {
      if (was.field, now.field) is (some(old_field), some(new_field)) and old_field != new_field {
        details.push("{old_field.picture} -> {new_field.picture}")
      }

      if strides(was.place) != strides(now.place) {
        details.push("every {spacing(was.place)} -> {spacing(now.place)} bytes")
      }
    }

    if holds_target and was.name is not none { details.push("{request.names[0]} is in it") }

    var row: List<Text> = ["  {word}", was.label(), "line {was.line + 1}", positions(was.place)]
    if now.place.size > 0 { row.push("-> {positions(now.place)}") }
    if not details.is_empty() { row.push(details.join(", ")) }
    rows.push(row)
  }

  unicode.format_table(rows, [])
}

// Returns none for an item that there's nothing to say of.
fn verb(was: Item, now: Item, is_target: Bool, holds_target: Bool) -> Text? {
  // An item is only left out if its picture is the same, and so are its bytes in every repetition.
  claim if result is none {
    now.field == was.field
      and now.place.start == was.place.start
      and now.place.size == was.place.size
      and now.place.repeats.map(repeat => repeat.stride)
        == was.place.repeats.map(repeat => repeat.stride)
  }

  if now.place.size == 0 { return "removed" }
  if now.place.size < was.place.size { return "shrank" }
  if now.place.size > was.place.size or now.field != was.field {
    return if is_target { "widened" } else { "grew" }
  }

  // A table's first repetition may stay where it was while the others move.
  if now.place.start != was.place.start or strides(now.place) != strides(was.place) {
    return "moved"
  }

  if holds_target and was.name is not none { "affected" } else { none }
}

fn positions(place: Place) -> Text { "{place.start + 1}-{place.end()}" }
fn strides(place: Place) -> List<Int> { place.repeats.map(repeat => repeat.stride) }
fn spacing(place: Place) -> Text { strides(place).map(stride => "{stride}").join("/") }

pub fn describe_note(file_name: Str, note: Note) -> Text {
  printf.replace_control_chars("{file_name}:{note.line + 1}: {advise(note.remark)}")
}

fn advise(remark: Remark) -> Text {
  match remark {
    :narrow_value => "this value was written for the narrower field, so check it by hand"
    :shares_bytes(name) => "{name} shares bytes with the widened field, so check its data by hand"
    :unmatched => "this comment doesn't match the old layout, so check it by hand"
    :ambiguous => "this comment fits more than one entry, so check it by hand"
    :stale => "this comment's numbers may not fit the new layout, so check it by hand"
    :orphaned => "this comment is about filler that's gone, so check it by hand"
    :too_long => "this comment has no room for its new offsets, so change it by hand"
  }
}

pub fn describe_unreadable(file_name: Str, problem: Unreadable) -> Text {
  "{file_name}:{problem.line + 1}: {problem.reason}"
}

pub fn describe_tally(tally: Tally, is_dry_run: Bool) -> Text {
  Tally { widened, wide_enough, refused, without, failed } = tally
  done = if is_dry_run { "would be widened" } else { "widened" }
  var parts: List<Text> = ["{widened.with_noun("layout", "layouts")} {done}"]
  if wide_enough > 0 { parts.push("{wide_enough} wide enough already") }
  if refused > 0 { parts.push("{refused} refused") }
  if without > 0 {
    parts.push("{without.with_noun("file", "files")} without the field")
  }

  if failed > 0 { parts.push("{failed.with_noun("file", "files")} failed") }
  parts.join(", ")
}

// Tells of a copybook that has several layouts or nothing to widen, and so can't guide a
// conversion.
pub fn describe_unconvertible(file_name: Str, outcomes: [Outcome]) -> Text {
  "{file_name}: " + match outcomes {
    [:wide_enough] => "nothing to widen, as the field is wide enough already"
    [] | [:absent] => "nothing to widen, as it doesn't have the field"
    else => "has {outcomes.size} layouts, and --convert needs just one"
  }
}

// Says why a layout has no mapping.
pub fn describe_clash(file_name: Str, request: Request) -> Text {
  why = "{request.names[0]} can't keep its value in every view"
  printf.replace_control_chars("{file_name}: {why}, so nothing is converted")
}

// Returns the lines that tell of a data file that has been read to its end.
pub fn describe_conversion(
  file_name: Str,
  done: Converter,
  request: Request,
  is_dry_run: Bool,
) -> List<Text> {
  totals = done.totals
  (was, now) = (done.conversion.mapping.old_size, done.conversion.mapping.new_size)
  var lines = totals.listed.map(
    bad => "record {bad.record}: " + match bad.fault {
      :wrong_length(length) => "has {length.with_noun("byte", "bytes")}, not {was.with_commas()}"
      :invalid_number(bytes) =>
        "{request.names[0]} at {bytes.from + 1}-{bytes.to} isn't a valid number"
      :not_blank(offset) => "byte {offset + 1} isn't blank (--discard lets it go)"
    }
  )

  if totals.bad > 0 {
    lines.push("nothing converted, {totals.bad.with_noun("bad record", "bad records")}")
  } else {
    var line = totals.records.with_noun("record", "records")
    line += if is_dry_run { " would be converted" } else { " converted" }
    line += ", from {was.with_commas()} to {now.with_commas()} bytes"
    if totals.discarded > 0 {
      line += ", {totals.discarded.with_commas()} with data discarded"
    }

    lines.push(line)
  }

  lines.map(line => printf.replace_control_chars("{file_name}: {line}"))
}
