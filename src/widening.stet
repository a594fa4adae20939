// Widens a field throughout one copybook, from the old bytes to the new.
import ./comments
import ./geometry { is_measured }
import ./layout { Layout }
import ./notes { Note }
import ./plan { Plan, Refusal, Request }
import ./rewrite
import ./safety
import ./source

pub type Outcome = absent | wide_enough | widened(Plan) | refused(Refusal)

// There's an outcome for each of the layouts, which are as they were before.
pub data Widening {
  file: List<u8>,
  layouts: List<Layout>,
  outcomes: List<Outcome>,
  notes: List<Note>,
}

// The first three count layouts, and the rest count files.
pub data Tally {
  widened: Int = 0,
  wide_enough: Int = 0,
  refused: Int = 0,
  without: Int = 0,
  failed: Int = 0,
}

pub fn Tally.add(edit self, outcomes: [Outcome]) {
  if outcomes.all(outcome => outcome is :absent) { @without += 1 }
  for outcome in outcomes {
    match outcome {
      :absent => {}
      :wide_enough => @wide_enough += 1
      :widened(_) => @widened += 1
      :refused(_) => @refused += 1
    }
  }
}

pub fn widen(file: [u8], request: Request) -> Widening {
  // No new text gets past the last check.
  claim if succeeds and layout.read(source.split(file)) returns was {
    if layout.read(source.split(result.file)) returns now {
      safety.is_safe(was, now, request.may_grow, request.spares)
    }
  }

  lines = source.split(file)
  before = layout.read(lines)
  outcomes = before.map(each => outcome_of(each, request))
  planned = List.filled_by(before.size, i => if outcomes[i] is :widened(done) {
    done.layout
  } else {
    before[i]
  })

  refresh = comments.refresh(lines, before, planned)
  new_file = source.join(rewrite.apply(lines, before, planned, refresh))

  // The report is made from the plan, so the text has to say just what the plan does.
  written = layout.read(source.split(new_file)) catch _ { panic("the new text can be read") }
  if not (written.size == planned.size
      and every i in 0..planned.size { matches(written[i], planned[i]) }) {
    panic("the new text describes the planned layouts")
  }

  if not safety.is_safe(before, written, request.may_grow, request.spares) {
    panic("a plan is safe")
  }

  var on_values = List<Note>()
  for index, outcome in outcomes {
    if outcome is :widened(_) { on_values.append(notes.on_values(before[index], request)) }
  }

  // The sort is stable, so a value comes before a comment on the same line.
  all_notes = (on_values + refresh.notes).sorted_by(note => note.line)
  Widening { file: new_file, layouts: before, outcomes, notes: all_notes }
}

fn outcome_of(before: Layout, request: Request) -> Outcome {
  proved require is_measured(before.items)

  if before.find_named(request.names).is_empty() { return :absent }

  planned = plan.widen(before, request) catch refusal { return :refused(refusal) }
  if planned.changes.is_empty() { :wide_enough } else { :widened(planned) }
}

fn matches(written: Layout, planned: Layout) -> Bool {
  kept = planned.items.filter(item => item.place.size > 0)
  written.items.map(item => (item.name, item.field, item.place))
    == kept.map(item => (item.name, item.field, item.place))
}
