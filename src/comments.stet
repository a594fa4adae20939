// Brings offset comments up to date.
//
// A comment belongs to the entry on its line. One on a line of its own belongs to whichever it
// describes best of the entries around it and their records. A number is only taken for an offset
// if it was right before, and a length or a bare range isn't if it's among other words. A guess
// between two entries is pointed out.
part stale

import ./layout { Item, Layout }
import ./notes { Note, Remark }
import ./source { Line }
import ./terms { Kind, Number, Term, Terms }
import ./tokens

// The new comments and tags, by line. An empty comment is one to remove.
pub data Refresh {
  comments: Map<Int, List<u8>> = Map(),
  tags: Map<Int, List<u8>> = Map(),
  notes: List<Note> = [],
}

// Where an item is. `whole` counts all of its own repetitions.
data Extent { start: Int, size: Int, whole: Int }

// An item that a comment may describe.
data Owner { was: Extent, now: Extent, is_in_changed_layout: Bool }

type Spot = beside_code | own_line | tag

data Comment {
  line: Int,
  spot: Spot,
  text: List<u8>,
  in_full: List<u8>,  // The text, and any more of it on the other side of column 72.
  start: Int = 0,     // Where the text is in that.
  terms: Terms,
  owners: List<Owner>,  // This is empty beside an entry that has no place, such as an FD.
  nearby: List<Owner>,  // The entries on its line or else around it, and their records.
}

// Whether all of the code that's beside it goes.
fn Comment.is_deleted(self) -> Bool {
  @spot is not :own_line and not @owners.is_empty() and @owners.all(each => each.now.size == 0)
}

fn Comment.is_whole(self, number: Number) -> Bool {
  not terms.is_part_of_number(@in_full, @start + number.from, @start + number.to)
}

// Whether its words may give its numbers some other meaning. Entries' names don't.
fn Comment.is_wordy(self, names: Set<Text>) -> Bool {
  if @terms.has_label { return false }

  whole = terms.find(@in_full)
  not whole.has_label and whole.has_words_but(names)
}

// The kinds of term that a file counts from 0.
data Counting { from_zero: List<Kind> }

pub fn refresh(lines: [Line], before: [Layout], after: [Layout]) -> Refresh {
  entries = list_entries(before, after)
  all = find_comments(lines, entries)
  counting = find_counting(all)
  distant = find_distant(entries)
  names = Set.of(entries.flat_map(entry => terms.whole_words(entry.name else "FILLER")))
  var result = Refresh {}
  for comment in all {
    if not comment.terms.all.is_empty() and not comment.owners.is_empty() {
      is_in_doubt = comment.is_wordy(names) or counting.is_about_another(comment, distant)
      result.add(comment, counting, is_in_doubt)
    }

    if result.notes.last()?.line != comment.line and counting.may_be_stale(comment, distant) {
      result.notes.push(Note { line: comment.line, remark: :stale })
    }
  }

  result
}

fn extent_of(item: Item) -> Extent {
  Extent { start: item.place.start, size: item.place.size, whole: item.place.size * item.occurs }
}

// An item's first and last lines, and the record that it's in.
data Entry { name: Text?, first: Int, last: Int, owner: Owner, record: Owner }

fn list_entries(before: [Layout], after: [Layout]) -> List<Entry> {
  var entries = List<Entry>()
  for at, layout in before {
    is_in_changed_layout = after[at] != layout
    owners = List.filled_by(layout.items.size, i => Owner {
      was: extent_of(layout.items[i]),
      now: extent_of(after[at].items[i]),
      is_in_changed_layout,
    })

    var record = owners[0]
    for index, item in layout.items {
      if item.parent is none { record = owners[index] }
      end = item.spans.last() else continue
      entries.push(Entry {
        name: item.name,
        first: item.line,
        last: end.line,
        owner: owners[index],
        record,
      })
    }
  }

  entries
}

fn find_comments(lines: [Line], entries: [Entry]) -> List<Comment> {
  var all = List<Comment>()
  for number, line in lines {
    if line.indicator() is 'D' | 'd' { continue }

    passed = entries.partition_point(entry => entry.last < number)
    begun = entries.partition_point(entry => entry.first <= number)
    has_code = tokens.has_code(line)
    own = entries[passed..begun]
    neighbors = entries[passed..].first_items(1) + entries[..passed].last_items(1)
    around = if own.is_empty() { neighbors[..] } else { own }

    nearby = around.map(entry => entry.owner) + around.reversed().map(entry => entry.record)
    owners = if own.is_empty() and not has_code { nearby } else { own.map(entry => entry.owner) }
    text = tokens.comment(line)
    var found = terms.find(text)

    // A comment that runs past column 72 may have more to it than was read.
    if line.body().last() != ' ' and line.tag().first() is some(next) and next != ' ' {
      found.has_prose = true
    }

    overflowing = with_overflow(line)
    all.push(Comment {
      line: number,
      spot: if has_code { :beside_code } else { :own_line },
      text,
      in_full: overflowing else text,
      terms: found,
      owners,
      nearby,
    })

    // A lone number in the tag is a sequence number.
    var in_tag = terms.find(line.tag())
    in_tag.all.retain(term => term.kind is not :loose or term.last is not none)
    if has_code {
      tag = line.tag()
      all.push(Comment {
        line: number,
        spot: :tag,
        text: tag,
        in_full: overflowing else tag,
        start: if overflowing is some(both) { both.size - tag.trim_end().size } else { 0 },
        terms: in_tag,
        owners,
        nearby,
      })
    }
  }

  all.retain(comment => comment.in_full.any(c => c.is_digit()))
  all
}

// A comment that reaches column 71 may go on past 72, unless what's there is a tag of the usual
// kind. Returns both parts, or none if it doesn't go on.
fn with_overflow(line: Line) -> List<u8>? {
  (text, tag) = (tokens.comment(line), line.tag().trim_end())
  start = tokens.code_size(line)
  is_usual_tag = tag.size == tag_width and tag.all(c => c.is_letter() or c.is_digit())
  if text.is_empty() or start + text.size < source.body_width - 1 or is_usual_tag { return none }

  concat([line.body()[start..], tag])
}

// Offsets count from 0 and positions from 1, unless more of the file's comments fit the other way.
fn find_counting(all: [Comment]) -> Counting {
  var from_zero = List<Kind>()
  for kind in Kind.all {
    zero = count_fits(all, kind, Counting { from_zero: [kind] })
    one = count_fits(all, kind, Counting { from_zero: [] })
    if zero > one or (zero == one and kind is :offset) { from_zero.push(kind) }
  }

  Counting { from_zero }
}

fn count_fits(all: [Comment], kind: Kind, counting: Counting) -> Int {
  all.sum(
    comment => comment.terms.all.count(
      term => term.kind == kind and comment.owners.any(owner => counting.fits(term, owner))
    )
  )
}

// The numbers that a term should have, for an item of this start and size.
fn Counting.values(self, term: Term, start: Int, size: Int) -> List<Int> {
  if term.kind is :length { return [size] }

  first = if @from_zero.has(term.kind) { start } else { start + 1 }
  if term.last is none { [first] } else { [first, first + size - 1] }
}

fn numbers(term: Term) -> List<Number> {
  if term.last is some(last) { [term.first, last] } else { [term.first] }
}

fn written_values(term: Term) -> List<Int> { numbers(term).map(number => number.value) }

// Returns none if the term wasn't right. It may describe a table's first repetition or all of them.
fn Counting.new_values(self, term: Term, owner: Owner) -> List<Int>? {
  Owner { was, now, .. } = owner
  written = written_values(term)
  if written == @values(term, was.start, was.whole) { return @values(term, now.start, now.whole) }
  if written == @values(term, was.start, was.size) { return @values(term, now.start, now.size) }
  none
}

fn Counting.fits(self, term: Term, owner: Owner) -> Bool { @new_values(term, owner) is not none }

fn Counting.score(self, comment: Comment, owner: Owner) -> Int {
  comment.terms.all.count(term => @fits(term, owner))
}

// The first of the owners that most of the comment's terms fit.
fn Counting.best_owner(self, comment: Comment) -> Owner {
  comment.owners.min_by(owner => -@score(comment, owner)) else panic("a comment has an owner")
}

// The numbers that a comment should have if it's about this owner, or none if that's gone.
fn Counting.reading(self, comment: Comment, owner: Owner) -> List<Int>? {
  if owner.now.size == 0 { return none }
  comment.terms.all.flat_map(term => @new_values(term, owner) else written_values(term))
}

// Whether another owner fits as well as the best, and would make something else of the comment.
fn Counting.is_ambiguous(self, comment: Comment, best: Owner) -> Bool {
  score = @score(comment, best)
  score > 0
    and comment.owners.any(
      other => other != best
        and @score(comment, other) == score
        and @reading(comment, other) != @reading(comment, best)
    )
}

// Whether it has no label, and fits an entry that it names, which would give it other numbers.
fn Counting.is_about_another(self, comment: Comment, distant: Distant) -> Bool {
  if comment.terms.has_label { return false }

  (named, owner) = (distant.named_in(comment.terms.rest), @best_owner(comment))
  not named.has(owner)
    and named.any(
      other => @score(comment, other) > 0 and @reading(comment, other) != @reading(comment, owner)
    )
}

// Whether refreshing would change something that only looks like this owner's place.
fn Counting.may_spoil(self, comment: Comment, owner: Owner, is_in_doubt: Bool) -> Bool {
  owner.now.size > 0
    and comment.terms.all.any(
      term => @new_values(term, owner) is some(new)
        and new != written_values(term)
        and (is_in_doubt or not numbers(term).all(number => comment.is_whole(number)))
    )
}

fn Refresh.add(edit self, comment: Comment, counting: Counting, is_in_doubt: Bool) {
  owner = counting.best_owner(comment)
  if counting.may_spoil(comment, owner, is_in_doubt) {
    note = Note { line: comment.line, remark: :stale }
    if @notes.last() != note { @notes.push(note) }
    return
  }

  if counting.is_ambiguous(comment, owner) {
    @notes.push(Note { line: comment.line, remark: :ambiguous })
    if owner.now.size == 0 { return }
  }

  if not owner.is_in_changed_layout { return }
  if owner.now.size == 0 { return @add_orphan(comment, owner, counting, is_in_doubt) }

  Owner { was, now, .. } = owner
  var changes = List<(Number, Int)>(), remark: Remark? = none
  for term in comment.terms.all {
    has_changed =
      counting.values(term, now.start, now.whole) != counting.values(term, was.start, was.whole)
    if counting.new_values(term, owner) is some(new) {
      for index, number in numbers(term) {
        if number.value != new[index] { changes.push((number, new[index])) }
      }
    } else if has_changed and not (term.kind is :loose and comment.terms.has_prose) {
      remark = :unmatched
    }
  }

  if not changes.is_empty() and not @set_text(comment, terms.replace(comment.text, changes)) {
    remark = :too_long
  }

  if remark is some(due) { @notes.push(Note { line: comment.line, remark: due }) }
}

// A comment that only gave the place of filler goes with it, as does all that's on its lines.
fn Refresh.add_orphan(
  edit self,
  comment: Comment,
  owner: Owner,
  counting: Counting,
  is_in_doubt: Bool,
) {
  if comment.is_deleted() { return }

  has_more = comment.terms.has_prose or is_in_doubt
  if not has_more and comment.terms.all.all(term => counting.fits(term, owner)) {
    _ = @set_text(comment, [])
  } else {
    @notes.push(Note { line: comment.line, remark: :orphaned })
  }
}

const tag_width = 8

// Returns false if there's no room for the text.
fn Refresh.set_text(edit self, comment: Comment, text: [u8]) -> Bool {
  if comment.spot is :tag {
    if text.trim_end().size > max(tag_width, comment.text.size) { return false }
    @tags[comment.line] = source.padded(text.trim_end(), comment.text.size)
  } else {
    if text.size > source.body_width { return false }

    // A number that runs on past column 72 mustn't be pulled apart.
    end = comment.text.size
    is_pinned = terms.numbers_in(comment.in_full).any(number => number.from < end < number.to)
    indent = if is_pinned { end - text.size } else { 0 }
    @comments[comment.line] = concat([source.padded([], indent), text])
  }

  true
}
