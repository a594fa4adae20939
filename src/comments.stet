// Brings offset comments up to date.
//
// A comment belongs to the entry on its line. One on a line of its own belongs to whichever it
// describes best of the entries around it and their records. A number is only taken for an offset
// if it was right before, and a length or a bare range isn't if it's among other words. A guess
// between two entries is pointed out.
part comments/finding, comments/fitting, comments/stale

import ./layout { Item, Layout }
import ./notes { Note, Remark }
import ./source { Line }
import ./terms { Kind, Number, Term, Terms }
import ./tokens

// The new comments and tags, by line. An empty comment is one to remove.
pub data Refresh {
  comments: Map<Int, List<u8>> = Map(),
  tags: Map<Int, List<u8>> = Map(),
  notes: List<Note> = [],
}

fn Comment.is_whole(self, number: Number) -> Bool {
  not terms.is_part_of_number(@in_full, @start + number.from, @start + number.to)
}

// There are two tests for other words, as they guard against different harms. This one keeps a
// number from being changed when it may mean something else. A label settles what's meant, and an
// entry's name or BYTES leaves no doubt, but any other word counts, even past column 72.
fn Comment.may_mean_something_else(self, name_words: Set<Text>) -> Bool {
  if @terms.has_label { return false }

  whole = terms.find(@in_full)
  not whole.has_label
    and terms.words_in(whole.rest).any(word => not terms.is_unit(word) and not name_words.has(word))
}

// This one tells a comment that's nothing but a place, so deleting it would lose nothing. Here a
// label excuses no word, and a name is worth keeping too.
fn Comment.is_just_a_place(self) -> Bool { @terms.stand_alone() and not @touches_tag }

pub fn refresh(lines: [Line], before: [Layout], after: [Layout]) -> Refresh {
  entries = list_entries(before, after)
  all = find_comments(lines, entries)
  counting = find_counting(all)
  distant = find_distant(entries)
  names = Set.of(entries.flat_map(entry => terms.words_in(entry.name else "FILLER")))
  var result = Refresh {}
  for comment in all {
    if not comment.terms.all.is_empty() and not comment.owners.is_empty() {
      is_in_doubt =
        comment.may_mean_something_else(names) or counting.is_about_another(comment, distant)
      result.add(comment, counting, is_in_doubt)
    }

    if result.notes.last()?.line != comment.line and counting.may_be_stale(comment, distant) {
      result.notes.push(Note { line: comment.line, remark: :stale })
    }
  }

  result
}

// Whether refreshing would change something that only looks like this owner's place.
fn Counting.may_spoil(self, comment: Comment, owner: Owner, is_in_doubt: Bool) -> Bool {
  owner.now.size > 0
    and comment.terms.all.any(
      term => @new_values(term, owner) is some(new)
        and new != written_values(term)
        and (is_in_doubt or not numbers(term).all(number => comment.is_whole(number)))
    )
}

fn Refresh.add(edit self, comment: Comment, counting: Counting, is_in_doubt: Bool) {
  owner = counting.best_owner(comment)
  if counting.may_spoil(comment, owner, is_in_doubt) {
    note = Note { line: comment.line, remark: :stale }
    if @notes.last() != note { @notes.push(note) }
    return
  }

  if counting.is_ambiguous(comment, owner) {
    @notes.push(Note { line: comment.line, remark: :ambiguous })
    if owner.now.size == 0 { return }
  }

  if not owner.is_in_changed_layout { return }
  if owner.now.size == 0 { return @add_orphan(comment, owner, counting, is_in_doubt) }

  Owner { was, now, .. } = owner
  var changes = List<(Number, Int)>(), remark: Remark? = none
  for term in comment.terms.all {
    has_changed =
      counting.values(term, now.start, now.whole) != counting.values(term, was.start, was.whole)
    if counting.new_values(term, owner) is some(new) {
      for index, number in numbers(term) {
        if number.value != new[index] { changes.push((number, new[index])) }
      }
    } else if has_changed and (term.kind is not :loose or comment.is_just_a_place()) {
      remark = :unmatched
    }
  }

  if not changes.is_empty() and not @set_text(comment, terms.replace(comment.text, changes)) {
    remark = :too_long
  }

  if remark is some(due) { @notes.push(Note { line: comment.line, remark: due }) }
}

// A comment that only gave the place of filler goes with it, as does all that's on its lines.
fn Refresh.add_orphan(
  edit self,
  comment: Comment,
  owner: Owner,
  counting: Counting,
  is_in_doubt: Bool,
) {
  if comment.is_deleted() { return }

  has_more = not comment.is_just_a_place() or is_in_doubt
  if not has_more and comment.terms.all.all(term => counting.fits(term, owner)) {
    _ = @set_text(comment, [])
  } else {
    @notes.push(Note { line: comment.line, remark: :orphaned })
  }
}

// Returns false if there's no room for the text.
fn Refresh.set_text(edit self, comment: Comment, text: [u8]) -> Bool {
  if comment.spot is :tag {
    if text.trim_end().size > max(tag_width, comment.text.size) { return false }
    @tags[comment.line] = source.padded(text.trim_end(), comment.text.size)
  } else {
    if text.size > source.body_width { return false }

    // A number that runs on past column 72 mustn't be pulled apart.
    end = comment.text.size
    is_pinned = terms.numbers_in(comment.in_full).any(number => number.from < end < number.to)
    indent = if is_pinned { end - text.size } else { 0 }
    @comments[comment.line] = concat([source.padded([], indent), text])
  }

  true
}
