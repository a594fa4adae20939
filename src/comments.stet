// Brings offset comments up to date. `fate_of` decides whether each is refreshed, left, deleted or
// pointed out, and the parts only gather the facts for that.
//
// A comment belongs to the entry on its line. One on a line of its own belongs to whichever it
// describes best of the entries around it and their records. A number is only taken for an offset
// if it was right before.
part comments/finding, comments/fitting, comments/stale

import ./layout { Item, Layout }
import ./notes { Note, Remark }
import ./source { Line }
import ./terms { Kind, Number, Term, Terms }
import ./tokens

// The new comments and tags, by line. An empty comment is one to remove.
pub data Refresh {
  comments: Map<Int, List<u8>> = Map(),
  tags: Map<Int, List<u8>> = Map(),
  notes: List<Note> = [],
}

// `drop_with_code` takes no work here, since the rewrite deletes filler's lines whole.
type Action = leave | refresh(List<u8>) | delete | drop_with_code

// What's done to a comment, and what the report says of it.
data Fate { action: Action, remarks: List<Remark> = [] }

// What's known of the whole file.
data Survey { counting: Counting, distant: Distant, name_words: Set<Text> }

pub fn refresh(lines: [Line], before: [Layout], after: [Layout]) -> Refresh {
  entries = list_entries(before, after)
  all = find_comments(lines, entries)
  survey = Survey {
    counting: find_counting(all),
    distant: find_distant(entries),
    name_words: Set.of(entries.flat_map(entry => terms.words_in(entry.name else "FILLER"))),
  }

  var result = Refresh {}
  for comment in all { result.add(comment, fate_of(comment, survey)) }
  result
}

// A comment that there's nothing else to say of is still searched for an old position or length.
fn fate_of(comment: Comment, survey: Survey) -> Fate {
  var fate = fate_by_terms(comment, survey)
  if fate.remarks.is_empty() and survey.counting.may_be_stale(comment, survey.distant) {
    fate.remarks.push(:stale)
  }

  fate
}

fn fate_by_terms(comment: Comment, survey: Survey) -> Fate {
  if comment.terms.all.is_empty() or comment.owners.is_empty() { return Fate { action: :leave } }

  Survey { counting, distant, name_words } = survey
  owner = counting.best_owner(comment)
  is_ambiguous = counting.is_ambiguous(comment, owner)
  is_in_doubt = comment.may_mean_something_else(name_words)
    or counting.is_about_another(comment, owner, distant)

  // A comment goes with its filler only if it surely gave that filler's place, and no more.
  if owner.is_gone() {
    if is_ambiguous { return Fate { action: :leave, remarks: [:ambiguous] } }
    if comment.is_beside_deleted_code() { return Fate { action: :drop_with_code } }

    all_fit = comment.terms.all.all(term => counting.fits(term, owner))
    if all_fit and comment.is_just_a_place() and not is_in_doubt { return Fate { action: :delete } }
    return Fate { action: :leave, remarks: [:orphaned] }
  }

  // Nothing is changed that may only look like the owner's place.
  outdated = comment.terms.all.filter(term => counting.is_outdated(term, owner))
  if outdated.any(term => is_in_doubt or not comment.has_whole_numbers(term)) {
    return Fate { action: :leave, remarks: [:stale] }
  }

  var remarks: List<Remark> = if is_ambiguous { [:ambiguous] } else { [] }
  text = terms.replace(comment.text, counting.changes(outdated, owner))
  if not comment.has_room_for(text) {
    remarks.push(:too_long)
    return Fate { action: :leave, remarks }
  }

  if counting.has_unmatched_term(comment, owner) { remarks.push(:unmatched) }
  Fate { action: if outdated.is_empty() { :leave } else { :refresh(text) }, remarks }
}

// There are two tests for other words, as they guard against different harms. This one keeps a
// number from being changed when it may mean something else. A label settles what's meant, and an
// entry's name or BYTES leaves no doubt, but any other word counts, even past column 72.
fn Comment.may_mean_something_else(self, name_words: Set<Text>) -> Bool {
  if @terms.has_label { return false }

  whole = terms.find(@in_full)
  not whole.has_label
    and terms.words_in(whole.rest).any(word => not terms.is_unit(word) and not name_words.has(word))
}

// This one tells a comment that's nothing but a place, so deleting it would lose nothing. Here a
// label excuses no word, and a name is worth keeping too.
fn Comment.is_just_a_place(self) -> Bool { @terms.stand_alone() and not @touches_tag }

fn Comment.has_whole_numbers(self, term: Term) -> Bool {
  not numbers(term)
    .any(number => terms.is_part_of_number(@in_full, @start + number.from, @start + number.to))
}

fn Comment.has_room_for(self, text: [u8]) -> Bool {
  if @spot is :tag {
    text.trim_end().size <= max(tag_width, @text.size)
  } else {
    text.size <= source.body_width
  }
}

fn Refresh.add(edit self, comment: Comment, fate: Fate) {
  match fate.action {
    :leave | :drop_with_code => {}
    :refresh(text) => @set_text(comment, text)
    :delete => @set_text(comment, [])
  }

  for remark in fate.remarks {
    // A comment that runs past column 72 is judged on both sides, but is only called stale once.
    note = Note { line: comment.line, remark }
    if not (remark is :stale and @notes.last() == note) { @notes.push(note) }
  }
}

fn Refresh.set_text(edit self, comment: Comment, text: [u8]) {
  if comment.spot is :tag {
    @tags[comment.line] = source.padded(text.trim_end(), comment.text.size)
  } else {
    // A number that runs on past column 72 mustn't be pulled apart.
    end = comment.text.size
    is_pinned = terms.numbers_in(comment.in_full).any(number => number.from < end < number.to)
    indent = if is_pinned { end - text.size } else { 0 }
    @comments[comment.line] = concat([source.padded([], indent), text])
  }
}
