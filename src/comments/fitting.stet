// Works out how a file counts, and which item a comment's numbers fit.
part of comments

// The kinds of term that a file counts from 0.
data Counting { from_zero: List<Kind> }

// Offsets count from 0 and positions from 1, unless more of the file's comments fit the other way.
fn find_counting(all: [Comment]) -> Counting {
  var from_zero = List<Kind>()
  for kind in Kind.all {
    zero = count_fits(all, kind, Counting { from_zero: [kind] })
    one = count_fits(all, kind, Counting { from_zero: [] })
    if zero > one or (zero == one and kind is :offset) { from_zero.push(kind) }
  }

  Counting { from_zero }
}

fn count_fits(all: [Comment], kind: Kind, counting: Counting) -> Int {
  all.sum(
    comment => comment.terms.all.count(
      term => term.kind == kind and comment.owners.any(owner => counting.fits(term, owner))
    )
  )
}

// The numbers that a term should have, for an item of this start and size.
fn Counting.values(self, term: Term, start: Int, size: Int) -> List<Int> {
  if term.kind is :length { return [size] }

  first = if @from_zero.has(term.kind) { start } else { start + 1 }
  if term.last is none { [first] } else { [first, first + size - 1] }
}

fn numbers(term: Term) -> List<Number> {
  if term.last is some(last) { [term.first, last] } else { [term.first] }
}

fn written_values(term: Term) -> List<Int> { numbers(term).map(number => number.value) }

// Returns none if the term wasn't right. It may describe a table's first repetition or all of them.
fn Counting.new_values(self, term: Term, owner: Owner) -> List<Int>? {
  Owner { was, now } = owner
  written = written_values(term)
  if written == @values(term, was.start, was.whole) { return @values(term, now.start, now.whole) }
  if written == @values(term, was.start, was.size) { return @values(term, now.start, now.size) }
  none
}

fn Counting.fits(self, term: Term, owner: Owner) -> Bool { @new_values(term, owner) is not none }

fn Counting.score(self, comment: Comment, owner: Owner) -> Int {
  comment.terms.all.count(term => @fits(term, owner))
}

// The first of the owners that most of the comment's terms fit.
fn Counting.best_owner(self, comment: Comment) -> Owner {
  comment.owners.min_by(owner => -@score(comment, owner)) else panic("a comment has an owner")
}

// The numbers that a comment should have if it's about this owner, or none if that's gone.
fn Counting.reading(self, comment: Comment, owner: Owner) -> List<Int>? {
  if owner.is_gone() { return none }
  comment.terms.all.flat_map(term => @new_values(term, owner) else written_values(term))
}

// Whether another owner fits as well as the best, and would make something else of the comment.
fn Counting.is_ambiguous(self, comment: Comment, best: Owner) -> Bool {
  if comment.owners.size == 1 { return false }

  score = @score(comment, best)
  score > 0
    and comment.owners.any(
      other => other != best
        and @score(comment, other) == score
        and @reading(comment, other) != @reading(comment, best)
    )
}

// Whether it has no label, and fits an entry that it names, which would give it other numbers.
fn Counting.is_about_another(self, comment: Comment, owner: Owner, distant: Distant) -> Bool {
  if comment.terms.has_label { return false }

  named = distant.named_in(comment.terms.rest)
  not named.has(owner)
    and named.any(
      other => @score(comment, other) > 0 and @reading(comment, other) != @reading(comment, owner)
    )
}

// Whether it was right for this owner, and no longer is.
fn Counting.is_outdated(self, term: Term, owner: Owner) -> Bool {
  @new_values(term, owner) is some(new) and new != written_values(term)
}

// The numbers to change, each with its new value.
fn Counting.changes(self, outdated: [Term], owner: Owner) -> List<(Number, Int)> {
  var changes = List<(Number, Int)>()
  for term in outdated {
    new = @new_values(term, owner) else panic("an outdated term was right before")
    for index, number in numbers(term) {
      if number.value != new[index] { changes.push((number, new[index])) }
    }
  }

  changes
}

// Whether a term wasn't right, and the position or length that it would give has changed. Among
// other words, a loose term that doesn't fit is likely no position at all.
fn Counting.has_unmatched_term(self, comment: Comment, owner: Owner) -> Bool {
  Owner { was, now } = owner
  comment.terms.all.any(
    term => not @fits(term, owner)
      and @values(term, now.start, now.whole) != @values(term, was.start, was.whole)
      and (term.kind is not :loose or comment.is_just_a_place())
  )
}
