// Notices a comment that still gives an old position or length, because its wording isn't known or
// it's far from its entry. That's only a guess, so all that it does is point the comment out.
part of comments

// The items of a file that a comment may be about without being next to them.
data Distant { changed: List<Owner> = [], by_name: Map<Text, List<Owner>> = Map() }

fn find_distant(entries: [Entry]) -> Distant {
  var distant = Distant {}
  for entry in entries {
    if entry.owner.now != entry.owner.was { distant.changed.push(entry.owner) }
    if entry.name is some(name) { distant.by_name.get_or_insert(name, []).push(entry.owner) }
  }

  distant
}

fn Distant.named_in(self, text: [u8]) -> List<Owner> {
  var named = List<Owner>()
  for word in terms.only_names(text).words() {
    if @by_name.get(word) is some(owners) { named.extend(owners) }
  }

  named
}

// Its first and last bytes, counted from 0 and from 1, and its length.
fn Extent.figures(self) -> [Int; 8] {
  (end, whole_end) = (@start + @size, @start + @whole)
  [@start, @start + 1, end - 1, end, whole_end - 1, whole_end, @size, @whole]
}

// Whether a number told of its place before, in some way that it no longer does.
fn Owner.has_outlived(self, number: Int) -> Bool {
  (was, now) = (@was.figures(), @now.figures())
  any i in 0..was.size { was[i] == number and (now[i] != number or @is_gone()) }
}

// What reads as one number, such as 9,100, may be meant for its start and its length.
fn Owner.has_outlived_list(self, written: [u8]) -> Bool {
  if not written.has(',') { return false }

  parts = written.split(',').filter_map(part => part.to_int())
  @was.start <= parts[0] <= @was.start + 1 and parts.any(part => @has_outlived(part))
}

fn Counting.may_be_stale(self, comment: Comment, distant: Distant) -> Bool {
  if comment.spot is :tag or comment.is_beside_deleted_code() { return false }

  named = if comment.spot is :own_line { distant.named_in(comment.in_full) } else { [] }
  var refreshed = List<Number>()
  for term in comment.terms.all {
    new = if comment.owners.is_empty() { none } else { @new_values(term, @best_owner(comment)) }
    if new is not none { refreshed.extend(numbers(term)) }

    // A term that was refreshed is only in doubt if the comment names another item that it fits.
    rivals = if new is none { distant.changed[..] } else { named[..] }
    values = new else written_values(term)
    if rivals.any(rival => @new_values(term, rival) is some(other) and other != values) {
      return true
    }
  }

  subjects = comment.nearby + named
  terms.numbers_in(comment.in_full).any(
    number => not refreshed.has(number)
      and subjects.any(
        owner => owner.has_outlived(number.value)
          or owner.has_outlived_list(comment.in_full[number.from..number.to])
      )
  )
}
