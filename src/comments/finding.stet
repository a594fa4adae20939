// Finds a file's comments and tags, and the items that each may describe.
part of comments

const tag_width = 8

// Where an item is. `whole` counts all of its own repetitions.
data Extent { start: Int, size: Int, whole: Int }

// An item that a comment may describe.
data Owner { was: Extent, now: Extent }

// Whether it's filler that's used up.
fn Owner.is_gone(self) -> Bool { @now.size == 0 }

type Spot = beside_code | own_line | tag

data Comment {
  line: Int,
  spot: Spot,
  text: List<u8>,
  in_full: List<u8>,          // The text, and any more of it on the other side of column 72.
  start: Int = 0,             // Where the text is in that.
  touches_tag: Bool = false,  // No space parts it from what's in column 73.
  terms: Terms,
  owners: List<Owner>,  // This is empty beside an entry that has no place, such as an FD.
  nearby: List<Owner>,  // The entries on its line or else around it, and their records.
}

fn Comment.is_beside_deleted_code(self) -> Bool {
  @spot is not :own_line and not @owners.is_empty() and @owners.all(each => each.is_gone())
}

fn extent_of(item: Item) -> Extent {
  Extent { start: item.place.start, size: item.place.size, whole: item.place.size * item.occurs }
}

// An item's first and last lines, and the record that it's in.
data Entry { name: Text?, first: Int, last: Int, owner: Owner, record: Owner }

fn list_entries(before: [Layout], after: [Layout]) -> List<Entry> {
  var entries = List<Entry>()
  for at, layout in before {
    owners = List.filled_by(layout.items.size, i => Owner {
      was: extent_of(layout.items[i]),
      now: extent_of(after[at].items[i]),
    })

    var record = owners[0]
    for index, item in layout.items {
      if item.parent is none { record = owners[index] }
      end = item.spans.last() else continue
      entries.push(Entry {
        name: item.name,
        first: item.line,
        last: end.line,
        owner: owners[index],
        record,
      })
    }
  }

  entries
}

fn find_comments(lines: [Line], entries: [Entry]) -> List<Comment> {
  var all = List<Comment>()
  for number, line in lines {
    if line.indicator() is 'D' | 'd' { continue }

    passed = entries.partition_point(entry => entry.last < number)
    begun = entries.partition_point(entry => entry.first <= number)
    has_code = tokens.has_code(line)
    own = entries[passed..begun]
    neighbors = entries[passed..].first_items(1) + entries[..passed].last_items(1)
    around = if own.is_empty() { neighbors[..] } else { own }

    nearby = around.map(entry => entry.owner) + around.reversed().map(entry => entry.record)
    owners = if own.is_empty() and not has_code { nearby } else { own.map(entry => entry.owner) }
    text = tokens.comment(line)
    edge = edge_of(line)
    all.push(Comment {
      line: number,
      spot: if has_code { :beside_code } else { :own_line },
      text,
      in_full: edge.joined else text,
      touches_tag: edge.is_touching,
      terms: terms.find(text),
      owners,
      nearby,
    })

    // A lone number in the tag is a sequence number.
    var in_tag = terms.find(line.tag())
    in_tag.all.retain(term => term.kind is not :loose or term.last is not none)
    if has_code {
      tag = line.tag()
      all.push(Comment {
        line: number,
        spot: :tag,
        text: tag,
        in_full: edge.joined else tag,
        start: if edge.joined is some(both) { both.size - tag.trim_end().size } else { 0 },
        terms: in_tag,
        owners,
        nearby,
      })
    }
  }

  all.retain(comment => comment.in_full.any(c => c.is_digit()))
  all
}

// How a line's comment meets what's past column 72. Nothing says whether that's a tag or more of
// the comment, so there are two guesses, which err in different ways.
data Edge {
  // Both parts, if they're to be read as one. A space may fall in column 72, so it's enough to
  // reach
  // 71. A tag of the usual kind is left out, or its word would keep a true offset from a refresh.
  joined: List<u8>?,

  // No space parts them, so even what looks like a usual tag may be the end of a word. That's
  // enough to keep the line from being deleted.
  is_touching: Bool,
}

fn edge_of(line: Line) -> Edge {
  (body, text, tag) = (line.body(), tokens.comment(line), line.tag().trim_end())
  start = tokens.code_size(line)
  reaches_edge = not text.is_empty() and start + text.size >= source.body_width - 1
  is_usual_tag = tag.size == tag_width and tag.all(c => c.is_letter() or c.is_digit())
  Edge {
    joined: if reaches_edge and not is_usual_tag { concat([body[start..], tag]) } else { none },
    is_touching: body.last() != ' ' and line.tag().first() is some(next) and next != ' ',
  }
}
