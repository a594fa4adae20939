// Writes the model's layouts as copybooks of 80-column cards, and reads their sizes back.
import ./cells { Cell, Entry, Node, cells_of, first_cell }

fn tag_of(id: Int) -> Text { "ID{id.zero_pad(6)}" }

// The records are views of one another either by REDEFINES, or by being those of one file.
pub fn write_layout(layout: Node, is_file: Bool) -> Text {
  cells = cells_of(layout)
  records = layout.members.map(record => Node { ..record, is_view: record.is_view and not is_file })
  var file = (if is_file { "000000 FD F." } else { "000000* A LAYOUT" }).pad_end(80) + "\n"
  entries = Node { ..layout, members: records }.entries()
  for entry in entries { file += "{card_of(entry, cells)}\n" }
  file
}

// Some entries end at column 72, so that they have to be wrapped.
fn card_of(entry: Entry, cells: [Cell]) -> Text {
  Entry { node, heading } = entry
  if node.kind is :filler and node.positions == 0 { return "000000* GONE".pad_end(80) }

  code = "{heading} {node.storage()} *> POS {first_cell(cells, node.id).start + 1}"
  body = if node.id % 2 == 0 { code.pad_end(65) } else { code.pad_start(65) }
  "{node.id.zero_pad(6)} {body}{tag_of(node.id)}"
}

// Columns 8 to 72 of the entry's line, and of any that were added after it.
pub fn entry_text(file: Str, id: Int) -> Text? {
  lines = file.lines()
  first =
    try lines.find_where(line => line.starts_with(id.zero_pad(6)) and line[72..] == tag_of(id))
  added = lines[first + 1..].find_where(line => line[0] != ' ') else lines.size - first - 1
  lines[first..=first + added].map(line => line[7..72]).join(" ")
}

pub fn number_after(text: Str, mark: Str) -> Int {
  text.cut_text(mark).1?.split_in(ends_number).first()?.to_int() else panic("no {mark} in {text}")
}

const ends_number = ascii_set(" )")

// The layout with the sizes that this text gives its fields.
pub fn read_back(take layout: Node, file: Str) -> Node {
  layout.resize(node => entry_text(file, node.id).map(text => number_after(text, "(")) else 0)
  layout
}
