// How much room each column of a list needs.

part of tabstops

// A length that no page need hold, such as that of a piece of many long words on one line.
type Extent = i128 where 0 <= it <= 1 << 120

// The widest parts of a column's pieces before a point and from it on, and the most that any one
// word needs. Outside a decimal column, all of a piece is before the point.
data Need { before: Extent = 0, after: Extent = 0, word: Extent = 0 }

fn Need.width(self) -> i128 { max(@before + @after, 1) }

fn Need.floor(self) -> i128 { min(max(@word, 1), @width()) }

// Returns a need for each column. These include column 0, and the first `texts` of them hold text.
fn needs_of(entries: [Entry], columns: [Column], texts: Size, hang: Length) -> List<Need> {
  var needs = List.filled(columns.size, Need {})
  for entry in entries {
    for index, piece in entry.pieces {
      if piece.is_empty() or entry.is_heading(index, columns[index].align, texts) { continue }

      indent = if index == 0 { entry.indent } else { 0 }
      needs[index] = needs[index].widened(piece.need(columns[index].align, indent, hang))
    }
  }

  needs
}

fn Need.widened(self, other: Need) -> Need {
  Need {
    before: max(@before, other.before),
    after: max(@after, other.after),
    word: max(@word, other.word),
  }
}

// A heading can run on through the text columns after its own, because they're empty.
fn Entry.is_heading(self, index: Size, align: Align, texts: Size) -> Bool {
  align is :left and index + 1 < texts and (@piece_after(index) else texts) >= texts
}

fn Piece.need(self, align: Align, indent: Length, hang: Length) -> Need {
  require not @is_empty()

  later_indent = indent + if align is :left { hang } else { 0 }
  var width = i128(indent + @words[0].width), word = width
  for at in 1..@words.size {
    width += @words[at].space_before + @words[at].width
    word = max(word, later_indent + @words[at].width)
  }

  if align is :decimal and @point is some(point) {
    Need { before: point, after: max(width - point, 0), word }
  } else {
    Need { before: width, word }
  }
}
