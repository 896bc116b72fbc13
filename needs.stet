// How much room each column of a list needs.

part of tabstops

// A length that no page need hold, such as that of a piece of many long words on one line.
type Extent = i128 where 0 <= it <= 1 << 120

// A word's width, with an indent and a hang.
type WordNeed = Int where 0 <= it <= 3 << 60

// The widest parts of a column's pieces before a point and from it on, and the most that any one
// word needs. Outside a decimal column, all of a piece is before the point.
data Need { before: Extent = 0, after: Extent = 0, word: WordNeed = 0 }

fn Need.width(self) -> i128 { max(@before + @after, 1) }

fn Need.floor(self) -> i128 { min(max(@word, 1), @width()) }

// Returns a need for each column, from column 0 on.
fn needs_of(entries: [Entry], outline: Outline, hang: Length) -> List<Need> {
  proved require align_of(0, outline.all_columns) is :left
  proved require every entry in entries { has_columns(entry, outline.all_columns) }
  claim result.size == outline.all_columns.size
  claim every n, need in result {
    is_need_of(need, entries, n, outline.all_columns, outline.text_count)
  }

  Outline { all_columns, text_count } = outline
  var needs = List.filled(all_columns.size, Need {})
  for done, entry in entries {
    for index, piece in entry.pieces {
      // Only the columns before this piece's have been measured for this entry.
      invariant every n, need in needs {
        measured = if n < index { done + 1 } else { done }
        is_need_of(need, entries[..measured], n, all_columns, text_count)
      }

      if piece.is_empty() or entry.is_heading(index, all_columns[index].align, text_count) {
        continue
      }

      indent = if index == 0 { entry.indent } else { 0 }
      needs[index] = needs[index].widened(piece.need(all_columns[index].align, indent, hang))
    }
  }

  needs
}

fn Need.widened(self, other: Need) -> Need {
  Need {
    before: max(@before, other.before),
    after: max(@after, other.after),
    word: max(@word, other.word),
  }
}

// A heading is its entry's only text, so it can run on through the text columns after its own.
fn Entry.is_heading(self, index: Size, align: Align, text_count: Size) -> Bool {
  require index < @pieces.size
  claim result
    == (align is :left
      and index + 1 < text_count
      and are_empty(0, index, self)
      and are_empty(index + 1, text_count, self))

  // Only one piece of an entry can run on, so the earlier ones are searched just once.
  can_run_on = align is :left
    and index + 1 < text_count
    and (@piece_after(index) else text_count) >= text_count
  can_run_on and @pieces[..index].all(piece => piece.is_empty())
}

fn Piece.need(self, align: Align, indent: Length, hang: Length) -> Need {
  require not @is_empty()
  proved require indent == 0 or align is not :decimal
  claim result.before == indent + part_before(self, align)
  claim result.after == part_after(self, align)

  later_indent = indent + if align is :left { hang } else { 0 }
  var word = indent + @words[0].width
  for later in @words[1..] { word = max(word, later_indent + later.width) }
  if align is :decimal and @point is some(point) {
    Need { before: point, after: max(@width() - point, 0), word }
  } else {
    Need { before: indent + @width(), word }
  }
}

// How wide a piece is on one line.
fn Piece.width(self) -> Extent {
  require not @is_empty()
  claim result == width_of(@words) and result < 1 << 118

  @words[1..].sum(word => i128(word.space_before + word.width)) + @words[0].width
}
