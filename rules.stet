// The terms that the claims are written in. They share no code with the layout, so that one slip
// can't change both.

part of tabstops

spec fn width_of(words: [Word]) -> Int {
  if words.size == 0 { return 0 }
  words[0].width + words[1..].sum(word => word.space_before + word.width)
}

spec fn is_whole(row: Row, piece: Piece) -> Bool { row.from == 0 and row.to == piece.words.size }

// A row holds some of its piece's words, and is as wide as they are.
spec fn is_measured(row: Row, piece: Piece) -> Bool {
  row.from < row.to <= piece.words.size and row.width == width_of(piece.words[row.from..row.to])
}

// Only a word that can't be helped is reported, and all else stays inside the margin. The left
// margin is kept by the type of x.
spec fn keeps_margin(row: Row, piece: Piece, ruler: Ruler) -> Bool {
  if row.fit is :too_wide {
    row.to == row.from + 1
      and row.x == 0
      and row.width > ruler.width - ruler.number_zone
      and width_of(piece.words) > ruler.width
  } else {
    row.x + row.width <= ruler.width
  }
}

spec fn keeps_zone(row: Row, piece: Piece, ruler: Ruler) -> Bool {
  is_whole(row, piece)
    or row.fit is :too_wide
    or row.x + row.width <= ruler.width - ruler.number_zone
}

// Whether a row would be aligned if it started at x.
spec fn would_align(x: Int, row: Row, piece: Piece, stop: Stop, ruler: Ruler) -> Bool {
  match stop.align {
    :left => x == stop.at + if row.from > 0 { ruler.hang } else { 0 }
    :right => x + row.width == stop.at
    :center => 0 <= (x + row.width - stop.at) - (stop.at - x) <= 1
    :decimal => is_whole(row, piece) and x + (piece.point else row.width) == stop.at
  }
}

// A row is aligned if it says so. It's only shifted if aligning it would take it past the left
// margin or into the zone.
spec fn has_true_fit(row: Row, piece: Piece, stop: Stop, ruler: Ruler) -> Bool {
  match row.fit {
    :aligned => would_align(row.x, row, piece, stop, ruler)
    :shifted => every x in 0..=ruler.width - ruler.number_zone - row.width {
      not would_align(x, row, piece, stop, ruler)
    }
    :too_wide => true
  }
}

spec fn is_sound(row: Row, piece: Piece, stop: Stop, ruler: Ruler) -> Bool {
  is_measured(row, piece)
    and keeps_margin(row, piece, ruler)
    and keeps_zone(row, piece, ruler)
    and has_true_fit(row, piece, stop, ruler)
}

// The rows hold the first `count` words of a piece, each once and in order.
spec fn hold_words(rows: [Row], count: Int) -> Bool {
  if rows.size == 0 { return count == 0 }
  rows[0].from == 0
    and rows[rows.size - 1].to == count
    and every i in 1..rows.size { rows[i].from == rows[i - 1].to }
}
