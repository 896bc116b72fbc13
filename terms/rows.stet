// Terms for the rows of one piece, with no regard to the lines that they're put on.

part of tabstops

// The rows hold the first `count` words of a piece, each once and in order.
spec fn hold_words(rows: [Row], count: Int) -> Bool {
  if rows.size == 0 { return count == 0 }
  rows[0].from == 0
    and rows[rows.size - 1].to == count
    and every i in 1..rows.size { rows[i].from == rows[i - 1].to }
}

spec fn is_whole(row: Row, piece: Piece) -> Bool { row.from == 0 and row.to == piece.words.size }

spec fn is_whole_at(row: Row, piece: Piece, stop: Stop) -> Bool {
  is_whole(row, piece) and row.fit is :aligned and row.x == place_of(piece, stop)
}

// All the rules for one row, which are defined below.
spec fn is_sound(row: Row, piece: Piece, stop: Stop, ruler: Ruler) -> Bool {
  is_measured(row, piece)
    and keeps_margin(row, ruler)
    and is_whole_or_out_of_zone(row, piece, stop, ruler)
    and has_true_fit(row, piece, stop, ruler)
}

// A row holds some of its piece's words, and is as wide as they are.
spec fn is_measured(row: Row, piece: Piece) -> Bool {
  row.from < row.to <= piece.words.size and row.width == width_of(piece.words[row.from..row.to])
}

// Only a word that can't be helped is reported, and all else stays inside the margin. The left
// margin is kept by the type of x.
spec fn keeps_margin(row: Row, ruler: Ruler) -> Bool {
  if row.fit is :too_wide {
    row.to == row.from + 1 and row.x == 0 and row.width > zone_edge(ruler)
  } else {
    row.x + row.width <= ruler.width
  }
}

// A piece that has to stay whole does. Any other keeps out of the zone, apart from a word that's
// reported.
spec fn is_whole_or_out_of_zone(row: Row, piece: Piece, stop: Stop, ruler: Ruler) -> Bool {
  if stays_whole(piece, stop, ruler) { return is_whole(row, piece) and row.fit is not :too_wide }
  row.fit is :too_wide or row.x + row.width <= zone_edge(ruler)
}

spec fn has_true_fit(row: Row, piece: Piece, stop: Stop, ruler: Ruler) -> Bool {
  match row.fit {
    :aligned => would_align(row.x, row, piece, stop, ruler)
    :shifted => is_least_shift(row, piece, stop, ruler) or has_less_hang(row, stop, ruler)
    :too_wide => true
  }
}

// Whether a row would be aligned if it started at x.
spec fn would_align(x: Int, row: Row, piece: Piece, stop: Stop, ruler: Ruler) -> Bool {
  match stop.align {
    :left => x == stop.at + if row.from > 0 { ruler.hang } else { 0 }
    :right => x + row.width == stop.at
    :center => 0 <= (x + row.width - stop.at) - (stop.at - x) <= 1
    :decimal => is_whole(row, piece) and x + (piece.point else row.width) == stop.at
  }
}

// A shifted row has moved no further than it must. A piece that stays whole only gives way to the
// margins, and a wrapped line to the zone too, even if it's the piece's only word. At a decimal
// stop, a wrapped line has no point to align, so it counts as shifted even if it ends there.
spec fn is_least_shift(row: Row, piece: Piece, stop: Stop, ruler: Ruler) -> Bool {
  is_line = not stays_whole(piece, stop, ruler)
  limit = if is_line { zone_edge(ruler) } else { ruler.width }
  hang = if stop.align is :left and row.from > 0 { ruler.hang } else { 0 }
  point = if is_line { row.width } else { piece.point else row.width }
  wanted = start_at(stop, row.width, point) + hang
  if wanted < 0 { return row.x == 0 }
  if wanted + row.width > limit { return row.x + row.width == limit }
  row.x == wanted and is_line and stop.align is :decimal
}

// One word has given up some of its hanging indent to keep to its column. It ends short of the
// zone, so it wasn't moved for that. `makes_room` says how much it gives up.
spec fn has_less_hang(row: Row, stop: Stop, ruler: Ruler) -> Bool {
  ruler.keeps_columns
    and stop.align is :left
    and row.from > 0
    and row.to == row.from + 1
    and stop.at <= row.x < stop.at + ruler.hang
    and row.x + row.width < zone_edge(ruler)
}

// A line ends by `limit`, apart from README.md's cases in which it can't. A word that has given up
// some of its hanging indent ends just there.
spec fn makes_room(row: Row, piece: Piece, stop: Stop, ruler: Ruler, limit: Int) -> Bool {
  if has_less_hang(row, stop, ruler) { return row.x + row.width == limit }
  row.x + row.width <= limit
    or not is_text_stop(stop, ruler)
    or stays_whole(piece, stop, ruler)
    or not line_fits_up_to(stop, 0, limit)
    or (row.to == row.from + 1 and not line_fits_up_to(stop, row.width, limit))
}
