// Terms for what a list's columns need, and for how it's set with its fitted ruler.
// `all_columns` starts with column 0, and the first `text_count` of them hold text.

part of tabstops

spec fn align_of(n: Int, all_columns: [Column]) -> Align { all_columns.get(n)?.align else :left }

spec fn is_heading(entry: Entry, n: Int, all_columns: [Column], text_count: Int) -> Bool {
  has_words(entry, n)
    and align_of(n, all_columns) is :left
    and n < text_count - 1
    and every other in 0..text_count { other == n or not has_words(entry, other) }
}

spec fn is_counted(entry: Entry, n: Int, all_columns: [Column], text_count: Int) -> Bool {
  has_words(entry, n) and not is_heading(entry, n, all_columns, text_count)
}

// Only a decimal column's pieces have a point that matters.
spec fn part_before(piece: Piece, align: Align) -> Int {
  if align is :decimal and piece.point is some(point) { point } else { width_of(piece.words) }
}

// The widest part before a point in column n, with the indent in column 0.
spec fn widest_before(entries: [Entry], n: Int, all_columns: [Column], text_count: Int) -> Int {
  claim result >= 0
  claim every entry in entries {
    if is_counted(entry, n, all_columns, text_count) {
      indent_at(entry, n) + part_before(entry.pieces[n], align_of(n, all_columns)) <= result
    }
  }

  entry = entries.last() else return 0
  widest = widest_before(entries[..entries.size - 1], n, all_columns, text_count)
  if not is_counted(entry, n, all_columns, text_count) { return widest }
  max(widest, indent_at(entry, n) + part_before(entry.pieces[n], align_of(n, all_columns)))
}

spec fn indent_at(entry: Entry, n: Int) -> Int {
  if n == 0 { entry.indent } else { 0 }
}

spec fn part_after(piece: Piece, align: Align) -> Int {
  max(width_of(piece.words) - part_before(piece, align), 0)
}

// The widest part from a point on in column n.
spec fn widest_after(entries: [Entry], n: Int, all_columns: [Column], text_count: Int) -> Int {
  claim result >= 0
  claim every entry in entries {
    if is_counted(entry, n, all_columns, text_count) {
      part_after(entry.pieces[n], align_of(n, all_columns)) <= result
    }
  }

  entry = entries.last() else return 0
  widest = widest_after(entries[..entries.size - 1], n, all_columns, text_count)
  if not is_counted(entry, n, all_columns, text_count) { return widest }
  max(widest, part_after(entry.pieces[n], align_of(n, all_columns)))
}

// A need was measured from just these entries.
spec fn is_need_of(
  need: Need,
  entries: [Entry],
  n: Int,
  all_columns: [Column],
  text_count: Int,
) -> Bool {
  need.before == widest_before(entries, n, all_columns, text_count)
    and need.after == widest_after(entries, n, all_columns, text_count)
}

spec fn has_columns(entry: Entry, all_columns: [Column]) -> Bool {
  every n, piece in entry.pieces { piece.words.size == 0 or n < all_columns.size }
}

spec fn need_of(entries: [Entry], n: Int, all_columns: [Column], text_count: Int) -> Int {
  max(
    widest_before(entries, n, all_columns, text_count)
      + widest_after(entries, n, all_columns, text_count),
    1,
  )
}

// What the columns `from..to` need together.
spec fn total_need(
  entries: [Entry],
  from: Int,
  to: Int,
  all_columns: [Column],
  text_count: Int,
) -> Int {
  range_list(from, to).sum(n => need_of(entries, n, all_columns, text_count))
}

// Nothing but a narrow page could stop this list from being fitted.
spec fn makes_sense(
  entries: [Entry],
  all_columns: [Column],
  text_count: Int,
  gutter: Int,
  gap: Int,
  grid: Grid,
) -> Bool {
  gutter >= max(gap, 1)
    and 0 < grid.dot_width <= grid.pitch
    and text_count >= 1
    and every n in 0..text_count { align_of(n, all_columns) is not :decimal }
    and every entry in entries { has_columns(entry, all_columns) }
}

// The ruler has one stop for each column after column 0, with its alignment and its leader.
spec fn are_stops_for(stops: [Stop], all_columns: [Column]) -> Bool {
  stops.size == all_columns.size - 1 and every tab, stop in stops {
    stop.align == all_columns[tab + 1].align and stop.has_leader == all_columns[tab + 1].has_leader
  }
}

// Each number has a stop for numbers, and there it's in the zone and clear of the later numbers.
spec fn numbers_fit(entry: Entry, ruler: Ruler, text_count: Int) -> Bool {
  every j, piece in entry.pieces {
    stop = own_stop_of(j, entry, ruler)
    if j >= text_count and piece.words.size > 0 {
      not is_text_stop(stop, ruler)
        and place_of(piece, stop) >= zone_edge(ruler)
        and piece_fits_up_to(piece, stop, ruler.width)
        and every i in 0..j {
          earlier = entry.pieces[i]
          end = place_of(earlier, own_stop_of(i, entry, ruler)) + width_of(earlier.words)
          i < text_count or earlier.words.size == 0 or end + ruler.gap <= place_of(piece, stop)
        }
    }
  }
}

spec fn has_heading(entry: Entry, all_columns: [Column], text_count: Int) -> Bool {
  any n in 0..text_count { is_heading(entry, n, all_columns, text_count) }
}

// An entry has words in more than one text column, so a reader takes it for a row of the table.
spec fn has_several_cells(entry: Entry, text_count: Int) -> Bool {
  any j in 0..text_count {
    has_words(entry, j) and any i in 0..j { has_words(entry, i) }
  }
}

// A span is a whole piece, aligned at its own stop, and inside the zone.
spec fn is_in_zone(span: Span, entry: Entry, ruler: Ruler) -> Bool {
  has_words(entry, span.piece)
    and span.stop == own_stop_of(span.piece, entry, ruler)
    and is_whole_at(row_of(span), entry.pieces[span.piece], span.stop)
    and zone_edge(ruler) <= span.x
    and span.x + span.width <= ruler.width
}

// Every number is in its place, and on the same line as the others.
spec fn numbers_line_up(spans: [Span], entry: Entry, ruler: Ruler, text_count: Int) -> Bool {
  every j, span in spans {
    if span.piece >= text_count {
      is_in_zone(span, entry, ruler)
        and every i in 0..j { spans[i].piece < text_count or spans[i].line == span.line }
    }
  }
}
