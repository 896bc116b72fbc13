// The terms that the claims are written in. They share no code with the layout, so that one slip
// can't change both.

part of tabstops

spec fn width_of(words: [Word]) -> Int {
  if words.size == 0 { return 0 }
  words[0].width + words[1..].sum(word => word.space_before + word.width)
}

spec fn is_whole(row: Row, piece: Piece) -> Bool { row.from == 0 and row.to == piece.words.size }

// A row holds some of its piece's words, and is as wide as they are.
spec fn is_measured(row: Row, piece: Piece) -> Bool {
  row.from < row.to <= piece.words.size and row.width == width_of(piece.words[row.from..row.to])
}

// Only a word that can't be helped is reported, and all else stays inside the margin. The left
// margin is kept by the type of x.
spec fn keeps_margin(row: Row, ruler: Ruler) -> Bool {
  if row.fit is :too_wide {
    row.to == row.from + 1 and row.x == 0 and row.width > ruler.width - ruler.number_zone
  } else {
    row.x + row.width <= ruler.width
  }
}

// Whether a line of this width, aligned at a stop for text, lies between the left margin and
// `limit`.
spec fn fits_at(stop: Stop, width: Int, limit: Int) -> Bool {
  match stop.align {
    :left => stop.at < limit and stop.at + width <= limit
    :right => width <= stop.at <= limit
    :center => stop.at < limit and width / 2 <= stop.at and stop.at + (width + 1) / 2 <= limit
    :decimal => false
  }
}

// These are README.md's cases in which the page can hold a piece, and it isn't wrapped. If columns
// are kept, shifted text may have to wrap for the next piece.
spec fn stays_whole(piece: Piece, stop: Stop, ruler: Ruler) -> Bool {
  zone = ruler.width - ruler.number_zone
  width = width_of(piece.words)
  if piece.words.size == 0 or width > ruler.width { return false }
  if not is_text_stop(stop, ruler) { return stop.align is not :right or stop.at > zone }

  end_inside_margins = min(max(place_of(piece, stop), 0) + width, ruler.width)
  not fits_at(stop, piece.words[0].width, zone)
    and end_inside_margins <= zone
    and not ruler.keeps_columns
}

// Only such a piece enters the zone, apart from a word that's reported.
spec fn keeps_zone(row: Row, piece: Piece, stop: Stop, ruler: Ruler) -> Bool {
  if stays_whole(piece, stop, ruler) { return is_whole(row, piece) and row.fit is not :too_wide }
  row.fit is :too_wide or row.x + row.width <= ruler.width - ruler.number_zone
}

// Whether a row would be aligned if it started at x.
spec fn would_align(x: Int, row: Row, piece: Piece, stop: Stop, ruler: Ruler) -> Bool {
  match stop.align {
    :left => x == stop.at + if row.from > 0 { ruler.hang } else { 0 }
    :right => x + row.width == stop.at
    :center => 0 <= (x + row.width - stop.at) - (stop.at - x) <= 1
    :decimal => is_whole(row, piece) and x + (piece.point else row.width) == stop.at
  }
}

// Where a line would start if there were no margins and no zone, and it had no hanging indent.
spec fn start_at(stop: Stop, width: Int, point: Int) -> Int {
  stop.at - match stop.align {
    :left => 0
    :right => width
    :center => width / 2
    :decimal => point
  }
}

// A shifted row has moved no further than it must. A piece that stays whole only gives way to the
// margins, and a wrapped line to the zone too, even if it's the piece's only word. At a decimal
// stop, a wrapped line has no point to align, so it counts as shifted even if it ends there.
spec fn is_least_shift(row: Row, piece: Piece, stop: Stop, ruler: Ruler) -> Bool {
  is_line = not stays_whole(piece, stop, ruler)
  limit = ruler.width - if is_line { ruler.number_zone } else { 0 }
  hang = if stop.align is :left and row.from > 0 { ruler.hang } else { 0 }
  point = if is_line { row.width } else { piece.point else row.width }
  wanted = start_at(stop, row.width, point) + hang
  if wanted < 0 { return row.x == 0 }
  if wanted + row.width > limit { return row.x + row.width == limit }
  row.x == wanted and is_line and stop.align is :decimal
}

// One word has given up some of its hanging indent to keep to its column. It ends short of the
// zone, so it wasn't moved for that. `makes_room` says how much it gives up.
spec fn has_less_hang(row: Row, stop: Stop, ruler: Ruler) -> Bool {
  ruler.keeps_columns
    and stop.align is :left
    and row.from > 0
    and row.to == row.from + 1
    and stop.at <= row.x < stop.at + ruler.hang
    and row.x + row.width < ruler.width - ruler.number_zone
}

spec fn has_true_fit(row: Row, piece: Piece, stop: Stop, ruler: Ruler) -> Bool {
  match row.fit {
    :aligned => would_align(row.x, row, piece, stop, ruler)
    :shifted => is_least_shift(row, piece, stop, ruler) or has_less_hang(row, stop, ruler)
    :too_wide => true
  }
}

spec fn is_sound(row: Row, piece: Piece, stop: Stop, ruler: Ruler) -> Bool {
  is_measured(row, piece)
    and keeps_margin(row, ruler)
    and keeps_zone(row, piece, stop, ruler)
    and has_true_fit(row, piece, stop, ruler)
}

// The rows hold the first `count` words of a piece, each once and in order.
spec fn hold_words(rows: [Row], count: Int) -> Bool {
  if rows.size == 0 { return count == 0 }
  rows[0].from == 0
    and rows[rows.size - 1].to == count
    and every i in 1..rows.size { rows[i].from == rows[i - 1].to }
}

spec fn row_of(span: Span) -> Row {
  Row { from: span.from, to: span.to, x: span.x, width: span.width, fit: span.fit }
}

// Every span is on a later line than each one before it, or at least `gap` to its right.
spec fn never_overlap(spans: [Span], gap: Int) -> Bool {
  every j in 0..spans.size {
    every i in 0..j {
      spans[i].line < spans[j].line
        or (spans[i].line == spans[j].line and spans[i].x + spans[i].width + gap <= spans[j].x)
    }
  }
}

// The first line is 0, and none is skipped. A span starts a new line exactly if it carries on a
// wrapped piece, or wouldn't be clear of the span before it.
spec fn waste_no_line(spans: [Span], gap: Int) -> Bool {
  (spans.size == 0 or spans[0].line == 0) and every i in 1..spans.size {
    is_clear = spans[i - 1].x + spans[i - 1].width + gap <= spans[i].x
    spans[i].line == spans[i - 1].line + if spans[i].from == 0 and is_clear { 0 } else { 1 }
  }
}

// The count covers every span, and there's no blank line at the end of an entry that has words.
spec fn take_lines(spans: [Span], count: Int) -> Bool {
  if spans.size == 0 { return count == 1 }
  spans[spans.size - 1].line == count - 1 and every span in spans { span.line < count }
}

// A word's position in the whole entry, counting from 0.
spec fn position(entry: Entry, piece: Int, word: Int) -> Int {
  if not (0 <= piece <= entry.pieces.size) { return -1 }
  entry.pieces[..piece].sum(earlier => earlier.words.size) + word
}

// The spans hold the first `count` words of an entry, each once and in order.
spec fn hold_entry(spans: [Span], entry: Entry, count: Int) -> Bool {
  if spans.size == 0 { return count == 0 }
  last = spans[spans.size - 1]
  position(entry, spans[0].piece, spans[0].from) == 0
    and position(entry, last.piece, last.to) == count
    and every i in 1..spans.size {
      position(entry, spans[i].piece, spans[i].from)
        == position(entry, spans[i - 1].piece, spans[i - 1].to)
    }
}

// Each stop is on the page, and to the right of all those before it.
spec fn are_in_order(stops: [Stop], width: Int) -> Bool {
  every j, stop in stops {
    stop.at <= width and every i in 0..j { stops[i].at < stop.at }
  }
}

// The text columns lie left of the zone. Column 0 starts at the margin, and each of the others has
// its stop on one of its edges or in its middle.
spec fn hold_stops(bands: [Band], stops: [Stop], zone: Int) -> Bool {
  bands.size <= stops.size + 1 and every n, band in bands {
    band.left < band.right <= zone
      and if n == 0 { band.left == 0 } else { holds_stop(band, stops[n - 1]) }
  }
}

spec fn holds_stop(band: Band, stop: Stop) -> Bool {
  match stop.align {
    :left => stop.at == band.left
    :right => stop.at == band.right
    :center => stop.at == (band.left + band.right) / 2
    :decimal => false
  }
}

spec fn is_text_stop(stop: Stop, ruler: Ruler) -> Bool {
  stop.at < ruler.width - ruler.number_zone and stop.align is not :decimal
}

// A piece that has gone to a later stop would fit there whole, and outside the zone.
spec fn has_room_at(stop: Stop, piece: Int, entry: Entry, ruler: Ruler) -> Bool {
  stop == own_stop_of(piece, entry, ruler)
    or (has_words(entry, piece)
      and is_inside(entry.pieces[piece], stop, ruler.width - ruler.number_zone))
}

// A piece is at its own stop, unless it has gone from one text stop to a later one.
spec fn may_use(stop: Stop, piece: Int, entry: Entry, ruler: Ruler) -> Bool {
  if piece == 0 {
    return stop.at == entry.indent and stop.align is :left and not stop.has_leader
  }

  if not (0 < piece <= ruler.stops.size) { return false }
  own = ruler.stops[piece - 1]
  stop == own
    or (is_text_stop(own, ruler) and is_text_stop(stop, ruler) and ruler.stops[piece..].has(stop))
}

spec fn is_in_place(span: Span, entry: Entry, ruler: Ruler) -> Bool {
  span.piece < entry.pieces.size
    and may_use(span.stop, span.piece, entry, ruler)
    and has_room_at(span.stop, span.piece, entry, ruler)
    and is_sound(row_of(span), entry.pieces[span.piece], span.stop, ruler)
}

spec fn own_stop_of(piece: Int, entry: Entry, ruler: Ruler) -> Stop {
  if 0 < piece <= ruler.stops.size { ruler.stops[piece - 1] } else { Stop { at: entry.indent } }
}

// The only text in the numbers' column is a single word that can't be kept out, and is reported.
spec fn spares_zone(span: Span, entry: Entry, ruler: Ruler) -> Bool {
  zone = ruler.width - ruler.number_zone
  span.x + span.width <= zone
    or not is_text_stop(own_stop_of(span.piece, entry, ruler), ruler)
    or (span.to == span.from + 1 and span.width > zone and span.fit is :too_wide)
}

// No text stands left of its fitted column, apart from one word that's wider than the column.
spec fn starts_in_column(span: Span, ruler: Ruler) -> Bool {
  band = ruler.text_bands.get(span.piece) else return true
  span.x >= band.left or (span.to == span.from + 1 and span.width > band.right - band.left)
}

// After the first tab, each piece's stop is to the right of those of all the pieces before it.
spec fn share_no_stop(spans: [Span]) -> Bool {
  every j in 0..spans.size {
    every i in 0..j {
      if 0 < spans[i].piece < spans[j].piece { spans[i].stop.at < spans[j].stop.at }
    }
  }
}

// Where a piece would start if it were whole and aligned at this stop.
spec fn place_of(piece: Piece, stop: Stop) -> Int {
  start_at(stop, width_of(piece.words), piece.point else width_of(piece.words))
}

spec fn is_inside(piece: Piece, stop: Stop, limit: Int) -> Bool {
  place_of(piece, stop) >= 0 and place_of(piece, stop) + width_of(piece.words) <= limit
}

spec fn edge_of(piece: Int, ruler: Ruler) -> Int {
  if 0 <= piece < ruler.text_bands.size { ruler.text_bands[piece].left } else { 0 }
}

// A piece mustn't start left of `edge`. Text has to end by the zone, and a number by the margin.
spec fn fits_whole(piece: Piece, stop: Stop, edge: Int, ruler: Ruler) -> Bool {
  limit = ruler.width - if is_text_stop(stop, ruler) { ruler.number_zone } else { 0 }
  edge <= place_of(piece, stop) and is_inside(piece, stop, limit)
}

spec fn is_whole_at(row: Row, piece: Piece, stop: Stop) -> Bool {
  is_whole(row, piece) and row.fit is :aligned and row.x == place_of(piece, stop)
}

// A number that the margins allow at its own stop is drawn whole and exactly there, whatever else
// is in the entry. Fitted text at a right stop on the zone's edge has to fit its column too.
spec fn keeps_column(span: Span, entry: Entry, ruler: Ruler) -> Bool {
  piece = entry.pieces.get(span.piece) else return false
  own = own_stop_of(span.piece, entry, ruler)
  is_text_stop(own, ruler)
    or not fits_whole(piece, own, edge_of(span.piece, ruler), ruler)
    or is_whole_at(row_of(span), piece, own)
}

// A line ends by `limit`, apart from NOTES.md's cases in which it can't. A word that has given up
// some of its hanging indent ends just there.
spec fn makes_room(row: Row, piece: Piece, stop: Stop, ruler: Ruler, limit: Int) -> Bool {
  if has_less_hang(row, stop, ruler) { return row.x + row.width == limit }
  row.x + row.width <= limit
    or not is_text_stop(stop, ruler)
    or stays_whole(piece, stop, ruler)
    or not fits_at(stop, 0, limit)
    or (row.to == row.from + 1 and not fits_at(stop, row.width, limit))
}

spec fn is_next(next: Int, piece: Int, entry: Entry) -> Bool {
  piece < next and has_words(entry, next) and are_empty(piece + 1, next, entry)
}

// Each line makes room for the next piece's first, and gives up no hang if there's no such piece.
spec fn wrap_in_columns(spans: [Span], entry: Entry, ruler: Ruler) -> Bool {
  every span in spans {
    is_last = are_empty(span.piece + 1, entry.pieces.size, entry)
    has_words(entry, span.piece)
      and not (is_last and has_less_hang(row_of(span), span.stop, ruler))
      and every next in spans {
        if next.from == 0 and is_next(next.piece, span.piece, entry) {
          makes_room(row_of(span), entry.pieces[span.piece], span.stop, ruler, next.x - ruler.gap)
        }
      }
  }
}

spec fn are_at_own_stops(spans: [Span], entry: Entry, ruler: Ruler) -> Bool {
  every span in spans { span.stop == own_stop_of(span.piece, entry, ruler) }
}

// Every piece fits whole at its own stop, and is clear of each later one at theirs.
spec fn all_fit(entry: Entry, ruler: Ruler) -> Bool {
  every j, piece in entry.pieces {
    stop = own_stop_of(j, entry, ruler)
    piece.words.size == 0
      or (fits_whole(piece, stop, edge_of(j, ruler), ruler) and every i in 0..j {
        earlier = entry.pieces[i]
        end = place_of(earlier, own_stop_of(i, entry, ruler)) + width_of(earlier.words)
        earlier.words.size == 0 or end + ruler.gap <= place_of(piece, stop)
      })
  }
}

// A span is a whole piece, aligned at its own stop on the first line.
spec fn is_undisturbed(span: Span, entry: Entry, ruler: Ruler) -> Bool {
  has_words(entry, span.piece)
    and span.line == 0
    and span.stop == own_stop_of(span.piece, entry, ruler)
    and is_whole_at(row_of(span), entry.pieces[span.piece], span.stop)
}

spec fn has_words(entry: Entry, piece: Int) -> Bool {
  0 <= piece < entry.pieces.size and entry.pieces[piece].words.size > 0
}

spec fn has_stops(entry: Entry, ruler: Ruler) -> Bool {
  every index, piece in entry.pieces { piece.words.size == 0 or index <= ruler.stops.size }
}

// The right edge of a run's last dot.
spec fn end_of(dots: Dots, grid: Grid) -> Int {
  dots.x + (dots.count - 1) * grid.pitch + grid.dot_width
}

spec fn is_on_grid(dots: Dots, grid: Grid) -> Bool {
  grid.pitch > 0
    and dots.pitch == grid.pitch
    and dots.x % grid.pitch == 0
    and dots.count >= max(grid.min_dots, 1)
}

// A run is inside the margin, and at least the ruler's gap from each span on its line.
spec fn keeps_clear(dots: Dots, spans: [Span], ruler: Ruler) -> Bool {
  end = end_of(dots, ruler.grid)
  end <= ruler.width and every span in spans {
    span.line != dots.line or span.x + span.width + ruler.gap <= dots.x or end + ruler.gap <= span.x
  }
}

// Where the gap before `spans[index]` begins, as NOTES.md gives it.
spec fn gap_start(index: Int, spans: [Span], indent: Int, ruler: Ruler) -> Int {
  if not (0 < index < spans.size) { return indent }
  before = spans[index - 1]
  if before.line == spans[index].line { return before.x + before.width + ruler.gap }
  if before.stop.align is :left { before.stop.at + ruler.hang } else { before.x }
}

spec fn wants_dots(span: Span) -> Bool { span.stop.has_leader and span.from == 0 }

// A run lies in `start..end`, and there's no room for another dot at either end of it.
spec fn fills(dots: Dots, start: Int, end: Int, grid: Grid) -> Bool {
  start <= dots.x < start + grid.pitch and end - grid.pitch < end_of(dots, grid) <= end
}

// The shortest run that's allowed would fit in `start..end`, from the grid's first place there.
spec fn has_room(start: Int, end: Int, grid: Grid) -> Bool {
  if grid.pitch == 0 { return false }
  first = (start + grid.pitch - 1) / grid.pitch * grid.pitch
  first + max(grid.min_dots - 1, 0) * grid.pitch + grid.dot_width <= end
}

// A run fills the gap before `spans[index]`, which is the start of a piece at a stop with a leader.
spec fn leads_to(index: Int, dots: Dots, spans: [Span], indent: Int, ruler: Ruler) -> Bool {
  span = spans.get(index) else return false
  wants_dots(span)
    and dots.line == span.line
    and fills(dots, gap_start(index, spans, indent, ruler), span.x - ruler.gap, ruler.grid)
}

// Every run leads to one of the first `count` spans.
spec fn are_wanted(leaders: [Dots], count: Int, spans: [Span], indent: Int, ruler: Ruler) -> Bool {
  every dots in leaders {
    any index in 0..count { leads_to(index, dots, spans, indent, ruler) }
  }
}

// Each of the first `count` spans has its run, if it wants one and its gap has room.
spec fn miss_no_gap(leaders: [Dots], count: Int, spans: [Span], indent: Int, ruler: Ruler) -> Bool {
  every index, span in spans {
    start = gap_start(index, spans, indent, ruler)
    if index < count and wants_dots(span) and has_room(start, span.x - ruler.gap, ruler.grid) {
      any dots in leaders { leads_to(index, dots, spans, indent, ruler) }
    }
  }
}

// Every run is on a later line than each one before it, or wholly to its right.
spec fn are_apart(leaders: [Dots], grid: Grid) -> Bool {
  every j in 0..leaders.size {
    every i in 0..j {
      leaders[i].line < leaders[j].line
        or (leaders[i].line == leaders[j].line and end_of(leaders[i], grid) <= leaders[j].x)
    }
  }
}
