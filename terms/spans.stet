// Terms for an entry's spans: first the lines that they're on, then their stops and places, and
// last how they keep to their columns.

part of tabstops

spec fn row_of(span: Span) -> Row {
  Row { from: span.from, to: span.to, x: span.x, width: span.width, fit: span.fit }
}

// Every span is on a later line than each one before it, or at least `gap` to its right.
spec fn never_overlap(spans: [Span], gap: Int) -> Bool {
  every j in 0..spans.size {
    every i in 0..j {
      spans[i].line < spans[j].line
        or (spans[i].line == spans[j].line and spans[i].x + spans[i].width + gap <= spans[j].x)
    }
  }
}

// The first line is 0, and none is skipped. A span starts a new line exactly if it carries on a
// wrapped piece, or wouldn't be clear of the span before it.
spec fn waste_no_line(spans: [Span], gap: Int) -> Bool {
  (spans.size == 0 or spans[0].line == 0) and every i in 1..spans.size {
    is_clear = spans[i - 1].x + spans[i - 1].width + gap <= spans[i].x
    spans[i].line == spans[i - 1].line + if spans[i].from == 0 and is_clear { 0 } else { 1 }
  }
}

// The count covers every span, and there's no blank line at the end of an entry that has words.
spec fn take_lines(spans: [Span], count: Int) -> Bool {
  if spans.size == 0 { return count == 1 }
  spans[spans.size - 1].line == count - 1 and every span in spans { span.line < count }
}

// The spans hold the first `count` words of an entry, each once and in order.
spec fn hold_entry(spans: [Span], entry: Entry, count: Int) -> Bool {
  if spans.size == 0 { return count == 0 }
  last = spans[spans.size - 1]
  position(entry, spans[0].piece, spans[0].from) == 0
    and position(entry, last.piece, last.to) == count
    and every i in 1..spans.size {
      position(entry, spans[i].piece, spans[i].from)
        == position(entry, spans[i - 1].piece, spans[i - 1].to)
    }
}

// A piece is at its own stop, unless it has gone from one text stop to a later one.
spec fn may_use(stop: Stop, piece: Int, entry: Entry, ruler: Ruler) -> Bool {
  if piece == 0 {
    return stop.at == entry.indent and stop.align is :left and not stop.has_leader
  }

  if not (0 < piece <= ruler.stops.size) { return false }
  own = ruler.stops[piece - 1]
  stop == own
    or (is_text_stop(own, ruler) and is_text_stop(stop, ruler) and ruler.stops[piece..].has(stop))
}

// After the first tab, each piece's stop is to the right of those of all the pieces before it.
spec fn share_no_stop(spans: [Span]) -> Bool {
  every j in 0..spans.size {
    every i in 0..j {
      if 0 < spans[i].piece < spans[j].piece { spans[i].stop.at < spans[j].stop.at }
    }
  }
}

spec fn is_in_place(span: Span, entry: Entry, ruler: Ruler) -> Bool {
  span.piece < entry.pieces.size
    and may_use(span.stop, span.piece, entry, ruler)
    and fits_if_moved(span.stop, span.piece, entry, ruler)
    and is_sound(row_of(span), entry.pieces[span.piece], span.stop, ruler)
}

// A span is a whole piece, aligned at its own stop on the first line.
spec fn is_undisturbed(span: Span, entry: Entry, ruler: Ruler) -> Bool {
  has_words(entry, span.piece)
    and span.line == 0
    and span.stop == own_stop_of(span.piece, entry, ruler)
    and is_whole_at(row_of(span), entry.pieces[span.piece], span.stop)
}

// A number that the margins allow at its own stop is drawn whole and exactly there, whatever else
// is in the entry. Fitted text at a right stop on the zone's edge has to fit its column too.
spec fn keeps_number_aligned(span: Span, entry: Entry, ruler: Ruler) -> Bool {
  piece = entry.pieces.get(span.piece) else return false
  own = own_stop_of(span.piece, entry, ruler)
  is_text_stop(own, ruler)
    or not piece_fits_where_allowed(piece, own, edge_of(span.piece, ruler), ruler)
    or is_whole_at(row_of(span), piece, own)
}

// The only text in the numbers' column is a single word that can't be kept out, and is reported.
spec fn keeps_text_out_of_zone(span: Span, entry: Entry, ruler: Ruler) -> Bool {
  zone = zone_edge(ruler)
  span.x + span.width <= zone
    or not is_text_stop(own_stop_of(span.piece, entry, ruler), ruler)
    or (span.to == span.from + 1 and span.width > zone and span.fit is :too_wide)
}

spec fn are_at_own_stops(spans: [Span], entry: Entry, ruler: Ruler) -> Bool {
  every span in spans { span.stop == own_stop_of(span.piece, entry, ruler) }
}

// Each line makes room for the next piece's first, and gives up no hang if there's no such piece.
spec fn wrap_in_columns(spans: [Span], entry: Entry, ruler: Ruler) -> Bool {
  every span in spans {
    is_last = are_empty(span.piece + 1, entry.pieces.size, entry)
    has_words(entry, span.piece)
      and not (is_last and has_less_hang(row_of(span), span.stop, ruler))
      and every next in spans {
        if next.from == 0 and is_next(next.piece, span.piece, entry) {
          makes_room(row_of(span), entry.pieces[span.piece], span.stop, ruler, next.x - ruler.gap)
        }
      }
  }
}

// No text stands left of its fitted column, apart from one word that's wider than the column.
spec fn starts_in_column(span: Span, ruler: Ruler) -> Bool {
  band = ruler.text_bands.get(span.piece) else return true
  span.x >= band.left or (span.to == span.from + 1 and span.width > band.right - band.left)
}
