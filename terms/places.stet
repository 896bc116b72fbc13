// Terms for where a line or a piece would stand at a stop, and whether it would fit there.

part of tabstops

// Where a line would start if there were no margins and no zone, and it had no hanging indent.
spec fn start_at(stop: Stop, width: Int, point: Int) -> Int {
  stop.at - match stop.align {
    :left => 0
    :right => width
    :center => width / 2
    :decimal => point
  }
}

// Where a piece would start if it were whole and aligned at this stop.
spec fn place_of(piece: Piece, stop: Stop) -> Int {
  start_at(stop, width_of(piece.words), piece.point else width_of(piece.words))
}

// Whether a line of this width, aligned at a stop for text, lies between the left margin and
// `limit`.
spec fn line_fits_up_to(stop: Stop, width: Int, limit: Int) -> Bool {
  match stop.align {
    :left => stop.at < limit and stop.at + width <= limit
    :right => width <= stop.at <= limit
    :center => stop.at < limit and width / 2 <= stop.at and stop.at + (width + 1) / 2 <= limit
    :decimal => false
  }
}

// Whether a whole piece, aligned at any kind of stop, lies between the left margin and `limit`.
spec fn piece_fits_up_to(piece: Piece, stop: Stop, limit: Int) -> Bool {
  place_of(piece, stop) >= 0 and place_of(piece, stop) + width_of(piece.words) <= limit
}

// Whether a whole piece, aligned at a stop for text, lies in a band.
spec fn text_fits_in_band(piece: Piece, stop: Stop, band: Band) -> Bool {
  line_fits_up_to(stop, width_of(piece.words), band.right) and band.left <= place_of(piece, stop)
}

// Whether a whole piece, aligned at its stop, lies where its kind may. It mustn't start left of
// `edge`. Text has to end by the zone, and a number by the margin.
spec fn piece_fits_where_allowed(piece: Piece, stop: Stop, edge: Int, ruler: Ruler) -> Bool {
  limit = if is_text_stop(stop, ruler) { zone_edge(ruler) } else { ruler.width }
  edge <= place_of(piece, stop) and piece_fits_up_to(piece, stop, limit)
}

// Every piece fits whole at its own stop, and is clear of each later one at theirs.
spec fn all_fit(entry: Entry, ruler: Ruler) -> Bool {
  every j, piece in entry.pieces {
    stop = own_stop_of(j, entry, ruler)
    piece.words.size == 0
      or (piece_fits_where_allowed(piece, stop, edge_of(j, ruler), ruler) and every i in 0..j {
        earlier = entry.pieces[i]
        end = place_of(earlier, own_stop_of(i, entry, ruler)) + width_of(earlier.words)
        earlier.words.size == 0 or end + ruler.gap <= place_of(piece, stop)
      })
  }
}

// A piece that has gone to a later stop would fit there whole, and outside the zone.
spec fn fits_if_moved(stop: Stop, piece: Int, entry: Entry, ruler: Ruler) -> Bool {
  stop == own_stop_of(piece, entry, ruler)
    or (has_words(entry, piece) and piece_fits_up_to(entry.pieces[piece], stop, zone_edge(ruler)))
}

// These are README.md's cases in which the page can hold a piece, and it isn't wrapped. If columns
// are kept, shifted text may have to wrap for the next piece.
spec fn stays_whole(piece: Piece, stop: Stop, ruler: Ruler) -> Bool {
  zone = zone_edge(ruler)
  width = width_of(piece.words)
  if piece.words.size == 0 or width > ruler.width { return false }
  if not is_text_stop(stop, ruler) { return stop.align is not :right or stop.at > zone }

  end_inside_margins = min(max(place_of(piece, stop), 0) + width, ruler.width)
  not line_fits_up_to(stop, piece.words[0].width, zone)
    and end_inside_margins <= zone
    and not ruler.keeps_columns
}
