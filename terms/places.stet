// Terms for where a line or a piece would stand at a stop, and whether it would fit there.

part of tabstops

// Where a line would start if there were no margins and no zone, and it had no hanging indent.
spec fn start_at(stop: Stop, width: Int, point: Int) -> Int {
  stop.at - match stop.align {
    :left => 0
    :right => width
    :center => width / 2
    :decimal => point
  }
}

// Where a piece would start if it were whole and aligned at this stop.
spec fn place_of(piece: Piece, stop: Stop) -> Int {
  start_at(stop, width_of(piece.words), piece.point else width_of(piece.words))
}

// Whether a line of this width, aligned at a stop for text, lies between the left margin and
// `limit`.
spec fn fits_at(stop: Stop, width: Int, limit: Int) -> Bool {
  match stop.align {
    :left => stop.at < limit and stop.at + width <= limit
    :right => width <= stop.at <= limit
    :center => stop.at < limit and width / 2 <= stop.at and stop.at + (width + 1) / 2 <= limit
    :decimal => false
  }
}

spec fn is_inside(piece: Piece, stop: Stop, limit: Int) -> Bool {
  place_of(piece, stop) >= 0 and place_of(piece, stop) + width_of(piece.words) <= limit
}

spec fn fits_between(piece: Piece, stop: Stop, band: Band) -> Bool {
  fits_at(stop, width_of(piece.words), band.right) and band.left <= place_of(piece, stop)
}

// A piece mustn't start left of `edge`. Text has to end by the zone, and a number by the margin.
spec fn fits_whole(piece: Piece, stop: Stop, edge: Int, ruler: Ruler) -> Bool {
  limit = ruler.width - if is_text_stop(stop, ruler) { ruler.number_zone } else { 0 }
  edge <= place_of(piece, stop) and is_inside(piece, stop, limit)
}

// Every piece fits whole at its own stop, and is clear of each later one at theirs.
spec fn all_fit(entry: Entry, ruler: Ruler) -> Bool {
  every j, piece in entry.pieces {
    stop = own_stop_of(j, entry, ruler)
    piece.words.size == 0
      or (fits_whole(piece, stop, edge_of(j, ruler), ruler) and every i in 0..j {
        earlier = entry.pieces[i]
        end = place_of(earlier, own_stop_of(i, entry, ruler)) + width_of(earlier.words)
        earlier.words.size == 0 or end + ruler.gap <= place_of(piece, stop)
      })
  }
}

// A piece that has gone to a later stop would fit there whole, and outside the zone.
spec fn has_room_at(stop: Stop, piece: Int, entry: Entry, ruler: Ruler) -> Bool {
  stop == own_stop_of(piece, entry, ruler)
    or (has_words(entry, piece)
      and is_inside(entry.pieces[piece], stop, ruler.width - ruler.number_zone))
}

// These are README.md's cases in which the page can hold a piece, and it isn't wrapped. If columns
// are kept, shifted text may have to wrap for the next piece.
spec fn stays_whole(piece: Piece, stop: Stop, ruler: Ruler) -> Bool {
  zone = ruler.width - ruler.number_zone
  width = width_of(piece.words)
  if piece.words.size == 0 or width > ruler.width { return false }
  if not is_text_stop(stop, ruler) { return stop.align is not :right or stop.at > zone }

  end_inside_margins = min(max(place_of(piece, stop), 0) + width, ruler.width)
  not fits_at(stop, piece.words[0].width, zone)
    and end_inside_margins <= zone
    and not ruler.keeps_columns
}
