// Terms for a ruler's stops and columns.

part of tabstops

// Where the zone begins, and so where text has to end.
spec fn zone_edge(ruler: Ruler) -> Int { ruler.width - ruler.number_zone }

// Every other stop is for numbers.
spec fn is_text_stop(stop: Stop, ruler: Ruler) -> Bool {
  stop.at < zone_edge(ruler) and stop.align is not :decimal
}

// The first piece's stop is its entry's indent.
spec fn own_stop_of(piece: Int, entry: Entry, ruler: Ruler) -> Stop {
  if 0 < piece <= ruler.stops.size { ruler.stops[piece - 1] } else { Stop { at: entry.indent } }
}

// Each stop is on the page, and to the right of all those before it.
spec fn are_in_order(stops: [Stop], width: Int) -> Bool {
  every j, stop in stops {
    stop.at <= width and every i in 0..j { stops[i].at < stop.at }
  }
}

// The left edge of a piece's fitted column, or the margin if it has none.
spec fn edge_of(piece: Int, ruler: Ruler) -> Int {
  if 0 <= piece < ruler.text_bands.size { ruler.text_bands[piece].left } else { 0 }
}

// The text columns lie left of the zone. Column 0 starts at the margin, and each of the others
// holds its stop, which isn't decimal.
spec fn are_text_bands(bands: [Band], stops: [Stop], zone: Int) -> Bool {
  bands.size <= stops.size + 1 and every n, band in bands {
    band.left < band.right <= zone
      and if n == 0 {
        band.left == 0
      } else {
        stops[n - 1].align is not :decimal and holds_stop(band, stops[n - 1], before_point: 0)
      }
  }
}

// A stop is on one of its band's edges or in its middle, or if it's decimal, this far into it.
spec fn holds_stop(band: Band, stop: Stop, before_point: Int) -> Bool {
  band.left <= stop.at <= band.right and match stop.align {
    :left => stop.at == band.left
    :right => stop.at == band.right
    :center => stop.at == (band.left + band.right) / 2
    :decimal => stop.at == band.left + before_point
  }
}

spec fn are_spaced(bands: [Band], gutter: Int) -> Bool {
  every j in 0..bands.size {
    every i in 0..j { bands[i].right + gutter <= bands[j].left }
  }
}
