// Why a fitted ruler suits its list: each piece that was given room lies in its column's band.

part of tabstops

// The bands are a gap apart from the left margin on, the text ends where the zone starts, and each
// stop is in its place.
spec fn is_laid_out(
  ruler: Ruler,
  bands: [Band],
  needs: [Need],
  columns: [Column],
  texts: Int,
  gutter: Int,
) -> Bool {
  0 < texts <= bands.size
    and bands.size == needs.size == columns.size
    and align_of(0, columns) is :left
    and gutter >= max(ruler.gap, 1)
    and are_spaced(bands, gutter)
    and bands[0].left == 0
    and bands[texts - 1].right == zone_edge(ruler)
    and ruler.text_bands == bands[..texts]
    and are_stops_for(ruler.stops, columns)
    and every band in bands { band.left <= band.right <= ruler.width }
    and every tab, stop in ruler.stops { holds_stop(bands[tab + 1], stop, needs[tab + 1].before) }
}

// The columns from `first` on are as wide as they need to be.
spec fn are_wide_enough(first: Int, bands: [Band], needs: [Need]) -> Bool {
  bands.size == needs.size and every n, band in bands {
    n < first or band.left + needs[n].before + needs[n].after <= band.right
  }
}

// The needs leave room for this entry's pieces.
spec fn cover(needs: [Need], entry: Entry, columns: [Column], texts: Int) -> Bool {
  has_columns(entry, columns) and every n, need in needs {
    if is_counted(entry, n, columns, texts) {
      indent_at(entry, n) + part_before(entry.pieces[n], align_of(n, columns)) <= need.before
        and part_after(entry.pieces[n], align_of(n, columns)) <= need.after
    }
  }
}

spec fn is_in_band(n: Int, entry: Entry, ruler: Ruler, bands: [Band]) -> Bool {
  if not (has_words(entry, n) and n < bands.size) { return false }
  x = place_of(entry.pieces[n], own_stop_of(n, entry, ruler))
  bands[n].left <= x and x + width_of(entry.pieces[n].words) <= bands[n].right
}

proof fn pieces_lie_in_bands(
  first: Int,
  entry: Entry,
  ruler: Ruler,
  bands: [Band],
  needs: [Need],
  columns: [Column],
  texts: Int,
  gutter: Int,
) {
  require is_laid_out(ruler, bands, needs, columns, texts, gutter)
  require cover(needs, entry, columns, texts) and are_wide_enough(first, bands, needs)
  claim every n: Int {
    if n >= first and is_counted(entry, n, columns, texts) { is_in_band(n, entry, ruler, bands) }
  }
}

proof fn entry_fits(
  entry: Entry,
  ruler: Ruler,
  bands: [Band],
  needs: [Need],
  columns: [Column],
  texts: Int,
  gutter: Int,
) {
  require is_laid_out(ruler, bands, needs, columns, texts, gutter)
  require cover(needs, entry, columns, texts) and are_wide_enough(texts, bands, needs)
  claim numbers_fit(entry, ruler, texts) by {
    // Each number lies in its own band, and those bands are in the zone and a gutter apart.
    pieces_lie_in_bands(texts, entry, ruler, bands, needs, columns, texts, gutter)
  }

  claim if are_wide_enough(0, bands, needs) and not has_heading(entry, columns, texts) {
    all_fit(entry, ruler)
  }
}
