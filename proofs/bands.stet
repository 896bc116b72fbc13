// Why a fitted ruler suits its list: each piece that was given room lies in its column's band.

part of tabstops

// The needs add up to the totals that the claims speak of.
proof fn needs_add_up(needs: [Need], entries: [Entry], all_columns: [Column], text_count: Int) {
  require 0 <= text_count <= needs.size
  require every n, need in needs { is_need_of(need, entries, n, all_columns, text_count) }
  claim needs[..text_count].sum(need => need.width())
    == total_need(entries, 0, text_count, all_columns, text_count)
  claim needs[text_count..].sum(need => need.width())
    == total_need(entries, text_count, needs.size, all_columns, text_count)
}

// The bands are a gap apart from the left margin on, the text ends where the zone starts, and each
// stop is in its place.
spec fn is_laid_out(
  ruler: Ruler,
  bands: [Band],
  needs: [Need],
  all_columns: [Column],
  text_count: Int,
  gutter: Int,
) -> Bool {
  0 < text_count <= bands.size
    and bands.size == needs.size == all_columns.size
    and align_of(0, all_columns) is :left
    and gutter >= max(ruler.gap, 1)
    and are_spaced(bands, gutter)
    and bands[0].left == 0
    and bands[text_count - 1].right == zone_edge(ruler)
    and ruler.text_bands == bands[..text_count]
    and are_stops_for(ruler.stops, all_columns)
    and every band in bands { band.left <= band.right <= ruler.width }
    and every tab, stop in ruler.stops { holds_stop(bands[tab + 1], stop, needs[tab + 1].before) }
}

// The columns from `first` on are as wide as they need to be.
spec fn are_wide_enough(first: Int, bands: [Band], needs: [Need]) -> Bool {
  bands.size == needs.size and every n, band in bands {
    n < first or band.left + needs[n].before + needs[n].after <= band.right
  }
}

// The needs leave room for this entry's pieces.
spec fn cover(needs: [Need], entry: Entry, all_columns: [Column], text_count: Int) -> Bool {
  has_columns(entry, all_columns) and every n, need in needs {
    if is_counted(entry, n, all_columns, text_count) {
      indent_at(entry, n) + part_before(entry.pieces[n], align_of(n, all_columns)) <= need.before
        and part_after(entry.pieces[n], align_of(n, all_columns)) <= need.after
    }
  }
}

spec fn is_in_band(n: Int, entry: Entry, ruler: Ruler, bands: [Band]) -> Bool {
  if not (has_words(entry, n) and n < bands.size) { return false }
  x = place_of(entry.pieces[n], own_stop_of(n, entry, ruler))
  bands[n].left <= x and x + width_of(entry.pieces[n].words) <= bands[n].right
}

proof fn pieces_lie_in_bands(
  first: Int,
  entry: Entry,
  ruler: Ruler,
  bands: [Band],
  needs: [Need],
  all_columns: [Column],
  text_count: Int,
  gutter: Int,
) {
  require is_laid_out(ruler, bands, needs, all_columns, text_count, gutter)
  require cover(needs, entry, all_columns, text_count) and are_wide_enough(first, bands, needs)
  claim every n: Int {
    if n >= first and is_counted(entry, n, all_columns, text_count) {
      is_in_band(n, entry, ruler, bands)
    }
  }
}

proof fn entry_fits(
  entry: Entry,
  ruler: Ruler,
  bands: [Band],
  needs: [Need],
  all_columns: [Column],
  text_count: Int,
  gutter: Int,
) {
  require is_laid_out(ruler, bands, needs, all_columns, text_count, gutter)
  require cover(needs, entry, all_columns, text_count) and are_wide_enough(text_count, bands, needs)
  claim numbers_fit(entry, ruler, text_count) by {
    // Each number lies in its own band, and those bands are in the zone and a gutter apart.
    pieces_lie_in_bands(text_count, entry, ruler, bands, needs, all_columns, text_count, gutter)
  }

  claim if are_wide_enough(0, bands, needs) and not has_heading(entry, all_columns, text_count) {
    all_fit(entry, ruler)
  }
}

// The needs were measured from the whole list, so `entry_fits` applies to each of its entries.
proof fn list_fits(
  entries: [Entry],
  ruler: Ruler,
  bands: [Band],
  needs: [Need],
  all_columns: [Column],
  text_count: Int,
  gutter: Int,
) {
  require is_laid_out(ruler, bands, needs, all_columns, text_count, gutter)
  require are_wide_enough(text_count, bands, needs)
  require every entry in entries { has_columns(entry, all_columns) }
  require every n, need in needs { is_need_of(need, entries, n, all_columns, text_count) }
  claim every entry in entries {
    numbers_fit(entry, ruler, text_count)
      and (not are_wide_enough(0, bands, needs)
        or has_heading(entry, all_columns, text_count)
        or all_fit(entry, ruler))
  } by {
    entry_fits(entry, ruler, bands, needs, all_columns, text_count, gutter)
  }
}
