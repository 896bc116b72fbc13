// How a ruler is made to suit a whole list.

part of tabstops

// What follows one tab. Columns are numbered like pieces, so the one after the first tab is 1.
pub data Column { align: Align = :left, has_leader: Bool = false }

// `cut_columns` lists the text columns that got less than they need, from left to right.
pub data Fitted { ruler: Ruler, cut_columns: List<Size> }

// Entries, pieces and columns all count from 0. `least_width` is none if no page would do.
pub type FitError =
  | gutter_too_small
  | bad_dot_width
  | too_many_number_columns
  | decimal_text_column(column: Size)
  | no_column(entry: Size, piece: Size)
  | page_too_narrow(least_width: Length?)

FitError is Shown {
  fn text(self) -> Text {
    match self {
      :gutter_too_small => "the gutter has to be at least 1, and at least the gap"
      :bad_dot_width => "{RulerError.bad_dot_width}"
      :too_many_number_columns => "there are more number columns than tabs"
      :decimal_text_column(column) => "column {column} holds text, so it can't be decimal"
      :no_column(entry, piece) => "piece {piece} of entry {entry} is past the last column"
      :page_too_narrow(some(least)) => "the page is too narrow, and needs a width of {least}"
      :page_too_narrow(none) => "the page is too narrow, and no width would do"
    }
  }
}

// Measures a list and makes its ruler, which keeps its columns. There's one of `columns` for each
// tab, and the last `number_columns` of them hold numbers. The entries' first pieces are in column
// 0, which is left-aligned text. `gutter` is the room between two columns.
pub fn Ruler.fit(
  entries: [Entry],
  width: Length,
  columns: [Column],
  number_columns: Size,
  gutter: Length,
  gap: Length,
  grid: Grid,
  hang: Length = 0,
) -> Fitted fails FitError {
  spec every_column = [Column {}] + columns
  spec text_count = columns.size + 1 - number_columns
  spec is_sensible = makes_sense(entries, every_column, text_count, gutter, gap, grid)
  spec for_text = total_need(entries, 0, text_count, every_column, text_count)
  spec for_numbers = total_need(entries, text_count, columns.size + 1, every_column, text_count)
  spec least = text_count + for_numbers + columns.size * gutter

  claim succeeds == (is_sensible and width >= least)
  claim if is_sensible and width < least {
    fails :page_too_narrow(given) and if given is some(n) { n == least } else { least > 1 << 60 }
  }

  claim if succeeds {
    result.ruler.width == width
      and result.ruler.number_zone == for_numbers + number_columns * gutter
      and result.ruler.gap == gap
      and result.ruler.grid == grid
      and result.ruler.hang == hang
      and result.ruler.keeps_columns
      and are_stops_for(result.ruler.stops, every_column)
      and result.ruler.text_bands.size == text_count
      and are_spaced(result.ruler.text_bands, gutter)
  }

  claim if succeeds {
    result.cut_columns.is_empty() == (for_text + for_numbers + columns.size * gutter <= width)
  }

  claim if succeeds {
    every entry in entries {
      has_stops(entry, result.ruler) and numbers_fit(entry, result.ruler, text_count)
    }
  }

  claim if succeeds and result.cut_columns.is_empty() {
    every entry in entries {
      has_heading(entry, every_column, text_count) or all_fit(entry, result.ruler)
    }
  }

  claim never panics
  claim terminates

  if gutter == 0 or gutter < gap { fail :gutter_too_small }
  if not grid.holds_dot() { fail :bad_dot_width }
  if number_columns > columns.size { fail :too_many_number_columns }

  all = [Column {}] + columns
  texts = all.size - number_columns
  decimal = all[..texts].find_where(column => column.align is :decimal)
  if decimal is some(column) { fail :decimal_text_column(column) }
  for index, entry in entries {
    if entry.piece_past(columns.size) is some(piece) { fail :no_column(index, piece) }
  }

  needs = needs_of(entries, all, texts, hang)

  // The needs add up to the totals that the claims speak of.
  prove needs[..texts].sum(need => need.width()) == for_text
  prove needs[texts..].sum(need => need.width()) == for_numbers

  number_zone = zone_for(needs[texts..], gutter) else fail :page_too_narrow(none)
  reserved = number_zone + i128(texts - 1) * gutter
  if reserved + texts > width { fail :page_too_narrow(Length.of(reserved + texts)) }

  room = Length(width - reserved)
  shares = shares_of(needs[..texts], room)
  widths = shares + needs[texts..].map(need => Length(need.width()))
  bands = side_by_side(widths, gutter, spare: room - shares.sum(), all[..texts])
  stops = stops_in(bands, all, needs)
  text_bands = bands[..texts]
  ruler = Ruler { width, stops, number_zone, gap, grid, hang, keeps_columns: true, text_bands }

  // proofs/bands.stet has the argument. These steps show that it applies to every entry.
  prove is_laid_out(ruler, bands, needs, all, texts, gutter)
  prove are_wide_enough(texts, bands, needs)
  prove if every n, share in shares { share >= needs[n].width() } {
    are_wide_enough(0, bands, needs)
  }

  prove every entry in entries { cover(needs, entry, all, texts) }
  prove every entry in entries {
    numbers_fit(entry, ruler, texts)
      and (not are_wide_enough(0, bands, needs)
        or has_heading(entry, all, texts)
        or all_fit(entry, ruler))
  } by {
    entry_fits(entry, ruler, bands, needs, all, texts, gutter)
  }

  Fitted { ruler, cut_columns: cut_columns(shares, needs) }
}

fn cut_columns(shares: [Length], needs: [Need]) -> List<Size> {
  require shares.size <= needs.size
  claim result.is_empty() == every n, share in shares { share >= needs[n].width() }

  var cut = List<Size>()
  for index, share in shares {
    if share < needs[index].width() { cut.push(index) }
  }

  cut
}

// The width of these number columns, with the gutter before each. It's none if no page is so wide.
fn zone_for(numbers: [Need], gutter: Length) -> Length? {
  spec total = numbers.sum(need => need.width()) + numbers.size * gutter
  claim if result is some(zone) { zone == total } else { total > 1 << 60 }
  claim result is none or every need in numbers { need.width() <= 1 << 60 }

  var zone: Length = 0
  for need in numbers { zone = try Length.of(zone + gutter + need.width()) }
  zone
}

// Places columns of these widths from the left margin, and gives the spare room to the text.
fn side_by_side(widths: [Length], gutter: Length, spare: Length, texts: [Column]) -> List<Band> {
  proved require 0 < texts.size <= widths.size and not texts[0].has_leader
  proved require edge_after(widths.size, widths, gutter) + spare <= 1 << 60
  claim result.size == widths.size and result[0].left == 0
  claim every n, band in result { band.left + widths[n] <= band.right }
  claim are_spaced(result, gutter)
  claim every n, band in result {
    if n >= texts.size - 1 { band.right == edge_after(n + 1, widths, gutter) + spare }
  }

  with_leader = texts.find_where(column => column.has_leader)
  var bands = List<Band>()
  for index, width in widths {
    invariant every n, band in bands {
      has_spare = n >= (with_leader else texts.size - 1)
      band.right == edge_after(n + 1, widths, gutter) + if has_spare { spare } else { 0 }
    }

    start = if bands.last() is some(previous) { previous.right + gutter } else { 0 }
    left = start + if with_leader == index { spare } else { 0 }
    is_widened = with_leader is none and index == texts.size - 1
    bands.push(Band { left, right: left + width + if is_widened { spare } else { 0 } })
  }

  bands
}

// Column 0 has no stop, since its pieces start at their entries' indents.
fn stops_in(bands: [Band], columns: [Column], needs: [Need]) -> List<Stop> {
  require bands.size > 0, bands.size == columns.size == needs.size
  proved require every n, band in bands {
    band.left + (if columns[n].align is :decimal { needs[n].before } else { 0 }) <= band.right
  }

  claim are_stops_for(result, columns)
  claim every tab, stop in result { holds_stop(bands[tab + 1], stop, needs[tab + 1].before) }

  var stops = List<Stop>()
  for index in 1..bands.size {
    Band { left, right } = bands[index]
    Column { align, has_leader } = columns[index]
    at = match align {
      :left => left
      :right => right
      :center => left + (right - left) / 2
      :decimal => left + Length(needs[index].before)
    }

    stops.push(Stop { at, align, has_leader })
  }

  stops
}

// Where the first `count` columns end if there's no spare room.
spec fn edge_after(count: Int, widths: [Length], gutter: Int) -> Int {
  if not (0 <= count <= widths.size) { return 0 }
  widths[..count].sum() + (count - 1) * gutter
}
