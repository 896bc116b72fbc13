// How a ruler is made to suit a whole list.

part of tabstops

// What follows one tab. Columns are numbered like pieces, so the one after the first tab is 1.
pub data Column { align: Align = :left, has_leader: Bool = false }

// `cut_columns` lists the text columns that got less than they need, from left to right.
pub data Fitted { ruler: Ruler, cut_columns: List<Size> }

// Entries, pieces and columns all count from 0. `least_width` is none if no page would do.
pub type FitError =
  | gutter_too_small
  | bad_dot_width
  | too_many_number_columns
  | decimal_text_column(column: Size)
  | no_column(entry: Size, piece: Size)
  | page_too_narrow(least_width: Length?)

FitError is Shown {
  fn text(self) -> Text {
    match self {
      :gutter_too_small => "the gutter has to be at least 1, and at least the gap"
      :bad_dot_width => "{RulerError.bad_dot_width}"
      :too_many_number_columns => "there are more number columns than tabs"
      :decimal_text_column(column) => "column {column} holds text, so it can't be decimal"
      :no_column(entry, piece) => "piece {piece} of entry {entry} is past the last column"
      :page_too_narrow(some(least)) => "the page is too narrow, and needs a width of {least}"
      :page_too_narrow(none) => "the page is too narrow, and no width would do"
    }
  }
}

// Measures a list and makes its ruler, which keeps its columns. There's one of `columns` for each
// tab, and the last `number_columns` of them hold numbers. The entries' first pieces are in column
// 0, which is left-aligned text. `gutter` is the room between two columns.
pub fn Ruler.fit(
  entries: [Entry],
  width: Length,
  columns: [Column],
  number_columns: Size,
  gutter: Length,
  gap: Length,
  grid: Grid,
  hang: Length = 0,
) -> Fitted fails FitError {
  spec all_columns = [Column {}] + columns
  spec text_count = columns.size + 1 - number_columns
  spec is_sensible = makes_sense(entries, all_columns, text_count, gutter, gap, grid)
  spec for_text = total_need(entries, 0, text_count, all_columns, text_count)
  spec for_numbers = total_need(entries, text_count, columns.size + 1, all_columns, text_count)
  spec least = text_count + for_numbers + columns.size * gutter

  claim succeeds == (is_sensible and width >= least)
  claim if is_sensible and width < least {
    fails :page_too_narrow(given) and if given is some(n) { n == least } else { least > 1 << 60 }
  }

  claim if succeeds {
    result.ruler.width == width
      and result.ruler.number_zone == for_numbers + number_columns * gutter
      and result.ruler.gap == gap
      and result.ruler.grid == grid
      and result.ruler.hang == hang
      and result.ruler.keeps_columns
      and are_stops_for(result.ruler.stops, all_columns)
      and result.ruler.text_bands.size == text_count
      and are_spaced(result.ruler.text_bands, gutter)
  }

  claim if succeeds {
    result.cut_columns.is_empty() == (for_text + for_numbers + columns.size * gutter <= width)
  }

  claim if succeeds {
    every entry in entries {
      has_stops(entry, result.ruler) and numbers_fit(entry, result.ruler, text_count)
    }
  }

  claim if succeeds and result.cut_columns.is_empty() {
    every entry in entries {
      has_heading(entry, all_columns, text_count) or all_fit(entry, result.ruler)
    }
  }

  claim never panics
  claim terminates

  if gutter == 0 or gutter < gap { fail :gutter_too_small }
  if not grid.holds_dot() { fail :bad_dot_width }

  outline = outline_of(entries, columns, number_columns)
  needs = needs_of(entries, outline, hang)
  proof needs_add_up(needs, entries, all_columns, text_count)

  Division { widths, spare, number_zone, cut_columns } =
    divide_page(width, needs, outline.text_count, gutter)
  bands = side_by_side(widths, spare, outline, gutter)
  stops = stops_in(bands, outline.all_columns, needs)
  text_bands = bands[..outline.text_count]
  ruler = Ruler { width, stops, number_zone, gap, grid, hang, keeps_columns: true, text_bands }
  proof list_fits(entries, ruler, bands, needs, all_columns, text_count, gutter)

  Fitted { ruler, cut_columns }
}

// A list's columns, from column 0 on. The first `text_count` hold text, and the rest hold numbers.
data Outline { all_columns: List<Column>, text_count: Size }
  where 0 < text_count <= all_columns.size

// Puts column 0 before the caller's columns. Fails if they make no sense, or can't hold the list.
fn outline_of(entries: [Entry], columns: [Column], number_columns: Size) -> Outline fails FitError {
  if number_columns > columns.size { fail :too_many_number_columns }

  all_columns = [Column {}] + columns
  text_count = all_columns.size - number_columns
  decimal = all_columns[..text_count].find_where(column => column.align is :decimal)
  if decimal is some(column) { fail :decimal_text_column(column) }
  for index, entry in entries {
    if entry.piece_after(columns.size) is some(piece) { fail :no_column(index, piece) }
  }

  Outline { all_columns, text_count }
}
