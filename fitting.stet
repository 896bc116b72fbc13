// How a ruler is made to suit a whole list.

part of tabstops

// What follows one tab. Columns are numbered like pieces, so the one after the first tab is 1.
pub data Column { align: Align = :left, has_leader: Bool = false }

// `cut_columns` lists the text columns that got less than they need, from left to right.
pub data Fitted { ruler: Ruler, cut_columns: List<Size> }

// Entries, pieces and columns all count from 0. `least_width` is none if no page would do.
pub type FitError =
  | gutter_too_small
  | bad_dot_width
  | too_many_number_columns
  | decimal_text_column(column: Size)
  | no_column(entry: Size, piece: Size)
  | page_too_narrow(least_width: Length?)

FitError is Shown {
  fn text(self) -> Text {
    match self {
      :gutter_too_small => "the gutter has to be at least 1, and at least the gap"
      :bad_dot_width => "{RulerError.bad_dot_width}"
      :too_many_number_columns => "there are more number columns than tabs"
      :decimal_text_column(column) => "column {column} holds text, so it can't be decimal"
      :no_column(entry, piece) => "piece {piece} of entry {entry} is past the last column"
      :page_too_narrow(some(least)) => "the page is too narrow, and needs a width of {least}"
      :page_too_narrow(none) => "the page is too narrow, and no width would do"
    }
  }
}

// Measures a list and makes its ruler. There's one of `columns` for each tab, and the last
// `number_columns` of them hold numbers. The entries' first pieces are in column 0, which is
// left-aligned text. `gutter` is the room between two columns.
pub fn Ruler.fit(
  entries: [Entry],
  width: Length,
  columns: [Column],
  number_columns: Size,
  gutter: Length,
  gap: Length,
  grid: Grid,
  hang: Length = 0,
) -> Fitted fails FitError {
  if gutter == 0 or gutter < gap { fail :gutter_too_small }
  if not grid.holds_dot() { fail :bad_dot_width }
  if number_columns > columns.size { fail :too_many_number_columns }

  all = [Column {}] + columns
  texts = all.size - number_columns
  decimal = all[..texts].find_where(column => column.align is :decimal)
  if decimal is some(column) { fail :decimal_text_column(column) }
  for index, entry in entries {
    if entry.piece_past(columns.size) is some(piece) { fail :no_column(index, piece) }
  }

  needs = needs_of(entries, all, texts, hang)
  number_zone = zone_for(needs[texts..], gutter) else fail :page_too_narrow(none)
  reserved = number_zone + i128(texts - 1) * gutter
  if reserved + texts > width { fail :page_too_narrow(Length.of(reserved + texts)) }

  room = Length(width - reserved)
  shares = shares_of(needs[..texts], room)
  widths = shares + needs[texts..].map(need => Length(need.width()))
  bands = side_by_side(widths, gutter, spare: room - shares.sum(), all[..texts])
  stops = List.filled_by(columns.size, tab => columns[tab].stop(bands[tab + 1], needs[tab + 1]))
  Fitted {
    ruler: Ruler { width, stops, number_zone, gap, grid, hang },
    cut_columns: List
      .filled_by(texts, index => Size(index))
      .filter(index => shares[index] < needs[index].width()),
  }
}

// The width of these number columns, with the gutter before each. It's none if no page is so wide.
fn zone_for(numbers: [Need], gutter: Length) -> Length? {
  var zone: Length = 0
  for need in numbers { zone = try Length.of(zone + gutter + need.width()) }
  zone
}

// The part of the page that one column takes.
data Band { left: Length, right: Length }

// Places columns of these widths from the left margin, and gives the spare room to the text.
fn side_by_side(widths: [Length], gutter: Length, spare: Length, texts: [Column]) -> List<Band> {
  with_leader = texts.find_where(column => column.has_leader)
  var bands = List<Band>()
  for index, width in widths {
    start = if bands.last() is some(previous) { previous.right + gutter } else { 0 }
    left = start + if with_leader == index { spare } else { 0 }
    is_widened = with_leader is none and index == texts.size - 1
    bands.push(Band { left, right: left + width + if is_widened { spare } else { 0 } })
  }

  bands
}

fn Column.stop(self, band: Band, need: Need) -> Stop {
  at = match @align {
    :left => band.left
    :right => band.right
    :center => band.left + (band.right - band.left) / 2
    :decimal => band.left + Length(need.before)
  }

  Stop { at, align: @align, has_leader: @has_leader }
}
