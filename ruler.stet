// The page and its stops.

part of tabstops

// Which point of a piece goes at its stop. A decimal piece that has no point ends there.
pub type Align = left | right | center | decimal

// If a stop has a leader, dots fill the gap before its piece.
pub data Stop { at: Length, align: Align = :left, has_leader: Bool = false }

// The part of the page that one column takes, or that a piece is wrapped in.
pub data Band { left: Length, right: Length }

// The left margin is at 0, and the right one is at `width`.
pub type Ruler {
  pub readonly width: Length,
  pub readonly stops: List<Stop>,
  // The width of the strip inside the right margin that's reserved for numbers.
  pub readonly number_zone: Length,
  // The least room between two pieces on a line, or between a piece and a dot.
  pub readonly gap: Length,
  pub readonly grid: Grid,
  // How far the later lines of a wrapped, left-aligned piece are indented from its first.
  pub readonly hang: Length,
  // Whether long text always wraps before the next piece, even where moving that would save lines.
  pub readonly keeps_columns: Bool,
  // Where a fitted ruler's text columns are, from column 0 on. One that's made by hand has none.
  pub readonly text_bands: List<Band>,
} where number_zone <= width and 0 < grid.dot_width <= grid.pitch
  claim are_in_order(@stops, @width)
  claim are_text_bands(@text_bands, @stops, @width - @number_zone)
  claim @keeps_columns or @text_bands.is_empty()

// A number in one of these cases is the index of the stop that's at fault.
pub type RulerError =
  | zone_wider_than_page
  | bad_dot_width
  | stop_past_margin(Size)
  | stop_out_of_order(Size)

RulerError is Shown {
  fn text(self) -> Text {
    match self {
      :zone_wider_than_page => "the number zone is wider than the page"
      :bad_dot_width => "a dot's width has to be between 1 and the grid's pitch"
      :stop_past_margin(index) => "stop {index} is past the right margin"
      :stop_out_of_order(index) => "stop {index} isn't to the right of the one before it"
    }
  }
}

// The stops have to be in order from left to right. They aren't sorted for you, because that would
// change which tab goes to which stop. For a table, pass `keeps_columns: true`.
pub fn Ruler.new(
  width: Length,
  take stops: List<Stop>,
  number_zone: Length,
  gap: Length,
  grid: Grid,
  hang: Length = 0,
  keeps_columns: Bool = false,
) -> Ruler fails RulerError {
  claim succeeds
    == (number_zone <= width
      and 0 < grid.dot_width <= grid.pitch
      and are_in_order(old stops, width))
  claim if succeeds {
    result.width == width
      and result.stops == old stops
      and result.number_zone == number_zone
      and result.gap == gap
      and result.grid == grid
      and result.hang == hang
      and result.keeps_columns == keeps_columns
      and result.text_bands.is_empty()
  }

  if number_zone > width { fail :zone_wider_than_page }
  if not grid.holds_dot() { fail :bad_dot_width }
  for index, stop in stops {
    if stop.at > width { fail :stop_past_margin(index) }
    if index > 0 and stop.at <= stops[index - 1].at { fail :stop_out_of_order(index) }
  }

  Ruler { width, stops, number_zone, gap, grid, hang, keeps_columns, text_bands: [] }
}

// Where the number zone begins.
pub fn Ruler.zone_start(self) -> Length { @width - @number_zone }

// The stop that this piece of an entry belongs to. For the first piece, that's its indent.
fn Ruler.own_stop(self, entry: Entry, index: Size) -> Stop {
  require index <= @stops.size

  if index == 0 { Stop { at: entry.indent } } else { @stops[index - 1] }
}

// Whether a piece at this stop counts as a number, whatever its words are.
fn Ruler.is_for_numbers(self, stop: Stop) -> Bool {
  stop.at >= @zone_start() or stop.align is :decimal
}

// Whether a piece may start at x, on a line that's taken up to `taken`.
fn Ruler.is_clear(self, x: Length, taken: Int) -> Bool { taken <= x - @gap }

// Where the column of this piece of an entry begins. Only fitted text has an edge of its own, and
// all else may reach the left margin.
fn Ruler.left_edge(self, piece: Size) -> Length { @text_bands.get(piece)?.left else 0 }

// The hanging indent of the line that starts with a piece's word `from`.
fn Ruler.hang_at(self, stop: Stop, from: Size) -> Length {
  if stop.align is :left and from > 0 { @hang } else { 0 }
}
