// How one piece is set at one stop, with no regard to its neighbors.

part of tabstops

// - `:aligned`: It's exactly where its stop, and any hanging indent, put it.
// - `:shifted`: It had to leave that place to stay inside the margins or out of the number zone,
//   or it gave up some of its hanging indent to keep to its column.
// - `:too_wide`: It's one word that's wider than all the room left of the zone, and isn't in a
//   number that stays whole. It starts at the left margin, and may cross the right one.
pub type Fit = aligned | shifted | too_wide

// The words `from..to` of a piece, which share a line.
data Row { from: Size, to: Size, x: Length, width: Length, fit: Fit }

fn Row.end(self) -> Int { @x + @width }

// Sets a piece as if it were alone on the page. `edge` is the left edge of its fitted column, or 0
// if it has none. The first of these that applies is used:
// 1. A number stays whole if the page can hold it, and may then enter the zone.
// 2. If the first word doesn't fit at the stop, the piece is shifted whole, as long as that leaves
//    all of it between the edge and the zone.
// 3. The piece wraps between the edge and the zone.
fn Ruler.rows(self, piece: Piece, stop: Stop, edge: Length) -> List<Row> {
  require not piece.is_empty()
  proved require is_edge_for(edge, stop, self)
  claim hold_words(result, piece.words.size)
  claim every row in result { is_sound(row, piece, stop, self) }
  claim every row in result { not has_less_hang(row, stop, self) }
  claim every row in result { keeps_edge(row, edge) }
  claim if piece_fits_where_allowed(piece, stop, edge, self) {
    result.size == 1 and is_whole_at(result[0], piece, stop)
  }

  // A right stop on the zone's edge has all of its room outside the zone.
  ends_on_edge = stop.align is :right and stop.at == @zone_start()
  may_enter_zone = @is_for_numbers(stop) and not ends_on_edge
  if may_enter_zone and @whole(piece, stop) is some(number) { return [number] }

  band = Band { left: edge, right: @zone_start() }
  wrapped = @wrapped(piece, stop, band)
  if wrapped[0].fit is :aligned { return wrapped }

  whole = @whole(piece, stop) else return wrapped
  if band.left <= whole.x and whole.end() <= band.right { [whole] } else { wrapped }
}

// Sets a piece on one line. Returns none if it's wider than the page.
fn Ruler.whole(self, piece: Piece, stop: Stop) -> Row? {
  require not piece.is_empty()
  claim (result is none) == (width_of(piece.words) > @width)
  claim if result is some(row) {
    is_whole(row, piece)
      and is_measured(row, piece)
      and row.fit is not :too_wide
      and keeps_margin(row, self)
      and row.x == max(0, min(place_of(piece, stop), @width - row.width))
      and (row.fit is :aligned) == (row.x == place_of(piece, stop))
  }

  (to, width) = piece.fill(0, @width)
  if to < piece.words.size or width > @width { return none }

  aligned_x = stop.aligned_x(width, piece.point else width)
  x = aligned_x.clamp(0, @width - width)
  Row { from: 0, to, x, width, fit: if x == aligned_x { :aligned } else { :shifted } }
}

// Breaks a piece into lines, with as many words on each as will fit in a band. A word that doesn't
// fit there has a line to itself.
fn Ruler.wrapped(self, piece: Piece, stop: Stop, band: Band) -> List<Row> {
  proved require band.left <= stop.at and band.right <= @zone_start()
  claim hold_words(result, piece.words.size)
  claim every row in result { is_wrapped(row, piece, stop, self, band) }
  claim every row in result { keeps_edge(row, band.left) }
  claim if line_fits_up_to(stop, 0, band.right) {
    every row in result {
      (row.fit is :aligned and row.x + row.width <= band.right) or row.to == row.from + 1
    }
  }

  claim if piece.words.size > 0 and text_fits_in_band(piece, stop, band) { result.size == 1 }
  claim if result.size > 0 and (stop.at < band.right or stop.align is :right) {
    (result[0].fit is :aligned) == line_fits_up_to(stop, piece.words[0].width, @zone_start())
  }

  var rows = List<Row>(), from: Size = 0
  while from < piece.words.size {
    decreases piece.words.size - from
    invariant if text_fits_in_band(piece, stop, band) and rows.size > 0 {
      rows.size == 1 and from == piece.words.size
    }

    (to, width) = piece.fill(from, stop.room(band) - @hang_at(stop, from))
    rows.push(@placed(from, to, width, stop, band))
    from = to
  }

  rows
}

// Puts one line of a wrapped piece as near to its stop as it can be.
fn Ruler.placed(self, from: Size, to: Size, width: Length, stop: Stop, band: Band) -> Row {
  // A word may give up its hanging indent to end in the band. If it moved any further it would
  // stand under another column, so it sticks out instead, and only gives way to the margins and the
  // zone.
  fits_without_hang = stop.align is :left and stop.at + width <= band.right
  limit = if fits_without_hang { band.right } else { @zone_start() }
  aligned_x = stop.aligned_x(width, point: width) + @hang_at(stop, from)
  x = aligned_x.clamp(0, max(limit - width, 0))

  // Only a whole piece has a decimal point to align, so these lines just end at such a stop.
  is_aligned = x == aligned_x and stop.align is not :decimal
  fit: Fit = if width > limit { :too_wide } else if is_aligned { :aligned } else { :shifted }
  Row { from, to, x, width, fit }
}

// Takes the word at `from`, and as many more as fit in `room`. Returns the index after the last of
// them, and their width.
fn Piece.fill(self, from: Size, room: Int) -> (Size, Length) {
  require from < @words.size, room <= 1 << 60
  claim from < result.0 <= @words.size and result.1 == width_of(@words[from..result.0])
  claim result.0 == from + 1 or result.1 <= room
  claim every at in from..result.0 { @words[at].width <= result.1 }
  claim result.0 == @words.size or width_of(@words[from..result.0 + 1]) > room
  claim if from == 0 and width_of(@words) <= room { result.0 == @words.size }

  var width = @words[from].width
  for to in from + 1..@words.size {
    longer = width + @words[to].space_before + @words[to].width
    if longer > room { return (to, width) }
    width = longer
  }

  (@words.size, width)
}

// Where a line starts if it's aligned at this stop. Centering gives an odd unit to the right side.
fn Stop.aligned_x(self, width: Length, point: Length) -> Int {
  match @align {
    :left => @at
    :right => @at - width
    :center => @at - width / 2
    :decimal => @at - point
  }
}

// How wide a line at this stop may be if it has to lie in a band. From a stop that's past the band,
// every line is shifted anyway, so it may as well be full.
fn Stop.room(self, band: Band) -> Int {
  if @at >= band.right { return band.right - band.left }

  match @align {
    :left => band.right - @at
    :right | :decimal => @at - band.left
    :center => min(2 * (@at - band.left) + 1, 2 * (band.right - @at))
  }
}

// An edge that isn't the margin is that of a fitted text column, which holds this stop.
spec fn is_edge_for(edge: Int, stop: Stop, ruler: Ruler) -> Bool {
  edge == 0
    or (ruler.keeps_columns and edge <= stop.at and line_fits_up_to(stop, 0, zone_edge(ruler)))
}

spec fn keeps_edge(row: Row, edge: Int) -> Bool { edge <= row.x or row.to == row.from + 1 }

// What's known of a row that was wrapped in a band.
spec fn is_wrapped(row: Row, piece: Piece, stop: Stop, ruler: Ruler, band: Band) -> Bool {
  may_lose_hang = stop.align is :left and stop.at + row.width <= band.right
  limit = if may_lose_hang { band.right } else { zone_edge(ruler) }
  is_measured(row, piece) and match row.fit {
    :aligned => row.x + row.width <= limit and would_align(row.x, row, piece, stop, ruler)
    :shifted => {
      hang = if stop.align is :left and row.from > 0 { ruler.hang } else { 0 }
      wanted = start_at(stop, row.width, point: row.width) + hang
      row.width <= limit
        and row.x == max(0, min(wanted, limit - row.width))
        and (row.x != wanted or stop.align is :decimal)
    }
    :too_wide => row.to == row.from + 1 and row.x == 0 and row.width > limit
  }
}
