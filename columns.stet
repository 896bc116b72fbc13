// How a ruler that keeps its columns wraps each piece before the next one.

part of tabstops

// Returns the rows of each piece, at its own stop. Wrapping can change where a piece starts, and so
// how much room the one before it has. That's why they're set from the last to the first.
fn Ruler.rows_in_columns(self, entry: Entry) -> List<List<Row>> {
  proved require has_stops(entry, self)

  var columns = List.filled(entry.pieces.size, List<Row>()), next_x: Length? = none
  for index, piece in reverse entry.pieces {
    if piece.is_empty() { continue }

    stop = @own_stop(entry, index)
    rows = if next_x is some(x) { @rows_before(piece, stop, x - @gap) } else { @rows(piece, stop) }
    next_x = rows[0].x
    columns[index] = rows
  }

  columns
}

// Sets a piece so that its lines end by `limit`, as far as they can without leaving its column.
fn Ruler.rows_before(self, piece: Piece, stop: Stop, limit: Int) -> List<Row> {
  require not piece.is_empty()

  run_on = @rows(piece, stop)
  if limit >= @zone_start() or run_on.all(row => row.end() <= limit) { return run_on }

  // A piece that has to enter the zone may only do so whole.
  is_in_zone = run_on.size == 1 and run_on[0].end() > @zone_start()
  has_room = stop.at < limit or (stop.at == limit and stop.align is :right)
  if @is_for_numbers(stop) or is_in_zone or not has_room { return run_on }

  @wrapped(piece, stop, Length(limit)).map(row => @kept_at_stop(row, stop))
}

// A word may give up its hanging indent for the next piece. If it moved any further it would stand
// under another column, so it sticks out instead, and only gives way to the margins and the zone.
fn Ruler.kept_at_stop(self, row: Row, stop: Stop) -> Row {
  if row.fit is :shifted and stop.align is :left and row.x >= stop.at { return row }
  @placed(row.from, row.to, row.width, stop, @zone_start())
}
