// What happens when a piece is too long for the one after it.

part of tabstops

// A piece can wrap before the next one's place, or run on as far as the zone and make the next one
// move. It wraps unless that would take more lines.
fn Ruler.choose_rows(self, entry: Entry, index: Size, stop: Stop) -> List<Row> {
  proved require has_stops(entry, self) and has_words(entry, index)
  claim hold_words(result, entry.pieces[index].words.size)
  claim every row in result { is_sound(row, entry.pieces[index], stop, self) }
  claim if not is_text_stop(stop, self) and is_inside(entry.pieces[index], stop, @width) {
    result.size == 1 and is_whole_at(result[0], entry.pieces[index], stop)
  }

  claim if all_fit(entry, self) and stop == own_stop_of(index, entry, self) {
    result.size == 1 and is_whole_at(result[0], entry.pieces[index], stop)
  }

  piece = entry.pieces[index]
  run_on = @rows(piece, stop)
  next = entry.piece_after(index) else return run_on
  next_x = @rows(entry.pieces[next], @own_stop(entry, next))[0].x

  // Clearing the zone is enough if the next piece starts well inside it.
  limit = next_x - @gap
  if limit < 0 or limit >= @zone_start() { return run_on }

  in_column = @wrapped(piece, stop, limit)
  is_next_pushed = @stop_after(entry, next, run_on[run_on.size - 1].end()) is none
  run_on_lines = run_on.size + if is_next_pushed { 1 } else { 0 }
  fits_column = in_column.all(row => row.fit is :aligned)
  if fits_column and in_column.size <= run_on_lines { in_column } else { run_on }
}

// Returns the index of the next piece that has any words.
fn Entry.piece_after(self, index: Size) -> Size? {
  index + 1 + try @pieces[index + 1..].find_where(piece => not piece.is_empty())
}

// A piece that has to start a new line goes back to its own stop.
fn Ruler.choose_stop(self, entry: Entry, index: Size, previous: Span?) -> Stop {
  proved require has_words(entry, index)
    and index <= @stops.size
    and (index > 0 or previous is none)
  claim may_use(result, index, entry, self) and has_room_at(result, index, entry, self)
  claim if previous is none { result == own_stop_of(index, entry, self) }
  claim if previous is some(span) and fits_after(span.x + span.width, index, entry, self) {
    result == own_stop_of(index, entry, self)
  }

  if previous is some(span) and @stop_after(entry, index, span.end()) is some(stop) { return stop }
  @own_stop(entry, index)
}

fn Ruler.own_stop(self, entry: Entry, index: Size) -> Stop {
  require index <= @stops.size

  if index == 0 { Stop { at: entry.indent } } else { @stops[index - 1] }
}

// Returns the stop at which a piece can start on a line that's taken up to `taken`. That's its own
// stop, or else the first spare one where it fits whole. Returns none if it needs a new line.
fn Ruler.stop_after(self, entry: Entry, index: Size, taken: Int) -> Stop? {
  proved require has_words(entry, index) and 0 < index <= @stops.size
  claim if result is some(stop) {
    may_use(stop, index, entry, self) and has_room_at(stop, index, entry, self)
  }

  claim if fits_after(taken, index, entry, self) { result == @stops[index - 1] }

  piece = entry.pieces[index]
  own = @own_stop(entry, index)
  if @is_clear(@rows(piece, own)[0], taken) { return own }

  for stop in @spare_stops(entry, index) {
    if @whole(piece, stop) is some(row)
        and row.fit is :aligned
        and row.end() <= @zone_start()
        and @is_clear(row, taken) {
      return stop
    }
  }

  none
}

fn Ruler.is_clear(self, row: Row, taken: Int) -> Bool { taken <= row.x - @gap }

// Returns the later stops that a piece may take. It stays among the text stops next to its own, and
// leaves one of them for each later piece that belongs there.
fn Ruler.spare_stops(self, entry: Entry, index: Size) -> List<Stop> {
  proved require has_words(entry, index) and 0 < index <= @stops.size
  claim every stop in result { may_use(stop, index, entry, self) }

  onward = @stops[index - 1..]
  text_stops = onward.find_where(stop => @is_for_numbers(stop)) else onward.size
  needed = entry.pieces[index..].first_items(text_stops).count(piece => not piece.is_empty())
  copy onward[1..][..text_stops - needed]
}

// A number's column says what it means, so no piece moves to or from such a stop.
fn Ruler.is_for_numbers(self, stop: Stop) -> Bool {
  stop.at >= @zone_start() or stop.align is :decimal
}

// A piece fits whole at its own stop, on a line that's taken up to `taken`.
spec fn fits_after(taken: Int, index: Int, entry: Entry, ruler: Ruler) -> Bool {
  piece = entry.pieces.get(index) else return false
  own = own_stop_of(index, entry, ruler)
  fits_whole(piece, own, ruler) and taken + ruler.gap <= place_of(piece, own)
}
