// What happens when a piece is too long for the one after it, unless the ruler keeps its columns.
// Only a fitted ruler has column edges, and it does keep its columns, so every edge here is 0.

part of tabstops

// Sets the pieces from first to last, and chooses each one's stop and rows as it comes to it.
fn Ruler.choose_spans(self, entry: Entry) -> List<Span> {
  proved require not @keeps_columns and has_stops(entry, self)
  claim is_set_up_to(entry.pieces.size, result, entry, self) and share_no_stop(result)

  var spans = List<Span>(), moves = Deque<Move>()
  spec var last_at = -1  // Where the last stop that was taken is. An indent doesn't count.
  for index, piece in entry.pieces {
    invariant is_set_up_to(index, spans, entry, self)
    invariant share_no_stop(spans) and have_stops_up_to(last_at, spans)

    // The moves that are waiting start with the next piece that has words, and lie further right.
    invariant are_moves_from(index, moves, entry, self)
    invariant are_beyond(last_at, index, moves, entry, self)
    invariant if spans.size == 0 or all_fit(entry, self) { moves.size == 0 }

    if piece.is_empty() { continue }
    stop = @choose_stop(entry, index, spans.last(), edit moves)

    // A piece that has displaced the next one has no need to make room for it.
    rows = if moves.is_empty() {
      @choose_rows(entry, index, stop)
    } else {
      @rows(piece, stop, edge: 0)
    }

    @put_on_lines(rows, index, stop, edit spans)
    spec last_at = if index == 0 { -1 } else { stop.at }
  }

  spans
}

// A piece can wrap before the next one's place, or run on as far as the zone and make the next one
// move. It wraps unless that would take more lines.
fn Ruler.choose_rows(self, entry: Entry, index: Size, stop: Stop) -> List<Row> {
  proved require has_stops(entry, self) and has_words(entry, index)
  claim hold_words(result, entry.pieces[index].words.size)
  claim every row in result { is_sound(row, entry.pieces[index], stop, self) }
  claim if not is_text_stop(stop, self) and piece_fits_up_to(entry.pieces[index], stop, @width) {
    result.size == 1 and is_whole_at(result[0], entry.pieces[index], stop)
  }

  claim if all_fit(entry, self) and stop == own_stop_of(index, entry, self) {
    result.size == 1 and is_whole_at(result[0], entry.pieces[index], stop)
  }

  piece = entry.pieces[index]
  run_on = @rows(piece, stop, edge: 0)
  next = entry.piece_after(index) else return run_on
  next_x = @rows(entry.pieces[next], @own_stop(entry, next), edge: 0)[0].x

  // Clearing the zone is enough if the next piece starts well inside it.
  limit = next_x - @gap
  if limit < 0 or limit >= @zone_start() { return run_on }

  in_column = @wrapped(piece, stop, Band { left: 0, right: limit })
  fits_column = in_column.all(row => row.fit is :aligned and row.end() <= limit)
  if not fits_column { return run_on }

  is_next_pushed = @moves_after(entry, next, run_on[run_on.size - 1].end()) is none
  run_on_lines = run_on.size + if is_next_pushed { 1 } else { 0 }
  if in_column.size <= run_on_lines { in_column } else { run_on }
}

// `moves` holds the moves of displaced pieces until their turns come. A piece that has to start a
// new line goes back to its own stop.
fn Ruler.choose_stop(
  self,
  entry: Entry,
  index: Size,
  previous: Span?,
  edit moves: Deque<Move>,
) -> Stop {
  proved require has_stops(entry, self) and has_words(entry, index)
  proved require (index > 0 or previous is none) and are_moves_from(index, moves, entry, self)
  claim may_use(result, index, entry, self) and fits_if_moved(result, index, entry, self)
  claim are_moves_from(index + 1, moves, entry, self)
  claim index == 0 or are_beyond(result.at, index + 1, moves, entry, self)
  claim every at: Int {
    if are_beyond(at, index, old moves, entry, self) { at < result.at }
  }

  claim if (old moves).size == 0 and previous is none {
    result == own_stop_of(index, entry, self) and moves.size == 0
  }

  claim if previous is some(span) and piece_fits_after(span.x + span.width, index, entry, self) {
    (old moves).size > 0 or (result == own_stop_of(index, entry, self) and moves.size == 0)
  }

  if moves.is_empty() and previous is some(span) {
    moves = @moves_after(entry, index, span.end()) else Deque()
  }

  // The first move that's waiting is this piece's.
  prove if moves.size > 0 { moves[0].piece == index }
  moves.pop_front()?.stop else @own_stop(entry, index)
}

// A piece is set at this stop, which is later than its own.
data Move { piece: Size, stop: Stop }

// Returns the moves that let a piece start on a line that's taken up to `taken`. There are no moves
// to make if it's clear at its own stop. Returns none if it needs a new line.
fn Ruler.moves_after(self, entry: Entry, index: Size, taken: Int) -> Deque<Move>? {
  proved require has_stops(entry, self) and has_words(entry, index) and index > 0
  claim if result is some(moves) { are_moves_from(index, moves, entry, self) }
  claim if piece_fits_after(taken, index, entry, self) { result is some(moves) and moves.size == 0 }

  own_x = @rows(entry.pieces[index], @own_stop(entry, index), edge: 0)[0].x
  if @is_clear(own_x, taken) { return Deque() }
  @move_on(entry, index, taken)
}

// Moves a piece to the first spare stop where it fits whole, and then each piece that's displaced.
// Returns none if any of them finds no stop. They stay among the text stops next to their own, and
// a stop is spare if it leaves one of those for each later piece that belongs there.
fn Ruler.move_on(self, entry: Entry, index: Size, taken: Int) -> Deque<Move>? {
  proved require has_stops(entry, self) and has_words(entry, index) and index > 0
  claim if result is some(moves) { are_moves_from(index, moves, entry, self) }

  // A number's column says what it means, so no piece moves to or from a stop for numbers.
  onward = @stops[index - 1..]
  text_stops = onward.find_where(stop => @is_for_numbers(stop)) else onward.size
  needed = entry.pieces[index..].first_items(text_stops).count(piece => not piece.is_empty())

  var moves = Deque<Move>(), piece = index, end = taken
  for step in 1..text_stops {
    invariant has_words(entry, piece) and index <= piece <= index + step - 1
    invariant lead_up_to(piece, index, moves, entry, self)
    invariant moves.size == 0 or moves[moves.size - 1].stop.at <= onward[step - 1].at

    if step + needed - moves.size > text_stops { break }

    stop = onward[step]
    row = @whole(entry.pieces[piece], stop) else continue
    if row.fit is not :aligned or row.end() > @zone_start() or not @is_clear(row.x, end) {
      continue
    }

    moves.push_back(Move { piece, stop })
    next = entry.piece_after(piece) else return moves
    if @own_stop(entry, next).at > stop.at { return moves }
    piece = next
    end = row.end()
  }

  none
}

// After the first tab, no span has a stop beyond `at`.
spec fn have_stops_up_to(at: Int, spans: [Span]) -> Bool {
  every span in spans { span.piece == 0 or span.stop.at <= at }
}

// A piece fits whole at its own stop, on a line that's taken up to `taken`.
spec fn piece_fits_after(taken: Int, index: Int, entry: Entry, ruler: Ruler) -> Bool {
  piece = entry.pieces.get(index) else return false
  own = own_stop_of(index, entry, ruler)
  piece_fits_where_allowed(piece, own, edge: 0, ruler) and taken + ruler.gap <= place_of(piece, own)
}

// The moves are of the pieces that have words, from `index` on with none left out. Each is to a
// later stop that its piece may use, and that's beyond the one before it.
spec fn are_in_turn(index: Int, moves: Deque<Move>, entry: Entry, ruler: Ruler) -> Bool {
  every n in 0..moves.size {
    Move { piece, stop } = moves[n]
    from = if n == 0 { index } else { moves[n - 1].piece + 1 }
    from <= piece
      and are_empty(from, piece, entry)
      and has_words(entry, piece)
      and may_use(stop, piece, entry, ruler)
      and fits_if_moved(stop, piece, entry, ruler)
      and own_stop_of(piece, entry, ruler).at < stop.at
      and (n == 0 or moves[n - 1].stop.at < stop.at)
  }
}

// The moves are all those that come before the move of `piece`.
spec fn lead_up_to(piece: Int, index: Int, moves: Deque<Move>, entry: Entry, ruler: Ruler) -> Bool {
  from = if moves.size == 0 { index } else { moves[moves.size - 1].piece + 1 }
  are_in_turn(index, moves, entry, ruler) and from <= piece and are_empty(from, piece, entry)
}

// The moves are in turn, and the last one displaces nothing.
spec fn are_moves_from(index: Int, moves: Deque<Move>, entry: Entry, ruler: Ruler) -> Bool {
  if moves.size == 0 { return true }
  last = moves[moves.size - 1]
  are_in_turn(index, moves, entry, ruler)
    and spares_stops(last.stop.at, last.piece + 1, entry, ruler)
}

// Each piece from `index` on that has words has its own stop to the right of `at`.
spec fn spares_stops(at: Int, index: Int, entry: Entry, ruler: Ruler) -> Bool {
  every piece in index..entry.pieces.size {
    if has_words(entry, piece) { at < own_stop_of(piece, entry, ruler).at }
  }
}

// Once the moves are made, the pieces from `index` on will have stops to the right of `at`.
spec fn are_beyond(at: Int, index: Int, moves: Deque<Move>, entry: Entry, ruler: Ruler) -> Bool {
  if moves.size == 0 { spares_stops(at, index, entry, ruler) } else { at < moves[0].stop.at }
}
