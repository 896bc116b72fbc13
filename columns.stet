// How a ruler that keeps its columns wraps each piece before the next one.

part of tabstops

// Sets every piece at its own stop.
fn Ruler.spans_in_columns(self, entry: Entry) -> List<Span> {
  proved require @keeps_columns and has_stops(entry, self)
  claim is_set_up_to(entry.pieces.size, result, entry, self)
  claim are_at_own_stops(result, entry, self) and wrap_in_columns(result, entry, self)
  claim every span in result { keeps_edge(row_of(span), edge_of(span.piece, self)) }

  piece_rows = @rows_in_columns(entry)
  var spans = List<Span>()
  for index, rows in piece_rows {
    invariant is_set_up_to(index, spans, entry, self)
    invariant are_taken_from(piece_rows, spans, entry, self)

    if entry.pieces[index].is_empty() { continue }
    @put_on_lines(rows, index, @own_stop(entry, index), edit spans)
  }

  spans
}

// Returns the rows of each piece, at its own stop. Wrapping can change where a piece starts, and so
// how much room the one before it has. That's why they're set from the last to the first.
fn Ruler.rows_in_columns(self, entry: Entry) -> List<List<Row>> {
  proved require @keeps_columns and has_stops(entry, self)
  claim are_set_from(0, result, entry, self)
  claim are_wrapped_from(0, result, entry, self)

  var piece_rows = List.filled(entry.pieces.size, List<Row>()), next_x: Length? = none
  spec var next = entry.pieces.size  // The piece that starts at `next_x`.
  for index, piece in reverse entry.pieces {
    invariant are_wrapped_from(index, piece_rows, entry, self)
    invariant index <= next <= entry.pieces.size and are_empty(index, next, entry)
    invariant if next_x is some(x) {
      has_words(entry, next) and x == piece_rows[next][0].x
    } else {
      next == entry.pieces.size
    }

    if piece.is_empty() { continue }

    stop = @own_stop(entry, index)
    edge = @left_edge(index)
    rows = if next_x is some(x) {
      @rows_before(piece, stop, edge, limit: x - @gap)
    } else {
      @rows(piece, stop, edge)
    }

    next_x = rows[0].x
    piece_rows[index] = rows
    spec next = index
  }

  piece_rows
}

// Sets a piece so that its lines end by `limit`, as far as they can without leaving its column.
fn Ruler.rows_before(self, piece: Piece, stop: Stop, edge: Length, limit: Int) -> List<Row> {
  require not piece.is_empty()
  proved require @keeps_columns and is_edge_for(edge, stop, self)
  claim hold_words(result, piece.words.size)
  claim every row in result { is_sound(row, piece, stop, self) }
  claim every row in result { makes_room(row, piece, stop, self, limit) }
  claim every row in result { keeps_edge(row, edge) }
  claim if piece_fits_where_allowed(piece, stop, edge, self)
      and (not is_text_stop(stop, self) or piece_fits_up_to(piece, stop, limit)) {
    result.size == 1 and is_whole_at(result[0], piece, stop)
  }

  run_on = @rows(piece, stop, edge)
  if limit >= @zone_start() or run_on.all(row => row.end() <= limit) { return run_on }

  stop_leaves_room = stop.at < limit or (stop.at == limit and stop.align is :right)
  if @is_for_numbers(stop) or not stop_leaves_room { return run_on }

  @wrapped(piece, stop, Band { left: edge, right: Length(limit) })
}

// The pieces from `first` on have sound rows, and are whole wherever `set` claims that they are.
spec fn are_set_from(first: Int, piece_rows: [List<Row>], entry: Entry, ruler: Ruler) -> Bool {
  piece_rows.size == entry.pieces.size and every n, rows in piece_rows {
    piece = entry.pieces[n]
    stop = own_stop_of(n, entry, ruler)
    edge = edge_of(n, ruler)
    is_number = not is_text_stop(stop, ruler) and piece_fits_where_allowed(piece, stop, edge, ruler)
    if n >= first and has_words(entry, n) {
      hold_words(rows, piece.words.size)
        and (every row in rows { is_sound(row, piece, stop, ruler) and keeps_edge(row, edge) })
        and if is_number or all_fit(entry, ruler) {
          rows.size == 1 and is_whole_at(rows[0], piece, stop)
        }
    }
  }
}

// This is `wrap_in_columns`, for the rows of the pieces from `first` on.
spec fn are_wrapped_from(first: Int, piece_rows: [List<Row>], entry: Entry, ruler: Ruler) -> Bool {
  every n, rows in piece_rows {
    stop = own_stop_of(n, entry, ruler)
    is_last = are_empty(n + 1, entry.pieces.size, entry)
    if n >= first and has_words(entry, n) {
      every row in rows {
        not (is_last and has_less_hang(row, stop, ruler)) and every next, next_rows in piece_rows {
          if is_next(next, n, entry) and next_rows.size > 0 {
            makes_room(row, entry.pieces[n], stop, ruler, next_rows[0].x - ruler.gap)
          }
        }
      }
    }
  }
}

// Each span is at its own stop, and is one of its piece's rows.
spec fn are_taken_from(piece_rows: [List<Row>], spans: [Span], entry: Entry, ruler: Ruler) -> Bool {
  are_at_own_stops(spans, entry, ruler) and every span in spans {
    span.piece < piece_rows.size
      and has_words(entry, span.piece)
      and piece_rows[span.piece].has(row_of(span))
      and (span.from > 0 or span.x == piece_rows[span.piece][0].x)
  }
}
