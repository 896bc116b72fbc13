// How an entry's pieces are put together on lines.

part of tabstops

// A piece in its place, or one line of a piece that has wrapped.
pub data Span {
  // The entry's first line is 0.
  line: Size,
  x: Length,
  width: Length,
  // It holds the words `entry.pieces[piece].words[from..to]`.
  piece: Size,
  from: Size,
  to: Size,
  // For an entry's first piece, this is a left stop at the entry's indent.
  stop: Stop,
  fit: Fit,
}

pub fn Span.end(self) -> Int { @x + @width }

// Both lists are in reading order.
pub data Layout { spans: List<Span>, leaders: List<Dots> }

// An empty entry takes one line.
pub fn Layout.line_count(self) -> Int { (@spans.last()?.line else 0) + 1 }

// Returns the texts of a span's words, with a space between them. It has to be this entry's span.
pub fn Entry.text_of(self, span: Span) -> Text {
  require span.piece < @pieces.size and span.from <= span.to <= @pieces[span.piece].words.size

  joined(@pieces[span.piece].words[span.from..span.to])
}

// This piece comes after more tabs than the ruler has stops.
pub data NoStop { piece: Size }

NoStop is Shown {
  fn text(self) -> Text { "the ruler has no stop for tab {@piece}" }
}

// Lays out one entry.
pub fn Ruler.set(self, entry: Entry) -> Layout fails NoStop {
  claim fails == not has_stops(entry, self)
  claim if succeeds { never_overlap(result.spans, @gap) }
  claim if succeeds { share_no_stop(result.spans) }
  claim if succeeds { waste_no_line(result.spans, @gap) }
  claim if succeeds { take_lines(result.spans, result.line_count()) }
  claim if succeeds and all_fit(entry, self) {
    result.line_count() == 1 and every span in result.spans { is_undisturbed(span, entry, self) }
  }

  claim if succeeds {
    every span in result.spans { is_in_place(span, entry, self) }
  }

  claim if succeeds {
    every span in result.spans { keeps_column(span, entry, self) }
  }

  claim if succeeds {
    every span in result.spans { spares_zone(span, entry, self) }
  }

  claim if succeeds {
    every span in result.spans { starts_in_column(span, self) }
  }

  claim if succeeds and @keeps_columns { are_at_own_stops(result.spans, entry, self) }
  claim if succeeds and @keeps_columns { wrap_in_columns(result.spans, entry, self) }
  claim if succeeds {
    hold_entry(result.spans, entry, position(entry, entry.pieces.size, 0))
  }

  claim if succeeds {
    every dots in result.leaders {
      is_on_grid(dots, @grid) and keeps_clear(dots, result.spans, self)
    }
  }

  claim if succeeds {
    are_wanted(result.leaders, result.spans.size, result.spans, entry.indent, self)
      and miss_no_gap(result.leaders, result.spans.size, result.spans, entry.indent, self)
      and are_apart(result.leaders, @grid)
  }

  claim if succeeds {
    every dots in result.leaders { dots.line < result.line_count() }
  }

  claim never panics
  claim terminates

  if entry.piece_past(@stops.size) is some(piece) { fail NoStop { piece } }

  spans = @spans(entry)
  leaders = @leaders(spans, entry.indent)
  Layout { spans, leaders }
}

// Returns the index of the first piece that has words and comes after more than this many tabs.
fn Entry.piece_past(self, tabs: Size) -> Size? {
  if tabs < @pieces.size { @piece_after(tabs) } else { none }
}

fn Ruler.spans(self, entry: Entry) -> List<Span> {
  proved require has_stops(entry, self)
  claim is_set_up_to(position(entry, entry.pieces.size, 0), result, entry, self)
  claim share_no_stop(result)
  claim every span in result { keeps_edge(row_of(span), edge_of(span.piece, self)) }
  claim if @keeps_columns { are_at_own_stops(result, entry, self) }
  claim if @keeps_columns { wrap_in_columns(result, entry, self) }
  claim if all_fit(entry, self) {
    every span in result { is_undisturbed(span, entry, self) }
  }

  in_columns = if @keeps_columns { @rows_in_columns(entry) } else { List<List<Row>>() }
  var spans = List<Span>(), moves = Deque<Move>()
  spec var last_at = -1  // Where the last stop that was taken is. An indent doesn't count.
  for index, piece in entry.pieces {
    invariant is_set_up_to(position(entry, index, 0), spans, entry, self)
    invariant share_no_stop(spans) and are_up_to(last_at, index, spans)

    // The moves that are waiting start with the next piece that has words, and lie further right.
    invariant are_moves_from(index, moves, entry, self)
    invariant are_beyond(last_at, index, moves, entry, self)
    invariant if spans.size == 0 or @keeps_columns { moves.size == 0 }
    invariant if @keeps_columns { are_taken_from(in_columns, spans, entry, self) }
    invariant if all_fit(entry, self) {
      moves.size == 0
        and every span in spans { span.piece < index and is_undisturbed(span, entry, self) }
    }

    if piece.is_empty() { continue }
    stop = if @keeps_columns {
      @own_stop(entry, index)
    } else {
      @choose_stop(entry, index, spans.last(), edit moves)
    }

    rows = if @keeps_columns {
      in_columns[index]
    } else if moves.is_empty() {
      @choose_rows(entry, index, stop)
    } else {
      // A piece that has displaced the next one has no need to make room for it.
      @rows(piece, stop)
    }

    spec var done = 0
    for at, row in rows {
      invariant done == if at == 0 { 0 } else { rows[at - 1].to }
      invariant is_set_up_to(position(entry, index, done), spans, entry, self)
      invariant if @keeps_columns { are_taken_from(in_columns, spans, entry, self) }
      invariant every span in spans {
        (span.piece == index and span.stop == stop)
          or (span.piece < index and (span.piece == 0 or span.stop.at <= last_at))
      }

      invariant if all_fit(entry, self) {
        every span in spans {
          span.piece < index + at and is_undisturbed(span, entry, self)
        }
      }

      Row { from, to, x, width, fit } = row
      line = @line_for(row, spans.last())
      spans.push(Span { line, x, width, piece: index, from, to, stop, fit })
      spec done = to
    }

    spec last_at = if index == 0 { -1 } else { stop.at }
  }

  spans
}

// The rules hold for an entry's first `count` words. The bound on lines keeps them in range.
spec fn is_set_up_to(count: Int, spans: [Span], entry: Entry, ruler: Ruler) -> Bool {
  never_overlap(spans, ruler.gap)
    and waste_no_line(spans, ruler.gap)
    and hold_entry(spans, entry, count)
    and every index, span in spans {
      span.line <= index and is_in_place(span, entry, ruler) and keeps_column(span, entry, ruler)
    }
}

// The spans are of pieces before `index`, and after the first tab none has a stop beyond `at`.
spec fn are_up_to(at: Int, index: Int, spans: [Span]) -> Bool {
  every span in spans {
    span.piece < index and (span.piece == 0 or span.stop.at <= at)
  }
}

// A piece's first row shares the line before it if it's clear of what's there.
fn Ruler.line_for(self, row: Row, previous: Span?) -> Int {
  last = previous else return 0
  if row.from == 0 and @is_clear(row, last.end()) { last.line } else { last.line + 1 }
}
