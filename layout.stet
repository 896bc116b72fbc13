// How an entry's pieces are put together on lines. Their rows come from columns.stet if the ruler
// keeps its columns, and otherwise from choices.stet.

part of tabstops

// A piece in its place, or one line of a piece that has wrapped.
pub data Span {
  // The entry's first line is 0.
  line: Size,
  x: Length,
  width: Length,
  // It holds the words `entry.pieces[piece].words[from..to]`.
  piece: Size,
  from: Size,
  to: Size,
  // For an entry's first piece, this is a left stop at the entry's indent.
  stop: Stop,
  fit: Fit,
}

pub fn Span.end(self) -> Int { @x + @width }

// Both lists are in reading order.
pub data Layout { spans: List<Span>, leaders: List<Dots> }

// An empty entry takes one line.
pub fn Layout.line_count(self) -> Int { (@spans.last()?.line else 0) + 1 }

// Returns the texts of a span's words, with a space between them. It has to be this entry's span.
pub fn Entry.text_of(self, span: Span) -> Text {
  require span.piece < @pieces.size and span.from <= span.to <= @pieces[span.piece].words.size

  joined(@pieces[span.piece].words[span.from..span.to])
}

// This piece comes after more tabs than the ruler has stops.
pub data NoStop { piece: Size }

NoStop is Shown {
  fn text(self) -> Text { "the ruler has no stop for tab {@piece}" }
}

// Lays out one entry.
pub fn Ruler.set(self, entry: Entry) -> Layout fails NoStop {
  claim fails == not has_stops(entry, self)
  claim if succeeds { never_overlap(result.spans, @gap) }
  claim if succeeds { share_no_stop(result.spans) }
  claim if succeeds { waste_no_line(result.spans, @gap) }
  claim if succeeds { take_lines(result.spans, result.line_count()) }
  claim if succeeds and all_fit(entry, self) {
    result.line_count() == 1 and every span in result.spans { is_undisturbed(span, entry, self) }
  }

  claim if succeeds {
    every span in result.spans { is_in_place(span, entry, self) }
  }

  claim if succeeds {
    every span in result.spans { keeps_number_aligned(span, entry, self) }
  }

  claim if succeeds {
    every span in result.spans { keeps_text_out_of_zone(span, entry, self) }
  }

  claim if succeeds {
    every span in result.spans { starts_in_column(span, self) }
  }

  claim if succeeds and @keeps_columns { are_at_own_stops(result.spans, entry, self) }
  claim if succeeds and @keeps_columns { wrap_in_columns(result.spans, entry, self) }
  claim if succeeds {
    hold_entry(result.spans, entry, position(entry, entry.pieces.size, 0))
  }

  claim if succeeds {
    every dots in result.leaders {
      is_on_grid(dots, @grid) and keeps_clear(dots, result.spans, self)
    }
  }

  claim if succeeds {
    are_wanted(result.leaders, result.spans.size, result.spans, entry.indent, self)
      and miss_no_gap(result.leaders, result.spans.size, result.spans, entry.indent, self)
      and are_apart(result.leaders, @grid)
  }

  claim if succeeds {
    every dots in result.leaders { dots.line < result.line_count() }
  }

  claim never panics
  claim terminates

  if entry.piece_after(@stops.size) is some(piece) { fail NoStop { piece } }

  spans = if @keeps_columns { @spans_in_columns(entry) } else { @choose_spans(entry) }
  leaders = @leaders(spans, entry.indent)
  Layout { spans, leaders }
}

// Adds a piece's rows to the spans so far. Its first row shares the last line if it's clear of
// what's there, and every other row starts a new one.
fn Ruler.put_on_lines(self, rows: [Row], piece: Size, stop: Stop, edit spans: List<Span>) {
  proved require are_on_lines(spans, @gap)
  claim are_on_lines(spans, @gap) and adds_rows(spans, old spans, rows, piece, stop)

  for Row { from, to, x, width, fit } in rows {
    line = match spans.last() {
      none => 0
      some(last) if from == 0 and @is_clear(x, last.end()) => last.line
      some(last) => last.line + 1
    }

    spans.push(Span { line, x, width, piece, from, to, stop, fit })
  }
}

// The bound on each line's number keeps it in range.
spec fn are_on_lines(spans: [Span], gap: Int) -> Bool {
  never_overlap(spans, gap)
    and waste_no_line(spans, gap)
    and every index, span in spans { span.line <= index }
}

// The spans are the earlier ones, followed by one for each of a piece's rows.
spec fn adds_rows(spans: [Span], earlier: [Span], rows: [Row], piece: Int, stop: Stop) -> Bool {
  spans.size == earlier.size + rows.size and every index, span in spans {
    if index < earlier.size {
      span == earlier[index]
    } else {
      row_of(span) == rows[index - earlier.size] and span.piece == piece and span.stop == stop
    }
  }
}

// The rules that every ruler keeps hold for the pieces before `index`.
spec fn is_set_up_to(index: Int, spans: [Span], entry: Entry, ruler: Ruler) -> Bool {
  are_on_lines(spans, ruler.gap)
    and hold_entry(spans, entry, position(entry, index, 0))
    and every span in spans {
      span.piece < index
        and is_in_place(span, entry, ruler)
        and keeps_number_aligned(span, entry, ruler)
        and if all_fit(entry, ruler) { is_undisturbed(span, entry, ruler) }
    }
}
