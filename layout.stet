// How an entry's pieces are put together on lines.

part of tabstops

// A piece in its place, or one line of a piece that has wrapped.
pub data Span {
  // The entry's first line is 0.
  line: Size,
  x: Length,
  width: Length,
  // It holds the words `entry.pieces[piece].words[from..to]`.
  piece: Size,
  from: Size,
  to: Size,
  // For an entry's first piece, this is a left stop at the entry's indent.
  stop: Stop,
  fit: Fit,
}

pub fn Span.end(self) -> Int { @x + @width }

// Both lists are in reading order.
pub data Layout { spans: List<Span>, leaders: List<Dots> }

// An empty entry takes one line.
pub fn Layout.line_count(self) -> Int { (@spans.last()?.line else 0) + 1 }

// Returns the texts of a span's words, with a space between them. It has to be this entry's span.
pub fn Entry.text_of(self, span: Span) -> Text {
  require span.piece < @pieces.size and span.from <= span.to <= @pieces[span.piece].words.size

  joined(@pieces[span.piece].words[span.from..span.to])
}

// This piece comes after more tabs than the ruler has stops.
pub data NoStop { piece: Size }

NoStop is Shown {
  fn text(self) -> Text { "the ruler has no stop for tab {@piece}" }
}

// Lays out one entry.
pub fn Ruler.set(self, entry: Entry) -> Layout fails NoStop {
  claim fails == not has_stops(entry, self)
  claim if succeeds { never_overlap(result.spans, @gap) }
  claim if succeeds {
    every span in result.spans { is_in_place(span, entry, self) }
  }

  claim if succeeds {
    hold_entry(result.spans, entry, position(entry, entry.pieces.size, 0))
  }

  for index, piece in entry.pieces {
    if index > @stops.size and not piece.is_empty() { fail NoStop { piece: index } }
  }

  spans = @spans(entry)
  leaders = @leaders(spans, entry.indent)
  Layout { spans, leaders }
}

fn Ruler.spans(self, entry: Entry) -> List<Span> {
  proved require has_stops(entry, self)
  claim never_overlap(result, @gap)
  claim every span in result { is_in_place(span, entry, self) }
  claim hold_entry(result, entry, position(entry, entry.pieces.size, 0))

  var spans = List<Span>()
  for index, piece in entry.pieces {
    invariant never_overlap(spans, @gap)
    invariant every span in spans { is_in_place(span, entry, self) }
    invariant hold_entry(spans, entry, position(entry, index, 0))

    if piece.is_empty() { continue }
    stop = @choose_stop(entry, index, spans.last())
    rows = @choose_rows(entry, index, stop)
    for at, row in rows {
      invariant never_overlap(spans, @gap)
      invariant every span in spans { is_in_place(span, entry, self) }
      invariant hold_entry(
        spans,
        entry,
        position(entry, index, if at == 0 { 0 } else { rows[at - 1].to }),
      )

      Row { from, to, x, width, fit } = row
      line = @line_for(row, spans.last())
      spans.push(Span { line, x, width, piece: index, from, to, stop, fit })
    }
  }

  spans
}

// A piece's first row shares the line before it if it's clear of what's there.
fn Ruler.line_for(self, row: Row, previous: Span?) -> Int {
  last = previous else return 0
  if row.from == 0 and @is_clear(row, last.end()) { last.line } else { last.line + 1 }
}
