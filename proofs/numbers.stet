// Why numbers that fit at their stops are set there, on one line.

part of tabstops

proof fn numbers_stay(spans: [Span], entry: Entry, ruler: Ruler, text_count: Int) {
  about numbers_line_up(spans, entry, ruler, text_count)

  require text_count > 0
    and numbers_fit(entry, ruler, text_count)
    and waste_no_line(spans, ruler.gap)
  require hold_entry(spans, entry, position(entry, entry.pieces.size, 0))
  require every span in spans {
    is_in_place(span, entry, ruler) and keeps_number_aligned(span, entry, ruler)
  }

  claim numbers_line_up(spans, entry, ruler, text_count)

  prove every span in spans { span.piece < text_count or is_in_zone(span, entry, ruler) }

  // A number is whole, so the next span is a later piece, and that's a number too.
  prove every i in 1..spans.size {
    if spans[i - 1].piece >= text_count { spans[i].piece > spans[i - 1].piece }
  }

  line_is_kept(spans, text_count)
}

proof fn line_is_kept(spans: [Span], text_count: Int) {
  require every i in 1..spans.size {
    if spans[i - 1].piece >= text_count {
      spans[i].piece >= text_count and spans[i].line == spans[i - 1].line
    }
  }

  claim every j in 0..spans.size {
    every i in 0..j {
      if spans[i].piece >= text_count {
        spans[j].piece >= text_count and spans[j].line == spans[i].line
      }
    }
  }
}
