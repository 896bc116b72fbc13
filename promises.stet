// What happens when a list is set with the ruler that was fitted to it.

part of tabstops

pub proof fn fitted_list_lines_up(
  entries: [Entry],
  entry: Entry,
  width: Length,
  columns: [Column],
  number_columns: Size,
  gutter: Length,
  gap: Length,
  grid: Grid,
  hang: Length,
) {
  require entries.has(entry)

  spec text_count = columns.size + 1 - number_columns

  claim if Ruler.fit(
    entries, width, columns, number_columns, gutter, gap, grid, hang,
  ) returns fitted {
    numbers_line_up(fitted.ruler.set(entry).spans, entry, fitted.ruler, text_count)
  }

  claim if Ruler.fit(
    entries, width, columns, number_columns, gutter, gap, grid, hang,
  ) returns fitted {
    are_at_own_stops(fitted.ruler.set(entry).spans, entry, fitted.ruler)
  }

  claim if Ruler.fit(
    entries, width, columns, number_columns, gutter, gap, grid, hang,
  ) returns fitted {
    layout = fitted.ruler.set(entry)
    if fitted.cut_columns.is_empty() and not has_heading(entry, [Column {}] + columns, text_count) {
      layout.line_count() == 1
        and every span in layout.spans { is_undisturbed(span, entry, fitted.ruler) }
    }
  }

  // Whatever is taken for a heading, no row of the table wraps unless a column is reported as cut.
  claim if Ruler.fit(
    entries, width, columns, number_columns, gutter, gap, grid, hang,
  ) returns fitted {
    if fitted.cut_columns.is_empty() and has_several_cells(entry, text_count) {
      fitted.ruler.set(entry).line_count() == 1
    }
  }
}
