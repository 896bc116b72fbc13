// Fits and sets lists that are long in each direction. Work that grew with the square of the
// entries, the columns or the words wouldn't finish.

import tabstops { Column, Entry, Fitted, Length, Piece, Ruler, Word }
import ../monospace

const count = 1_000_000

fn main() {
  fit_many_entries()
  fit_many_columns()
  fit_many_words()
  fit_after_many_blanks()
  wrap_many_columns()
  wrap_many_words()
  wrap_at_many_edges()
}

fn fit_many_entries() {
  entries =
    List.filled_by(count, n => Entry { pieces: [piece(n % 7), piece(n % 50), piece(n % 9)] })
  fitted = fit(entries, width: 80, [Column {}, Column { align: :right }], number_columns: 1)
  check(fitted.ruler.stops.map(stop => stop.at) == [8, 80] and fitted.ruler.number_zone == 10)
  check(entries.all(entry => fitted.ruler.set(entry).line_count() == 1))
}

// One entry fills every column, and each is cut. The rest are short headings.
fn fit_many_columns() {
  entries = List.filled(count, Entry { pieces: [piece(3)] })
    + [Entry { pieces: List.filled(count, piece(1 << 50)) }]
  fitted = fit(entries, width: 1 << 60, List.filled(count - 1, Column {}), number_columns: 0)
  check(fitted.cut_columns.size == count)
  check(fitted.ruler.stops[0].at == ((1 << 60) + 2) / count)
}

fn fit_many_words() {
  words = List.filled(5 * count, Word { width: 1 << 60, space_before: 1 << 60 })
  fitted = fit([Entry { pieces: [Piece { words }] }], width: 1 << 60, [], number_columns: 0)
  check(fitted.cut_columns == [0])
}

// Each cell after the blank ones has to be told from a heading.
fn fit_after_many_blanks() {
  entry = monospace.entry("\u{a0}\t".repeat(count / 2) + "abc\t".repeat(count / 2))
  fitted = fit([entry], width: 1 << 60, List.filled(count, Column {}), number_columns: 0)
  check(fitted.ruler.text_bands.count(band => band.right - band.left == 3) == count / 2)
}

// Each piece has to wrap before the next one, which follows on its second line.
fn wrap_many_columns() {
  entry = Entry { pieces: List.filled(count, prose(2)) }
  fitted = fit([entry], width: 6 * count - 2, List.filled(count - 1, Column {}), number_columns: 0)
  layout = fitted.ruler.set(entry)
  check(layout.line_count() == count + 1)
  check(layout.spans.all(span => span.x == 6 * span.piece))
}

fn wrap_many_words() {
  entry = Entry { pieces: [prose(5 * count), prose(1)] }
  layout = fit([entry], width: 30, [Column {}], number_columns: 0).ruler.set(entry)
  check(layout.line_count() == count)
}

// Each piece has to wrap at its column's left edge.
fn wrap_at_many_edges() {
  entry = Entry { pieces: List.filled(count, prose(2)) }
  columns = List.filled(count - 1, Column { align: :right })
  layout = fit([entry], width: 6 * count - 2, columns, number_columns: 0).ruler.set(entry)
  check(layout.line_count() == count + 1)
  check(layout.spans.all(span => span.x == 6 * span.piece))
}

fn prose(words: Size) -> Piece {
  Piece { words: List.filled(words, Word { width: 4, space_before: 1 }) }
}

fn piece(width: Length) -> Piece { Piece { words: [Word { width }] } }

fn fit(entries: [Entry], width: Length, columns: [Column], number_columns: Size) -> Fitted {
  Ruler.fit(entries, width, columns, number_columns, gutter: 2, gap: 1, monospace.spaced_dots)
}

fn check(is_right: Bool) { require is_right }
