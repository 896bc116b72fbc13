// Sets plain text for a terminal, where every length is a number of cells.

pub module

must only panic explicitly

import unicode
import ./tabstops { Entry, Grid, Length, NoStop, Ruler, Word }

// A dot in every other cell.
pub const spaced_dots: Grid = Grid { pitch: 2, dot_width: 1 }

// Measures a line whose pieces are separated by tabs. A control code in it becomes "�", so for text
// in color, build the words yourself.
pub fn entry(text: Str, indent: Length = 0, decimal_mark: Char = '.') -> Entry {
  Entry.of_text(printable(text), word => unicode.display_width(word), indent, decimal_mark)
}

// A terminal would act on a control code or a mark of direction, and so move what follows it. Tabs
// and line breaks are kept, since they only separate pieces and words.
fn printable(text: Str) -> Text {
  var kept = ""
  for char in text.chars {
    if char.is_space() or not char.is_unsafe_to_print() {
      kept.push_char(char)
    } else if unicode.category(char) is not :format {
      kept.push_char('�')
    }
  }

  kept
}

// Sets an entry that was measured in cells, and returns its lines. `dot` has to be as wide as the
// grid says. A word that's too wide is drawn in full, and a number that's shifted may stand under
// another column, so call `ruler.set` to find out about either.
pub fn lines(ruler: Ruler, entry: Entry, dot: Str = ".") -> List<Text> fails NoStop {
  require unicode.display_width(dot) == ruler.grid.dot_width
  claim never panics
  claim terminates

  layout = ruler.set(entry)
  var marks = List.filled(layout.line_count(), List<Mark>())
  for span in layout.spans {
    text = spaced(entry.pieces[span.piece].words[span.from..span.to])
    marks[span.line].push(Mark { x: span.x, width: span.width, text })
  }

  for dots in layout.leaders {
    for n in 0..dots.count {
      marks[dots.line].push(Mark {
        x: dots.x + n * dots.pitch,
        width: ruler.grid.dot_width,
        text: dot,
      })
    }
  }

  marks.map(draw)
}

// Each space is as wide as it was measured, or all that follows it on the line would move.
fn spaced(words: [Word]) -> Text {
  var text = ""
  for index, word in words {
    if index > 0 { text.add(" ".repeat(word.space_before)) }
    text.add(word.text)
  }

  text
}

data Mark { x: Length, width: Length, text: Text }

fn draw(marks: List<Mark>) -> Text {
  var line = "", end = 0
  for mark in marks.sorted_by(mark => mark.x) {
    line.add(" ".repeat(mark.x - end))
    line.add(mark.text)
    end = mark.x + mark.width
  }

  line
}
