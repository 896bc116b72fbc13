// Sets plain text for a terminal, where every length is a number of cells.

pub module

import unicode
import ./tabstops { Entry, Length, NoStop, Ruler }

// Measures a line whose pieces are separated by tabs.
pub fn entry(text: Str, indent: Length = 0, decimal_mark: Char = '.') -> Entry {
  Entry.of_text(text, word => unicode.display_width(word), indent, decimal_mark)
}

// Sets an entry that was measured in cells, and returns its lines. A word that's too wide is drawn
// in full, so call `ruler.set` if you need to know of one.
pub fn lines(ruler: Ruler, entry: Entry) -> List<Text> fails NoStop {
  layout = ruler.set(entry)
  var drawn = List.filled(layout.line_count(), Line {})
  for span in layout.spans {
    drawn[span.line].write(span.x, entry.text_of(span), span.width)
  }

  drawn.map(line => line.text)
}

// `end` is how many cells the text takes up.
type Line { text: Text = "", end: Int = 0 }

fn Line.write(edit self, x: Int, text: Str, width: Int) {
  @text.add(" ".repeat(x - @end))
  @text.add(text)
  @end = x + width
}
