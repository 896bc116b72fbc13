// Helpers for tests that show a layout as text.

import ./monospace
import ./tabstops { Entry, Length, Ruler, Stop }

// A terminal's ruler, with a gap of 1, a hang of 2 and a dot in every other cell.
pub fn by_hand(width: Length, zone: Length, take stops: List<Stop>) -> Ruler {
  Ruler.new(width, stops, number_zone: zone, gap: 1, grid: monospace.spaced_dots, hang: 2)
}

// The usual stop for a page number.
pub fn dotted_right(at: Length) -> Stop { Stop { at, align: :right, has_leader: true } }

// The same ruler, but asked to keep its columns.
pub fn keeping(ruler: Ruler) -> Ruler {
  Ruler.new(
    ruler.width,
    ruler.stops,
    ruler.number_zone,
    ruler.gap,
    ruler.grid,
    ruler.hang,
    keeps_columns: true,
  )
}

// Measures entries for a terminal. Here, the spaces that a text starts with are its indent.
pub fn entries_of(texts: [Str]) -> List<Entry> {
  texts.map(text => monospace.entry(text, indent: text.skip(0, " ")))
}

// Draws entries, and then lists each span that isn't aligned. So where a picture has no such list,
// every span is aligned.
pub fn picture(ruler: Ruler, texts: [Str]) -> Text {
  entries = entries_of(texts)
  var lines = entries.flat_map(entry => monospace.lines(ruler, entry))
  for entry in entries {
    for span in ruler.set(entry).spans {
      if span.fit is not :aligned {
        lines.push("{span.fit.name} at {span.x}: {entry.text_of(span)}")
      }
    }
  }

  lines.join("\n")
}
