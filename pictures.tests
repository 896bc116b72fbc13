// Helpers for tests that show a layout as text.

import ./monospace
import ./tabstops { Length, Ruler, Stop }

// A terminal's ruler, with a gap of 1, a hang of 2 and a dot in every other cell.
pub fn by_hand(width: Length, zone: Length, take stops: List<Stop>) -> Ruler {
  Ruler.new(width, stops, number_zone: zone, gap: 1, grid: monospace.spaced_dots, hang: 2)
}

// The usual stop for a page number.
pub fn dotted_right(at: Length) -> Stop { Stop { at, align: :right, has_leader: true } }

// The same ruler, but asked to keep its columns.
pub fn keeping(ruler: Ruler) -> Ruler {
  Ruler.new(
    ruler.width,
    ruler.stops,
    ruler.number_zone,
    ruler.gap,
    ruler.grid,
    ruler.hang,
    keeps_columns: true,
  )
}

pub fn picture(ruler: Ruler, entries: [Str]) -> Text {
  entries.flat_map(text => monospace.lines(ruler, monospace.entry(text))).join("\n")
}
