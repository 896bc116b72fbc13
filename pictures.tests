// Helpers for tests that show a layout as text.

import ./monospace
import ./tabstops { Length, Ruler, Stop }

// The page is 30 cells wide, and its zone begins at 25.
pub fn page_with(take stops: List<Stop>) -> Ruler {
  Ruler.new(width: 30, stops, number_zone: 5, gap: 1, grid: monospace.spaced_dots, hang: 2)
}

// These left stops are followed by a right one on the margin, with a leader and a zone of 6.
pub fn columns(width: Length, left_stops: [Length]) -> Ruler {
  stops = left_stops.map(at => Stop { at }) + [Stop { at: width, align: :right, has_leader: true }]
  Ruler.new(width, stops, number_zone: 6, gap: 1, grid: monospace.spaced_dots, hang: 2)
}

// The same ruler, but asked to keep its columns.
pub fn keeping(ruler: Ruler) -> Ruler {
  Ruler.new(
    ruler.width,
    ruler.stops,
    ruler.number_zone,
    ruler.gap,
    ruler.grid,
    ruler.hang,
    keeps_columns: true,
  )
}

pub fn picture(ruler: Ruler, entries: [Str]) -> Text {
  entries.flat_map(text => monospace.lines(ruler, monospace.entry(text))).join("\n")
}
