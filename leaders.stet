// How gaps are filled with dots.

part of tabstops

// Every dot's left edge is a multiple of `pitch` from the left margin. A gap that has room for
// fewer than `min_dots` is left blank, since a lone dot reads as a period or a decimal point.
pub data Grid { pitch: Length, dot_width: Length, min_dots: Size = 2 }

fn Grid.holds_dot(self) -> Bool { 0 < @dot_width <= @pitch }

// A run of `count` dots. The first one's left edge is at `x`, and the rest follow every `pitch`.
pub data Dots { line: Size, x: Length, count: Int, pitch: Length }

// Returns the runs that lead up to these spans.
fn Ruler.leaders(self, spans: [Span], indent: Length) -> List<Dots> {
  proved require never_overlap(spans, @gap) and every span in spans { span.x <= @width }
  claim every dots in result { is_on_grid(dots, @grid) and keeps_clear(dots, spans, self) }
  claim are_wanted(result, spans.size, spans, indent, self)
  claim miss_no_gap(result, spans.size, spans, indent, self)
  claim are_apart(result, @grid)

  var leaders = List<Dots>()
  for index, span in spans {
    invariant are_wanted(leaders, index, spans, indent, self)

    if span.from > 0 or not span.stop.has_leader { continue }
    start = if index == 0 { Int(indent) } else { @leader_start(spans[index - 1], span.line) }
    if @grid.dots(span.line, start, span.x - @gap) is some(dots) { leaders.push(dots) }
  }

  leaders
}

// On a new line, dots start where the previous piece would have carried on if it had wrapped. Only
// a left stop fixes that place, so for any other they start under the piece's last line.
fn Ruler.leader_start(self, previous: Span, line: Size) -> Int {
  if previous.line == line { return previous.end() + @gap }
  if previous.stop.align is :left { previous.stop.at + @hang } else { previous.x }
}

// Returns all of the grid's dots that lie wholly in `start..end`, if there are enough of them.
fn Grid.dots(self, line: Size, start: Int, end: Int) -> Dots? {
  require @pitch > 0, start >= 0, -(1 << 60) <= end <= 1 << 60
  claim (result is not none) == has_room_for_dots(start, end, self)
  claim if result is some(dots) {
    dots.line == line and is_on_grid(dots, self) and fills(dots, start, end, self)
  }

  if start > end - @dot_width { return none }
  first = start.ceil_div(@pitch)
  last = (end - @dot_width) / @pitch
  count = last - first + 1
  if count == 0 or count < @min_dots { return none }
  Dots { line, x: first * @pitch, count, pitch: @pitch }
}
