// Terms for runs of dots, and the gaps that they fill.

part of tabstops

// The right edge of a run's last dot.
spec fn end_of(dots: Dots, grid: Grid) -> Int {
  dots.x + (dots.count - 1) * grid.pitch + grid.dot_width
}

spec fn is_on_grid(dots: Dots, grid: Grid) -> Bool {
  grid.pitch > 0
    and dots.pitch == grid.pitch
    and dots.x % grid.pitch == 0
    and dots.count >= max(grid.min_dots, 1)
}

// A run is inside the margin, and at least the ruler's gap from each span on its line.
spec fn keeps_clear(dots: Dots, spans: [Span], ruler: Ruler) -> Bool {
  end = end_of(dots, ruler.grid)
  end <= ruler.width and every span in spans {
    span.line != dots.line or span.x + span.width + ruler.gap <= dots.x or end + ruler.gap <= span.x
  }
}

// Where the gap before `spans[index]` begins, as NOTES.md gives it.
spec fn gap_start(index: Int, spans: [Span], indent: Int, ruler: Ruler) -> Int {
  if not (0 < index < spans.size) { return indent }
  before = spans[index - 1]
  if before.line == spans[index].line { return before.x + before.width + ruler.gap }
  if before.stop.align is :left { before.stop.at + ruler.hang } else { before.x }
}

spec fn wants_dots(span: Span) -> Bool { span.stop.has_leader and span.from == 0 }

// A run lies in `start..end`, and there's no room for another dot at either end of it.
spec fn fills(dots: Dots, start: Int, end: Int, grid: Grid) -> Bool {
  start <= dots.x < start + grid.pitch and end - grid.pitch < end_of(dots, grid) <= end
}

// The shortest run that's allowed would fit in `start..end`, from the grid's first place there.
spec fn has_room_for_dots(start: Int, end: Int, grid: Grid) -> Bool {
  if grid.pitch == 0 { return false }
  first = (start + grid.pitch - 1) / grid.pitch * grid.pitch
  first + max(grid.min_dots - 1, 0) * grid.pitch + grid.dot_width <= end
}

// A run fills the gap before `spans[index]`, which is the start of a piece at a stop with a leader.
spec fn leads_to(index: Int, dots: Dots, spans: [Span], indent: Int, ruler: Ruler) -> Bool {
  span = spans.get(index) else return false
  wants_dots(span)
    and dots.line == span.line
    and fills(dots, gap_start(index, spans, indent, ruler), span.x - ruler.gap, ruler.grid)
}

// Every run leads to one of the first `count` spans.
spec fn are_wanted(leaders: [Dots], count: Int, spans: [Span], indent: Int, ruler: Ruler) -> Bool {
  every dots in leaders {
    any index in 0..count { leads_to(index, dots, spans, indent, ruler) }
  }
}

// Each of the first `count` spans has its run, if it wants one and its gap has room.
spec fn miss_no_gap(leaders: [Dots], count: Int, spans: [Span], indent: Int, ruler: Ruler) -> Bool {
  every index, span in spans {
    start = gap_start(index, spans, indent, ruler)
    if index < count
        and wants_dots(span)
        and has_room_for_dots(start, span.x - ruler.gap, ruler.grid) {
      any dots in leaders { leads_to(index, dots, spans, indent, ruler) }
    }
  }
}

// Every run is on a later line than each one before it, or wholly to its right.
spec fn are_apart(leaders: [Dots], grid: Grid) -> Bool {
  every j in 0..leaders.size {
    every i in 0..j {
      leaders[i].line < leaders[j].line
        or (leaders[i].line == leaders[j].line and end_of(leaders[i], grid) <= leaders[j].x)
    }
  }
}
