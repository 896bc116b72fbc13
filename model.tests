// A slow, plain version of the rules for setting, which tries every position and length of line.
// The proofs say that a layout is safe, and this says that it's the one that was promised.

import random
import ./pictures { keeping }
import ./samples { random_ruler }
import ./tabstops { Align, Dots, Entry, Fit, Grid, Layout, Piece, Ruler, Span, Stop, Word }

data Line { from: Size, to: Size, x: Int, width: Int, fit: Fit }

fn width_of(piece: Piece, from: Size, to: Size) -> Int {
  piece.words[from..to].sum(word => word.space_before + word.width) - piece.words[from].space_before
}

fn line_within(limit: Int, from: Size, to: Size, width: Int, wanted: Int) -> Line {
  if width > limit { return Line { from, to, x: 0, width, fit: :too_wide } }
  var x = 0
  for other in 0..=limit - width {
    if (other - wanted).abs() < (x - wanted).abs() { x = other }
  }

  Line { from, to, x, width, fit: if x == wanted { :aligned } else { :shifted } }
}

fn whole_line(ruler: Ruler, piece: Piece, stop: Stop) -> Line {
  width = width_of(piece, 0, piece.words.size)
  before_stop = match stop.align {
    :left => 0
    :right => width
    :center => width / 2
    :decimal => piece.point else width
  }

  line_within(ruler.width, 0, piece.words.size, width, stop.at - before_stop)
}

fn wanted_x(ruler: Ruler, stop: Stop, from: Size, width: Int) -> Int {
  match stop.align {
    :left => stop.at + if from > 0 { ruler.hang } else { 0 }
    :center => stop.at - width / 2
    :right | :decimal => stop.at - width
  }
}

fn wrap(ruler: Ruler, piece: Piece, stop: Stop, limit: Int, edge: Int = 0) -> List<Line> {
  var lines = List<Line>(), from: Size = 0
  while from < piece.words.size {
    hang = if stop.align is :left and from > 0 { ruler.hang } else { 0 }
    var best: Line? = none
    for to in from + 1..=piece.words.size {
      width = width_of(piece, from, to)
      line = line_within(limit, from, to, width, wanted_x(ruler, stop, from, width))
      fits = if stop.at >= limit { hang + width <= limit } else { line.fit is :aligned }
      if (fits and line.x >= edge) or best is none { best = line }
    }

    var line = best else panic("a line has at least one word")
    if stop.align is :decimal and line.fit is :aligned { line.fit = :shifted }
    from = line.to
    lines.push(line)
  }

  lines
}

fn text_end(ruler: Ruler) -> Int { ruler.width - ruler.number_zone }

fn is_for_text(ruler: Ruler, stop: Stop) -> Bool {
  stop.at < text_end(ruler) and stop.align != :decimal
}

fn alone(ruler: Ruler, piece: Piece, stop: Stop, edge: Int = 0) -> List<Line> {
  lines = wrap(ruler, piece, stop, text_end(ruler), edge)
  whole = whole_line(ruler, piece, stop)
  ends_on_edge = stop.at == text_end(ruler) and stop.align == :right
  stays_whole = (not is_for_text(ruler, stop) and not ends_on_edge)
    or (lines[0].fit != :aligned and whole.x >= edge and whole.x + whole.width <= text_end(ruler))
  if stays_whole and whole.fit != :too_wide { [whole] } else { lines }
}

// Returns the first spare stop beyond `stops[after]` where piece n fits whole. Its own is stops[n].
fn spare(ruler: Ruler, stops: [Stop], pieces: [Piece], n: Size, after: Size, free: Int) -> Size? {
  var end = n, later_pieces = 0
  while end < stops.size and is_for_text(ruler, stops[end]) {
    if n < end < pieces.size and pieces[end].words.size > 0 { later_pieces += 1 }
    end += 1
  }

  for other in after + 1..end - later_pieces {
    line = whole_line(ruler, pieces[n], stops[other])
    if line.fit == :aligned and line.x >= free and line.x + line.width <= text_end(ruler) {
      return other
    }
  }

  none
}

// Returns the stop at which piece n joins a line whose last piece is at `stops[last]`.
fn landing(ruler: Ruler, stops: [Stop], pieces: [Piece], n: Size, last: Size, free: Int) -> Size? {
  is_displaced = last >= n
  if not is_displaced and alone(ruler, pieces[n], stops[n])[0].x >= free { return n }

  other = try spare(ruler, stops, pieces, n, after: max(last, n), free)
  line = whole_line(ruler, pieces[n], stops[other])
  for next in n + 1..min(other + 1, pieces.size) {
    if pieces[next].words.size > 0 {
      _ = try landing(ruler, stops, pieces, next, other, line.x + line.width + ruler.gap)
      break
    }
  }

  other
}

fn chosen_spans(ruler: Ruler, entry: Entry) -> List<Span> {
  stops = [Stop { at: entry.indent }] + ruler.stops
  pieces = entry.pieces
  used = List.filled_by(pieces.size, n => n).filter(n => pieces[n].words.size > 0)
  var spans = List<Span>(), line = 0, free = 0, taken: Size = 0
  for order, n in used {
    taken = if order == 0 { n } else { landing(ruler, stops, pieces, n, taken, free) else n }
    stop = stops[taken]
    var lines = alone(ruler, pieces[n], stop)
    if used.get(order + 1) is some(next) {
      last = lines[lines.size - 1]
      next_free = last.x + last.width + ruler.gap
      is_pushed = landing(ruler, stops, pieces, next, taken, next_free) is none
      column_end = alone(ruler, pieces[next], stops[next])[0].x - ruler.gap
      narrow = wrap(ruler, pieces[n], stop, column_end)
      is_possible = column_end < text_end(ruler) and narrow.all(part => part.fit == :aligned)
      if is_possible and narrow.size <= lines.size + if is_pushed { 1 } else { 0 } {
        lines = narrow
      }
    }

    for Line { from, to, x, width, fit } in lines {
      if from > 0 or x < free { line += 1 }
      spans.push(Span { line, x, width, piece: n, from, to, stop, fit })
      free = x + width + ruler.gap
    }
  }

  spans
}

// The layout for a ruler that doesn't keep its columns.
fn chosen_layout(ruler: Ruler, entry: Entry) -> Layout {
  spans = chosen_spans(ruler, entry)
  Layout { spans, leaders: plain_leaders(ruler, entry, spans) }
}

// Returns the words `from..to` as a line that ends by `end`, if their column has room for them.
fn line_in_column(ruler: Ruler, piece: Piece, stop: Stop, from: Size, to: Size, end: Int) -> Line? {
  width = width_of(piece, from, to)
  wanted = wanted_x(ruler, stop, from, width)
  may_lose_hang = stop.align == :left and to == from + 1
  for x in reverse (if may_lose_hang { stop.at } else { wanted })..=wanted {
    if x >= 0 and x + width <= end {
      return Line { from, to, x, width, fit: if x == wanted { :aligned } else { :shifted } }
    }
  }

  none
}

// Returns piece n's lines, for a ruler that keeps its columns.
fn kept_lines(ruler: Ruler, stops: [Stop], pieces: [Piece], n: Size) -> List<Line> {
  piece = pieces[n]
  stop = stops[n]
  edge = if n < ruler.text_bands.size { ruler.text_bands[n].left } else { 0 }
  own_lines = alone(ruler, piece, stop, edge)
  skipped = pieces[n + 1..].find_where(later => later.words.size > 0) else return own_lines
  end = kept_lines(ruler, stops, pieces, n + 1 + skipped)[0].x - ruler.gap
  is_too_long = own_lines.any(line => line.x + line.width > end)
  has_room = if stop.align == :right { stop.at <= end } else { stop.at < end }
  if not is_too_long or not has_room or not is_for_text(ruler, stop) { return own_lines }

  var lines = List<Line>(), from: Size = 0
  while from < piece.words.size {
    width = piece.words[from].width
    var line =
      line_within(text_end(ruler), from, from + 1, width, wanted_x(ruler, stop, from, width))
    for to in from + 1..=piece.words.size {
      longer = line_in_column(ruler, piece, stop, from, to, min(end, text_end(ruler))) else continue
      if longer.x >= edge { line = longer }
    }

    from = line.to
    lines.push(line)
  }

  lines
}

fn kept_spans(ruler: Ruler, entry: Entry) -> List<Span> {
  stops = [Stop { at: entry.indent }] + ruler.stops
  var spans = List<Span>(), line = 0, free = 0
  for n, piece in entry.pieces {
    if piece.words.size == 0 { continue }
    for Line { from, to, x, width, fit } in kept_lines(ruler, stops, entry.pieces, n) {
      if from > 0 or x < free { line += 1 }
      spans.push(Span { line, x, width, piece: n, from, to, stop: stops[n], fit })
      free = x + width + ruler.gap
    }
  }

  spans
}

// The layout for a ruler that keeps its columns.
pub fn kept_layout(ruler: Ruler, entry: Entry) -> Layout {
  spans = kept_spans(ruler, entry)
  Layout { spans, leaders: plain_leaders(ruler, entry, spans) }
}

fn plain_leaders(ruler: Ruler, entry: Entry, spans: [Span]) -> List<Dots> {
  Grid { pitch, dot_width, min_dots } = ruler.grid
  var leaders = List<Dots>()
  for n, span in spans {
    start = match spans[..n].last() {
      none => entry.indent
      some(last) if last.line == span.line => last.x + last.width + ruler.gap
      some(last) if last.stop.align == :left => last.stop.at + ruler.hang
      some(last) => last.x
    }

    places = List
      .filled_by(ruler.width, x => x)
      .filter(x => x % pitch == 0 and x >= start and x + dot_width + ruler.gap <= span.x)
    if span.stop.has_leader and span.from == 0 and places.size >= max(min_dots, 1) {
      leaders.push(Dots { line: span.line, x: places[0], count: places.size, pitch })
    }
  }

  leaders
}

fn random_piece(edit rng: random.Rng) -> Piece {
  var words = List<Word>()
  for _ in 0..rng.below(if rng.below(3) == 0 { 9 } else { 3 }) {
    width = rng.below(if rng.below(12) == 0 { 55 } else { 7 })
    words.push(Word { width, space_before: rng.below(3) })
  }

  Piece { words, point: if rng.below(2) == 0 { none } else { rng.below(6) } }
}

test "layouts match the plain version" {
  var rng = random.new(1), seen = Set<Text>()
  for _ in 0..5000 {
    ruler = random_ruler(edit rng)
    var entry = Entry { pieces: [], indent: rng.below(5) }
    for _ in 0..rng.below(ruler.stops.size + 2) { entry.pieces.push(random_piece(edit rng)) }

    layout = ruler.set(entry)
    expect layout == chosen_layout(ruler, entry)

    if not layout.leaders.is_empty() { seen.add("dots") }
    for span in layout.spans {
      seen.add(span.fit.name)
      if span.from > 0 { seen.add("wrapped") }
      if span.piece > 0 and span.stop != ruler.stops[span.piece - 1] { seen.add("next stop") }
    }
  }

  // Otherwise the inputs are too tame to show much.
  expect seen == Set.of(["aligned", "shifted", "too_wide", "wrapped", "next stop", "dots"])
}

// Those rulers seldom have enough stops for text that one piece displaces several.
test "layouts in crowded columns match the plain version" {
  var rng = random.new(3), most_displaced = 0
  for _ in 0..5000 {
    ruler = crowded_ruler(edit rng)
    var entry = Entry { pieces: [], indent: rng.below(4) }
    for _ in 0..=rng.below(ruler.stops.size + 1) { entry.pieces.push(short_piece(edit rng)) }

    layout = ruler.set(entry)
    expect layout == chosen_layout(ruler, entry)

    spans = layout.spans
    var displaced = 0
    for n in 1..spans.size {
      before = spans[n - 1]
      if 0 < before.piece < spans[n].piece {
        is_displaced = before.stop.at >= ruler.stops[spans[n].piece - 1].at
        if is_displaced { expect spans[n].line == before.line }
        displaced = if is_displaced { displaced + 1 } else { 0 }
        most_displaced = max(most_displaced, displaced)
      }
    }
  }

  // Otherwise the inputs are too tame to show much.
  expect most_displaced >= 4
}

test "layouts that keep their columns match the plain version" {
  var rng = random.new(4), seen = Set<Text>()
  for round in 0..10_000 {
    is_crowded = round % 2 == 0
    ruler = if is_crowded { crowded_ruler(edit rng) } else { random_ruler(edit rng) }
    var entry = Entry { pieces: [], indent: rng.below(5) }
    for _ in 0..=rng.below(ruler.stops.size + 1) {
      entry.pieces.push(if is_crowded { short_piece(edit rng) } else { random_piece(edit rng) })
    }

    layout = keeping(ruler).set(entry)
    expect layout == kept_layout(ruler, entry)

    if layout.line_count() > ruler.set(entry).line_count() { seen.add("more lines") }
    for span in layout.spans {
      seen.add(span.fit.name)
      if span.fit == :shifted and span.x > span.stop.at and span.end() < ruler.zone_start() {
        seen.add("less hang")
      }
    }
  }

  // Otherwise the inputs are too tame to show much.
  expect seen == Set.of(["aligned", "shifted", "too_wide", "more lines", "less hang"])
}

fn crowded_ruler(edit rng: random.Rng) -> Ruler {
  var stops = List<Stop>(), at: Size = 0
  for _ in 0..3 + rng.below(7) {
    at += 1 + rng.below(5)
    align: Align = if rng.below(3) > 0 { :left } else { Align.all[rng.below(4)] }
    stops.push(Stop { at, align, has_leader: rng.below(2) == 0 })
  }

  grid = Grid { pitch: 2, dot_width: 1, min_dots: 1 }
  Ruler.new(at + rng.below(6), stops, rng.below(4), rng.below(2), grid, hang: rng.below(2))
}

fn short_piece(edit rng: random.Rng) -> Piece {
  piece_of(List.filled_by([0, 1, 1, 1, 2, 3][rng.below(6)], _ => rng.below(5)))
}

fn piece_of(widths: [Size]) -> Piece {
  Piece { words: widths.map(width => Word { width, space_before: 1 }) }
}

// Random lengths seldom tie, and seldom are 0 at just the edge where that matters.
test "every layout on a tiny page matches the plain version" {
  set_time_limit(120s)
  pieces = [piece_of([]), piece_of([2]), piece_of([0, 0]), piece_of([0, 2]), piece_of([1, 1, 1])]
  grid = Grid { pitch: 2, dot_width: 1, min_dots: 1 }
  first = Stop { at: each(0..=3), align: each(Align.all), has_leader: true }
  second_align = each(Align.all)
  for at in first.at + 1..=4 {
    stops = [first, Stop { at, align: second_align, has_leader: true }]
    for (number_zone, gap, hang) in [(0, 1, 0), (1, 0, 1), (2, 0, 0), (4, 1, 1)] {
      ruler = Ruler.new(width: 4, stops, number_zone, gap, grid, hang)
      for n in 0..125 {
        entry = Entry { pieces: [pieces[n / 25], pieces[n / 5 % 5], pieces[n % 5]] }
        expect ruler.set(entry) == chosen_layout(ruler, entry)
        expect keeping(ruler).set(entry) == kept_layout(ruler, entry)
      }
    }
  }
}
