// A slow, plain version of the rules for fitting a ruler, which tries every common width. The rules
// that must always hold are also checked here, on the layouts that each fitted ruler gives.

import random
import ./model { kept_layout }
import ./tabstops { Align, Band, Column, Entry, FitError, Fitted, Grid, Piece, Ruler, Stop, Word }

data Job {
  entries: List<Entry>,
  width: Size,
  columns: List<Column>,
  numbers: Size,
  gutter: Size,
  gap: Size,
  hang: Size,
}

const grid = Grid { pitch: 2, dot_width: 1 }

fn Job.fit(self) -> Fitted {
  Ruler.fit(@entries, @width, @columns, @numbers, @gutter, @gap, grid, @hang)
}

fn Job.last_text(self) -> Size { @columns.size - @numbers }

fn Job.column(self, n: Size) -> Column {
  if n == 0 { Column {} } else { @columns[n - 1] }
}

fn has_words(entry: Entry, n: Size) -> Bool {
  n < entry.pieces.size and entry.pieces[n].words.size > 0
}

fn Job.is_heading(self, entry: Entry, n: Size) -> Bool {
  for other in 0..=@last_text() {
    if other != n and has_words(entry, other) { return false }
  }

  has_words(entry, n) and @column(n).align == :left and n < @last_text()
}

fn width_of(piece: Piece) -> Int {
  piece.words.sum(word => word.space_before + word.width) - piece.words[0].space_before
}

data Measure { need: Int, floor: Int, before_point: Int }

fn Job.measure(self, n: Size) -> Measure {
  var widest = 1, floor = 1, before_point = 0, from_point = 0
  for entry in @entries {
    if not has_words(entry, n) or @is_heading(entry, n) { continue }
    piece = entry.pieces[n]
    indent = if n == 0 { entry.indent } else { 0 }
    widest = max(widest, indent + width_of(piece))
    before_point = max(before_point, piece.point else width_of(piece))
    if piece.point is some(point) { from_point = max(from_point, width_of(piece) - point) }
    for at, word in piece.words {
      hang = if at > 0 and @column(n).align == :left { @hang } else { 0 }
      floor = max(floor, indent + hang + word.width)
    }
  }

  need = if @column(n).align == :decimal { max(1, before_point + from_point) } else { widest }
  Measure { need, floor: min(floor, need), before_point }
}

// Cuts a unit at a time from all the widest columns that are still above their floors.
fn cut_down(texts: [Measure], room: Int, edit seen: Set<Text>) -> List<Int> {
  has_floors = texts.sum(text => text.floor) <= room
  var shares = texts.map(text => text.need), common = shares.max() else panic("column 0 is text")
  while shares.sum() > room {
    common -= 1
    for n, text in texts {
      if shares[n] <= common { continue }
      is_held = has_floors and shares[n] == text.floor
      seen.add(if is_held { "held at a floor" } else if has_floors { "cut" } else { "no floors" })
      if not is_held { shares[n] = common }
    }
  }

  shares
}

// What fitting works out. The rest of a ruler is as it was given.
data Plan { stops: List<Stop>, text_bands: List<Band>, number_zone: Int, cut_columns: List<Size> }

fn Job.plain_fit(self, edit seen: Set<Text>) -> Plan {
  if @gutter == 0 or @gutter < @gap { fail FitError.gutter_too_small }
  if @numbers > @columns.size { fail FitError.too_many_number_columns }
  for n in 0..=@last_text() {
    if @column(n).align == :decimal { fail FitError.decimal_text_column(n) }
  }

  for index, entry in @entries {
    for n in @columns.size + 1..entry.pieces.size {
      if has_words(entry, n) { fail FitError.no_column(index, n) }
    }
  }

  measures = List.filled_by(@columns.size + 1, n => @measure(n))
  texts = measures[..=@last_text()]
  for_numbers = measures[texts.size..].sum(number => number.need)
  room = @width - for_numbers - @columns.size * @gutter
  if room < texts.size { fail FitError.page_too_narrow(@width - room + texts.size) }

  var widths = cut_down(texts, room, edit seen), cut_columns = List<Size>(), with_leader = 0
  for n, text in reverse texts {
    if widths[n] < text.need { cut_columns.insert(0, n) }
    if @column(n).has_leader { with_leader = n }
  }

  // The columns are placed from the right margin, and have to come out at the left one.
  spare = room - widths.sum()
  if with_leader == 0 { widths[@last_text()] += spare }
  if spare > 0 {
    seen.add(if with_leader == 0 { "widened" } else { "before a leader" })
  }

  var stops = List<Stop>(), text_bands = List<Band>(), right = @width
  for n in reverse 1..measures.size {
    Column { align, has_leader } = @column(n)
    width = widths.get(n) else measures[n].need
    at = right - width + match align {
      :left => 0
      :right => width
      :center => width / 2
      :decimal => measures[n].before_point
    }

    stops.insert(0, Stop { at, align, has_leader })
    if n < texts.size { text_bands.insert(0, Band { left: right - width, right }) }
    right -= width + @gutter + if n == with_leader { spare } else { 0 }
  }

  expect right == widths[0]
  text_bands.insert(0, Band { left: 0, right })
  Plan { stops, text_bands, number_zone: for_numbers + @numbers * @gutter, cut_columns }
}

fn random_piece(edit rng: random.Rng) -> Piece {
  var words = List<Word>()
  for _ in 0..[0, 0, 1, 1, 2, 4][rng.below(6)] {
    width = rng.below(if rng.below(15) == 0 { 30 } else { 5 })
    words.push(Word { width, space_before: rng.below(3) })
  }

  Piece { words, point: if rng.below(2) == 0 { none } else { rng.below(6) } }
}

// About one in ten has settings or entries that are refused at any width.
fn random_job(edit rng: random.Rng) -> Job {
  tabs = rng.below(6)
  numbers = if rng.below(50) == 0 { tabs + 1 } else { rng.below(min(tabs, 3) + 1) }
  var columns = List<Column>(), entries = List<Entry>()
  for tab in 0..tabs {
    aligns = if tab >= tabs - numbers or rng.below(15) == 0 { 4 } else { 3 }
    align: Align = if rng.below(3) == 0 { :left } else { Align.all[rng.below(aligns)] }
    columns.push(Column { align, has_leader: rng.below(3) == 0 })
  }

  for _ in 0..rng.below(5) {
    var entry = Entry { pieces: [], indent: rng.below(if rng.below(15) == 0 { 70 } else { 3 }) }
    count = if rng.below(8) == 0 { rng.below(tabs + 4) } else { tabs + 1 }
    for _ in 0..count { entry.pieces.push(random_piece(edit rng)) }
    entries.push(entry)
  }

  gap = rng.below(3)
  gutter = if rng.below(30) == 0 { rng.below(2) } else { max(gap, 1) + rng.below(2) }
  Job { entries, width: rng.below(70), columns, numbers, gutter, gap, hang: rng.below(4) }
}

test "fitted rulers and refusals match the plain version" {
  var rng = random.new(1), seen = Set<Text>(), refused = 0
  for _ in 0..20_000 {
    job = random_job(edit rng)
    expected = job.plain_fit(edit seen) catch FitError(wanted) {
      _ = job.fit() catch e {
        expect e == wanted
        refused += 1
        continue
      }

      panic("it should have been refused: {wanted}")
    }

    Fitted { ruler, cut_columns } = job.fit()
    Ruler { width, stops, number_zone, gap, hang, keeps_columns, text_bands, .. } = ruler
    expect Plan { stops, text_bands, number_zone, cut_columns } == expected
    expect width == job.width and gap == job.gap and ruler.grid == grid and hang == job.hang
    expect keeps_columns
  }

  // Otherwise the inputs are too tame to show much.
  expect seen == Set.of(["cut", "held at a floor", "no floors", "widened", "before a leader"])
  expect 2000 < refused < 10_000
}

test "layouts with fitted rulers match the plain version, even for entries that weren't listed" {
  var rng = random.new(3), seen = Set<Text>()
  for _ in 0..10_000 {
    job = random_job(edit rng)
    Fitted { ruler, .. } = job.fit() catch _ { continue }
    unlisted = Entry { pieces: List.filled_by(job.columns.size + 1, _ => random_piece(edit rng)) }
    for entry in job.entries + [unlisted] {
      layout = ruler.set(entry)
      expect layout == kept_layout(ruler, entry)

      for span in layout.spans {
        band = ruler.text_bands.get(span.piece) else continue
        if span.x < band.left { seen.extend([span.stop.align.name, span.fit.name]) }
      }
    }
  }

  // Otherwise the inputs are too tame to show much.
  expect seen == Set.of(["left", "right", "center", "aligned", "shifted", "too_wide"])
}

test "with a fitted ruler, numbers always line up, and so does all else if nothing was cut" {
  var rng = random.new(2), numbers_by_cut_text = 0, uncut_entries = 0
  for _ in 0..20_000 {
    job = random_job(edit rng)
    Fitted { ruler, cut_columns } = job.fit() catch _ { continue }
    for entry in job.entries {
      layout = ruler.set(entry)
      numbers = layout.spans.filter(span => span.piece > job.last_text())
      for span in numbers {
        expect (span.from, span.to) == (0, entry.pieces[span.piece].words.size)
        expect ruler.zone_start() <= span.x and span.end() <= job.width
        expect span.fit == :aligned and span.stop == ruler.stops[span.piece - 1]
        expect span.line == numbers[0].line
      }

      has_heading = layout.spans.any(span => job.is_heading(entry, span.piece))
      if not cut_columns.is_empty() {
        numbers_by_cut_text += numbers.size
      } else if not has_heading {
        uncut_entries += 1
        expect layout.line_count() == 1
        for span in layout.spans {
          own = if span.piece == 0 {
            Stop { at: entry.indent }
          } else {
            ruler.stops[span.piece - 1]
          }

          expect span.fit == :aligned and span.stop == own
        }
      }
    }
  }

  // Otherwise the inputs are too tame to show much.
  expect numbers_by_cut_text > 2000 and uncut_entries > 2000
}
