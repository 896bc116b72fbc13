// Compares what's drawn for a terminal with the layout, cell by cell.

import random
import unicode
import ./monospace
import ./samples { random_ruler }
import ./tabstops { Entry, Layout, Piece, Ruler, Stop, Word }

// The widths are written out, so that a slip in measuring can't change what's expected too.
table Glyph      | shown: Str               | cells: Size {
  letter         | "a"                      | 1
  digit          | "7"                      | 1
  period         | "."                      | 1
  umlaut         | "ü"                      | 1
  accented       | "e\u{301}"               | 1
  no_break_space | "\u{a0}"                 | 1
  invisible      | "\u{200b}"               | 0
  kanji          | "寿"                     | 2
  emoji          | "🍵"                     | 2
  heart          | "❤\u{fe0f}"              | 2
  family         | "👩\u{200d}👩\u{200d}👧" | 2
  flag           | "🇯🇵"                     | 2
}

// One line of a terminal. `starts[x]` is the text that begins in cell x, and `end` is where the
// last text ends.
type Cells { starts: Map<Int, Text> = Map(), covered: Set<Int> = Set(), end: Int = 0 }

fn Cells.write(edit self, x: Int, width: Int, text: Str) {
  for cell in x..x + width {
    if @covered.has(cell) { panic("cell {cell} is written twice") }
    @covered.add(cell)
  }

  @starts.get_or_insert(x, "").add(text)
  @end = max(@end, x + width)
}

fn Cells.line(self) -> Text {
  var line = ""
  for x in 0..=@end {
    if @starts.get(x) is some(text) { line.add(text) }
    if x < @end and not @covered.has(x) { line.add(" ") }
  }

  line
}

fn expected_lines(layout: Layout, entry: Entry, dot: Str, dot_width: Int) -> List<Text> {
  var screen = List.filled(layout.line_count(), Cells {})
  for span in layout.spans {
    var x = Int(span.x)
    for n, word in entry.pieces[span.piece].words[span.from..span.to] {
      if n > 0 { x += word.space_before }
      screen[span.line].write(x, word.width, word.text)
      x += word.width
    }
  }

  for dots in layout.leaders {
    for n in 0..dots.count {
      screen[dots.line].write(dots.x + n * dots.pitch, dot_width, dot)
    }
  }

  screen.map(cells => cells.line())
}

fn random_word(edit rng: random.Rng, space_before: Size) -> Word {
  var word = Word { width: 0, space_before }
  for _ in 0..=rng.below(if rng.below(12) == 0 { 40 } else { 4 }) {
    glyph = Glyph.all[rng.below(Glyph.all.size)]
    word.text.add(glyph.shown)
    word.width += glyph.cells
  }

  word
}

// Each space is as wide as one of `spaces`.
fn random_entry(edit rng: random.Rng, ruler: Ruler, spaces: [Size]) -> Entry {
  var entry = Entry { pieces: [], indent: rng.below(5) }
  for _ in 0..=rng.below(ruler.stops.size + 1) {
    var words = List<Word>()
    for _ in 0..rng.below(if rng.below(3) == 0 { 9 } else { 3 }) {
      space = spaces[rng.below(spaces.size)]
      words.push(random_word(edit rng, space))
    }

    entry.pieces.push(Piece { words })
  }

  entry
}

// Typed text loses the no-break spaces at the ends of a piece, and each of those took one cell.
fn without_padding(take words: List<Word>) -> List<Word> {
  while words.size > 0 and words[0].text.strip_prefix("\u{a0}") is some(text) {
    words[0] = Word { ..words[0], text, width: words[0].width - 1 }
    words.retain(word => not word.text.is_empty())
  }

  while words.last() is some(last) and last.text.strip_suffix("\u{a0}") is some(text) {
    words[words.size - 1] = Word { ..last, text, width: last.width - 1 }
    words.retain(word => not word.text.is_empty())
  }

  words
}

fn dot_for(ruler: Ruler) -> Str {
  if ruler.grid.dot_width == 1 { "·" } else { "・" }
}

test "typed text is measured in cells, and drawn where its layout says" {
  var rng = random.new(2), seen = Set<Text>()
  for _ in 0..2000 {
    ruler = random_ruler(edit rng)
    known = random_entry(edit rng, ruler, spaces: [1])
    typed = known.pieces.map(piece => piece.words.map(word => word.text).join(" ")).join("\t")
    entry = monospace.entry(typed, known.indent)
    expect entry.pieces.map(piece => piece.words)
      == known.pieces.map(piece => without_padding(piece.words))

    layout = ruler.set(entry)
    expect monospace.lines(ruler, entry, dot_for(ruler))
      == expected_lines(layout, entry, dot_for(ruler), ruler.grid.dot_width)

    if not layout.leaders.is_empty() { seen.add(dot_for(ruler)) }
    for span in layout.spans {
      seen.add(span.fit.name)
      if span.from > 0 { seen.add("wrapped") }
      if span.width == 0 { seen.add("no width") }
    }
  }

  // Otherwise the inputs are too tame to show much.
  expect seen == Set.of(["aligned", "shifted", "too_wide", "wrapped", "no width", "·", "・"])
}

test "an entry that's built by hand is drawn where its layout says" (seed: u32) {
  var rng = random.new(seed)
  for _ in 0..10 {
    ruler = random_ruler(edit rng)
    entry = random_entry(edit rng, ruler, spaces: [0, 1, 3])
    expect monospace.lines(ruler, entry, dot_for(ruler))
      == expected_lines(ruler.set(entry), entry, dot_for(ruler), ruler.grid.dot_width)
  }
}

// The proofs align a piece by the point that it's given. This checks that it's the right point.
test "a price's decimal mark is drawn in its stop's cell" (whole: u32, has_cents: Bool) {
  stops = [Stop { at: 30, align: :decimal, has_leader: true }]
  ruler = Ruler.new(width: 44, stops, number_zone: 16, gap: 1, grid: monospace.spaced_dots)
  for (mark, separator) in [
    (".", ""),
    (".", ","),
    (".", "’"),
    (".", "‘"),
    (".", "\u{60c}"),
    (",", "."),
    (",", " "),
  ] {
    for prefix in ["", "$", "￥", "Rs.", "ca. ", "約 ", "(-"] {
      for suffix in ["", "*", " 円", " per 0.5 l"] {
        before = prefix + Int(whole).with_commas().replace(",", separator)
        after = if has_cents { "{mark}50{suffix}" } else { copy suffix }
        entry = monospace.entry("寿司\t{before}{after}", decimal_mark: mark.char_list()[0])
        [line] = monospace.lines(ruler, entry) else panic("it fits on one line")
        expect line.ends_with(before + after)
        expect unicode.display_width(line[..line.size - after.size]) == 30
      }
    }
  }
}

// Whether a terminal would do something other than print this character where the cursor is.
fn upsets_terminal(char: Char) -> Bool {
  unicode.category(char) is :control | :line_separator | :paragraph_separator
    or char is '\u{61c}' | '\u{200e}' | '\u{200f}' | '\u{202a}'..='\u{202e}'
      | '\u{2066}'..='\u{2069}'
}

// The title is drawn with all that's printable in it, and leaves its price in its column.
fn expect_harmless(title: Str) {
  stops = [Stop { at: 30, align: :decimal, has_leader: true }]
  ruler = Ruler.new(width: 33, stops, number_zone: 6, gap: 1, grid: monospace.spaced_dots)
  lines = monospace.lines(ruler, monospace.entry("{title}\t4.50"), dot: "·")
  expect lines.all(line => not line.char_list().any(upsets_terminal))
  expect lines.last() is some(last) and last.ends_with("4.50") and unicode.display_width(last) == 33
  expect ink_of(lines.join("")) == ink_of("{unicode.trim_where(title, is_padding)}4.50")
}

// A space, a line break or a mark of direction. Any other control character is drawn as a blot.
fn is_padding(char: Char) -> Bool {
  char is ' ' | '\u{a0}'
    or (upsets_terminal(char) and (char.is_space() or unicode.category(char) is :format))
}

// Leaves out the characters that drawing may add or remove.
fn ink_of(text: Str) -> List<Char> {
  text.char_list().filter(char => char is not ' ' | '·' | '�' and not upsets_terminal(char))
}

test "no character in a title can move its dots or its price" {
  set_time_limit(120s)
  for code in 0..0x10000 {
    if Char.of(u32(code)) is some(char) and char != '\t' { expect_harmless("Pea{char}soup") }
  }
}

test "a title's padding can't move its dots or its price, even with a mark of direction in it" {
  expect_harmless("\u{200e}\u{a0}Pea\u{a0}soup\u{a0}\u{200f}\u{a0}\r\n")
}

test "no title can move its dots or its price" (title: Text) {
  expect_harmless(title.replace("\t", " "))
}
