# tabstops
A Stet package that sets lines against a ruler of left, right, centered and decimal stops, with
dotted leaders that line up and long entries that wrap clear of their numbers. You give it measured
pieces, and it returns where to draw them and their dots. It can also measure a list and make its
ruler for you.

    1  The Compositor's Tools . . . . . . . . . . . .  1
       1.2  Of quads, spaces and leaders, and how
              to justify a line with them . . . . . . 17
    2  Imposition . . . . . . . . . . . . . . . . .  103

Add it with `stet add PATH/TO/THIS/FOLDER local/tabstops`. demo/main.stet prints a table of
contents, a price list and a concert program, and `stet run demo/main.stet` builds and runs it.

## With your own font
Lengths are whole numbers from 0 to 2^60, in any one unit. These are hundredths of a point.

```stet
import local/tabstops { Entry, Grid, Length, Ruler, Stop }

// Ask your font here. This is 10-point Courier.
fn measure(text: Str) -> Length { 600 * text.char_count() }

fn main() {
  ruler = Ruler.new(
    width: 20_000,
    stops: [Stop { at: 18_000, align: :decimal, has_leader: true }],
    number_zone: 4000,  // Wrapped text stays out of the last 40 points.
    gap: 300,  // The least room between two pieces, or between a piece and a dot.
    grid: Grid { pitch: 800, dot_width: 600 },
    hang: 1200,  // The indent of wrapped lines.
  )

  entry = Entry.of_text("Pea soup with mint and a slice of rye\t6.50", measure)
  layout = ruler.set(entry)
  for span in layout.spans {
    if span.fit is :too_wide { Log.line("too wide: {entry.text_of(span)}") }
    Console.print("line {span.line}, x {span.x}: {entry.text_of(span)}")
  }

  for dots in layout.leaders {
    Console.print("line {dots.line}, x {dots.x}: {dots.count} dots, one every {dots.pitch}")
  }
}
```
```text
line 0, x 0: Pea soup with mint and a
line 1, x 1200: slice of rye
line 1, x 17400: 6.50
line 1, x 8800: 10 dots, one every 800
```

`Entry.of_text` splits text at tabs and spaces, and finds each piece's decimal point. A no-break
space (U+00A0) holds two words together, but is dropped at either end of a piece, so a cell with
nothing else is empty.

It takes a line to be as wide as its words and spaces measured one by one, so draw with no kerning
across a space, and count any letter spacing after each letter. If your text is already shaped, or
mixes fonts, build the `Entry`, `Piece` and `Word` records yourself. Each span says which words it
holds. The grid starts at the left margin, so rulers with one pitch share it.

## In a terminal
```stet
import local/tabstops { Ruler, Stop }
import local/tabstops/monospace

fn main() {
  page = Stop { at: 24, align: :right, has_leader: true }
  ruler = Ruler.new(width: 24, stops: [page], number_zone: 4, gap: 1, grid: monospace.spaced_dots)
  for text in ["Preface\tix", "The long way round the world\t112"] {
    for line in monospace.lines(ruler, monospace.entry(text)) { Console.print(line) }
  }
}
```
```text
Preface . . . . . . . ix
The long way round
the world . . . . .  112
```

## Keeping columns
A ruler takes whichever way out saves lines, so a long title may run across the next column, and
push that column's piece to a later stop. In a table that misleads. With `keeps_columns: true`,
every piece is set at its own stop, and long text wraps before the next piece, however many lines
that takes.

```stet
import local/tabstops { Ruler, Stop }
import local/tabstops/monospace

fn main() {
  stops = [Stop { at: 16 }, Stop { at: 26 }, Stop { at: 40, align: :right, has_leader: true }]
  grid = monospace.spaced_dots
  entry = monospace.entry("Pictures at an Exhibition\tM. Ito\t\t33")
  for keeps_columns in [false, true] {
    ruler = Ruler.new(width: 40, stops, number_zone: 4, gap: 1, grid, hang: 2, keeps_columns)
    for line in monospace.lines(ruler, entry) { Console.print(line) }
  }
}
```
```text
Pictures at an Exhibition M. Ito  . . 33
Pictures at an
  Exhibition    M. Ito  . . . . . . . 33
```

The next piece is the next that has words, so text still runs on through an empty column. Each line
ends at least `gap` before the start of that piece's first line, once it has been wrapped itself,
and that piece follows on the last line. A word gives up its hanging indent if it then fits.

Pieces still never overlap. So the next piece starts a new line, at its own stop, if it isn't clear
of a last line that can't make room for it:
- One word that's wider than its column. The rest of its piece wraps as usual.
- A number.
- A piece whose stop leaves no room before the next one, as when that's long and right-aligned.

## Fitting a ruler to a list
`Ruler.fit` works out the stops and the zone, for any font or a terminal. Give it a `Column` for
each tab, and say how many of the last ones hold numbers. The entries' first pieces make column 0,
which is left-aligned text.

```stet
import local/tabstops { Column, Ruler }
import local/tabstops/monospace

fn main() {
  entries = [
    monospace.entry("Part One: The Compositor's Tools\t\t1"),
    monospace.entry("9\tThe stick\t4"),
    monospace.entry("12.10\tQuads and spaces\t17", indent: 2),
    monospace.entry("Appendix A\tTables of weights and measures\t214"),
  ]

  fitted = Ruler.fit(
    entries,
    width: 44,
    columns: [Column {}, Column { align: :right, has_leader: true }],
    number_columns: 1,
    gutter: 2,  // The room between two columns.
    gap: 1,
    grid: monospace.spaced_dots,
    hang: 2,
  )

  for entry in entries {
    for line in monospace.lines(fitted.ruler, entry) { Console.print(line) }
  }

  Console.print("cut: {fitted.cut_columns}")
}
```
```text
Part One: The Compositor's Tools  . . . .  1
9           The stick . . . . . . . . . .  4
  12.10     Quads and spaces  . . . . . . 17
Appendix A  Tables of weights and
              measures  . . . . . . . .  214
cut: [1]
```

A column needs room for its widest piece, or if it's decimal, for its widest part on each side of
the point. A heading, such as "Part One" above, isn't counted, since it can run on. That's a
left-aligned piece in any text column but the last, with no words in any other text column, before
it or after. The text can't always tell a heading from a cell, so this rule has a limit: a note
after a time, as in "20:00⇥Interval" (⇥ is a tab), is measured. If that makes its column too wide,
leave the entry out of the list that you fit. You can still set it with the fitted ruler.

Number columns always get what they need, and they and their gutters make the zone. Spare room goes
in front of the first text column with a leader, or else widens the last text column. If room is
short, the wider text columns are cut to one width, but none below what its longest word needs,
unless the page can't hold all of those words. NOTES.md has the exact rules.

A fitted ruler always keeps its columns, and its `text_bands` say where the text columns are. Text
wraps so that no line starts left of its column, even if the column before is empty. A word that's
too wide for that has a line to itself. It stays at its stop, and gives way only to the margins and
the zone. A ruler that's made by hand has no such edges.

| `FitError` | What's wrong |
|-|-|
| `:gutter_too_small` | The gutter is 0, or less than the gap. |
| `:bad_dot_width` | The grid's dot has no width, or is wider than its pitch. |
| `:too_many_number_columns` | There are more of them than tabs. |
| `:decimal_text_column(column)` | Only a column of numbers can be decimal. |
| `:no_column(entry, piece)` | These are the first words past the last column. Both count from 0. |
| `:page_too_narrow(least_width)` | The numbers, the gutters and 1 for each text column don't fit. The width is `none` if no page would do. |

## Where a number's point is
In text, the point is a guess, and **a wrong guess is still reported as aligned.** It's the first
number's `decimal_mark`, which is a period by default, or else it comes after that number's last
digit. The guess has two limits:
- Only these are known to stand between thousands: a comma, a period, `'`, `’` (U+2019), `‘`
  (U+2018), the fullwidth comma (U+FF0C), the Arabic comma (U+060C), the Arabic thousands separator
  (U+066C), and any space that sets off groups of three digits. Any other mark ends the number.
- The first number wins, so "75cl 24.00" lines up on its 75, and not on its price.

For such a piece, set `point` to the width of all that comes before the right one.

```stet
import local/tabstops { Ruler, Stop }
import local/tabstops/monospace
import unicode

fn main() {
  stops = [Stop { at: 18, align: :decimal }]
  ruler = Ruler.new(width: 26, stops, number_zone: 16, gap: 1, grid: monospace.spaced_dots)
  guessed = monospace.entry("Bottle\t75cl 24.00")
  var corrected = copy guessed
  corrected.pieces[1].point = unicode.display_width("75cl 24")  // Or ask your font.
  for entry in [monospace.entry("Glass\t4.50"), guessed, corrected] {
    for line in monospace.lines(ruler, entry) { Console.print(line) }
  }
}
```
```text
Glass            4.50
Bottle          75cl 24.00
Bottle     75cl 24.00
```

## When a number doesn't fit
A number that doesn't fit at its stop is shifted, and not refused. **It may then stand under another
column,** and be read as that column's. To find out, look for a span whose `fit` isn't `:aligned`.
`monospace.lines` only returns text, so for a terminal, give the same entry to `ruler.set` too.

```stet
import local/tabstops { Ruler, Stop }
import local/tabstops/monospace

fn main() {
  stops = [Stop { at: 18, align: :decimal }, Stop { at: 27, align: :decimal }]
  ruler = Ruler.new(width: 30, stops, number_zone: 15, gap: 1, grid: monospace.spaced_dots)
  for text in ["House red\t6.50\t18.00", "Rioja\t\t24.00 magnum"] {
    entry = monospace.entry(text)
    for line in monospace.lines(ruler, entry) { Console.print(line) }
    for span in ruler.set(entry).spans {
      if span.fit is not :aligned { Console.print("out of place: {entry.text_of(span)}") }
    }
  }
}
```
```text
House red        6.50    18.00
Rioja             24.00 magnum
out of place: 24.00 magnum
```

## How an entry is set
The first piece starts at the entry's indent. The piece after the first tab belongs to the first
stop, and so on. An empty piece skips a stop. If a piece has no stop, `set` fails with `NoStop`.

A piece wraps between words when it would cross the left margin, start left of its fitted column or
enter the number zone. If it's too long for the piece after it, and the ruler doesn't keep its
columns, there are three ways out. The one that takes the fewest lines is chosen, piece by piece,
and a tie goes to the first:
1. **Wrap** before the next piece's place. The next piece follows on the last line.
2. **The next piece takes a later stop,** if it fits there whole and the entry has one to spare.
3. **The next piece goes to a new line,** at its own stop.

A piece that takes the next piece's stop, or one beyond it, displaces that piece, which has to
follow on the same line at a later stop where it fits whole. That may displace another. If any of
them can't follow, none moves, and the choice is between wrapping and a new line.

A stop is for numbers if it's a decimal stop, or is in the zone or on its edge. No piece moves to or
from such a stop, so make the zone cover all of your columns of numbers.

A piece stays whole, and may enter the zone, if the page can hold it, and its stop is for numbers
and isn't a right stop on the zone's edge. In any other piece, a word that's wider than all the room
left of the zone has a line to itself, and is reported. The rest wraps clear of the zone.

Other text whose first word doesn't fit at its stop stays whole if, shifted just inside the margins,
it ends by the zone's edge. If columns are kept, it has to be clear of the next piece too, and with
a fitted ruler it mustn't start left of its column. Otherwise it wraps, and that word is shifted,
with a line to itself.

| A span's `fit` | What it means |
|-|-|
| `:aligned` | It's exactly at its stop, or at the hanging indent. |
| `:shifted` | It was moved to stay inside the margins or out of the zone, or it gave up some of its hanging indent to keep to its column. |
| `:too_wide` | It's one word that's wider than the room left of the zone, and isn't in a number that stays whole. It starts at the left margin, and may cross the right one. |

## What's proved
These hold for `Ruler.set`, with every ruler and entry. terms/ has their exact terms.
- Pieces never overlap, and those on one line are at least `gap` apart.
- No piece crosses a margin, except a word that's reported as too wide. A word is only reported in
  the case that the table gives.
- Text at a stop that isn't for numbers never enters the zone, except one word at a time that's
  reported as too wide.
- A piece that may enter the zone, under "How an entry is set", always stays whole. Nothing else
  enters it, apart from such a word.
- Text whose first word doesn't fit at its stop stays whole if, once shifted, it ends by the zone's
  edge. For a ruler that keeps its columns, this rule is only tested.
- After the first tab, each piece is set at a stop to the right of the stop of the piece before it.
- Every word is placed once, in order, and each span is as wide as its words and their spaces.
- A span that's reported as aligned really is.
- A shifted span has moved just far enough to be inside the margins and, unless its piece stays
  whole, out of the zone. If columns are kept, a word may instead give up just enough of its hanging
  indent to be clear of the next piece.
- A piece whose stop is for numbers keeps that stop, and no other piece takes it. If it fits there
  between the margins, it's whole and exactly aligned, whatever else is in the entry. But fitted
  text at a right stop on the zone's edge has to fit its column too.
- With a fitted ruler, no line of text starts left of its column, as `text_bands` gives it, unless
  it's one word that's wider than the column.
- A piece only takes a later stop if it would fit there whole, without entering the zone.
- If the ruler keeps its columns, every piece is set at its own stop. Apart from the three cases
  under "Keeping columns", each of its lines also ends at least `gap` before the start of the next
  piece, which follows on the last line.
- Lines count from 0 to just below `line_count()`, and none is blank unless the entry is empty. A
  piece only starts a new line if, where it's put, it wouldn't be clear of the one before it.
- An entry that fits takes one line, with every piece aligned at its own stop. It fits if each piece
  would then be inside the margins, at least `gap` to the right of the one before, and out of the
  zone unless its stop is for numbers, and if no text would start left of its fitted column.
- Every dot is on the grid, inside the margins, and at least `gap` from each piece on its line.
- There's one run of dots before each piece that's set at a stop with a leader, on its first line,
  if the gap has room for `min_dots`. It fills that gap, with no room for another dot at either end.
  There are no other runs, and no two overlap.
- It fails exactly when a piece with words has no stop. It never panics, and it always ends.

These hold for `Ruler.fit`, with every list. Their exact terms are in terms/fitting.stet and
promises.stet.
- When an entry of the list is set with the fitted ruler, each of its numbers is whole, in the zone
  and aligned at its own stop, and they all share one line. Every other piece is set at its own stop
  too, since the ruler keeps its columns.
- If no column was cut, an entry without a heading takes one line, with each piece aligned at its
  own stop. Any left-aligned piece before the last text column is a heading if all the other
  text columns are empty, and it may wrap even if nothing was cut.
- Some column is reported as cut exactly when the page can't hold the gutters and what every column
  needs.
- The ruler has the given width, gap, grid and hang, and a stop for each tab with its column's
  alignment and leader. Its zone is just what the number columns need, with their gutters.
- It has a band for each text column. They start at the left margin, are at least a gutter apart and
  end by the zone, and each stop is on its band's left or right edge, or in its middle.
- It refuses in just the cases that its table gives. If all that's wrong is a narrow page, it gives
  the least width that would do, or none if that's over 2^60. It never panics, and it always ends.

`Ruler.new` refuses just the rulers that NOTES.md lists, and keeps the others as they were given.

`monospace.lines` always ends, and never panics if its dot is as wide as the grid's.

**"Set at a stop" says which stop a piece gets, and not where it's drawn.** A span that isn't
`:aligned` may stand under another column, even if columns are kept, and so may a word that's wider
than its column. With a ruler that's made by hand, so may any long right-aligned or centered text.
That text is wrapped where it can be, instead of shifted, is only tested.

The proofs take an entry's widths and points as given, and say nothing about the text that's drawn.
They assume that memory doesn't run out, and a terminal line needs some for each of its cells.

## What's only tested
- In an entry whose pieces don't all fit, where lines break, which way out is chosen, which later
  stop is taken, and that a displaced piece follows on the same line. Whole layouts are compared
  with a slow, plain version, on 10,000 random entries, half of them in crowded columns, and on
  80,000 combinations of stops and pieces on a tiny page.
- If columns are kept, that each line holds as many words as will fit, and that a piece that's clear
  of the next one is left as it is, even if it's shifted. Whole layouts are compared with a plain
  version, on another 10,000 random entries, on the same tiny page, and with the rulers that are
  fitted to thousands of random lists.
- How a fitted ruler shares out the page: the floors, the common width, which columns are cut,
  where spare room goes, and so exactly where each band and stop is. Rulers and refusals are
  compared with a slow, plain version on 20,000 random lists.
- How text is split, trimmed and measured. Every character up to U+FFFF is tried, between two
  letters and at the ends of a piece.
- Where a number's point is. Generated prices are checked to have their decimal mark drawn in the
  stop's cell. The point is also checked after any text, before a second number, and in twelve
  notations. Every character up to U+FFFF is tried between thousands.
- What's drawn for a terminal. It's compared with the layout cell by cell, on random text with wide,
  combining and invisible characters, and with narrow and wide dots.
- That `monospace.entry` lets no control character through to the terminal. Every character up to
  U+FFFF is tried.
- That time grows in step with the words. Where pieces look for later stops, it can grow with the
  square of the stops, which only shows with thousands of them.
- That fitting is quick for a million entries, a million columns or five million words, and so is
  wrapping them in their columns.
- Which entry, piece or fault an error names, and what `Entry.text_of` returns.

## What's checked at run time
Three mistakes by a caller panic: a length that's out of range, a span whose words aren't in the
entry that's asked for its text, and a terminal dot whose width isn't the grid's.
