# tabstops
This Stet package sets tables of contents, price lists and programs. It aligns text at left, right,
centered and decimal tab stops, fills the gaps with dots that line up from row to row, and wraps
long entries clear of their numbers. It draws lines for a terminal, and for any other font it tells
you where to draw each word and dot.

## Setting a list
Add the package with `stet add PATH/TO/THIS/FOLDER local/tabstops`. Write each entry with tabs
between its pieces, let `Ruler.fit` work out where the stops go, and print each entry's lines.

```stet
import local/tabstops { Column, Ruler }
import local/tabstops/monospace

fn main() {
  entries = [
    monospace.entry("Part One: The Compositor's Tools\t\t1"),
    monospace.entry("9\tThe stick\t4"),
    monospace.entry("12.10\tQuads and spaces\t17", indent: 2),
    monospace.entry("Appendix A\tTables of weights and measures\t214"),
  ]

  fitted = Ruler.fit(
    entries,
    width: 44,
    columns: [Column {}, Column { align: :right, has_leader: true }],  // One for each tab.
    number_columns: 1,  // The last column holds numbers.
    gutter: 2,  // The room between two columns.
    gap: 1,  // The least room between two pieces, or between a piece and a dot.
    grid: monospace.spaced_dots,
    hang: 2,  // The indent of wrapped lines.
  )

  for entry in entries {
    for line in monospace.lines(fitted.ruler, entry) { Console.print(line) }
  }
}
```
```text
Part One: The Compositor's Tools  . . . .  1
9           The stick . . . . . . . . . .  4
  12.10     Quads and spaces  . . . . . . 17
Appendix A  Tables of weights and
              measures  . . . . . . . .  214
```

The text before the first tab is column 0, which is left-aligned and starts at the entry's indent.
The piece after the first tab belongs to the first stop, and so on, and an empty piece skips its
stop. A *leader* is the row of dots before a piece. The *zone* is the strip on the right that's
reserved for numbers. A piece counts as a *number* if its stop is decimal, or is in the zone or on
its edge, and all other pieces are *text*.

`monospace.lines` draws what `Ruler.set` returns, which is a *span* for each line of each piece, and
the runs of dots. To see more lists, run `stet run demo/main.stet`.

## What's proved
These hold for `Ruler.set`, with every ruler and entry. The files in terms/ give the exact terms.
- Pieces never overlap, and those on one line are at least `gap` apart.
- Nothing crosses a margin, except a word that's reported as too wide.
- Only such a word, or a number that stays whole, enters the zone.
- Every word is placed once, in order, and each span is as wide as its words and their spaces.
- A span's `fit` is true, as the table below gives it, and a shifted span has moved no further than
  it must.
- A number keeps its own stop, and no other piece takes it. If it fits there between the margins,
  it's whole and exactly aligned. But if a fitted text column ends in a right stop on the zone's
  edge, its pieces have to fit that column too.
- After the first tab, each piece is set at a stop to the right of the one that the piece before it
  has. It only takes a later stop than its own if it would fit there whole, outside the zone.
- If the ruler keeps its columns, every piece is set at its own stop. Apart from the three cases
  under "Keeping columns", its lines end at least `gap` before the next piece, which follows on the
  last of them.
- With a fitted ruler, no line of text starts left of its column, unless it's one word that's wider
  than the column.
- An entry takes one line, with each piece aligned at its own stop, if that would leave the pieces
  in order, `gap` apart and inside the margins, with no text in the zone or left of its fitted
  column.
- No line is blank unless the entry is empty, and `line_count()` counts them all. A piece only
  starts a new line if, where it's put, it wouldn't be clear of the one before it.
- A piece stays whole in the two cases under "Wrapping". If columns are kept, the second case is
  only tested.
- Every dot is on the grid, inside the margins, and at least `gap` from each piece on its line.
- One run of dots fills the gap before each piece whose stop has a leader, if it has room for
  `min_dots`. There are no other runs, and no two overlap.
- It fails, with `NoStop`, exactly when a piece with words has no stop.

These hold for `Ruler.fit`, with every list. promises.stet has the claims about setting that list.
- Each number in the list's number columns is set whole, in the zone and aligned at its own stop,
  and an entry's numbers share one line.
- Some column is reported as cut exactly when the page can't hold the gutters and what every column
  needs. If none is, each entry without a heading takes one line, with every piece aligned at its
  own stop.
- The ruler keeps its columns, and has the settings, alignments and leaders that you gave. Its zone
  is just what the number columns need, with their gutters.
- Its `text_bands` say where the text columns are. They start at the left margin, are at least a
  gutter apart and end by the zone, and each stop is on an edge of its band or in its middle.
- It refuses in just the cases that the table below gives. If all that's wrong is a narrow page, it
  gives the least width that would do.

`Ruler.new` refuses just the rulers that are listed below, and keeps the others as they were given.
`Ruler.set` and `Ruler.fit` always end and never panic, and the same goes for `monospace.lines` if
its dot is as wide as the grid's. The proofs take an entry's widths and points as given, and say
nothing about the text that's drawn.

## What's only tested
- Where lines break in an entry that doesn't fit, that text is wrapped in preference to being
  shifted, and which pieces move to a later stop or a new line. Whole layouts are compared with
  slow, plain versions, on tens of thousands of random entries and 80,000 cases on a tiny page.
- How a fitted ruler shares out the page, and so exactly where its stops are and which columns are
  cut. That's compared with a plain version on 20,000 random lists.
- How text is split, trimmed and measured, where a number's point is, and that no control character
  gets through to a terminal. Every character up to U+FFFF is tried inside a piece, at its ends and
  between thousands.
- What's drawn for a terminal. It's compared with the layout cell by cell, on random text with wide,
  combining and invisible characters.
- That fitting and wrapping are quick for a million entries, a million columns or five million
  words.
- Which entry, piece or fault an error names, and what `Entry.text_of` returns.

Three mistakes by a caller are checked at run time, and panic. They are a length that's out of
range, a span whose words aren't in the entry that's asked for its text, and a terminal dot whose
width isn't the grid's.

## Your own font, and your own stops
Lengths are whole numbers in any one unit, and here they're hundredths of a point. `Entry.of_text`
measures text with a function of yours. You can fit a ruler to such entries too, but this example
makes one by hand.

```stet
import local/tabstops { Entry, Grid, Length, Ruler, Stop }

// Ask your font here. This is 10-point Courier.
fn measure(text: Str) -> Length { 600 * text.char_count() }

fn main() {
  ruler = Ruler.new(
    width: 20_000,
    stops: [Stop { at: 18_000, align: :decimal, has_leader: true }],
    number_zone: 4000,
    gap: 300,
    grid: Grid { pitch: 800, dot_width: 600 },
    hang: 1200,
  )

  entry = Entry.of_text("Pea soup with mint and a slice of rye\t6.50", measure)
  layout = ruler.set(entry)
  for span in layout.spans {
    if span.fit is not :aligned { Log.line("out of place: {entry.text_of(span)}") }
    Console.print("line {span.line}, x {span.x}: {entry.text_of(span)}")
  }

  for dots in layout.leaders {
    Console.print("line {dots.line}, x {dots.x}: {dots.count} dots, one every {dots.pitch}")
  }
}
```
```text
line 0, x 0: Pea soup with mint and a
line 1, x 1200: slice of rye
line 1, x 17400: 6.50
line 1, x 8800: 10 dots, one every 800
```

| A span's `fit` | What it means |
|-|-|
| `:aligned` | It's exactly at its stop, or at the hanging indent. |
| `:shifted` | It was moved to stay inside the margins or out of the zone, or it gave up some of its hanging indent to keep to its column. |
| `:too_wide` | It's one word that's wider than the room left of the zone, and isn't in a number that stays whole. It starts at the left margin, and may cross the right one. |

If your text is already shaped, or mixes fonts, build the `Entry`, `Piece` and `Word` records
yourself. The grid starts at the left margin, so rulers with one pitch share it.

Make the zone cover all of your columns of numbers, and for a table, pass `keeps_columns: true`.
`Ruler.new` refuses stops that are out of order, at the same place or past the margin, a zone that's
wider than the page, and a dot that has no width or is wider than the pitch.

## Finer rules
NOTES.md has the details that these leave out.

### Wrapping
A piece wraps between words when it would cross the left margin, start left of its fitted column or
enter the zone. A word that doesn't fit at its place has a line to itself. A piece stays whole
instead in two cases:
1. It's a number that the page can hold, and its stop isn't a right stop on the zone's edge.
2. It's text whose first word doesn't fit at its stop, but all of it ends by the zone's edge once
   it's shifted just inside the margins. If columns are kept, it has to be clear of the next piece
   too, and it mustn't start left of its fitted column.

### When text is too long for the next piece
Unless the ruler keeps its columns, there are three ways out. The one that takes the fewest lines is
chosen, piece by piece, and a tie goes to the first.
1. The text wraps before the next piece's place, and that piece follows on the last line.
2. The next piece takes a later stop for text, if the entry has one to spare. Any pieces that it
   displaces have to follow on the same line, or else none of them moves.
3. The next piece goes to a new line, at its own stop.

### Keeping columns
Those ways out can put a piece under another column, which misleads in a table. A ruler that keeps
its columns always wraps instead, however many lines that takes. Here is one entry, with left stops
at 16 and 26, first without `keeps_columns` and then with it.

```text
Pictures at an Exhibition M. Ito  . . 33

Pictures at an
  Exhibition    M. Ito  . . . . . . . 33
```

The next piece is the next that has words, so text still runs on through an empty column. In three
cases a line can't make room for that piece, which then starts a new line if it isn't clear:
- The line is one word that's wider than its column, even without its hanging indent. That word
  sticks out, and gives way only to the margins and the zone.
- The line is a number's.
- The line's stop leaves no room before the next piece, as when that's long and right-aligned.

### Fitting
A column needs room for its widest piece, or if it's decimal, for its widest part on each side of
the point. A *heading*, such as "Part One" above, isn't measured, since it can run on. It's a
left-aligned piece in any text column but the last, with no words in any other text column.

Number columns always get what they need. Spare room goes in front of the first text column with a
leader, or else widens the last text column. If room is short, the wider text columns are cut to the
largest common width that fits, and `cut_columns` lists them. None is cut below its *floor*, which
is what its longest word needs.

| `FitError` | What's wrong |
|-|-|
| `:gutter_too_small` | The gutter is 0, or less than the gap. |
| `:bad_dot_width` | The grid's dot has no width, or is wider than its pitch. |
| `:too_many_number_columns` | There are more of them than tabs. |
| `:decimal_text_column(column)` | Only a column of numbers can be decimal. |
| `:no_column(entry, piece)` | These are the first words past the last column. Both count from 0. |
| `:page_too_narrow(least_width)` | The numbers, the gutters and 1 for each text column don't fit. The width is `none` if no page would do. |

### Words and decimal points
Text is split into words at spaces and line breaks. A no-break space (U+00A0) holds two words
together, but is dropped at either end of a piece, so a cell with nothing else is empty.

A piece's point is its first number's `decimal_mark`, which is a period by default, or else it comes
after that number's last digit. To put it elsewhere, set the piece's `point` to the width of all
that comes before it, as in `entry.pieces[1].point = measure("75cl 24")`.

## Limits
In this list, ⇥ is a tab.

**A piece can stand under another column,** even if columns are kept. The proofs say which stop it
gets, and a span that isn't `:aligned` is drawn somewhere else. `monospace.lines` only returns text,
so to find such spans, give the same entry to `ruler.set`.
- A number that doesn't fit at its stop is shifted, and not refused. It may then be read as another
  column's.
- Near the zone, a word that's wider than its column moves left, and is reported as shifted.
  Elsewhere it can stick out under another column, and be reported as aligned.
- A ruler that's made by hand has no column edges, so long right-aligned or centered text can reach
  under the column before it.
- An indent in the zone, or on its edge, counts as a stop for numbers. On a narrow fitted page, an
  indented title can therefore stand among the prices, and be reported as aligned.

**A number's point is a guess,** and a wrong guess is still reported as aligned. Set `point`
yourself for such a piece.
- The first number wins, so "75cl 24.00" lines up on its 75, and not on its price.
- In "₹.1,200", the period is taken for the point.
- Only these are known to stand between thousands: a comma, a period, `'`, `’` (U+2019), `‘`
  (U+2018), the fullwidth comma (U+FF0C), the Arabic comma (U+060C), the Arabic thousands separator
  (U+066C), and any space that sets off groups of three digits. Any other mark ends the number.
- So "24 750ml" reads as 24,750, though the point of "24 75cl" comes after the 24.

**Fitting can give a column the wrong width.**
- One very long word takes away every column's floor. If the page can't hold all of the floors
  together, each is taken as 1.
- A note after a time, as in "20:00⇥Interval", isn't a heading, so it's measured. If that makes its
  column too wide, leave the entry out of the list that you fit. You can still set it.

**Text is handled simply.**
- It runs from left to right, and words are never hyphenated.
- Chinese or Japanese text has no spaces, so it doesn't wrap unless you build its words.
- A line is taken to be as wide as its words and spaces measured one by one. So draw with no kerning
  across a space, and count any letter spacing after each letter.

**Very large inputs meet other limits.**
- Lengths go from 0 to 2^60.
- Where pieces look for later stops, time can grow with the square of the stops, which only shows
  with thousands of them.
- The proofs assume that memory doesn't run out, and a terminal line needs some for each cell.
