import ./monospace
import ./pictures { entries_of, keeping, picture }

const contents: List<Column> = [Column {}, Column { align: :right, has_leader: true }]

const prices: List<Column> = [
  Column { align: :decimal, has_leader: true },
  Column { align: :decimal },
]

fn fit(entries: [Entry], width: Length, columns: [Column], numbers: Size) -> Fitted {
  Ruler.fit(entries, width, columns, numbers, gutter: 2, gap: 1, monospace.spaced_dots, hang: 2)
}

// Where the stops are, how wide the zone is, and which columns were cut.
fn Fitted.summary(self) -> Text {
  "stops {@ruler.stops.map(stop => stop.at)}, zone {@ruler.number_zone}, cut {@cut_columns}"
}

test "a heading runs on, and a long title is cut" {
  list = [
    "Part One: The Compositor's Tools\t\t1",
    "9\tThe stick\t4",
    "  12.10\tQuads and spaces\t17",
    "Appendix A\tTables of weights and measures\t214",
  ]

  fitted = fit(entries_of(list), width: 44, contents, numbers: 1)
  expect fitted.summary() == "stops [12, 44], zone 5, cut [1]"
  expect picture(fitted.ruler, list) == """
    Part One: The Compositor's Tools  . . . .  1
    9           The stick . . . . . . . . . .  4
      12.10     Quads and spaces  . . . . . . 17
    Appendix A  Tables of weights and
                  measures  . . . . . . . .  214
    """
}

test "columns of prices get what they need, or else the page is refused" {
  list = ["Tea\t2.50\t9", "Caviar\t1,250.00\t12,500.00", "Oysters\t\t3.50 each"]
  fitted = fit(entries_of(list), width: 44, prices, numbers: 2)
  expect fitted.summary() == "stops [25, 36], zone 26, cut []"
  expect picture(fitted.ruler, list) == """
    Tea . . . . . . . . . . 2.50       9
    Caviar  . . . . . . 1,250.00  12,500.00
    Oysters                            3.50 each
    """

  expect fit(entries_of(list), width: 26, prices, numbers: 2) fails :page_too_narrow(some(27))
  expect fit(entries_of(list), width: 27, prices, numbers: 2).summary()
    == "stops [8, 19], zone 26, cut [0]"
}

test "spare room goes in front of a leader" {
  list = ["Hamlet\tJo Li", "Ophelia\tAnna Lindqvist"]
  fitted = fit(entries_of(list), width: 40, [Column { has_leader: true }], numbers: 0)
  expect fitted.summary() == "stops [26], zone 0, cut []"
  expect picture(fitted.ruler, list) == """
    Hamlet  . . . . . . . . . Jo Li
    Ophelia . . . . . . . . . Anna Lindqvist
    """
}

test "with no leader, spare room widens the last text column" {
  list = ["Act I\tElsinore\tNight", "Act IV\tA plain\tDay"]
  columns = [Column { align: :center }, Column { align: :right }]
  fitted = fit(entries_of(list), width: 40, columns, numbers: 0)
  expect fitted.summary() == "stops [12, 40], zone 0, cut []"
  expect picture(fitted.ruler, list) == """
    Act I   Elsinore                   Night
    Act IV   A plain                     Day
    """
}

test "two columns are cut to one width, and what's left over is spare" {
  list = [
    "19:30\tSongs of a Wayfarer, for ten players\tThe Northern Chamber Ensemble\t17",
    "20:15\tSyrinx\tA. Okafor\t3",
  ]

  fitted = fit(entries_of(list), width: 60, [Column {}] + contents, numbers: 1)
  expect fitted.summary() == "stops [7, 32, 60], zone 4, cut [1, 2]"
  expect picture(fitted.ruler, list) == """
    19:30  Songs of a Wayfarer, for
             ten players            The Northern Chamber
                                      Ensemble  . . . . . . . 17
    20:15  Syrinx                   A. Okafor . . . . . . . .  3
    """
}

test "a column keeps room for its longest word" {
  list = ["Air on the G string\tDas Rundfunkorchester\t5", "Bolero\tStrings\t15"]
  fitted = fit(entries_of(list), width: 36, contents, numbers: 1)
  expect fitted.summary() == "stops [13, 36], zone 4, cut [0, 1]"
  expect picture(fitted.ruler, list) == """
    Air on the G
      string     Das
                   Rundfunkorchester   5
    Bolero       Strings  . . . . . . 15
    """
}

test "a word that the page has no room for doesn't crush the other columns" {
  list = ["Note 1\tSee example.org/tabs/and/leaders\t5", "Note 2\tIbid.\t15"]
  fitted = fit(entries_of(list), width: 36, contents, numbers: 1)
  expect fitted.summary() == "stops [8, 36], zone 4, cut [1]"
  expect picture(fitted.ruler, list) == """
    Note 1  See
        example.org/tabs/and/leaders   5
    Note 2  Ibid. . . . . . . . . . . 15
    shifted at 4: example.org/tabs/and/leaders
    """
}

test "one very long word takes away every column's floor" {
  list = ["Kindertotenlieder\tGustav Mahler\tVoice", "Note\tSee\texample.org/tabs/and/leaders"]
  fitted = fit(entries_of(list), width: 40, [Column {}, Column {}], numbers: 0)
  expect fitted.summary() == "stops [14, 28], zone 0, cut [0, 1, 2]"
  expect picture(fitted.ruler, list) == """
    Kindertotenlieder
                  Gustav Mahler Voice
    Note          See
                example.org/tabs/and/leaders
    shifted at 12: example.org/tabs/and/leaders
    """
}

test "after a cut column, a piece stays in its own, though the next one is empty" {
  list = [
    "Songs of a Wayfarer\tMahler\t\t17",
    "Syrinx\tClaude Achille Debussy\tThe Northern Ensemble\t3",
  ]

  fitted = fit(entries_of(list), width: 44, [Column {}] + contents, numbers: 1)
  expect fitted.summary() == "stops [14, 28, 44], zone 4, cut [0, 1, 2]"
  expect fitted.ruler.set(monospace.entry(list[0])).spans.map(span => span.stop.at)
    == [0, 0, 14, 44]
  expect picture(fitted.ruler, list) == """
    Songs of a
      Wayfarer    Mahler  . . . . . . . . . . 17
    Syrinx        Claude
                    Achille
                    Debussy     The Northern
                                  Ensemble     3
    """
}

test "a heading runs on, while other text wraps in its column" {
  list = [
    "Second half: music from the New World",
    "Symphony No. 9 in E minor, Op. 95\tDvorak\tFull orchestra\t42",
    "Air\tBach, arr. August Wilhelmj\tStrings\t5",
  ]

  fitted = fit(entries_of(list), width: 52, [Column {}] + contents, numbers: 1)
  expect fitted.summary() == "stops [17, 34, 52], zone 4, cut [0, 1]"
  expect picture(fitted.ruler, list) == """
    Second half: music from the New World
    Symphony No. 9
      in E minor,
      Op. 95         Dvorak           Full orchestra  42
    Air              Bach, arr.
                       August
                       Wilhelmj       Strings . . . .  5
    """
}

test "a cell is measured, though the optional column after it is empty" {
  list = [
    "The court of Denmark",
    "Hamlet\tJo Li",
    "Ophelia\tAnna Lindqvist",
    "Ghost\tAl\tAct I",
    "\twith the whole cast",
  ]

  fitted = fit(entries_of(list), width: 60, [Column { has_leader: true }, Column {}], numbers: 0)
  expect fitted.summary() == "stops [39, 55], zone 0, cut []"
  expect picture(fitted.ruler, list) == """
    The court of Denmark
    Hamlet  . . . . . . . . . . . . . . .  Jo Li
    Ophelia . . . . . . . . . . . . . . .  Anna Lindqvist
    Ghost . . . . . . . . . . . . . . . .  Al              Act I
    . . . . . . . . . . . . . . . . . . .  with the whole cast
    """
}

test "right-aligned text wraps in its column, and leaves the piece before it its room" {
  list = ["Rosencrantz and Guildenstern\tMaria Fernandez and Christopher Lee", "Hamlet\tJo Li"]
  fitted =
    fit(entries_of(list), width: 44, [Column { align: :right, has_leader: true }], numbers: 0)
  expect fitted.summary() == "stops [44], zone 0, cut [0, 1]"
  expect picture(fitted.ruler, list) == """
    Rosencrantz and
      Guildenstern  . . . .  Maria Fernandez and
                                 Christopher Lee
    Hamlet  . . . . . . . . . . . . . . .  Jo Li
    """
}

test "right-aligned text wraps at its column's left edge, even if the column before is empty" {
  list = ["Syrinx\t\tThe Northern Chamber Ensemble\t3", "Songs of a Wayfarer\tMahler\tStrings\t17"]
  right = Column { align: :right }
  fitted = fit(entries_of(list), width: 44, [Column {}, right, right], numbers: 1)
  expect fitted.summary() == "stops [17, 40, 44], zone 4, cut [0, 2]"
  expect picture(fitted.ruler, list) == """
    Syrinx                      The Northern
                                     Chamber
                                    Ensemble   3
    Songs of a
      Wayfarer       Mahler          Strings  17
    """
}

test "centered text wraps in its column" {
  list = [
    "Pictures at an Exhibition\tModest Mussorgsky, orchestrated by Maurice Ravel\t\t33",
    "Air\tBach\tThe Northern Ensemble\t5",
  ]

  columns = [Column { align: :center }, Column {}, Column { align: :right }]
  fitted = fit(entries_of(list), width: 50, columns, numbers: 1)
  expect fitted.summary() == "stops [23, 32, 50], zone 4, cut [0, 1, 2]"
  expect picture(fitted.ruler, list) == """
    Pictures at an
      Exhibition        Modest
                      Mussorgsky,
                    orchestrated by
                     Maurice Ravel                  33
    Air                  Bach       The Northern
                                      Ensemble       5
    """
}

test "a word that's wider than its column stays at its stop, and takes no other word with it" {
  list = ["Note 1\tSee example.org/tabs/and/leaders"]
  fitted = fit(entries_of(list), width: 32, [Column { align: :right }], numbers: 0)
  expect fitted.summary() == "stops [32], zone 0, cut [1]"
  expect picture(fitted.ruler, list) == """
    Note 1                       See
        example.org/tabs/and/leaders
    """
}

test "shifted text doesn't stay whole if it would start left of its column" {
  list = ["[1]\texample.org/tabs/and/leaders p.4"]
  fitted = fit(entries_of(list), width: 32, [Column {}], numbers: 0)
  expect fitted.summary() == "stops [5], zone 0, cut [1]"
  expect picture(fitted.ruler, list) == """
    [1] example.org/tabs/and/leaders
           p.4
    shifted at 4: example.org/tabs/and/leaders
    """
}

test "a ruler that's made by hand has no edges, even with a fitted one's stops" {
  text = "Lord Polonius\tplayed on Mondays by Jo Li Wong"
  fitted = fit(entries_of([text]), width: 36, [Column { align: :right }], numbers: 0)
  expect fitted.summary() == "stops [36], zone 0, cut [1]"
  expect picture(fitted.ruler, [text]) == """
    Lord Polonius   played on Mondays by
                              Jo Li Wong
    """
  expect picture(keeping(fitted.ruler), [text]) == """
    Lord
      Polonius
         played on Mondays by Jo Li Wong
    """
}

test "spare room is part of a column that it widens, but not of one that it's in front of" {
  entries = entries_of(["Hamlet\tJo Li"])
  other = ["Ghost\tAl Day"]
  widened = fit(entries, width: 20, [Column { align: :right }], numbers: 0)
  expect picture(widened.ruler, other) == "Ghost         Al Day"

  with_leader = fit(entries, width: 20, [Column { align: :right, has_leader: true }], numbers: 0)
  expect picture(with_leader.ruler, other) == """
    Ghost . . . . . . Al
                     Day
    """
}

test "a number that wasn't in the list stays whole, though it starts left of its column" {
  fitted = fit(entries_of(["1\tTools\t4"]), width: 20, contents, numbers: 1)
  expect picture(fitted.ruler, ["2\tType\t9, 12"]) == "2  Type . . .  9, 12"
}

test "one long word doesn't take the rest of its title among the prices" {
  list = [
    "Wine\tGlass\tBottle",
    "House red\t6.50\t24.00",
    "Rioja\t\t48.00 magnum",
    "Gewürztraminer 2019\t\t38.00",
  ]

  fitted = fit(entries_of(list), width: 40, [prices[0], prices[0]], numbers: 2)
  expect fitted.summary() == "stops [19, 30], zone 28, cut [0]"
  expect picture(fitted.ruler, list) == """
    Wine  . . . . Glass . . Bottle
    House red . . . . 6.50  . . 24.00
    Rioja . . . . . . . . . . . 48.00 magnum
    Gewürztraminer
      2019  . . . . . . . . . . 38.00
    too_wide at 0: Gewürztraminer
    """
}

test "a title whose indent is on a fitted zone's edge stays whole, among the prices" {
  list = ["Red\t6.50\t24.00", "        Rioja 2019\t\t48.00 magnum"]
  fitted = fit(entries_of(list), width: 28, [prices[0], prices[0]], numbers: 2)
  expect fitted.summary() == "stops [11, 18], zone 20, cut [0]"
  expect picture(fitted.ruler, list) == """
    Red . . . 6.50  24.00
            Rioja 2019
              . . . 48.00 magnum
    """
}

test "a list is fitted and set in a font's own units" {
  entries = ["Pea soup\t4.50", "Spinach soup and fresh bread\t12.50"].map(
    line => Entry.of_text(line, text => 600 * text.char_count())
  )
  grid = Grid { pitch: 800, dot_width: 600 }
  fitted = Ruler.fit(entries, 20_000, prices[..1], 1, gutter: 1200, gap: 300, grid, hang: 1200)
  expect fitted.summary() == "stops [18200], zone 4200, cut [0]"

  short = fitted.ruler.set(entries[0])
  expect short.spans.map(span => (span.line, span.x)) == [(0, 0), (0, 17_600)]
  expect short.leaders == [Dots { line: 0, x: 5600, count: 14, pitch: 800 }]

  long = fitted.ruler.set(entries[1])
  expect long.spans.map(span => (span.line, span.x)) == [(0, 0), (1, 1200), (1, 17_000)]
  expect entries[1].text_of(long.spans[1]) == "bread"
  expect long.leaders == [Dots { line: 1, x: 4800, count: 15, pitch: 800 }]
  expect (short.spans + long.spans).all(span => span.fit is :aligned)
}

test "no-break spaces around a cell don't count as text" {
  list = [
    "Part One: The Compositor's Tools\t\u{a0}\t1",
    "9\t\u{a0}The stick\t4\u{a0}",
    "10\tQuads\t\u{a0} \u{a0}",
  ]

  fitted = fit(entries_of(list), width: 44, contents, numbers: 1)
  expect fitted.summary() == "stops [4, 44], zone 3, cut []"
  expect picture(fitted.ruler, list) == """
    Part One: The Compositor's Tools  . . . .  1
    9   The stick . . . . . . . . . . . . . .  4
    10  Quads
    """
}

test "a list with no entries has a ruler" {
  expect fit([], width: 44, contents, numbers: 1).summary() == "stops [3, 44], zone 3, cut []"
}

test "words past the last column are refused, and empty pieces there aren't" {
  entries = entries_of(["1\tTools\t4", "2\tType\t9\t12"])
  expect fit(entries, width: 44, contents, numbers: 1) fails :no_column(1, 3)

  later = entries_of(["1\tTools\t4\t\t", "2\t\t\t\t5\t6", "3\t\t\t7"])
  expect fit(later, width: 44, contents, numbers: 1) fails :no_column(1, 4)
  expect fit(later[..1], width: 44, contents, numbers: 1).cut_columns.is_empty()
}

test "fitting refuses settings that make no sense" {
  grid = monospace.spaced_dots
  expect Ruler.fit([], 44, contents, 1, gutter: 0, gap: 0, grid) fails :gutter_too_small
  expect Ruler.fit([], 44, contents, 1, gutter: 2, gap: 3, grid) fails :gutter_too_small
  expect Ruler.fit([], 44, contents, 1, gutter: 3, gap: 3, grid).ruler.number_zone == 4

  bad_grid = Grid { pitch: 2, dot_width: each(0, 3) }
  expect Ruler.fit([], 44, contents, 1, gutter: 2, gap: 1, bad_grid) fails :bad_dot_width
  expect fit([], width: 44, contents, numbers: 3) fails :too_many_number_columns
  expect fit([], width: 44, prices, numbers: each(0, 1)) fails :decimal_text_column(1)
}

test "each refusal to fit says what's wrong" {
  expect "{FitError.gutter_too_small}" == "the gutter has to be at least 1, and at least the gap"
  expect "{FitError.bad_dot_width}" == "a dot's width has to be between 1 and the grid's pitch"
  expect "{FitError.too_many_number_columns}" == "there are more number columns than tabs"
  expect "{FitError.decimal_text_column(2)}" == "column 2 holds text, so it can't be decimal"
  expect "{FitError.no_column(1, 3)}" == "piece 3 of entry 1 is past the last column"
  expect "{FitError.page_too_narrow(27)}" == "the page is too narrow, and needs a width of 27"
  expect "{FitError.page_too_narrow(none)}" == "the page is too narrow, and no width would do"
}

const longest: Length = 1 << 60

fn long_piece(width: Length, count: Size) -> Piece {
  Piece { words: List.filled(count, Word { width, space_before: longest }) }
}

test "a column is cut to fit the page, however long its text is" {
  entry = Entry { pieces: [long_piece(longest, 20), long_piece(longest, 20)], indent: longest }
  fitted = fit([entry], longest, contents, numbers: 1)
  expect fitted.summary() == "stops [{longest / 2 - 1}, {longest}], zone 3, cut [0, 1]"
}

test "a least width is given just when some page is that wide" {
  number = Entry { pieces: [Piece { words: [] }, long_piece(longest - 3, 1)] }
  expect fit([number], 44, prices[..1], numbers: 1) fails :page_too_narrow(some(longest))
  expect fit([number], longest, prices[..1], numbers: 1).ruler.number_zone == longest - 1

  for piece in [long_piece(longest - 2, 1), long_piece(longest, 1), long_piece(longest, 20)] {
    entry = Entry { pieces: [Piece { words: [] }, piece] }
    expect fit([entry], longest, prices[..1], numbers: 1) fails :page_too_narrow(none)
  }

  many = List.filled(20, Column {})
  expect Ruler.fit(
    [],
    longest,
    many,
    each(0, 20),
    gutter: longest,
    gap: 0,
    monospace.spaced_dots,
  ) fails :page_too_narrow(none)
}
