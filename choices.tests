import ./monospace
import ./pictures { by_hand, dotted_right, picture }

fn every_sixth() -> Ruler {
  by_hand(width: 30, zone: 5, [
    Stop { at: 6 },
    Stop { at: 12 },
    Stop { at: 18 },
    Stop { at: 30, align: :right },
  ])
}

test "a piece whose stop is covered takes the next stop" {
  expect picture(every_sixth(), ["12345\ta", "123456\ta", "123456789012\ta"]) == """
    12345 a
    123456      a
    123456789012      a
    """
}

test "a piece that takes a later stop has that stop's alignment and leader" {
  stops = [Stop { at: 10 }, dotted_right(30), Stop { at: 40, align: :right }]
  ruler = by_hand(width: 40, zone: 4, stops)
  expect picture(ruler, ["Air\tBach\t\t5", "Scheherazade\tStrings\t\t45"]) == """
    Air       Bach                         5
    Scheherazade  . . . .  Strings        45
    """
}

test "when a piece takes a later stop, the text after it moves along, but the number stays" {
  expect picture(every_sixth(), ["123456\ta\tb\t\t9", "123456\ta\t\tc\t9"]) == """
    123456      a     b          9
    123456      a     c          9
    """
}

test "with no stop to spare, a piece goes to its own stop on a new line" {
  expect picture(every_sixth(), ["123456\ta\tb\tc\t9"]) == """
    123456
          a     b     c          9
    """
}

test "text doesn't move to a stop in the zone, or to one where it would reach into it" {
  expect picture(every_sixth(), ["123456789012345678\ta", "123456789012\tabcdefgh"]) == """
    123456789012345678
          a
    123456789012
          abcdefgh
    """
}

fn every_fourteenth() -> Ruler {
  by_hand(width: 60, zone: 6, [Stop { at: 14 }, Stop { at: 28 }, Stop { at: 42 }, dotted_right(60)])
}

test "a piece doesn't take the next one's stop if that one can't follow on the same line" {
  expect picture(every_fourteenth(), ["Kindertotenlieder\tMahler\tStrings and harp\t\t5"]) == """
    Kindertotenlieder
                  Mahler        Strings and harp  . . . . . .  5
    """
}

test "with no later stop on offer, wrapping ties with a new line, and wins" {
  text = "Brandenburg Concerto\tBach\tAcademy of Ancient Music\t\t5"
  expect picture(every_fourteenth(), [text]) == """
    Brandenburg
      Concerto    Bach          Academy of Ancient Music  . .  5
    """
}

test "displaced pieces all move on, or none does" {
  stops = [14, 26, 38, 52].map(at => Stop { at }) + [dotted_right(70)]
  expect picture(by_hand(width: 70, zone: 6, stops), [
    "Kindertotenlieder\tMahler\tVoice\tStrings\t\t5",
    "Kindertotenlieder\tMahler\tVoice\tStrings and harp\t\t5",
  ]) == """
    Kindertotenlieder         Mahler      Voice         Strings . . . .  5
    Kindertotenlieder
                  Mahler      Voice       Strings and harp  . . . . . .  5
    """
}

test "the piece that's displaced is the next one that has words" {
  stops = [4, 8, 12, 16].map(at => Stop { at }) + [dotted_right(36)]
  expect picture(by_hand(width: 36, zone: 6, stops), [
    "12345678\ta\t\tb",
    "12345678\ta\t\t{"b".repeat(15)}",
  ]) == """
    12345678    a   b
    12345678
        a       bbbbbbbbbbbbbbb
    """
}

test "a move that displaces nothing is made, even if the next piece then needs a new line" {
  expect picture(every_sixth(), ["123456\tabcdefg\t\tb"]) == """
    123456      abcdefg
                      b
    """
}

// From the right stop at 14, "abcd" would leave room for "e" at 15.
test "no other later stop is tried for a piece whose move can't be made" {
  stops = [
    Stop { at: 4 },
    Stop { at: 8 },
    Stop { at: 12 },
    Stop { at: 14, align: :right },
    Stop { at: 15 },
  ]
  expect picture(by_hand(width: 30, zone: 5, stops), ["12345678\tabcd\te"]) == """
    12345678
        abcd    e
    """
}

test "a displaced piece moves on, even if it takes no room" {
  stops = [Stop { at: 2 }, Stop { at: 4 }, Stop { at: 6 }]
  ruler = Ruler.new(width: 9, stops, number_zone: 0, gap: 0, grid: monospace.spaced_dots)
  layout = ruler.set(Entry { pieces: [3, 0, 0].map(width => Piece { words: [Word { width }] }) })
  expect layout.spans.map(span => (span.line, span.stop.at)) == [(0, 0), (0, 4), (0, 6)]
}

test "an indent that's past a piece's stop doesn't displace it" {
  expect monospace.lines(every_sixth(), monospace.entry("1\ta\tb\tc", indent: 13))
    == ["             1", "      a     b     c"]
}

// Each piece covers the next one's stop, and so starts a move that only fails at the last piece.
// Work that grew with the cube of the stops would take this past a test's time limit.
test "an entry of 2,000 pieces, none of which can move, is set" {
  stops = List.filled_by(4000, n => Stop { at: 4 * n + 4 }) + [dotted_right(16_010)]
  ruler = by_hand(width: 16_010, zone: 6, stops)
  layout = ruler.set(monospace.entry("abcd\t".repeat(1999) + "x".repeat(8007)))
  expect layout.line_count() == 2000
  expect layout.spans.all(span => span.x == 4 * span.piece)
}

test "a price doesn't move to the next size's column" {
  ruler = by_hand(width: 30, zone: 5, [
    Stop { at: 12, align: :decimal },
    Stop { at: 20, align: :decimal },
  ])
  expect picture(ruler, ["Latte\t3.00\t4.00", "Frappuccino\t3.50"]) == """
    Latte      3.00    4.00
    Frappuccino
               3.50
    """
}

fn two_text_columns() -> Ruler {
  by_hand(width: 30, zone: 5, [Stop { at: 15 }, Stop { at: 30, align: :right }])
}

test "a piece wraps inside its column if pushing the next one would save no line" {
  expect picture(two_text_columns(), ["Sonata in B minor\tLiszt\t30"]) == """
    Sonata in B
      minor        Liszt        30
    """
}

test "a piece runs on and pushes the next one if that saves a line" {
  expect picture(two_text_columns(), [
    "Three pretty old songs\tAnon\t9",
    "Four serious lullabies\tBrahms\t18",
  ]) == """
    Three pretty
      old songs    Anon          9
    Four serious
      lullabies    Brahms       18
    """

  expect picture(two_text_columns(), ["Symphonic country dances\tBax\t35"]) == """
    Symphonic country dances
                   Bax          35
    """
}

test "a piece runs on if the next one has a stop to spare, since that takes just one line" {
  expect picture(every_sixth(), ["ab cd ef\tg", "ab cd ef\tg\th\ti"]) == """
    ab cd ef    g
    ab cd
      ef  g     h     i
    """
}

test "a title wraps early to clear a number that's wider than the zone" {
  ruler = by_hand(width: 30, zone: 5, [dotted_right(30)])
  expect picture(ruler, ["Notes on the second part\t1201-1240"]) == """
    Notes on the second
      part  . . . . . .  1201-1240
    """
}

test "a word that's wider than its column pushes the next piece" {
  layout = two_text_columns().set(monospace.entry("Kindertotenlieder I\tMahler\t25"))
  expect layout.spans.map(span => (span.line, span.x)) == [(0, 0), (1, 15), (1, 28)]
}
