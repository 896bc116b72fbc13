import ./monospace
import ./pictures { page_with, picture }

fn every_sixth() -> Ruler {
  page_with([Stop { at: 6 }, Stop { at: 12 }, Stop { at: 18 }, Stop { at: 30, align: :right }])
}

test "a piece whose stop is covered takes the next one" {
  expect picture(every_sixth(), ["12345\ta", "123456\ta", "123456789012\ta"]) == """
    12345 a
    123456      a
    123456789012      a
    """
}

test "later pieces move along too, but the number stays" {
  expect picture(every_sixth(), ["123456\ta\tb\t\t9", "123456\ta\t\tc\t9"]) == """
    123456      a     b          9
    123456      a     c          9
    """
}

test "with no stop to spare, a piece goes to its own stop on a new line" {
  expect picture(every_sixth(), ["123456\ta\tb\tc\t9"]) == """
    123456
          a     b     c          9
    """
}

test "text doesn't move to a stop in the zone, or to one where it would reach into it" {
  expect picture(every_sixth(), ["123456789012345678\ta", "123456789012\tabcdefgh"]) == """
    123456789012345678
          a
    123456789012
          abcdefgh
    """
}

test "a price doesn't move to the next size's column" {
  ruler = page_with([Stop { at: 12, align: :decimal }, Stop { at: 20, align: :decimal }])
  expect picture(ruler, ["Latte\t3.00\t4.00", "Frappuccino\t3.50"]) == """
    Latte      3.00    4.00
    Frappuccino
               3.50
    """
}

fn program() -> Ruler { page_with([Stop { at: 15 }, Stop { at: 30, align: :right }]) }

test "a piece wraps inside its column if pushing the next one would save no line" {
  expect picture(program(), ["Sonata in B minor\tLiszt\t30"]) == """
    Sonata in B
      minor        Liszt        30
    """
}

test "a piece runs on and pushes the next one if that saves a line" {
  expect picture(program(), [
    "Three pretty old songs\tAnon\t9",
    "Four serious lullabies\tBrahms\t18",
  ]) == """
    Three pretty
      old songs    Anon          9
    Four serious
      lullabies    Brahms       18
    """

  expect picture(program(), ["Symphonic country dances\tBax\t35"]) == """
    Symphonic country dances
                   Bax          35
    """
}

test "a piece runs on if the next one has a stop to spare, since that takes just one line" {
  expect picture(every_sixth(), ["ab cd ef\tg", "ab cd ef\tg\th\ti"]) == """
    ab cd ef    g
    ab cd
      ef  g     h     i
    """
}

test "a title wraps early to clear a number that's wider than the zone" {
  ruler = page_with([Stop { at: 30, align: :right, has_leader: true }])
  expect picture(ruler, ["Notes on the second part\t1201-1240"]) == """
    Notes on the second
      part  . . . . . .  1201-1240
    """
}

test "a word that's wider than its column pushes the next piece" {
  layout = program().set(monospace.entry("Kindertotenlieder I\tMahler\t25"))
  expect layout.spans.map(span => (span.line, span.x)) == [(0, 0), (1, 15), (1, 28)]
}
