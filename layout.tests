import ./monospace
import ./pictures { by_hand, dotted_right, picture }

fn contents() -> Ruler {
  by_hand(width: 30, zone: 5, [Stop { at: 4 }, Stop { at: 30, align: :right }])
}

test "each piece goes to its own stop" {
  ruler = by_hand(width: 30, zone: 5, [
    Stop { at: 4 },
    Stop { at: 12, align: :center },
    Stop { at: 21, align: :right },
    Stop { at: 27, align: :decimal },
  ])

  expect picture(ruler, ["1\tTea\thot\tcup\t2.5", "10\tAle\tcloudy\tpint\t11.25"]) == """
    1   Tea    hot    cup     2.5
    10  Ale  cloudy  pint    11.25
    """
}

test "a span says which words it holds, and where" {
  entry = monospace.entry("\tThe long way round the world\t7")
  layout = contents().set(entry)
  title = contents().stops[0]
  page = contents().stops[1]
  expect layout.line_count() == 2
  expect layout.spans == [
    Span { line: 0, x: 4, width: 18, piece: 1, from: 0, to: 4, stop: title, fit: :aligned },
    Span { line: 1, x: 6, width: 9, piece: 1, from: 4, to: 6, stop: title, fit: :aligned },
    Span { line: 1, x: 29, width: 1, piece: 2, from: 0, to: 1, stop: page, fit: :aligned },
  ]

  expect layout.spans.map(span => entry.text_of(span)) == ["The long way round", "the world", "7"]
}

test "a number follows the last line of a wrapped title" {
  expect picture(contents(), ["2\tIn which a house is built at Pooh Corner for Eeyore\t14"]) == """
    2   In which a house is
          built at Pooh
          Corner for Eeyore     14
    """
}

test "a word that leaves its number no room pushes it to a new line" {
  expect picture(contents(), ["3\t{"x".repeat(21)}\t1000", "4\t{"x".repeat(21)}\t10000"]) == """
    3   xxxxxxxxxxxxxxxxxxxxx 1000
    4   xxxxxxxxxxxxxxxxxxxxx
                             10000
    """
}

test "a word stays out of the zone, even if its number has room to spare or it costs a line" {
  entries = ["3\t{"x".repeat(22)}\t100", "4\t{"x".repeat(23)}\t100", "5\t{"x".repeat(24)}\t9"]
  expect picture(contents(), entries) == """
    3  xxxxxxxxxxxxxxxxxxxxxx  100
    4 xxxxxxxxxxxxxxxxxxxxxxx  100
    5
     xxxxxxxxxxxxxxxxxxxxxxxx    9
    shifted at 3: xxxxxxxxxxxxxxxxxxxxxx
    shifted at 2: xxxxxxxxxxxxxxxxxxxxxxx
    shifted at 1: xxxxxxxxxxxxxxxxxxxxxxxx
    """
}

test "text wraps clear of the zone after a long first word" {
  ruler = by_hand(width: 40, zone: 6, [Stop { at: 12 }, dotted_right(40)])
  text = "Session 4\tDonaudampfschifffahrten im Jahr 1912\t7"
  expect picture(ruler, [text]) == """
    Session 4  Donaudampfschifffahrten
                  im Jahr 1912  . . . . .  7
    shifted at 11: Donaudampfschifffahrten
    """
}

test "a long first word is shifted out of the zone, even if it's the only one" {
  ruler = by_hand(width: 60, zone: 6, [Stop { at: 22 }, Stop { at: 42 }, dotted_right(60)])
  entries = ["Air\tBach\tKammerorchester Basel\t5", "Air\tBach\tKammerorchester\t5"]
  expect picture(ruler, entries) == """
    Air                   Bach             Kammerorchester
                                                Basel . . . .  5
    Air                   Bach             Kammerorchester     5
    shifted at 39: Kammerorchester
    shifted at 39: Kammerorchester
    """
}

test "an entry's first piece gives up its indent to stay out of the zone" {
  ruler = by_hand(width: 40, zone: 6, [dotted_right(40)])
  expect picture(ruler, ["        Donaudampfschifffahrtslinien 12\t7"]) == """
          Donaudampfschifffahrtslinien
              12  . . . . . . . . . . . .  7
    shifted at 6: Donaudampfschifffahrtslinien
    """
}

test "an indent on the zone's edge is for numbers" {
  ruler = by_hand(width: 12, zone: 6, [dotted_right(12)])
  expect monospace.lines(ruler, monospace.entry("1 200", indent: 6)) == ["      1 200"]
}

test "text that's shifted stays whole if it's clear of the zone" {
  stops = [Stop { at: 6, align: :right }, Stop { at: 14 }, dotted_right(30)]
  ruler = by_hand(width: 30, zone: 5, stops)
  expect picture(ruler, ["\tAppendix A\tTables\t214"]) == """
    Appendix A    Tables  . .  214
    shifted at 0: Appendix A
    """
}

test "a word that's wider than all the room left of the zone is reported, even if it's alone" {
  ruler = by_hand(width: 30, zone: 5, [dotted_right(30)])
  expect picture(ruler, ["Input/output-and-buffering\t12"]) == """
    Input/output-and-buffering  12
    too_wide at 0: Input/output-and-buffering
    """
}

test "after a word that's too wide, the rest of its piece wraps clear of the zone" {
  ruler = by_hand(width: 30, zone: 5, [dotted_right(30)])
  expect picture(ruler, ["Input/output-and-buffering 2\t12"]) == """
    Input/output-and-buffering
      2 . . . . . . . . . . . . 12
    too_wide at 0: Input/output-and-buffering
    """
}

test "a Japanese title with no spaces is one word, so it doesn't wrap" {
  ruler = by_hand(width: 30, zone: 5, [dotted_right(30)])
  text = "日本語の組版における行の調整と約物\t12"
  expect ruler.set(monospace.entry(text)).spans[0].width == 34
  expect picture(ruler, [text]) == """
    日本語の組版における行の調整と約物
      . . . . . . . . . . . . . 12
    too_wide at 0: 日本語の組版における行の調整と約物
    """
}

test "a number that doesn't fit keeps its stop, and is reported though it's under another column" {
  stops = [Stop { at: 18, align: :decimal }, Stop { at: 27, align: :decimal }]
  ruler = Ruler.new(width: 30, stops, number_zone: 15, gap: 1, grid: monospace.spaced_dots)
  entries = ["House red\t6.50\t18.00", "Rioja\t\t24.00 magnum"]
  expect ruler.set(monospace.entry(entries[1])).spans[1].stop.at == 27
  expect picture(ruler, entries) == """
    House red        6.50    18.00
    Rioja             24.00 magnum
    shifted at 18: 24.00 magnum
    """
}

test "prices line up on their points, and not on a curled apostrophe or an Arabic comma" {
  ruler = by_hand(width: 30, zone: 12, [Stop { at: 24, align: :decimal, has_leader: true }])
  entries = ["Desk\t1’200.50", "Sofa\t1‘200.50", "Rug\t1\u{60c}200.50"]
  expect picture(ruler, entries) == """
    Desk  . . . . . .  1’200.50
    Sofa  . . . . . .  1‘200.50
    Rug . . . . . . .  1\u{60c}200.50
    """
}

test "a point that's set by hand replaces the guess" {
  ruler = by_hand(width: 26, zone: 16, [Stop { at: 18, align: :decimal }])
  var entry = monospace.entry("Bottle\t75cl 24.00")
  expect ruler.set(entry).spans.map(span => (span.x, span.fit))
    == [(0, Fit.aligned), (16, Fit.aligned)]

  entry.pieces[1].point = 7
  expect ruler.set(entry).spans.map(span => (span.x, span.fit))
    == [(0, Fit.aligned), (11, Fit.aligned)]
}

test "an empty piece skips its stop, and is in nobody's way" {
  expect picture(contents(), ["Preface\t\t9", "Part One\t\t"]) == """
    Preface                      9
    Part One
    """
}

test "a piece that has no stop is refused" {
  expect contents().set(monospace.entry("1\tTitle\t9\t\tmore")) fails NoStop { piece: 4 }
  expect contents().set(monospace.entry("1\tTitle\t9\tone\ttwo")) fails NoStop { piece: 3 }
  expect contents().set(monospace.entry("1\tTitle\t9\t\t")).spans.size == 3
  expect "{NoStop { piece: 4 }}" == "the ruler has no stop for tab 4"
}

test "the largest lengths don't overflow" {
  most = 1 << 60
  stops = [Stop { at: most, align: :right, has_leader: true }]
  ruler = Ruler.new(most, stops, number_zone: 0, gap: 0, grid: Grid { pitch: 1, dot_width: 1 })
  title = Piece { words: List.filled(9, Word { width: most, space_before: most }) }
  layout = ruler.set(Entry { pieces: [title, Piece { words: [Word { width: 1 }] }] })
  expect layout.line_count() == 10
  expect layout.leaders == [Dots { line: 9, x: 0, count: most - 1, pitch: 1 }]
}

// Work that grew with the square of the words would take this past a test's time limit.
test "an entry of 300,000 words is set and drawn" {
  drawn = monospace.lines(contents(), monospace.entry("1\t{"word ".repeat(300_000)}\t9"))
  expect drawn.size == 75_000
  expect drawn[74_999] == "      word word word word    9"
}
