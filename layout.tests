import ./monospace
import ./pictures { page_with, picture }

fn contents() -> Ruler { page_with([Stop { at: 4 }, Stop { at: 30, align: :right }]) }

test "each piece goes to its own stop" {
  ruler = page_with([
    Stop { at: 4 },
    Stop { at: 12, align: :center },
    Stop { at: 21, align: :right },
    Stop { at: 27, align: :decimal },
  ])

  expect picture(ruler, ["1\tTea\thot\tcup\t2.5", "10\tAle\tcloudy\tpint\t11.25"]) == """
    1   Tea    hot    cup     2.5
    10  Ale  cloudy  pint    11.25
    """
}

test "a span says which words it holds, and where" {
  entry = monospace.entry("\tThe long way round the world\t7")
  layout = contents().set(entry)
  title = contents().stops[0]
  page = contents().stops[1]
  expect layout.line_count() == 2
  expect layout.spans == [
    Span { line: 0, x: 4, width: 18, piece: 1, from: 0, to: 4, stop: title, fit: :aligned },
    Span { line: 1, x: 6, width: 9, piece: 1, from: 4, to: 6, stop: title, fit: :aligned },
    Span { line: 1, x: 29, width: 1, piece: 2, from: 0, to: 1, stop: page, fit: :aligned },
  ]

  expect layout.spans.map(span => entry.text_of(span)) == ["The long way round", "the world", "7"]
}

test "a number follows the last line of a wrapped title" {
  expect picture(contents(), ["2\tIn which a house is built at Pooh Corner for Eeyore\t14"]) == """
    2   In which a house is
          built at Pooh
          Corner for Eeyore     14
    """
}

test "a word that leaves its number no room pushes it to a new line" {
  expect picture(contents(), ["3\t{"x".repeat(22)}\t100", "4\t{"x".repeat(23)}\t100"]) == """
    3   xxxxxxxxxxxxxxxxxxxxxx 100
    4   xxxxxxxxxxxxxxxxxxxxxxx
                               100
    """
}

test "an empty piece skips its stop, and is in nobody's way" {
  expect picture(contents(), ["Preface\t\t9", "Part One\t\t"]) == """
    Preface                      9
    Part One
    """
}

test "a piece that has no stop is refused" {
  expect contents().set(monospace.entry("1\tTitle\t9\t\tmore")) fails NoStop { piece: 4 }
  expect contents().set(monospace.entry("1\tTitle\t9\tone\ttwo")) fails NoStop { piece: 3 }
  expect contents().set(monospace.entry("1\tTitle\t9\t\t")).spans.size == 3
  expect "{NoStop { piece: 4 }}" == "the ruler has no stop for tab 4"
}

test "the largest lengths don't overflow" {
  most = 1 << 60
  stops = [Stop { at: most, align: :right, has_leader: true }]
  ruler = Ruler.new(most, stops, number_zone: 0, gap: 0, grid: Grid { pitch: 1, dot_width: 1 })
  title = Piece { words: List.filled(9, Word { width: most, space_before: most }) }
  layout = ruler.set(Entry { pieces: [title, Piece { words: [Word { width: 1 }] }] })
  expect layout.line_count() == 10
  expect layout.leaders == [Dots { line: 9, x: 0, count: most - 1, pitch: 1 }]
}

// Work that grew with the square of the words would take this past a test's time limit.
test "an entry of 300,000 words is set and drawn" {
  drawn = monospace.lines(contents(), monospace.entry("1\t{"word ".repeat(300_000)}\t9"))
  expect drawn.size == 75_000
  expect drawn[74_999] == "      word word word word    9"
}
