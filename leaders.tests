import ./monospace
import ./pictures { by_hand, dotted_right, picture }

fn dotted_contents() -> Ruler {
  by_hand(width: 30, zone: 5, [Stop { at: 4 }, dotted_right(30)])
}

test "dots line up whatever the text on either side" {
  expect picture(dotted_contents(), ["1\tAir\t1", "2\tFire\t20", "3\tWater\t300", "Index\t\t412"])
    == """
      1   Air . . . . . . . . . .  1
      2   Fire  . . . . . . . . . 20
      3   Water . . . . . . . .  300
      Index . . . . . . . . . .  412
      """
}

test "only the line that has the number has dots" {
  entries = [
    "1\tThe long way round the world\t7",
    "2\t{"x".repeat(25)}\t9",
    "3\t{"x".repeat(26)}\t9",
    "4\t{"x".repeat(29)}\t9",
  ]
  expect picture(dotted_contents(), entries) == """
    1   The long way round
          the world . . . . . .  7
    2
    xxxxxxxxxxxxxxxxxxxxxxxxx    9
    3
    xxxxxxxxxxxxxxxxxxxxxxxxxx   9
    4
    xxxxxxxxxxxxxxxxxxxxxxxxxxxxx
          . . . . . . . . . . .  9
    shifted at 0: xxxxxxxxxxxxxxxxxxxxxxxxx
    too_wide at 0: xxxxxxxxxxxxxxxxxxxxxxxxxx
    too_wide at 0: xxxxxxxxxxxxxxxxxxxxxxxxxxxxx
    """
}

test "after a shifted word, dots still start where its piece would have wrapped to" {
  long = "x".repeat(31)
  entries = ["1\t{long} y\t7", "2\t{long}\t8", "3\ty {long}\t9"]
  expect picture(dotted_contents(), entries) == """
    1
    xxxxxxxxxxxxxxxxxxxxxxxxxxxxxxx
          y . . . . . . . . . .  7
    2
    xxxxxxxxxxxxxxxxxxxxxxxxxxxxxxx
          . . . . . . . . . . .  8
    3   y
    xxxxxxxxxxxxxxxxxxxxxxxxxxxxxxx
          . . . . . . . . . . .  9
    too_wide at 0: {long}
    too_wide at 0: {long}
    too_wide at 0: {long}
    """
}

test "after a centered piece, dots on a new line start under it" {
  ruler = by_hand(width: 30, zone: 5, [Stop { at: 16, align: :center }, dotted_right(30)])
  expect picture(ruler, ["\tIntermission\t1201-1240"]) == """
              Intermission
              . . . . .  1201-1240
    """
}

test "a leader runs to the first line of a piece that wraps" {
  ruler = by_hand(width: 30, zone: 5, [Stop { at: 12, has_leader: true }])
  expect picture(ruler, ["Host\tThe Mayor of Casterbridge"]) == """
    Host  . . . The Mayor of
                 Casterbridge
    shifted at 13: Casterbridge
    """
}

test "no dots lead to an empty piece, and dots may start at the indent" {
  expect picture(dotted_contents(), ["Part One\t\t"]) == "Part One"
  expect dotted_contents().set(monospace.entry("\t\t9", indent: 21)).leaders
    == [Dots { line: 0, x: 22, count: 3, pitch: 2 }]
}

test "dots lead to a word of no width, which makes a blank to fill in" {
  ruler = by_hand(width: 30, zone: 0, [dotted_right(30)])
  label = Piece { words: [Word { width: 4 }] }
  blank = ruler.set(Entry { pieces: [label, Piece { words: [Word { width: 0 }] }] })
  expect blank.spans.map(span => (span.x, span.fit)) == [(0, Fit.aligned), (30, Fit.aligned)]
  expect blank.leaders == [Dots { line: 0, x: 6, count: 12, pitch: 2 }]
  expect ruler.set(Entry { pieces: [label, Piece { words: [] }] }).leaders.is_empty()
}

test "a gap is filled with every dot that fits in it" {
  grid = Grid { pitch: 10, dot_width: 3 }
  expect grid.dots(0, 10, 33) == Dots { line: 0, x: 10, count: 3, pitch: 10 }
  expect grid.dots(0, 11, 33) == Dots { line: 0, x: 20, count: 2, pitch: 10 }
  expect grid.dots(0, 10, 32) == Dots { line: 0, x: 10, count: 2, pitch: 10 }
  expect grid.dots(0, 10, -5) is none
}

test "a lone dot is left out, unless the grid allows one" {
  expect Grid { pitch: 10, dot_width: 3 }.dots(0, 11, 32) is none
  expect Grid { pitch: 10, dot_width: 3, min_dots: 1 }.dots(0, 11, 32)?.count == 1
  expect Grid { pitch: 10, dot_width: 3, min_dots: 0 }.dots(0, 11, 22) is none
}
