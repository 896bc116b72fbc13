import sim
import tasks
import ./tabstops { Grid, Piece, Stop, Word }

fn ruler() -> Ruler {
  stops = [Stop { at: 10, align: :decimal }]
  Ruler.new(width: 12, stops, number_zone: 4, gap: 1, grid: spaced_dots)
}

test "a wide character takes two cells, and an accent takes none" {
  expect lines(ruler(), entry("寿司\t4.5")) == ["寿司     4.5"]
  expect lines(ruler(), entry("cafe\u{301}\t4.5")) == ["cafe\u{301}     4.5"]
}

test "an entry keeps its indent and its decimal mark" {
  expect lines(ruler(), entry("Tee\t4,5", indent: 2, decimal_mark: ',')) == ["  Tee    4,5"]
}

test "a space is drawn as wide as it was measured, so the number stays in its column" {
  words = [
    Word { width: 2, text: "on" },
    Word { width: 2, text: "ly" },
    Word { width: 1, space_before: 3, text: "a" },
  ]

  by_hand = Entry { pieces: [Piece { words }, entry("4.5").pieces[0]] }
  expect lines(ruler(), by_hand) == ["only   a 4.5"]
}

test "a no-break space that's built by hand is drawn like any word" {
  blank = Piece { words: [Word { width: 1, text: "\u{a0}" }] }
  expect lines(ruler(), Entry { pieces: [blank, blank] }) == ["\u{a0}        \u{a0}"]
}

test "a line break from a word processor is a space, like any other" {
  line_break = each("\u{b}", "\u{85}", "\u{2028}", "\u{2029}")
  expect lines(ruler(), entry("Pea{line_break}soup\t4.5")) == ["Pea soup 4.5"]
}

test "a control code in typed text is shown as a blot, and isn't sent to the terminal" {
  expect lines(ruler(), entry("Tea\u{8}\u{8}\t4.5")) == ["Tea��    4.5"]
  expect lines(ruler(), entry("\u{1b}[1mTea\t4.5")) == ["�[1mTea  4.5"]
}

test "a mark that changes the direction of text is left out" {
  expect lines(ruler(), entry("Tea\u{202e}\t\u{200f}4.5")) == ["Tea      4.5"]
}

test "an empty entry is a blank line" { expect lines(ruler(), entry("")) == [""] }

test "a leader can be drawn with any mark" {
  stops = [Stop { at: 12, align: :right, has_leader: true }]
  wide = Ruler.new(width: 12, stops, number_zone: 2, gap: 0, grid: Grid { pitch: 2, dot_width: 2 })
  expect lines(wide, entry("序\t1"), dot: "・") == ["序・・・・ 1"]
}

test "a dot that isn't as wide as the grid's is the caller's mistake" {
  sim.allow_panics(1)
  dot = each("", "・")
  expect tasks.isolated(() => lines(ruler(), entry("a"), dot)) fails tasks.StopReport { .. }
}
