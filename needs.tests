import ./monospace

// Column 0 comes before these, and the hang is 2.
fn needs_with(aligns: [Align], text_count: Size, lines: [Str], indent: Length = 0) -> List<Need> {
  all_columns = [Column {}] + aligns.map(align => Column { align })
  needs_of(
    lines.map(line => monospace.entry(line, indent)),
    Outline { all_columns, text_count },
    hang: 2,
  )
}

fn widths(needs: [Need]) -> List<i128> { needs.map(need => need.width()) }

fn floors(needs: [Need]) -> List<i128> { needs.map(need => need.floor()) }

test "a column needs its widest piece, and only the first counts the indent" {
  lines = ["a bc\td\t1.5", "e\tfg hij\t22"]
  expect widths(needs_with([:center, :right], text_count: 2, lines)) == [4, 6, 3]
  expect widths(needs_with([:center, :right], text_count: 2, lines, indent: 3)) == [7, 6, 3]
}

test "an empty column needs 1, whatever the indent" {
  expect widths(needs_with([:left, :decimal], text_count: 2, [])) == [1, 1, 1]
  expect widths(needs_with([:left, :decimal], text_count: 2, ["\tab\t\t\t"], indent: 9))
    == [1, 2, 1]
}

test "a decimal column needs its widest part on each side of the point" {
  need = needs_with([:decimal], text_count: 1, ["\t1,250", "\t3.50 each"])[1]
  expect (need.before, need.width()) == (5, 13)
}

test "a piece with no point needs all of its room before a decimal stop" {
  need = needs_with([:decimal], text_count: 1, ["\tsold out", "\t3.50"])[1]
  expect (need.before, need.width()) == (8, 11)
}

test "a point past its piece's end needs room up to the point" {
  need = Piece { words: [Word { width: 2 }], point: 5 }.need(:decimal, indent: 0, hang: 0)
  expect (need.before, need.width()) == (5, 5)
}

test "a heading adds nothing to its column's need, even if its entry has a number" {
  needs =
    needs_with([:left, :left, :right], text_count: 3, ["Prologue\t\t\t12", "\tFinale", "IV\t\tx"])
  expect widths(needs) == [2, 1, 1, 2]
  expect floors(needs) == [2, 1, 1, 2]
}

test "a piece is no heading if it isn't left-aligned, or is last, or has text after it" {
  expect widths(needs_with([each(:center, :right), :left], text_count: 3, ["\tFinale"]))
    == [1, 6, 1]
  expect widths(needs_with([:left, :left], text_count: 2, ["\tFinale", "\t\t123"])) == [1, 6, 3]
  expect widths(needs_with([:left, :left], text_count: 3, ["Prologue\t\tx"])) == [8, 1, 1]
}

test "a piece is no heading if it has text before it, so a note after a time is measured" {
  expect widths(needs_with([:left, :left], text_count: 3, ["20:00\tInterval"])) == [5, 8, 1]
  expect widths(needs_with([:left, :left, :left], text_count: 4, ["IV\t\tFinale"])) == [2, 1, 6, 1]
}

test "a floor counts the indent, and the hang of a later word that's left-aligned" {
  lines = ["ab cde\tab cde\tab cde\tabcdef g"]
  expect floors(needs_with([:left, :right, :left], text_count: 4, lines, indent: 1)) == [6, 5, 3, 6]
}

test "a floor is no more than its column needs" {
  words = [Word { width: 0 }, Word { width: 4, space_before: 1 }]
  expect Piece { words }.need(:left, indent: 0, hang: 9).floor() == 5
}

test "a piece may be wider than an Int can count" {
  words = List.filled(16, Word { width: 1 << 60, space_before: 1 << 60 })
  expect Piece { words }.need(:left, indent: 1 << 60, hang: 1 << 60).width() == 1 << 65
}
