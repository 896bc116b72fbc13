// Returns the place, text and fit of each row, on a page of 20 whose zone begins at 16.
fn rows_at(at: Length, align: Align, text: Str) -> List<(Int, Text, Fit)> {
  grid = Grid { pitch: 2, dot_width: 1 }
  ruler = Ruler.new(width: 20, stops: [], number_zone: 4, gap: 1, grid, hang: 2)
  piece = Piece.of_text(text, word => word.size)
  ruler.rows(piece, Stop { at, align }, edge: 0)
    .map(row => (Int(row.x), joined(piece.words[row.from..row.to]), row.fit))
}

test "each kind of stop aligns its own point of a piece" {
  expect rows_at(10, :left, "12.5") == [(10, "12.5", :aligned)]
  expect rows_at(10, :right, "12.5") == [(6, "12.5", :aligned)]
  expect rows_at(10, :center, "12.5") == [(8, "12.5", :aligned)]
  expect rows_at(10, :center, "123.5") == [(8, "123.5", :aligned)]
  expect rows_at(10, :decimal, "123.5") == [(7, "123.5", :aligned)]
  expect rows_at(10, :decimal, "free") == [(6, "free", :aligned)]
}

test "text may touch the zone, and wraps as soon as it would enter it" {
  expect rows_at(4, :left, "aaaaa bbbbbb") == [(4, "aaaaa bbbbbb", :aligned)]
  expect rows_at(4, :left, "aaaaa bbbbbbb") == [(4, "aaaaa", :aligned), (6, "bbbbbbb", :aligned)]
}

test "right-aligned and centered lines wrap without a hanging indent" {
  expect rows_at(8, :right, "aaa bbbb cc") == [(0, "aaa bbbb", :aligned), (6, "cc", :aligned)]
  expect rows_at(12, :center, "aaa bbbb cc") == [(8, "aaa bbbb", :aligned), (11, "cc", :aligned)]
  expect rows_at(3, :center, "aaa bbb cc") == [(0, "aaa bbb", :aligned), (2, "cc", :aligned)]
}

test "a number stays whole, even if it enters the zone or has to be shifted" {
  expect rows_at(20, :right, "12, 14, 100-102") == [(5, "12, 14, 100-102", :aligned)]
  expect rows_at(12, :decimal, "1.50 a kilo") == [(9, "1.50 a kilo", :shifted)]
}

test "a number on the zone's edge stays whole, even if its first word has no width" {
  grid = Grid { pitch: 2, dot_width: 1 }
  ruler = Ruler.new(width: 20, stops: [], number_zone: 14, gap: 1, grid)
  number = Piece { words: [Word { width: 0 }, Word { width: 6, space_before: 1 }] }
  expect ruler.rows(number, Stop { at: 6 }, edge: 0)
    == [Row { from: 0, to: 2, x: 6, width: 7, fit: :aligned }]
  expect ruler.rows(number, Stop { at: 6, align: :center }, edge: 0)
    == [Row { from: 0, to: 2, x: 3, width: 7, fit: :aligned }]
}

test "a right stop on the zone's edge has room to wrap" {
  expect rows_at(16, :right, "aaaaaaaa bbbbbbbb")
    == [(8, "aaaaaaaa", :aligned), (8, "bbbbbbbb", :aligned)]
}

test "a piece is shifted to stay inside the margins" {
  expect rows_at(18, :left, "1234") == [(16, "1234", :shifted)]
  expect rows_at(2, :right, "1234") == [(0, "1234", :shifted)]
}

test "a long word gives up its hanging indent, and leaves the rest of its piece in place" {
  expect rows_at(8, :left, "aaaaa bbbbbbb") == [(8, "aaaaa", :aligned), (9, "bbbbbbb", :shifted)]
}

test "text whose first word doesn't fit at its stop wraps, and that word has a line to itself" {
  expect rows_at(10, :left, "aaaaaaa b c") == [(9, "aaaaaaa", :shifted), (12, "b c", :aligned)]
  expect rows_at(14, :center, "aaaaa b") == [(11, "aaaaa", :shifted), (14, "b", :aligned)]
  expect rows_at(10, :left, "aaaaaaa") == [(9, "aaaaaaa", :shifted)]
  expect rows_at(4, :left, "x".repeat(16)) == [(0, "x".repeat(16), :shifted)]
}

test "text whose first word doesn't fit at its stop stays whole if, shifted, it ends by the zone" {
  align = each(Align.right, Align.center)
  expect rows_at(2, align, "aaaaaaaa bbbbb c") == [(0, "aaaaaaaa bbbbb c", :shifted)]
  expect rows_at(2, align, "aaaaaaaa bbbbbb c")[0] == (0, "aaaaaaaa", :shifted)
}

test "a word that can't keep out of the zone leaves its piece, even if the page could hold that" {
  long = "x".repeat(17)
  expect rows_at(0, :left, "a {long}") == [(0, "a", :aligned), (0, long, :too_wide)]
  expect rows_at(8, :center, "{long} a") == [(0, long, :too_wide), (8, "a", :aligned)]
  expect rows_at(16, :right, "{long} a") == [(0, long, :too_wide), (15, "a", :aligned)]
}

test "a number stays whole, even with a word that's wider than the room left of the zone" {
  number = "{"1".repeat(17)} a"
  expect rows_at(20, :right, number) == [(1, number, :aligned)]
  expect rows_at(17, :right, number) == [(0, number, :shifted)]
  expect rows_at(16, :left, number) == [(1, number, :shifted)]
  expect rows_at(12, :decimal, number) == [(0, number, :shifted)]
}

test "a piece that's wider than the page wraps clear of the zone, whatever its stop" {
  expect rows_at(4, :left, "aaaaaa bbbbbbbbbbbbbbb")
    == [(4, "aaaaaa", :aligned), (1, "bbbbbbbbbbbbbbb", :shifted)]
  expect rows_at(20, :right, "100, 200, 300, 400, 500")
    == [(2, "100, 200, 300,", :shifted), (8, "400, 500", :shifted)]
}

test "only the word that's too wide is reported" {
  expect rows_at(4, :left, "x".repeat(20)) == [(0, "x".repeat(20), :too_wide)]
  expect rows_at(4, :left, "x".repeat(21)) == [(0, "x".repeat(21), :too_wide)]
  expect rows_at(4, :left, "see {"x".repeat(17)} too")
    == [(4, "see", :aligned), (0, "x".repeat(17), :too_wide), (6, "too", :aligned)]
}
