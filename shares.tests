// Each pair is a column's need and its floor.
fn shares(columns: [(Extent, WordNeed)], room: Length) -> List<Length> {
  shares_of(columns.map(((before, word)) => Need { before, word }), room)
}

test "with enough room, each column gets what it needs and no more" {
  expect shares([(5, 2), (20, 6)], room: each(25, 26, 1 << 60)) == [5, 20]
}

test "the wider columns are cut to the largest common width that fits" {
  expect shares([(5, 2), (30, 6), (20, 6)], room: 54) == [5, 29, 20]
  expect shares([(5, 2), (30, 6), (20, 6)], room: each(35, 36)) == [5, 15, 15]
  expect shares([(5, 2), (30, 6), (20, 6)], room: 15) == [3, 6, 6]
}

test "no column is cut below its floor" {
  expect shares([(19, 8), (21, 19)], room: 30) == [11, 19]
  expect shares([(19, 8), (21, 19)], room: 27) == [8, 19]
}

test "if the columns' floors don't fit together, all of them are taken as 1" {
  expect shares([(19, 8), (21, 19)], room: 26) == [13, 13]
  expect shares([(19, 8), (21, 19)], room: 2) == [1, 1]
}

test "needs may be larger than any page" {
  expect shares([(1 << 100, 3)], room: 1 << 60) == [1 << 60]
  expect shares([(1 << 100, 3 << 60), (1 << 100, 1)], room: 1 << 60) == [1 << 59, 1 << 59]
}
