import ./tabstops { Stop }

fn ruler() -> Ruler {
  Ruler.new(width: 12, stops: [Stop { at: 10, align: :decimal }], number_zone: 4, gap: 1)
}

test "a wide character takes two cells, and an accent takes none" {
  expect lines(ruler(), entry("寿司\t4.5")) == ["寿司     4.5"]
  expect lines(ruler(), entry("cafe\u{301}\t4.5")) == ["cafe\u{301}     4.5"]
}

test "an entry keeps its indent and its decimal mark" {
  expect lines(ruler(), entry("Tee\t4,5", indent: 2, decimal_mark: ',')) == ["  Tee    4,5"]
}

test "an empty entry is a blank line" { expect lines(ruler(), entry("")) == [""] }
