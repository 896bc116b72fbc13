fn ruler_with(positions: [Length], number_zone: Length = 4, dot_width: Length = 1) -> Ruler {
  stops = positions.map(at => Stop { at })
  Ruler.new(width: 40, stops, number_zone, gap: 1, grid: Grid { pitch: 2, dot_width })
}

test "stops may be anywhere from one margin to the other" {
  expect ruler_with([0, 39, 40]).stops.size == 3
  expect ruler_with([]).stops.is_empty()
}

test "the number zone is measured from the right margin" {
  expect ruler_with([]).zone_start() == 36
  expect ruler_with([], number_zone: 0).zone_start() == 40
  expect ruler_with([], number_zone: 40).zone_start() == 0
}

test "a ruler that makes no sense is refused" {
  expect ruler_with([10, 41]) fails :stop_past_margin(1)
  expect ruler_with([10, 20, 15]) fails :stop_out_of_order(2)
  expect ruler_with([10, 10]) fails :stop_out_of_order(1)
  expect ruler_with([], number_zone: 41) fails :zone_wider_than_page
  expect ruler_with([], dot_width: each(0, 3)) fails :bad_dot_width
}

test "each refusal of a ruler says what's wrong" {
  expect "{RulerError.zone_wider_than_page}" == "the number zone is wider than the page"
  expect "{RulerError.bad_dot_width}" == "a dot's width has to be between 1 and the grid's pitch"
  expect "{RulerError.stop_past_margin(1)}" == "stop 1 is past the right margin"
  expect "{RulerError.stop_out_of_order(2)}" == "stop 2 isn't to the right of the one before it"
}
