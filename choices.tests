import ./pictures { page_with, picture }

fn every_sixth() -> Ruler {
  page_with([Stop { at: 6 }, Stop { at: 12 }, Stop { at: 18 }, Stop { at: 30, align: :right }])
}

test "a piece whose stop is covered takes the next one" {
  expect picture(every_sixth(), ["12345\ta", "123456\ta", "123456789012\ta"]) == """
    12345 a
    123456      a
    123456789012      a
    """
}

test "later pieces move along too, but the number stays" {
  expect picture(every_sixth(), ["123456\ta\tb\t\t9", "123456\ta\t\tc\t9"]) == """
    123456      a     b          9
    123456      a     c          9
    """
}

test "with no stop to spare, a piece goes to its own stop on a new line" {
  expect picture(every_sixth(), ["123456\ta\tb\tc\t9"]) == """
    123456
          a     b     c          9
    """
}

test "text doesn't move to a stop in the zone, or to one where it would reach into it" {
  expect picture(every_sixth(), ["123456789012345678\ta", "123456789012\tabcdefgh"]) == """
    123456789012345678
          a
    123456789012
          abcdefgh
    """
}

test "a price doesn't move to the next size's column" {
  ruler = page_with([Stop { at: 12, align: :decimal }, Stop { at: 20, align: :decimal }])
  expect picture(ruler, ["Latte\t3.00\t4.00", "Frappuccino\t3.50"]) == """
    Latte      3.00    4.00
    Frappuccino
               3.50
    """
}
