fn ten_for_each_char(text: Str) -> Length { 10 * text.char_count() }

test "text is split into pieces at tabs, and into words at spaces" {
  entry = Entry.of_text("  Pea   soup \t\t4", ten_for_each_char, indent: 5)
  expect entry.indent == 5
  expect entry.pieces.map(piece => joined(piece.words)) == ["Pea soup", "", "4"]
  expect entry.pieces[0].words == [
    Word { width: 30, space_before: 10, text: "Pea" },
    Word { width: 40, space_before: 10, text: "soup" },
  ]

  expect entry.pieces[1].is_empty()
}

test "the room between words is the measured width of a space" {
  piece = Piece.of_text("No. 5.25", text => 10 * text.size - 7 * text.count(" "))
  expect piece.words.map(word => (word.space_before, word.width)) == [(3, 30), (3, 40)]
  expect piece.point == 43
}

test "every kind of ASCII whitespace is a space, even a line break" {
  expect joined(Piece.of_text("a\r\nb\u{c}c\td\n", ten_for_each_char).words) == "a b c d"
}

test "words are split at spaces, tabs and each of Unicode's line breaks, and nowhere else" {
  var breaks = List<Int>()
  for code in 0..0x10000 {
    char = Char.of(u32(code)) else continue
    if Piece.of_text("a{char}b", ten_for_each_char).words.size == 2 { breaks.push(code) }
  }

  expect breaks == [0x9, 0xa, 0xb, 0xc, 0xd, 0x20, 0x85, 0x2028, 0x2029]
}

test "a no-break space keeps two words together" {
  expect Piece.of_text("Op.\u{a0}27 No.\u{a0}2", ten_for_each_char).words.size == 2
}

test "a no-break space inside a piece is kept, even at the end of a word or as a word by itself" {
  expect Piece.of_text("a\u{a0} \u{a0} \u{a0}b", ten_for_each_char).words.map(word => word.text)
    == ["a\u{a0}", "\u{a0}", "\u{a0}b"]
}

table Blank      | text: Str {
  space          | " "
  no_break_space | "\u{a0}"
  line_break     | "\r\n"
}

test "blanks around a piece change nothing in it" (
  text: Text,
  before: List<Blank>,
  after: List<Blank>,
) {
  for inside in [text, "", "1\u{a0}200.50 each"] {
    padded =
      before.map(blank => blank.text).join("") + inside + after.map(blank => blank.text).join("")
    expect Piece.of_text(padded, ten_for_each_char) == Piece.of_text(inside, ten_for_each_char)
  }
}

test "only spaces, tabs, line breaks and U+00A0 are dropped at the ends of a piece" {
  var dropped = List<Int>()
  for code in 0..0x10000 {
    char = Char.of(u32(code)) else continue
    kept = joined(Piece.of_text("{char}a{char}", ten_for_each_char).words)
    if kept == "a" { dropped.push(code) } else { expect kept == "{char}a{char}" }
  }

  expect dropped == [0x9, 0xa, 0xb, 0xc, 0xd, 0x20, 0x85, 0xa0, 0x2028, 0x2029]
}

test "a piece's point is measured from its left edge" {
  expect Piece.of_text(" €   12.50", ten_for_each_char).point == 40
  expect Entry.of_text("\t1.200,5", ten_for_each_char, decimal_mark: ',').pieces[1].point == 50
  expect Piece.of_text("free", ten_for_each_char).point is none
}

test "any text can be measured" (text: Text, mark: Char) {
  entry = Entry.of_text(text, ten_for_each_char, decimal_mark: mark)
  expect entry.pieces.size == text.count("\t") + 1

  var plain = copy text
  for line_break in ["\u{b}", "\u{85}", "\u{2028}", "\u{2029}"] {
    plain = plain.replace(line_break, " ")
  }

  trimmed = plain.split('\t')
    .map(part => unicode.trim_where(part, char => char is ' ' | '\n' | '\u{c}' | '\r' | '\u{a0}'))
  expect entry.pieces.flat_map(piece => piece.words.map(word => word.text))
    == trimmed.join(" ").words().map(word => copy word)
}
