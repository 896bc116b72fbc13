fn ten_for_each_char(text: Str) -> Length { 10 * text.char_count() }

test "text is split into pieces at tabs, and into words at spaces" {
  entry = Entry.of_text("  Pea   soup \t\t4", ten_for_each_char, indent: 5)
  expect entry.indent == 5
  expect entry.pieces.map(piece => joined(piece.words)) == ["Pea soup", "", "4"]
  expect entry.pieces[0].words == [
    Word { width: 30, space_before: 10, text: "Pea" },
    Word { width: 40, space_before: 10, text: "soup" },
  ]

  expect entry.pieces[1].is_empty()
}

test "a space is measured as a space" {
  piece = Piece.of_text("No. 5.25", text => 10 * text.size - 7 * text.count(" "))
  expect piece.words.map(word => (word.space_before, word.width)) == [(3, 30), (3, 40)]
  expect piece.point == 43
}

test "every kind of ASCII whitespace is a space, even a line break" {
  expect joined(Piece.of_text("a\r\nb\u{c}c\td\n", ten_for_each_char).words) == "a b c d"
}

test "words are split at spaces, tabs and each of Unicode's line breaks, and nowhere else" {
  var breaks = List<Int>()
  for code in 0..0x10000 {
    char = Char.of(u32(code)) else continue
    if Piece.of_text("a{char}b", ten_for_each_char).words.size == 2 { breaks.push(code) }
  }

  expect breaks == [0x9, 0xa, 0xb, 0xc, 0xd, 0x20, 0x85, 0x2028, 0x2029]
}

test "a no-break space keeps two words together" {
  expect Piece.of_text("Op.\u{a0}27 No.\u{a0}2", ten_for_each_char).words.size == 2
}

test "inside a piece it's kept, even at the end of a word or as a word by itself" {
  expect Piece.of_text("a\u{a0} \u{a0} \u{a0}b", ten_for_each_char).words.map(word => word.text)
    == ["a\u{a0}", "\u{a0}", "\u{a0}b"]
}

table Blank      | text: Str {
  space          | " "
  no_break_space | "\u{a0}"
  line_break     | "\r\n"
}

test "blanks around a piece change nothing in it" (
  text: Text,
  before: List<Blank>,
  after: List<Blank>,
) {
  for inside in [text, "", "1\u{a0}200.50 each"] {
    padded =
      before.map(blank => blank.text).join("") + inside + after.map(blank => blank.text).join("")
    expect Piece.of_text(padded, ten_for_each_char) == Piece.of_text(inside, ten_for_each_char)
  }
}

test "only spaces, tabs, line breaks and U+00A0 are dropped at the ends of a piece" {
  var dropped = List<Int>()
  for code in 0..0x10000 {
    char = Char.of(u32(code)) else continue
    kept = joined(Piece.of_text("{char}a{char}", ten_for_each_char).words)
    if kept == "a" { dropped.push(code) } else { expect kept == "{char}a{char}" }
  }

  expect dropped == [0x9, 0xa, 0xb, 0xc, 0xd, 0x20, 0x85, 0xa0, 0x2028, 0x2029]
}

test "a piece's point is measured from its left edge" {
  expect Piece.of_text(" €   12.50", ten_for_each_char).point == 40
  expect Entry.of_text("\t1.200,5", ten_for_each_char, decimal_mark: ',').pieces[1].point == 50
  expect Piece.of_text("free", ten_for_each_char).point is none
}

test "the point is the first number's decimal mark" {
  expect before_point("12.50", '.') == "12"
  expect before_point("$1,200.50", '.') == "$1,200"
  expect before_point("1 200,50 €", ',') == "1 200"
  expect before_point("1\u{202f}200,50", ',') == "1\u{202f}200"
  expect before_point("1’200.–", '.') == "1’200"
  expect before_point("1'200.50", '.') == "1'200"
  expect before_point("3.20 per 0.5 l", '.') == "3"
  expect before_point("١٢٫٥", '٫') == "١٢"
  expect before_point(".5", '.') == ""
  expect before_point("$.50", '.') == "$"
}

test "thousands may be set off by an Arabic separator or a fullwidth comma" {
  expect before_point("١٬٢٠٠٫٥٠", '٫') == "١٬٢٠٠"
  expect before_point("￥１，２００", '.') == "￥１，２００"
}

// Each way of writing numbers has its zero, its thousands separator and its decimal mark.
const notations: List<(Char, Text, Char)> = [
  ('0', ",", '.'),
  ('0', ".", ','),
  ('0', "\u{a0}", ','),
  ('0', "\u{202f}", ','),
  ('0', "'", '.'),
  ('0', "’", '.'),
  ('0', "‘", '.'),
  ('0', "\u{60c}", '.'),
  ('\u{660}', "\u{66c}", '\u{66b}'),  // Arabic
  ('\u{6f0}', "\u{66c}", '\u{66b}'),  // Persian
  ('०', ",", '.'),
  ('０', "，", '．'),
]

test "a number of any size has its point found, however it's written" (whole: u32) {
  for (zero, separator, mark) in notations {
    var before = ""
    for char in Int(whole).with_commas().chars {
      if char.to_digit(10) is some(digit) {
        before.push_char(Char.of(u32(Int(zero) + digit)) else panic("a script has ten digits"))
      } else {
        before.add(separator)
      }
    }

    expect before_point(before, mark) == before
    expect before_point("{before}{mark}{zero}{zero}", mark) == before
  }
}

test "of all characters, just the spaces and README.md's separators stand between thousands" {
  var separators = ""
  for code in 0..0x10000 {
    char = Char.of(u32(code)) else continue
    mark = if char == '.' { ',' } else { '.' }
    is_one_number = before_point("1{char}200{mark}50", mark) == "1{char}200"
    if char.is_space() or unicode.is_digit(char) {
      expect is_one_number
    } else if is_one_number {
      separators.push_char(char)
      expect before_point("1{char} or 2", mark) == "1"
      expect before_point("1{char}200", mark: char) == "1"
    }
  }

  expect separators == "',.\u{60c}\u{66c}‘’，"
}

test "a whole number's point comes after its last digit" {
  expect before_point("12", '.') == "12"
  expect before_point("(1,200)", '.') == "(1,200"
  expect before_point("12, or less", '.') == "12"
  expect before_point("12 per 0.5 l", '.') == "12"
}

test "a size that follows a whole price isn't part of it" {
  expect before_point("24 75cl", '.') == "24"
  expect before_point("12 6-packs", '.') == "12"
  expect before_point("9 0.5 l", '.') == "9"
  expect before_point("1 1/2", '.') == "1"
  expect before_point("1200 750ml", '.') == "1200"
}

test "a space only joins digits into one number where it could stand between thousands" {
  space = each(" ", "\u{a0}", "\u{2009}", "\u{202f}", "\u{3000}")
  rest = each("", "cl", ".50", " l")
  for (first, may_go_on) in [
    ("7", true),
    ("77", true),
    ("777", true),
    ("7{space}777", true),
    ("7777", false),
    ("77777", false),
    ("7,777", false),
    ("7’777", false),
  ] {
    for digits in 1..=6 {
      text = first + space + "5".repeat(digits)
      expect before_point(text + rest, '.') == if may_go_on and digits == 3 { text } else { first }
    }
  }
}

test "a period that ends a word isn't a decimal point" {
  expect before_point("Rs.12.50", '.') == "Rs.12"
  expect before_point("p.12", '.') == "p.12"
  expect before_point("ca. 12", '.') == "ca. 12"
  expect before_point("n.a.", '.') is none
}

test "nor is one that ends a currency's abbreviation" {
  currency = each("रु.", "ரூ.", "S/.", "B/.")
  expect before_point("{currency}12.50", '.') == "{currency}12"
  expect before_point("{currency}12", '.') == "{currency}12"
}

test "a period after a currency's sign is taken for the point, unless the number has its own" {
  expect before_point("₹.1,200", '.') == "₹"
  expect before_point("₹.1,200.50", '.') == "₹.1,200"
}

test "whatever comes before a number, its own decimal mark is its point" (text: Text, whole: u16) {
  words = unicode.split_where(text, unicode.is_digit).join("")
  for mark in ['.', ','] {
    for prefix in [words, "{words}{mark}"] {
      expect before_point("{prefix}{whole}{mark}50", mark) == "{prefix}{whole}"
    }
  }
}

test "a word in any script may end with a period, just before a whole number" {
  set_time_limit(120s)
  for code in 0..0x20000 {
    char = Char.of(u32(code)) else continue
    is_part_of_word =
      unicode.category(char).label[0] is 'L' | 'M' or char is '\u{200c}' | '\u{200d}'
    if is_part_of_word { expect before_point("a{char}.12", '.') == "a{char}.12" }
  }
}

// Code that took no period for a decimal point would pass the two tests above.
test "a number may start with its decimal mark, after a space, a sign or a bracket" {
  prefix = each("", "ca. ", "S/. ", "$", "US$", "€", "❤\u{fe0f}", "-", "a−", "±", "<", "(", "/")
  expect before_point("{prefix}.50", '.') == prefix
  expect before_point("{prefix}.50. Or 1.25", '.') == prefix
}

test "any text can be measured" (text: Text, mark: Char) {
  entry = Entry.of_text(text, ten_for_each_char, decimal_mark: mark)
  expect entry.pieces.size == text.count("\t") + 1

  var plain = copy text
  for line_break in ["\u{b}", "\u{85}", "\u{2028}", "\u{2029}"] {
    plain = plain.replace(line_break, " ")
  }

  trimmed = plain.split('\t')
    .map(part => unicode.trim_where(part, char => char is ' ' | '\n' | '\u{c}' | '\r' | '\u{a0}'))
  expect entry.pieces.flat_map(piece => piece.words.map(word => word.text))
    == trimmed.join(" ").words().map(word => copy word)
}
