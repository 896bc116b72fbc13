test "the point is the first number's decimal mark" {
  expect before_point("12.50", '.') == "12"
  expect before_point("$1,200.50", '.') == "$1,200"
  expect before_point("1 200,50 €", ',') == "1 200"
  expect before_point("1\u{202f}200,50", ',') == "1\u{202f}200"
  expect before_point("1’200.–", '.') == "1’200"
  expect before_point("1'200.50", '.') == "1'200"
  expect before_point("3.20 per 0.5 l", '.') == "3"
  expect before_point("١٢٫٥", '٫') == "١٢"
  expect before_point(".5", '.') == ""
  expect before_point("$.50", '.') == "$"
}

test "thousands may be set off by an Arabic separator or a fullwidth comma" {
  expect before_point("١٬٢٠٠٫٥٠", '٫') == "١٬٢٠٠"
  expect before_point("￥１，２００", '.') == "￥１，２００"
}

// Each way of writing numbers has its zero, its thousands separator and its decimal mark.
const notations: List<(Char, Text, Char)> = [
  ('0', ",", '.'),
  ('0', ".", ','),
  ('0', "\u{a0}", ','),
  ('0', "\u{202f}", ','),
  ('0', "'", '.'),
  ('0', "’", '.'),
  ('0', "‘", '.'),
  ('0', "\u{60c}", '.'),
  ('\u{660}', "\u{66c}", '\u{66b}'),  // Arabic
  ('\u{6f0}', "\u{66c}", '\u{66b}'),  // Persian
  ('०', ",", '.'),
  ('０', "，", '．'),
]

test "a number of any size has its point found, however it's written" (whole: u32) {
  for (zero, separator, mark) in notations {
    var before = ""
    for char in Int(whole).with_commas().chars {
      if char.to_digit(10) is some(digit) {
        before.push_char(Char.of(u32(Int(zero) + digit)) else panic("a script has ten digits"))
      } else {
        before.add(separator)
      }
    }

    expect before_point(before, mark) == before
    expect before_point("{before}{mark}{zero}{zero}", mark) == before
  }
}

test "of all characters, just the spaces and README.md's separators stand between thousands" {
  var separators = ""
  for code in 0..0x10000 {
    char = Char.of(u32(code)) else continue
    mark = if char == '.' { ',' } else { '.' }
    is_one_number = before_point("1{char}200{mark}50", mark) == "1{char}200"
    if char.is_space() or unicode.is_digit(char) {
      expect is_one_number
    } else if is_one_number {
      separators.push_char(char)
      expect before_point("1{char} or 2", mark) == "1"
      expect before_point("1{char}200", mark: char) == "1"
    }
  }

  expect separators == "',.\u{60c}\u{66c}‘’，"
}

test "a whole number's point comes after its last digit" {
  expect before_point("12", '.') == "12"
  expect before_point("(1,200)", '.') == "(1,200"
  expect before_point("12, or less", '.') == "12"
  expect before_point("12 per 0.5 l", '.') == "12"
}

test "a size that follows a whole price isn't part of it" {
  expect before_point("24 75cl", '.') == "24"
  expect before_point("12 6-packs", '.') == "12"
  expect before_point("9 0.5 l", '.') == "9"
  expect before_point("1 1/2", '.') == "1"
  expect before_point("1200 750ml", '.') == "1200"
}

test "a space only joins digits into one number where it could stand between thousands" {
  space = each(" ", "\u{a0}", "\u{2009}", "\u{202f}", "\u{3000}")
  rest = each("", "cl", ".50", " l")
  for (first, may_go_on) in [
    ("7", true),
    ("77", true),
    ("777", true),
    ("7{space}777", true),
    ("7777", false),
    ("77777", false),
    ("7,777", false),
    ("7’777", false),
  ] {
    for digits in 1..=6 {
      text = first + space + "5".repeat(digits)
      expect before_point(text + rest, '.') == if may_go_on and digits == 3 { text } else { first }
    }
  }
}

test "a period that ends a word isn't a decimal point" {
  expect before_point("Rs.12.50", '.') == "Rs.12"
  expect before_point("p.12", '.') == "p.12"
  expect before_point("ca. 12", '.') == "ca. 12"
  expect before_point("n.a.", '.') is none
}

test "a period that ends a currency's abbreviation isn't a decimal point" {
  currency = each("रु.", "ரூ.", "S/.", "B/.")
  expect before_point("{currency}12.50", '.') == "{currency}12"
  expect before_point("{currency}12", '.') == "{currency}12"
}

test "a period after a currency's sign is taken for the point, unless the number has its own" {
  expect before_point("₹.1,200", '.') == "₹"
  expect before_point("₹.1,200.50", '.') == "₹.1,200"
}

test "whatever comes before a number, its own decimal mark is its point" (text: Text, whole: u16) {
  words = unicode.split_where(text, unicode.is_digit).join("")
  for mark in ['.', ','] {
    for prefix in [words, "{words}{mark}"] {
      expect before_point("{prefix}{whole}{mark}50", mark) == "{prefix}{whole}"
    }
  }
}

test "a word in any script may end with a period, just before a whole number" {
  set_time_limit(120s)
  for code in 0..0x20000 {
    char = Char.of(u32(code)) else continue
    is_part_of_word =
      unicode.category(char).label[0] is 'L' | 'M' or char is '\u{200c}' | '\u{200d}'
    if is_part_of_word { expect before_point("a{char}.12", '.') == "a{char}.12" }
  }
}

// Code that took no period for a decimal point would pass the two tests above.
test "a number may start with its decimal mark, after a space, a sign or a bracket" {
  prefix = each("", "ca. ", "S/. ", "$", "US$", "€", "❤\u{fe0f}", "-", "a−", "±", "<", "(", "/")
  expect before_point("{prefix}.50", '.') == prefix
  expect before_point("{prefix}.50. Or 1.25", '.') == prefix
}
