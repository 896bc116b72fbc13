// The guess at where a number's decimal point is, in text.

part of tabstops

// Returns the text up to where the first number has its decimal mark, or would have one.
fn before_point(text: Str, mark: Char) -> Text? {
  chars = text.char_list()
  first_digit = try chars.find_where(unicode.is_digit)
  end = first_digit + whole_part_size(chars[first_digit..], mark)
  has_fraction = chars.get(end) == mark and count_digits(chars[end + 1..]) > 0
  point = if starts_with_mark(chars[..first_digit], mark) and not has_fraction {
    first_digit - 1
  } else {
    end
  }

  var start = ""
  for char in chars[..point] { start.push_char(char) }
  start
}

// Whether the number that follows `before` is one such as ".5". In "Rs.5" the period ends a word.
fn starts_with_mark(before: [Char], mark: Char) -> Bool {
  before.last() == mark and not ends_with_word(before[..before.size - 1])
}

// A word's last letter may be followed by accents, vowel signs or joiners, or by the slash of "S/".
fn ends_with_word(chars: [Char]) -> Bool {
  for char in reverse chars {
    is_attached = char == '/'
      or unicode.category(char) is :nonspacing_mark | :spacing_mark | :enclosing_mark | :format
    if not is_attached { return unicode.is_letter(char) }
  }

  false
}

// How many characters are in the whole part of the number that `chars` starts with.
fn whole_part_size(chars: [Char], mark: Char) -> Size {
  claim result <= chars.size

  // A space also stands between two numbers, as in "24 75cl", so it only counts before a group of
  // three digits, in a number that isn't written in some other way.
  var may_have_spaces = count_digits(chars) <= 3
  for at, char in chars {
    if unicode.is_digit(char) { continue }

    digits = count_digits(chars[at + 1..])
    is_between_groups = if char.is_space() {
      may_have_spaces and digits == 3
    } else {
      is_group_separator(char) and digits > 0
    }

    if char == mark or not is_between_groups { return at }
    may_have_spaces = may_have_spaces and char.is_space()
  }

  chars.size
}

// How many digits these characters start with.
fn count_digits(chars: [Char]) -> Size {
  chars.find_where(char => not unicode.is_digit(char)) else chars.size
}

// What may stand between the thousands of a number, apart from a space. An apostrophe may have been
// curled either way. U+060C is the Arabic comma, and U+066C the Arabic thousands separator.
fn is_group_separator(char: Char) -> Bool {
  char is ',' | '.' | '\'' | '’' | '‘' | '，' | '\u{60c}' | '\u{66c}'
}
