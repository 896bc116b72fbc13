part of tabstops

// Something that's never split between lines. The space before it is dropped at the start of a
// line. Its text is only carried along for you, and plays no part in the layout.
pub data Word { width: Length, space_before: Length = 0, text: Text = "" }

// What stands between two tabs. `point` is how far its decimal point is from its left edge. A piece
// with no words skips a stop.
pub data Piece { words: List<Word>, point: Length? = none }

// The first piece starts at `indent`, the second belongs to the ruler's first stop, and so on.
pub data Entry { pieces: List<Piece>, indent: Length = 0 }

// Splits text into pieces at its tabs, and measures them as `Piece.of_text` does.
pub fn Entry.of_text(
  text: Str,
  measure: fn(Str) -> Length,
  indent: Length = 0,
  decimal_mark: Char = '.',
) -> Entry {
  Entry { pieces: text.split('\t').map(part => Piece.of_text(part, measure, decimal_mark)), indent }
}

// Splits text into words at spaces, tabs and line breaks, and measures them. Each run of those
// counts as one space, and none is kept at the ends. To keep two words together, join them with
// U+00A0. That's dropped at the ends too, since web pages pad their cells with it.
pub fn Piece.of_text(text: Str, measure: fn(Str) -> Length, decimal_mark: Char = '.') -> Piece {
  space_before = measure(" ")
  trimmed = unicode.trim_where(text, char => char == '\u{a0}' or is_between_words(char))
  texts = unicode.split_where(trimmed, is_between_words).filter(word => not word.is_empty())
  words = texts.map(word => Word { width: measure(word), space_before, text: word })
  point = before_point(joined(words), decimal_mark).map(start => measure(start))
  Piece { words, point }
}

pub fn Piece.is_empty(self) -> Bool { @words.is_empty() }

// A line break that stayed inside a word would start a line that the layout knows nothing of.
fn is_between_words(char: Char) -> Bool {
  char is ' ' | '\t' | '\n' | '\u{b}' | '\u{c}' | '\r' | '\u{85}' | '\u{2028}' | '\u{2029}'
}

fn joined(words: [Word]) -> Text { words.map(word => word.text).join(" ") }

// Returns the text up to where the first number has its decimal mark, or would have one.
fn before_point(text: Str, mark: Char) -> Text? {
  chars = text.char_list()
  first_digit = try chars.find_where(unicode.is_digit)
  end = first_digit + whole_part_size(chars[first_digit..], mark)
  has_fraction = chars.get(end) == mark and count_digits(chars[end + 1..]) > 0
  point = if starts_with_mark(chars[..first_digit], mark) and not has_fraction {
    first_digit - 1
  } else {
    end
  }

  var start = ""
  for char in chars[..point] { start.push_char(char) }
  start
}

// Whether the number that follows `before` is one such as ".5". In "Rs.5" the period ends a word.
fn starts_with_mark(before: [Char], mark: Char) -> Bool {
  before.last() == mark and not ends_with_word(before[..before.size - 1])
}

// A word's last letter may be followed by accents, vowel signs or joiners, or by the slash of "S/".
fn ends_with_word(chars: [Char]) -> Bool {
  for char in reverse chars {
    is_attached = char == '/'
      or unicode.category(char) is :nonspacing_mark | :spacing_mark | :enclosing_mark | :format
    if not is_attached { return unicode.is_letter(char) }
  }

  false
}

// How many characters are in the whole part of the number that `chars` starts with.
fn whole_part_size(chars: [Char], mark: Char) -> Size {
  claim result <= chars.size

  // A space also stands between two numbers, as in "24 75cl", so it only counts before a group of
  // three digits, in a number that isn't written in some other way.
  var may_have_spaces = count_digits(chars) <= 3
  for at, char in chars {
    if unicode.is_digit(char) { continue }

    digits = count_digits(chars[at + 1..])
    is_between_groups = if char.is_space() {
      may_have_spaces and digits == 3
    } else {
      is_group_separator(char) and digits > 0
    }

    if char == mark or not is_between_groups { return at }
    may_have_spaces = may_have_spaces and char.is_space()
  }

  chars.size
}

// How many digits these characters start with.
fn count_digits(chars: [Char]) -> Size {
  chars.find_where(char => not unicode.is_digit(char)) else chars.size
}

// What may stand between the thousands of a number, apart from a space. An apostrophe may have been
// curled either way. U+060C is the Arabic comma, and U+066C the Arabic thousands separator.
fn is_group_separator(char: Char) -> Bool {
  char is ',' | '.' | '\'' | '’' | '‘' | '，' | '\u{60c}' | '\u{66c}'
}
