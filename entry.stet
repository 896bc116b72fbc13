// What a caller gives to be set, and how it's made from text.

part of tabstops

// Something that's never split between lines. The space before it is dropped at the start of a
// line. Its text is only carried along for you, and plays no part in the layout.
pub data Word { width: Length, space_before: Length = 0, text: Text = "" }

// What stands between two tabs. `point` is how far its decimal point is from its left edge. A piece
// with no words skips a stop.
pub data Piece { words: List<Word>, point: Length? = none }

// The first piece starts at `indent`, the second belongs to the ruler's first stop, and so on.
pub data Entry { pieces: List<Piece>, indent: Length = 0 }

// Splits text into pieces at its tabs, and measures them as `Piece.of_text` does.
pub fn Entry.of_text(
  text: Str,
  measure: fn(Str) -> Length,
  indent: Length = 0,
  decimal_mark: Char = '.',
) -> Entry {
  Entry { pieces: text.split('\t').map(part => Piece.of_text(part, measure, decimal_mark)), indent }
}

// Splits text into words at spaces, tabs and line breaks, and measures them. Each run of those
// counts as one space, and none is kept at the ends. To keep two words together, join them with
// U+00A0. That's dropped at the ends too, since web pages pad their cells with it.
pub fn Piece.of_text(text: Str, measure: fn(Str) -> Length, decimal_mark: Char = '.') -> Piece {
  space_before = measure(" ")
  trimmed = unicode.trim_where(text, char => char == '\u{a0}' or is_between_words(char))
  texts = unicode.split_where(trimmed, is_between_words).filter(word => not word.is_empty())
  words = texts.map(word => Word { width: measure(word), space_before, text: word })
  point = before_point(joined(words), decimal_mark).map(start => measure(start))
  Piece { words, point }
}

pub fn Piece.is_empty(self) -> Bool { @words.is_empty() }

// Returns the index of the first piece after `index` that has words. The entry may be shorter.
fn Entry.piece_after(self, index: Size) -> Size? {
  if index >= @pieces.size { return none }

  index + 1 + try @pieces[index + 1..].find_where(piece => not piece.is_empty())
}

// A line break that stayed inside a word would start a line that the layout knows nothing of.
fn is_between_words(char: Char) -> Bool {
  char is ' ' | '\t' | '\n' | '\u{b}' | '\u{c}' | '\r' | '\u{85}' | '\u{2028}' | '\u{2029}'
}

fn joined(words: [Word]) -> Text { words.map(word => word.text).join(" ") }
