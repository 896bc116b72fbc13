// Terms for an entry's pieces and words, before they're set.

part of tabstops

spec fn width_of(words: [Word]) -> Int {
  if words.size == 0 { return 0 }
  words[0].width + words[1..].sum(word => word.space_before + word.width)
}

spec fn has_words(entry: Entry, piece: Int) -> Bool {
  0 <= piece < entry.pieces.size and entry.pieces[piece].words.size > 0
}

spec fn are_empty(from: Int, to: Int, entry: Entry) -> Bool {
  every piece in from..to { not has_words(entry, piece) }
}

// `next` is the first piece after `piece` that has words.
spec fn is_next(next: Int, piece: Int, entry: Entry) -> Bool {
  piece < next and has_words(entry, next) and are_empty(piece + 1, next, entry)
}

spec fn has_stops(entry: Entry, ruler: Ruler) -> Bool {
  every index, piece in entry.pieces { piece.words.size == 0 or index <= ruler.stops.size }
}

// A word's position in the whole entry, counting from 0.
spec fn position(entry: Entry, piece: Int, word: Int) -> Int {
  if not (0 <= piece <= entry.pieces.size) { return -1 }
  entry.pieces[..piece].sum(earlier => earlier.words.size) + word
}
