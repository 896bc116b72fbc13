# Notes

## Open questions
None.

## Rules that must always hold
1. Pieces never overlap.
2. Nothing crosses a margin, unless it's reported as too wide, and that's only said of a word that
   really is too wide by itself.
3. Wrapped text never enters the zone, and nor does any text at a stop that isn't for numbers,
   except one word at a time that's reported as too wide.
4. Leader dots fall on one shared grid, and never touch a piece. They fill the gap before each piece
   whose stop has a leader, if there's room, and no other gap.
5. No word is lost, repeated or put out of order.
6. A piece is aligned at its stop, or else the layout says that it isn't.
7. After the first tab, each piece is set at a stop to the right of the stop of the piece before it.
   A number never takes another stop than its own, and nor does any piece if columns are kept.
8. A fitted ruler always keeps its columns, and one that's made by hand only if it's asked to.
9. No line is skipped, and an entry whose pieces all fit at their stops takes one line. With a
   fitted ruler, text doesn't fit if it would start left of its column.
10. With a fitted ruler, no line of text starts left of its column, unless it's one word that's
    wider than the column.
11. With a fitted ruler, every number in its list is whole, in the zone and aligned at its own stop,
    and an entry's numbers share one line.
12. If no column was cut, every entry in the list that has no heading takes one line, with each
    piece aligned at its own stop.
13. A terminal shows each word and dot in the cell that the layout gives it.

## Other rules
- Text whose first word doesn't fit at its stop stays whole only if, shifted just inside the
  margins, it ends at or before the zone's edge, and doesn't start left of its fitted column.
  Otherwise it wraps, even if that costs lines. A word that doesn't fit at its place then has a line
  to itself, moves no further than it must, and is reported as shifted. This goes for a piece of one
  word, and for an entry's first piece.
- A too-wide word may enter the zone, as long as it's reported. That's any word that's wider than
  all the room left of the zone, unless it's in a number that stays whole. It has a line to itself,
  from the left margin, and the rest of its piece wraps clear of the zone.
- A word that has "a line to itself" shares it with no other word of its piece. Other pieces may
  still stand on that line, if they're clear of it.
- Unless a ruler keeps its columns, fewest lines decides between wrapping, a later stop and a new
  line, and a tie goes to wrapping. The choice is made piece by piece, and the whole entry isn't
  weighed.
- A piece's later stop is the first spare one where it fits whole. If that's the own stop of the
  next piece that has words, or lies beyond it, that piece is displaced. It has to follow on the
  same line, at the first spare stop beyond the one just taken where it fits whole, and may displace
  the next in turn. If any of them finds no such stop, none moves, and no other later stop is tried.
- A piece at a later stop may still wrap to make room for a next piece that it hasn't displaced.
- An indent counts as a left stop, so one that's in the zone or on its edge is for numbers. It isn't
  one of the ruler's stops, so it displaces nothing, and rule 7 doesn't compare a stop with it.
- A number that doesn't fit at its stop is shifted, and not refused. It keeps its stop, but may then
  stand under another column.
- `Ruler.new` refuses stops that are out of order, at the same place or past the margin, a zone
  that's wider than the page, and a dot that has no width or is wider than the pitch.
- An empty entry takes one line. Empty pieces past the last stop are ignored.
- No dots lead to an empty piece. To get a blank to fill in, give the piece a word of no width.
- A leader starts at the last piece that has words, so it runs through skipped stops. Before a piece
  that was pushed to a new line, it starts where the previous piece would have wrapped to, or under
  that piece's last line if it isn't left-aligned.
- A piece that takes a later stop has that stop's alignment and leader, and not its own.
- Dots may enter the number zone. A gap with room for fewer than `min_dots` (2 by default) has none.
- Only left-aligned pieces have a hanging indent. Centering gives an odd unit to the right side.
- A decimal piece with no point ends at its stop. In text, the point is the first number's decimal
  mark, or comes after its last digit, so "12*" lines up with "12.50".
- A period just before a number's first digit is its point, as in "$.50", unless it ends a word, as
  in "Rs.50" or "S/.50", or the number has a mark of its own, as in "₹.50.00".
- A space is only part of a number where it could stand between thousands. So the point of "24 75cl"
  comes after 24, but "24 750ml" reads as 24,750. Set `point` yourself for such a piece.
- A number that's wider than the page wraps like text, outside the zone, and is reported as shifted.
- In text, a run of spaces and line breaks is one space, so a line break doesn't force a new line.
  Words aren't split at other spaces, such as U+00A0 or U+3000.
- In text, U+00A0 at either end of a piece is dropped, with any spaces and line breaks among them.
  Other fixed spaces, such as the figure space, and words that are built by hand are left alone.
- In text for a terminal, any other control character is shown as "�", even in a color code. Marks
  that change the direction of text are left out.
- In a terminal, a word that's built by hand gets `space_before` blank cells, and its text is taken
  to be as wide as it says. So the text may hold color codes.
- Text runs from left to right, and words are never hyphenated.

### Keeping columns
- Text is too long for the next piece if any of its lines would end less than the gap before that
  piece's place. It then wraps, with as many words on each line as end by there, and the next piece
  follows on the last line. This goes for shifted text that would otherwise stay whole too.
- The next piece is the next that has words. Its place is where its first line starts, once it has
  been wrapped itself.
- A word that only fits its column without all of its hanging indent gives up as much as it must.
  It has a line to itself, and is reported as shifted. Nothing else is moved for the next piece.
- A word that's wider than its column has a line to itself, and sticks out. It stays at its stop,
  and gives way only to the margins and the zone. The other lines wrap as usual.
- With a fitted ruler, text also wraps at its column's left edge, even if the column before is
  empty, or the entry wasn't in the list. Numbers, and rulers that are made by hand, have no edges.
- Spare room in front of a column isn't part of it, but spare room that widens it is. Column 0
  starts at the left margin, whatever an entry's indent.
- A piece isn't wrapped for the next one if it's a number, or if its stop leaves no room before that
  piece's place.
- If a last line isn't clear of the next piece for one of those reasons, that piece starts a new
  line, at its own stop (rule 1).

### Fitting a ruler
- A column needs the width of its widest piece, with the indent in column 0, and at least 1. A
  decimal column needs its widest part before a point plus its widest part from a point on.
- A piece with no point is all before it. If a point is set by hand past its piece's end, the part
  before it reaches as far as the point, and there's nothing after it.
- Headings and pieces with no words count for nothing, and nor do their indents. A heading is a
  left-aligned piece in any text column but the last, with no words in any other text column.
- Number columns get what they need. The zone is those columns and the gutter before each.
- Spare room goes in front of the first text column with a leader, or else widens the last one.
- Text columns that are short of room are cut to the largest common width that fits, but none below
  its floor. If the floors don't fit together, all of them are taken as 1.
- A floor is the most that one word needs, at least 1 and at most what its column needs. In column
  0, a word that isn't first in its piece needs both the indent and the hang.
- A column is cut if its share is less than it needs, even if spare room then makes up for that.
- If there are several reasons to refuse, the first of these is given: the gutter, the grid, too
  many number columns, the first decimal text column, words past the last column, a narrow page.
- Empty pieces past the last column are ignored. A narrow page's refusal gives no width if the least
  that would do is more than 2^60.
