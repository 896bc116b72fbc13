# Notes

## Open questions
None.

## Rules that must always hold
1. Pieces never overlap.
2. Nothing crosses a margin, unless it's reported as too wide, and that's only said of a word that
   really is too wide by itself.
3. Wrapped text never enters the zone, and nor does any text at a stop that isn't for numbers,
   except one word at a time that's reported as too wide.
4. Leader dots fall on one shared grid, and never touch a piece. They fill the gap before each piece
   whose stop has a leader, if there's room, and no other gap.
5. No word is lost, repeated or put out of order.
6. A piece is aligned at its stop, or else the layout says that it isn't.
7. After the first tab, each piece is set at a stop to the right of the stop of the piece before it.
   A number never takes another stop than its own, and nor does any piece if columns are kept.
8. A fitted ruler always keeps its columns, and one that's made by hand only if it's asked to.
9. No line is skipped, and an entry whose pieces all fit at their stops takes one line. With a
   fitted ruler, text doesn't fit if it would start left of its column.
10. With a fitted ruler, no line of text starts left of its column, unless it's one word that's
    wider than the column.
11. With a fitted ruler, every number in its list is whole, in the zone and aligned at its own stop,
    and an entry's numbers share one line.
12. If no column was cut, every entry in the list that has no heading takes one line, with each
    piece aligned at its own stop.
13. A terminal shows each word and dot in the cell that the layout gives it.

## Other rules
These are the details that README.md leaves out.

### Setting an entry
- An empty entry takes one line. Empty pieces past the last stop, or the last column, are ignored.
- An indent counts as a left stop, so the first piece wraps and shifts like any other. It isn't one
  of the ruler's stops, so it displaces nothing, and rule 7 doesn't compare a stop with it.
- Only left-aligned pieces have a hanging indent. Centering gives an odd unit to the right side.
- A decimal piece with no point ends at its stop.
- A word that has "a line to itself" shares it with no other word of its piece. Other pieces may
  still stand on that line, if they're clear of it.
- A number that's wider than the page wraps like text, outside the zone, and is reported as shifted.

### Later stops
- A piece's later stop is the first spare one where it fits whole, and no other is tried. It has
  that stop's alignment and leader, and not its own.
- If that's the own stop of the next piece that has words, or lies beyond it, that piece is
  displaced. It takes the first spare stop beyond the one just taken where it fits whole, and may
  displace the next in turn.
- A piece at a later stop may still wrap to make room for a next piece that it hasn't displaced.

### Keeping columns
- Text is too long for the next piece if any of its lines would end less than the gap before that
  piece's place. It then wraps, with as many words on each line as end by there.
- The next piece's place is where its first line starts, once it has been wrapped itself.
- A word that only fits its column without all of its hanging indent gives up as much as it must.
  Nothing else is shifted for the next piece.
- Fitted text wraps at its column's left edge even if the column before is empty, or the entry
  wasn't in the list. Number columns have no edges.
- Spare room in front of a column isn't part of it, but spare room that widens it is. Column 0
  starts at the left margin, whatever an entry's indent.

### Dots
- Dots lead to a piece's first line, and may enter the zone. `min_dots` is 2 by default.
- No dots lead to an empty piece. To get a blank to fill in, give the piece a word of no width.
- A leader starts at the last piece that has words, so it runs through skipped stops. Before a piece
  that was pushed to a new line, it starts where the previous piece would have wrapped to, or under
  that piece's last line if it isn't left-aligned.

### Fitting
- A column needs at least 1, and column 0's need includes each piece's indent. Headings and pieces
  with no words count for nothing, and nor do their indents.
- A piece with no point is all before it. If a point is set by hand past its piece's end, the part
  before it reaches as far as the point, and there's nothing after it.
- A floor is at least 1, and at most what its column needs. A word that isn't first in a
  left-aligned piece needs the hang too, and in column 0 every word needs the indent.
- A column is cut if its share is less than it needs, even if spare room then makes up for that.
- If there are several reasons to refuse, the one that's first in README.md's table is given. Of
  several decimal text columns, the first is named.

### Text
- A run of spaces and line breaks is one space, so a line break doesn't force a new line. Words
  aren't split at other spaces, such as U+3000.
- At a piece's ends, any mix of spaces, line breaks and U+00A0 is dropped. Other fixed spaces, such
  as the figure space, are kept, and so is all of a word that's built by hand.
- A period just before a number's first digit is its point, as in "$.50", unless it ends a word, as
  in "Rs.50" or "S/.50", or the number has a mark of its own, as in "₹.50.00".
- In text for a terminal, a control character that isn't a tab or a line break is shown as "�", even
  in a color code. Marks that change the direction of text are left out.
- In a terminal, a word that's built by hand gets `space_before` blank cells, and its text is taken
  to be as wide as it says. So the text may hold color codes.
