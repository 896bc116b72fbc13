# Notes

## Open questions about the spec
- **What if a piece is wider than the page, and one of its words can't fit beside the number zone?**
  No layout then keeps it both inside the margin and out of the zone. The piece wraps, and that one
  word starts a line at the left edge and is reported as too wide. So the exception that SPEC.md
  makes for the margin is applied to the zone too. The other choice was to leave the whole piece
  unwrapped, running off the page.
- **May text that isn't wrapped enter the zone?** SPEC.md only keeps wrapped text out. Here a piece
  whose first word doesn't fit between its stop and the zone stays whole if the page can hold it. So
  a title may run to the right margin and push its number down, where a longer one would wrap clear.
  The other choice is to wrap it, and shift that word to the left.
- **How is the choice made between wrapping, the next stop and a new line?** SPEC.md doesn't say.
  The choice that needs the fewest lines wins, and a tie goes to wrapping inside the column. It only
  looks one piece ahead. So a piece may take the stop of the one after it, and if that one fits at
  no later stop, it goes underneath, in the same column. The other choice is to weigh the whole
  entry.
- **May a number take the next stop?** Not here. In a price list with two columns, it would turn the
  small size's price into the large one's. Only stops left of the zone are left or taken.
- **Where does a number go that doesn't fit at its stop?** SPEC.md puts the margins first, so it's
  shifted just far enough to stay inside them, and says so. One that's wider than the page wraps
  left of the zone. Either may then stand under another column, though it keeps its own stop.

## Rules that must always hold
1. Pieces never overlap.
2. Nothing crosses a margin, unless it's reported as too wide, and that's only said of a word that
   really is too wide by itself.
3. Wrapped text never enters the zone reserved for the numbers, apart from such a word.
4. Leader dots fall on one shared grid, and never touch a piece.
5. No word is lost, repeated or put out of order.
6. A piece is aligned at its stop, or else the layout says that it isn't.
7. A number never takes another stop.
8. Dots fill the gap before each piece whose stop has a leader, if there's room, and no other gap.
9. No line is skipped, and an entry whose pieces all fit at their stops takes one line.
10. A terminal shows each word and dot in the cell that the layout gives it.

## Other rules
- `Ruler.new` refuses stops that are out of order, at the same place or past the margin, a zone
  that's wider than the page, and a dot that has no width or is wider than the pitch.
- An empty entry takes one line. Empty pieces past the last stop are ignored.
- No dots lead to an empty piece. To get a blank to fill in, give the piece a word of no width.
- A leader starts at the last piece that has words, so it runs through skipped stops. Before a piece
  that was pushed to a new line, it starts where the previous piece would have wrapped to, or under
  that piece's last line if it isn't left-aligned.
- A piece that takes a later stop has that stop's alignment and leader, and not its own.
- Dots may enter the number zone. A gap with room for fewer than `min_dots` (2 by default) has none.
- Only left-aligned pieces have a hanging indent. Centering gives an odd unit to the right side.
- A decimal piece with no point ends at its stop. In text, the point is the first number's decimal
  mark, or comes after its last digit, so "12*" lines up with "12.50".
- A period just before a number's first digit is its point, as in "$.50", unless it ends a word, as
  in "Rs.50" or "S/.50", or the number has a mark of its own, as in "₹.50.00".
- A space is only part of a number where it could stand between thousands. So the point of "24 75cl"
  comes after 24, but "24 750ml" reads as 24,750. Set `point` yourself for such a piece.
- A number that's wider than the page wraps like text, outside the zone, and is reported as shifted.
- In text, a run of spaces and line breaks is one space, so a line break doesn't force a new line.
  Words aren't split at other spaces, such as U+00A0 or U+3000.
- In text for a terminal, any other control character is shown as "�", even in a color code. Marks
  that change the direction of text are left out.
- In a terminal, a word that's built by hand gets `space_before` blank cells, and its text is taken
  to be as wide as it says. So the text may hold color codes.
- Text runs from left to right, and words are never hyphenated.
