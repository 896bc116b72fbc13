# Reviews
Each review describes the commit that it names. The owner has since decided all nine cases below.
Cases 1, 2, 6 and 8 were fixed, and so were the two separators in case 4. The rest stay as they are.

## 2027-01-07, at d4a72b1
**No bug was found.** All of this was tried through callers that aren't committed:
- README.md's five examples, from another project that added the package. Each prints what it shows.
- About 100,000 random entries with columns kept, on fitted and handmade rulers, against checks
  written from the ticket and the notes: own stops, full lines, no needless new line, drawn cells.
- 40,000 random lists, against stops, zones, cuts and least widths worked out from the ticket. Where
  text is left-aligned and the floors fit, no entry without a heading had a piece out of place.
- About 30 ways to write a number, and titles with CJK, Thai, emoji, accents and invisible marks.
- Lengths of 2^60, a page of no width, and entries that are empty or have too many tabs.
- A million words, digit groups, accents, tabs or entries, and 4,000 stops. The million entries took
  3 s to fit and draw, and each of the rest took under a second.

### For the owner to decide
Each of these is allowed by the tickets or the notes, but could hurt a user. All are for a terminal,
with a gap of 1, a hang of 2 and, if fitted, a gutter of 2. ⇥ is a tab.

1. **Right-aligned text ignores its fitted column** (an open question in NOTES.md). It can stand
   under another column, which keeping columns was meant to stop, and it's reported as aligned. Fit
   "Syrinx⇥⇥The Northern Chamber Ensemble⇥3" and "Songs of a Wayfarer⇥Mahler⇥Strings⇥17" to width
   44, with a left column, a right one, and a right one of numbers:
   ```
   Syrinx     The Northern Chamber Ensemble   3
   Songs of a
     Wayfarer       Mahler          Strings  17
   ```
   It also takes the room of the piece before it. At width 40, with one right column, "The Ghost of
   Hamlet's Father⇥Members of the Northern Youth Theatre" takes six lines. The role gets one word on
   each, and the players get a line to themselves. Should such text wrap within its share?
2. **An ordinary cell counts as a heading if the text columns after it are empty,** so it isn't
   measured. It can then wrap on a page with room to spare, though no column is reported as cut. Fit
   "Hamlet⇥Jo Li", "Ophelia⇥Anna Lindqvist" and "Ghost⇥Al⇥Act I" to width 60, with two left columns,
   the first with a leader:
   ```
   Hamlet  . . . . . . . . . . . . . . . . . . . . .  Jo Li
   Ophelia . . . . . . . . . . . . . . . . . . . . .  Anna
                                                      Lindqvist
   Ghost . . . . . . . . . . . . . . . . . . . . . .  Al  Act I
   ```
   Any table whose last text column is optional can meet this. Should spare room go to headings
   first, or a heading have to be its entry's only text?
3. **A word that's wider than its column** (the other open question) doesn't always stay at its
   stop. Near the zone it moves left, even with columns kept, and can land under another column.
   With width 40, a zone of 4, left stops at 16 and 26 and a right stop at 40,
   "Air⇥⇥Rundfunkblasorchester⇥5" has the players at 15, where a composer would be read. It's
   reported as shifted, but `monospace.lines` doesn't show that.
4. **Some prices get the wrong point, and are reported as aligned.** In a decimal column, "1‘200.50"
   (a Swiss apostrophe that was curled the wrong way) and "1،200.50" (an Arabic comma) have their
   point after the 1, while "1’200.50" is right. "₹.1,200" has it before the 1, as if it were a
   fraction. The caller can set `point`, but nothing says that it's needed.
5. **A Chinese or Japanese title never wraps,** since it has no spaces. At width 30, one of 24
   characters is drawn 48 cells wide, and reported as too wide. The caller has to build its words.

## 2027-01-07, second review, at e2d973f
**No bug was found.** This one looked where the first didn't, through callers that aren't committed:
- 60,000 random entries on rulers that don't keep their columns, each for a terminal and in a
  made-up proportional font. Widths, later stops, displaced pieces and every run of dots were
  checked against the tickets and the notes.
- Changes that shouldn't move any text, on the same entries: extra spaces, trailing tabs, CR LF,
  other leaders and, where no stop is centered, a unit that's 10^13 times finer.
- 20,000 random lists, fitted again after being reversed and repeated. Each got the same ruler.
- 3,000 lists through a caller that's built for JavaScript. All were drawn as in a native build.
- About 30 menus, indexes and programs, read by eye, and `stet release` on a clone, which passes.
- Time, as one input doubles. Dots and odd text before a point grow in step. The worst case found
  has 4,000 stops, and 1,333 crowded pieces before one of 8,000 words. It took 23 s, against 0.05 s
  at an eighth of the size. README.md allows that growth, and no real page is like it.

### For the owner to decide
These go on from the five above. Again, each is allowed by the tickets or the notes, and the
settings are the same.

6. **With a fitted ruler, an ordinary title can stand among the prices, and be reported as
   aligned.** A piece stays whole if one word is wider than the room left of the zone. That was
   settled before rulers were fitted, and a fitted zone can take most of the page. Fit
   "Wine⇥Glass⇥Bottle", "House red⇥6.50⇥24.00", "Rioja⇥⇥48.00 magnum" and
   "Gewürztraminer 2019⇥⇥38.00" to width 40, with two decimal columns that have leaders. The zone is
   28, and the year reads as the price of a glass. The only sign is that column 0 is cut.
   ```
   Wine  . . . . Glass . . Bottle
   House red . . . . 6.50  . . 24.00
   Rioja . . . . . . . . . . . 48.00 magnum
   Gewürztraminer 2019 . . . . 38.00
   ```
   Without the first row, the zone is 20 and the title fits: "Glass" and "Bottle" count as all
   before the point. Should only the long word enter the zone, or the span be reported?
7. **One long word takes away the floors of all the other columns.** Fit
   "Kindertotenlieder⇥Gustav Mahler⇥Voice" and "Note⇥See⇥example.org/tabs/and/leaders" to width 40,
   with two left columns. The address doesn't fit either way, but column 0 loses its floor for it,
   so the other entry's title sticks out and is parted from its composer:
   ```
   Kindertotenlieder
                 Gustav Mahler Voice
   Note          See
               example.org/tabs/and/leaders
   ```
   With spaces for the slashes, the title fits its column. Should the widest floor go first?
8. **A cell that holds only a no-break space isn't empty.** Tables that are copied from web pages
   often have those. With ~ for U+00A0, fit "Part One: The Compositor's Tools⇥~⇥1", "9⇥The stick⇥4~"
   and "10⇥Quads⇥~" to width 44, with a left column, and a right one of numbers with a leader. The
   heading is measured, which moves the first stop from 4 to 31. The 4 is a cell out, and dots lead
   to nothing. Every span is reported as aligned, and the cause can't be seen.
   ```
   Part One: The Compositor's
     Tools                           . . . .  1
   9                              The stick  4
   10                             Quads  . .
   ```
   Should such spaces be dropped at the ends of a piece?
9. **A size or a count before a price takes the decimal stop,** since the point is the first
   number's. Under "4.50", "75cl 24.00" has its 75 where the price is read, and "2 for 5.00" its 2.
   Likewise, with ':' as the decimal mark, a total of "1:02:30" has its hour under the minutes of
   "15:20". All are reported as aligned. Should README.md warn of this, and show how to set `point`?
