# Reviews

## 2027-01-07, at d4a72b1
**No bug was found.** All of this was tried through callers that aren't committed:
- README.md's five examples, from another project that added the package. Each prints what it shows.
- About 100,000 random entries with columns kept, on fitted and handmade rulers, against checks
  written from the ticket and the notes: own stops, full lines, no needless new line, drawn cells.
- 40,000 random lists, against stops, zones, cuts and least widths worked out from the ticket. Where
  text is left-aligned and the floors fit, no entry without a heading had a piece out of place.
- About 30 ways to write a number, and titles with CJK, Thai, emoji, accents and invisible marks.
- Lengths of 2^60, a page of no width, and entries that are empty or have too many tabs.
- A million words, digit groups, accents, tabs or entries, and 4,000 stops. The million entries took
  3 s to fit and draw, and each of the rest took under a second.

### For the owner to decide
Each of these is allowed by the tickets or the notes, but could hurt a user. All are for a terminal,
with a gap of 1, a hang of 2 and, if fitted, a gutter of 2. ⇥ is a tab.

1. **Right-aligned text ignores its fitted column** (an open question in NOTES.md). It can stand
   under another column, which keeping columns was meant to stop, and it's reported as aligned. Fit
   "Syrinx⇥⇥The Northern Chamber Ensemble⇥3" and "Songs of a Wayfarer⇥Mahler⇥Strings⇥17" to width
   44, with a left column, a right one, and a right one of numbers:
   ```
   Syrinx     The Northern Chamber Ensemble   3
   Songs of a
     Wayfarer       Mahler          Strings  17
   ```
   It also takes the room of the piece before it. At width 40, with one right column, "The Ghost of
   Hamlet's Father⇥Members of the Northern Youth Theatre" takes six lines. The role gets one word on
   each, and the players get a line to themselves. Should such text wrap within its share?
2. **An ordinary cell counts as a heading if the text columns after it are empty,** so it isn't
   measured. It can then wrap on a page with room to spare, though no column is reported as cut. Fit
   "Hamlet⇥Jo Li", "Ophelia⇥Anna Lindqvist" and "Ghost⇥Al⇥Act I" to width 60, with two left columns,
   the first with a leader:
   ```
   Hamlet  . . . . . . . . . . . . . . . . . . . . .  Jo Li
   Ophelia . . . . . . . . . . . . . . . . . . . . .  Anna
                                                      Lindqvist
   Ghost . . . . . . . . . . . . . . . . . . . . . .  Al  Act I
   ```
   Any table whose last text column is optional can meet this. Should spare room go to headings
   first, or a heading have to be its entry's only text?
3. **A word that's wider than its column** (the other open question) doesn't always stay at its
   stop. Near the zone it moves left, even with columns kept, and can land under another column.
   With width 40, a zone of 4, left stops at 16 and 26 and a right stop at 40,
   "Air⇥⇥Rundfunkblasorchester⇥5" has the players at 15, where a composer would be read. It's
   reported as shifted, but `monospace.lines` doesn't show that.
4. **Some prices get the wrong point, and are reported as aligned.** In a decimal column, "1‘200.50"
   (a Swiss apostrophe that was curled the wrong way) and "1،200.50" (an Arabic comma) have their
   point after the 1, while "1’200.50" is right. "₹.1,200" has it before the 1, as if it were a
   fraction. The caller can set `point`, but nothing says that it's needed.
5. **A Chinese or Japanese title never wraps,** since it has no spaces. At width 30, one of 24
   characters is drawn 48 cells wide, and reported as too wide. The caller has to build its words.
