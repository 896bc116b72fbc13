// Sets lines against a ruler of left, right, centered and decimal stops, with dotted leaders that
// line up and long entries that wrap clear of their numbers.

pub module

must only panic explicitly

import unicode

part ruler
part entry
part point
part rows
part choices
part columns
part layout
part leaders
part needs
part shares
part bands
part fitting
part promises

// The terms that the public claims are written in. They share no code with what they describe, so
// that one slip can't change both. A term that no public claim needs may be beside its helper.
part terms/rulers
part terms/entries
part terms/places
part terms/rows
part terms/spans
part terms/dots
part terms/fitting

part proofs/bands
part proofs/numbers

// A width, or a distance from the left margin, in any unit that's fine enough to count in whole
// numbers, such as a terminal's cells or thousandths of a point. The limit leaves room to add a few
// of them in an Int.
pub type Length = Int where 0 <= it <= 1 << 60
