// Sets lines against a ruler of left, right, centered and decimal stops, with dotted leaders that
// line up and long entries that wrap clear of their numbers.

pub module

must only panic explicitly

import unicode

part ruler
part entry
part rows
part choices
part columns
part layout
part leaders
part rules
part needs
part shares
part fitting
part fitting_rules
part promises
part proofs/bands
part proofs/numbers

// A width, or a distance from the left margin, in any unit that's fine enough to count in whole
// numbers, such as a terminal's cells or thousandths of a point. The limit leaves room to add a few
// of them in an Int.
pub type Length = Int where 0 <= it <= 1 << 60
