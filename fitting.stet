// How a ruler is made to suit a whole list.

part of tabstops

// What follows one tab. Columns are numbered like pieces, so the one after the first tab is 1.
pub data Column { align: Align = :left, has_leader: Bool = false }
