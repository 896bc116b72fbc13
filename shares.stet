// How the text columns share the room that the numbers and the gutters leave.

part of tabstops

// Returns each column's width, before any spare room is given out.
fn shares_of(needs: [Need], room: Length) -> List<Length> {
  require needs.size <= room
  claim result.size == needs.size and result.sum() <= room
  claim every n, share in result { 1 <= share <= needs[n].width() }
  claim (needs.sum(need => need.width()) <= room)
    == every n, share in result { share == needs[n].width() }

  has_floors = total_share(needs, common: 1, has_floors: true) <= room

  // A wider common width never takes less room, so the widest that fits can be found by halving.
  var common: Length = min(1, room), too_wide = room + 1
  while too_wide - common > 1 {
    invariant needs.sum(need => need.share(common, has_floors)) <= room

    // While every column's need fits, no common width is too wide.
    invariant if needs.sum(need => need.width()) <= room { too_wide == room + 1 }

    middle = (common + too_wide) / 2
    if total_share(needs, middle, has_floors) <= room { common = middle } else { too_wide = middle }
  }

  needs.map(need => Length(need.share(common, has_floors)))
}

fn total_share(needs: [Need], common: Length, has_floors: Bool) -> i128 {
  claim result == needs.sum(need => need.share(common, has_floors))
  claim result <= needs.sum(need => need.width())

  needs.sum(need => need.share(common, has_floors))
}

// A column's width when the wider ones are cut to `common`.
fn Need.share(self, common: Length, has_floors: Bool) -> i128 {
  max(min(@width(), common), if has_floors { @floor() } else { 1 })
}
