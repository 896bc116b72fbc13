// How the page is divided. The text columns share the room that the numbers and the gutters leave.

part of tabstops

// There's a width for each column, from column 0 on. `spare` is the room that none of them took.
data Division { widths: List<Length>, spare: Length, number_zone: Length, cut_columns: List<Size> }

// Fails if the page can't hold the numbers, the gutters and 1 for each text column.
fn divide_page(width: Length, needs: [Need], text_count: Size, gutter: Length) -> Division
    fails FitError {
  require 0 < text_count <= needs.size

  spec for_text = needs[..text_count].sum(need => need.width())
  spec for_numbers = needs[text_count..].sum(need => need.width())
  spec for_gutters = (needs.size - 1) * gutter
  spec least = text_count + for_numbers + for_gutters

  claim succeeds == (width >= least)
  claim if width < least {
    fails :page_too_narrow(given) and if given is some(n) { n == least } else { least > 1 << 60 }
  }

  claim if succeeds {
    result.number_zone == for_numbers + (needs.size - text_count) * gutter
      and fills_page(result, width, text_count, gutter)
      and meets_needs(result, needs, text_count)
      and result.cut_columns.is_empty() == (for_text + for_numbers + for_gutters <= width)
  }

  number_zone = zone_for(needs[text_count..], gutter) else fail :page_too_narrow(none)
  reserved = number_zone + i128(text_count - 1) * gutter
  if reserved + text_count > width { fail :page_too_narrow(Length.of(reserved + text_count)) }

  room = Length(width - reserved)
  shares = shares_of(needs[..text_count], room)
  widths = shares + needs[text_count..].map(need => Length(need.width()))
  Division {
    widths,
    spare: room - shares.sum(),
    number_zone,
    cut_columns: columns_cut(shares, needs),
  }
}

// The width of these number columns, with the gutter before each. It's none if no page is so wide.
fn zone_for(numbers: [Need], gutter: Length) -> Length? {
  spec total = numbers.sum(need => need.width()) + numbers.size * gutter
  claim if result is some(zone) { zone == total } else { total > 1 << 60 }
  claim result is none or every need in numbers { need.width() <= 1 << 60 }

  var zone: Length = 0
  for need in numbers { zone = try Length.of(zone + gutter + need.width()) }
  zone
}

// Returns each text column's width, before any spare room is given out.
fn shares_of(needs: [Need], room: Length) -> List<Length> {
  require needs.size <= room
  claim result.size == needs.size and result.sum() <= room
  claim every n, share in result { 1 <= share <= needs[n].width() }
  claim (needs.sum(need => need.width()) <= room)
    == every n, share in result { share == needs[n].width() }

  has_floors = total_share(needs, common: 1, has_floors: true) <= room

  // A wider common width never takes less room, so the widest that fits can be found by halving.
  var common: Length = min(1, room), too_wide = room + 1
  while too_wide - common > 1 {
    invariant needs.sum(need => need.share(common, has_floors)) <= room

    // While every column's need fits, no common width is too wide.
    invariant if needs.sum(need => need.width()) <= room { too_wide == room + 1 }

    middle = (common + too_wide) / 2
    if total_share(needs, middle, has_floors) <= room { common = middle } else { too_wide = middle }
  }

  needs.map(need => Length(need.share(common, has_floors)))
}

fn total_share(needs: [Need], common: Length, has_floors: Bool) -> i128 {
  claim result == needs.sum(need => need.share(common, has_floors))
  claim result <= needs.sum(need => need.width())

  needs.sum(need => need.share(common, has_floors))
}

// A column's width when the wider ones are cut to `common`.
fn Need.share(self, common: Length, has_floors: Bool) -> i128 {
  max(min(@width(), common), if has_floors { @floor() } else { 1 })
}

// Returns the columns that got less than they need.
fn columns_cut(shares: [Length], needs: [Need]) -> List<Size> {
  require shares.size <= needs.size
  claim result.is_empty() == every n, share in shares { share >= needs[n].width() }

  var cut = List<Size>()
  for index, share in shares {
    if share < needs[index].width() { cut.push(index) }
  }

  cut
}

// With the spare room, the text columns end at the zone's edge, and the rest at the margin.
spec fn fills_page(division: Division, width: Int, text_count: Int, gutter: Int) -> Bool {
  Division { widths, spare, number_zone, .. } = division
  edge_after(text_count, widths, gutter) + spare == width - number_zone
    and edge_after(widths.size, widths, gutter) + spare == width
}

// Every column has a width. The numbers have what they need, and so has the text if none was cut.
spec fn meets_needs(division: Division, needs: [Need], text_count: Int) -> Bool {
  division.widths.size == needs.size and every n, width in division.widths {
    width >= 1
      and if n >= text_count or division.cut_columns.size == 0 { width == needs[n].width() }
  }
}
