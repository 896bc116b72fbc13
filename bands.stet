// Where a fitted ruler's columns and stops go, once their widths are known.

part of tabstops

// Places columns of these widths from the left margin, and gives the spare room to the text.
fn side_by_side(widths: [Length], spare: Length, outline: Outline, gutter: Length) -> List<Band> {
  proved require widths.size == outline.all_columns.size and not outline.all_columns[0].has_leader
  proved require edge_after(widths.size, widths, gutter) + spare <= 1 << 60
  claim result.size == widths.size and result[0].left == 0
  claim every n, band in result { band.left + widths[n] <= band.right }
  claim are_spaced(result, gutter)
  claim every n, band in result {
    if n >= outline.text_count - 1 { band.right == edge_after(n + 1, widths, gutter) + spare }
  }

  Outline { all_columns, text_count } = outline
  with_leader = all_columns[..text_count].find_where(column => column.has_leader)
  var bands = List<Band>()
  for index, width in widths {
    invariant every n, band in bands {
      has_spare = n >= (with_leader else text_count - 1)
      band.right == edge_after(n + 1, widths, gutter) + if has_spare { spare } else { 0 }
    }

    start = if bands.last() is some(previous) { previous.right + gutter } else { 0 }
    left = start + if with_leader == index { spare } else { 0 }
    is_widened = with_leader is none and index == text_count - 1
    bands.push(Band { left, right: left + width + if is_widened { spare } else { 0 } })
  }

  bands
}

// Column 0 has no stop, since its pieces start at their entries' indents.
fn stops_in(bands: [Band], all_columns: [Column], needs: [Need]) -> List<Stop> {
  require bands.size > 0, bands.size == all_columns.size == needs.size
  proved require every n, band in bands {
    band.left + (if all_columns[n].align is :decimal { needs[n].before } else { 0 }) <= band.right
  }

  claim are_stops_for(result, all_columns)
  claim every tab, stop in result { holds_stop(bands[tab + 1], stop, needs[tab + 1].before) }

  var stops = List<Stop>()
  for index in 1..bands.size {
    Band { left, right } = bands[index]
    Column { align, has_leader } = all_columns[index]
    at = match align {
      :left => left
      :right => right
      :center => left + (right - left) / 2
      :decimal => left + Length(needs[index].before)
    }

    stops.push(Stop { at, align, has_leader })
  }

  stops
}

// Where the first `count` columns end if there's no spare room.
spec fn edge_after(count: Int, widths: [Length], gutter: Int) -> Int {
  if not (0 <= count <= widths.size) { return 0 }
  widths[..count].sum() + (count - 1) * gutter
}
