// Random inputs that several tests share.

import random
import ./tabstops { Align, Grid, Ruler, Stop }

// Its dots are one or two units wide.
pub fn random_ruler(edit rng: random.Rng) -> Ruler {
  width = rng.below(50)
  var stops = List<Stop>()
  for at in 0..=width {
    if rng.below(if at == width { 2 } else { 9 }) > 0 { continue }
    align: Align = if rng.below(3) == 0 { :left } else { Align.all[rng.below(4)] }
    stops.push(Stop { at, align, has_leader: rng.below(2) == 0 })
  }

  dot_width = 1 + rng.below(2)
  grid = Grid { pitch: dot_width + rng.below(3), dot_width, min_dots: rng.below(4) }
  Ruler.new(width, stops, min(rng.below(10), width), rng.below(3), grid, hang: rng.below(4))
}
