// Divides the clay into colored bands, which each stay with the same rings.
import ./plan { Plan }
import ./pot { Pot }
import ./svg { Pixel }
import ./view { View }

// A band's color on the cut face, and on the far wall at its middle and at its edge.
pub table Color | cut: Str  | lit: Str  | shaded: Str {
  terracotta    | "#b5502f" | "#f3d5c6" | "#dba088"
  ochre         | "#dc9a2e" | "#faebc8" | "#e8c583"
  sage          | "#77935a" | "#e3ebd2" | "#b3c59a"
  slate         | "#3f7590" | "#d6e6ec" | "#9bbccb"
  plum          | "#85527a" | "#ebdae7" | "#c3a2bc"
}

const band_count = 10

// A pot with more levels than this has more detail than the picture has pixels for.
const max_levels = 800
const pixels_tall = 400

// `levels` are the ones that its outline goes through, from its bottom to its top.
pub data Band { levels: List<Int>, color: Color }

// Returns the levels from `start` to `end`. In a very detailed pot, it leaves out those that are
// within a pixel's height of both their neighbors, or the file could grow to gigabytes.
fn levels_to_draw(plan: Plan, start: Int, end: Int) -> List<Int> {
  levels = plan.profile.levels
  grain = if levels.size > max_levels { plan.drawing.outline.height() / pixels_tall } else { 0 }
  var drawn: List<Int> = [start]
  for level in start + 1..end {
    if levels[level + 1].height - levels[drawn[drawn.size - 1]].height >= grain {
      drawn.push(level)
    }
  }

  drawn.push(end)
  drawn
}

// Divides the lump into bands with about the same clay in each.
pub fn bands(plan: Plan) -> List<Band> {
  shares = plan.stages[0].pot.shares_below()
  var made = List<Band>(), start = 0
  for band in 1..=band_count {
    end = if band == band_count {
      shares.size - 1
    } else {
      shares.partition_point(share => share < F64(band) / F64(band_count))
    }

    if end == start { continue }
    color = Color.all[made.size % Color.all.size]
    made.push(Band { levels: levels_to_draw(plan, start, end), color })
    start = end
  }

  made
}

// Returns the corners of one of a band's surfaces, given that surface's place at every level. Where
// levels are left out, it's drawn upright, at the radius that keeps the clay. A line straight past
// them could join the tips of the ridges, or their roots, and show far too much or too little.
pub fn Band.trace(self, surface: [Pixel]) -> List<Pixel> {
  var corners = List<Pixel>(), is_joined = false
  for top in 1..@levels.size {
    stretch = surface[@levels[top - 1]..@levels[top] + 1]
    (first, last) = (stretch[0], stretch[stretch.size - 1])
    if stretch.size == 2 {
      if not is_joined { corners.push(first) }
      corners.push(last)
    } else {
      x = if first.y == last.y { first.x } else { (swept(stretch) / (last.y - first.y)).sqrt() }
      corners.extend([Pixel { ..first, x }, Pixel { ..last, x }])
    }

    is_joined = stretch.size == 2
  }

  corners
}

// Returns the volume inside a surface as it turns about the axis, over π. It's negative if y falls.
fn swept(surface: [Pixel]) -> F64 {
  var volume = 0.0
  for top in 1..surface.size {
    (from, to) = (surface[top - 1], surface[top])
    volume += (to.y - from.y) * (from.x * from.x + from.x * to.x + to.x * to.x)
  }

  volume / 3.0
}

// Returns each band of an upright pot as it's drawn. These are only compared with each other, so
// any zoom will do.
pub fn views(all: [Band], pot: Pot) -> List<View> {
  whole = View.of(pot, zoom: 1.0)
  all.map(band => View { inside: band.trace(whole.inside), outside: band.trace(whole.outside) })
}

// Returns the clay in an upright band, over π. Its y falls as it rises.
fn clay_in(band: View) -> F64 { swept(band.inside) - swept(band.outside) }

// Whether each band stays within 3% of its clay while a browser moves its corners in straight
// lines. The error is a cubic that's 0 at both ends, so it's never over 4/3 of what it is at the
// quarters.
pub fn keeps_clay_between(from: [View], to: [View]) -> Bool {
  for at, band in from {
    clay = clay_in(band)
    for share in [0.25, 0.75] {
      if not clay_in(band.toward(to[at], share)).is_near(clay, 0.022 * clay) { return false }
    }
  }

  true
}
