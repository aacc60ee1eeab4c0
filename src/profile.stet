// Cuts the drawn pot into level slices, each of which becomes a ring of clay. Everything here is
// at the fired size.
import ./drawing { Drawing, millimeters }
import ./gauge
import ./outline { Point }
import ./pot { Section }

// No slice takes up more than this part of the outline, so that the wall moves smoothly.
const min_slices = 48.0

// A slice this thin, in micrometers, is only split to follow the outside.
const thin_slice = 50

pub data Level { height: Int, section: Section }

// The levels of the foot, the floor and the wall, in that order. Where two of those meet, there are
// two levels at one height. `wall_start` is the index of the wall's first level.
pub data Profile { levels: List<Level>, wall_start: Int }

// The wall is so thick that it leaves no hollow at this height.
pub data Closed { height: Int }

pub Closed is Shown {
  fn text(self) -> Text {
    "the wall closes the pot at a height of {millimeters(F64(@height))} mm: "
      + "draw it wider, thin the wall, or raise the floor above there"
  }
}

// Returns where to split the slice between two heights, or none if it follows the pot well enough.
fn split_height(drawing: Drawing, longest: F64, low: Int, high: Int) -> Int? {
  outline = drawing.outline
  (bottom, top) = (outline.point_at(low), outline.point_at(high))

  // Slicing may use half of the tolerance. The rest is for rounding the clay to whole units.
  farthest = outline.points_between(low, high)
    .max_by(point => (point.radius - bottom.radius_toward(top, point.height)).abs())
  if farthest is some(point) {
    stray = (point.radius - bottom.radius_toward(top, point.height)).abs()
    if stray > min(drawing.tolerance / 2, drawing.wall / 10) { return point.height }
  }

  if high - low <= thin_slice { return none }
  middle = (low + high) / 2
  if bottom.distance_to(top) > longest { return middle }
  if low < drawing.floor_top() or follows_inside(drawing, low, high) { none } else { middle }
}

// Whether a straight line will do for the wall's inside between two heights.
fn follows_inside(drawing: Drawing, low: Int, high: Int) -> Bool {
  (outline, wall, leeway) = (drawing.outline, drawing.wall, drawing.wall / 25)
  bottom = Point { height: low, radius: outline.inner_radius(low, wall) }
  top = Point { height: high, radius: outline.inner_radius(high, wall) }
  stray = outline.inner_radius((low + high) / 2, wall) - (bottom.radius + top.radius) / 2
  if stray.abs() > leeway { return false }

  // An inside that bends both ways can cross the line at its middle, and be far from it elsewhere.
  not gauge.is_any_closer(
    outline.points_between(low - wall, high + wall),
    bottom,
    top,
    wall - leeway,
  )
}

// Returns the heights to cut at, from `low` to `high`, including both.
fn cut_heights(drawing: Drawing, low: Int, high: Int) -> List<Int> {
  longest = drawing.outline.length() / min_slices
  var cuts: List<Int> = [low], pending: List<Int> = [high]
  while pending.pop() is some(top) {
    if split_height(drawing, longest, cuts[cuts.size - 1], top) is some(height) {
      pending.extend([top, height])
    } else {
      cuts.push(top)
    }
  }

  cuts
}

fn level(drawing: Drawing, height: Int, inner: Int) -> Level {
  Level { height, section: Section { inner, outer: drawing.outline.point_at(height).radius } }
}

// The hollow in the foot has upright sides. A foot that's too narrow for one is left solid.
fn foot_levels(drawing: Drawing) -> List<Level> {
  if drawing.foot == 0 { return [] }
  heights = cut_heights(drawing, 0, drawing.foot)
  room = heights.map(height => drawing.outline.inner_radius(height, drawing.wall)).min()
    else panic("a foot has levels")
  heights.map(height => level(drawing, height, inner: max(room, 0)))
}

pub fn of(drawing: Drawing) -> Profile {
  var levels = foot_levels(drawing)
  for height in cut_heights(drawing, drawing.foot, drawing.floor_top()) {
    levels.push(level(drawing, height, inner: 0))
  }

  wall_start = levels.size
  for height in cut_heights(drawing, drawing.floor_top(), drawing.outline.height()) {
    inner = drawing.outline.inner_radius(height, drawing.wall)
    if inner <= 0 { fail Closed { height } }
    levels.push(level(drawing, height, inner))
  }

  // The narrowest place may be between two cuts.
  for point in drawing.outline.points_between(drawing.floor_top(), drawing.outline.height()) {
    if point.radius <= drawing.wall { fail Closed { height: point.height } }
  }

  Profile { levels, wall_start }
}
