// Slow, plain measurements for the other modules' tests. They share no code with the program's.
import math { pi }
import ./pot { Pot, Section }

// A place in the cutaway: how far it is from the axis, and how high.
pub data Spot { x: F64, y: F64 }

pub fn Spot.distance_to(self, other: Spot) -> F64 {
  ((@x - other.x).powi(2) + (@y - other.y).powi(2)).sqrt()
}

// Returns the distance to the nearest of the straight lines that join some corners.
pub fn Spot.distance_to_lines(self, corners: [Spot]) -> F64 {
  var nearest = F64.infinity()
  for i in 1..corners.size {
    (from, to) = (corners[i - 1], corners[i])
    (dx, dy) = (to.x - from.x, to.y - from.y)
    along = if from == to {
      0.0
    } else {
      ((@x - from.x) * dx + (@y - from.y) * dy) / (dx * dx + dy * dy)
    }

    share = along.clamp(0.0, 1.0)
    nearest = min(nearest, @distance_to(Spot { x: from.x + share * dx, y: from.y + share * dy }))
  }

  nearest
}

// Whether a level line from here, going away from the axis, meets the lines that join some corners.
pub fn Spot.is_within(self, corners: [Spot]) -> Bool {
  for i in 1..corners.size {
    (from, to) = (corners[i - 1], corners[i])
    if (from.y > @y) == (to.y > @y) { continue }
    if @x < from.x + (to.x - from.x) * (@y - from.y) / (to.y - from.y) { return true }
  }

  false
}

// The two surfaces of a pot, or of part of one, each from the bottom up.
pub data Sides { inside: List<Spot>, outside: List<Spot> }

// Returns the area of clay in a level cut, in mm².
pub fn area(section: Section) -> F64 { pi * F64(section.outer.pow(2) - section.inner.pow(2)) / 1e6 }

// Returns the clay in an upright cylinder on a solid floor. The heights are in mm.
pub fn cylinder_clay(wall: Section, floor: F64, height: F64) -> F64 {
  area(Section { ..wall, inner: 0 }) * floor + area(wall) * (height - floor)
}

// Stacks up a pot's clay, in micrometers times `scale`. Simpson's rule is exact for a cone.
pub fn Sides.of(pot: Pot, scale: F64 = 1.0) -> Sides {
  var sides = Sides { inside: [], outside: [] }, height = 0.0
  for level, top in pot.sections {
    if level > 0 {
      bottom = pot.sections[level - 1]
      doubled_middle = Section { inner: bottom.inner + top.inner, outer: bottom.outer + top.outer }
      mean_area = (area(bottom) + area(doubled_middle) + area(top)) / 6.0
      height += 1000.0 * F64(pot.rings[level - 1]) / mean_area
    }

    sides.inside.push(Spot { x: F64(top.inner) * scale, y: height * scale })
    sides.outside.push(Spot { x: F64(top.outer) * scale, y: height * scale })
  }

  sides
}

// Returns the shortest distance between two surfaces that don't cross.
pub fn distance_between(one: [Spot], other: [Spot]) -> F64 {
  var shortest = F64.infinity()
  for spot in one { shortest = min(shortest, spot.distance_to_lines(other)) }
  for spot in other { shortest = min(shortest, spot.distance_to_lines(one)) }
  shortest
}

// Whether a spot is on the left of the line from one spot through another.
fn Spot.is_left_of(self, from: Spot, to: Spot) -> Bool {
  (to.x - from.x) * (@y - from.y) > (to.y - from.y) * (@x - from.x)
}

// Returns the distance from a straight line to a filled shape, or 0 if any of it is in the shape.
// The shape's last corner is its first.
pub fn distance_to_shape(start: Spot, end: Spot, corners: [Spot]) -> F64 {
  var is_inside = false
  for i in 1..corners.size {
    (from, to) = (corners[i - 1], corners[i])
    if start.is_within([from, to]) { is_inside = not is_inside }
    if start.is_left_of(from, to) != end.is_left_of(from, to)
        and from.is_left_of(start, end) != to.is_left_of(start, end) {
      return 0.0
    }
  }

  if is_inside { 0.0 } else { distance_between([start, end], corners) }
}

// Returns the shortest way through the wall, in any direction. Its inside begins at `wall_start`.
pub fn Sides.thinnest(self, wall_start: Int) -> F64 {
  distance_between(@inside[wall_start..], @outside)
}

// Returns the volume of the hollow above the floor, up to a height. Simpson's rule is exact again.
pub fn Sides.volume_below(self, height: F64) -> F64 {
  floor = @inside.find_last_where(spot => spot.x == 0.0) else panic("a pot has a floor")
  var volume = 0.0
  for top in floor + 1..@inside.size {
    (from, to) = (@inside[top - 1], @inside[top])
    depth = min(to.y, height) - from.y
    if depth <= 0.0 { continue }
    radii = [0.0, depth / 2.0, depth].map(up => from.x + (to.x - from.x) * up / (to.y - from.y))
    volume += depth * pi * (radii[0].powi(2) + 4.0 * radii[1].powi(2) + radii[2].powi(2)) / 6.0
  }

  volume
}

test "a leaning wall is thinner than a level cut through it" {
  sections = [Section { inner: 45_000, outer: 50_000 }, Section { inner: 85_000, outer: 90_000 }]
  sides = Sides.of(Pot.filling(sections, [0.0, 30_000.0]))
  expect sides.outside[1].y.is_near(30_000.0, 1.0)
  expect sides.thinnest(wall_start: 0).is_near(3000.0, 1.0)
}
