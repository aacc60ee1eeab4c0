// The side outline of a fired pot: straight lines between points, from the foot up to the rim.

// Both measurements are in micrometers.
pub data Point { height: Int, radius: Int }

// A place on the curve or on the clay, which needn't be at whole micrometers.
pub data Position { height: F64, radius: F64 }

pub fn Position.of(point: Point) -> Position {
  Position { height: F64(point.height), radius: F64(point.radius) }
}

// Returns the place at a height, on the line from here up to `top`.
pub fn Position.toward(self, top: Position, height: F64) -> Position {
  share = (height - @height) / (top.height - @height)
  Position { height, radius: @radius + (top.radius - @radius) * share }
}

pub type Outline { pub readonly points: List<Point> }
  where points.size >= 2
    and points[0].height == 0
    and every i in 1..points.size { points[i - 1].height < points[i].height }

pub fn Outline.new(take points: List<Point>) -> Outline { Outline { points } }

pub fn Point.distance_to(self, other: Point) -> F64 {
  F64(other.height - @height).hypot(F64(other.radius - @radius))
}

// Returns the radius at a height, on the line from this point up to `top`.
pub fn Point.radius_toward(self, top: Point, height: Int) -> Int {
  require @height < top.height

  @radius + (top.radius - @radius) * (height - @height) / (top.height - @height)
}

pub fn Outline.height(self) -> Int { @points[@points.size - 1].height }

pub fn Outline.widest_radius(self) -> Int {
  @points.map(point => point.radius).max() else panic("an outline has points")
}

// Returns the distance from the foot to the rim, going along the outline.
pub fn Outline.length(self) -> F64 {
  var length = 0.0
  for i in 1..@points.size { length += @points[i - 1].distance_to(@points[i]) }
  length
}

// Returns the average radius, going along the outline.
pub fn Outline.mean_radius(self) -> F64 {
  var total = 0.0
  for i in 1..@points.size {
    (from, to) = (@points[i - 1], @points[i])
    total += from.distance_to(to) * F64(from.radius + to.radius) / 2.0
  }

  total / @length()
}

// Returns the index of the point at the top of the line that passes a height. A height beyond
// either end gets the line at that end.
fn Outline.line_at(self, height: Int) -> Int {
  1 + @points[1..@points.size - 1].partition_point(point => point.height < height)
}

pub fn Outline.point_at(self, height: Int) -> Point {
  require 0 <= height <= @height()

  top = @line_at(height)
  Point { height, radius: @points[top - 1].radius_toward(@points[top], height) }
}

// Returns the points that are strictly between two heights.
pub fn Outline.points_between(self, low: Int, high: Int) -> [Point] {
  above = @points[@points.partition_point(point => point.height <= low)..]
  above[..above.partition_point(point => point.height < high)]
}

// Returns how far out the hollow reaches at a height, if no part of it may come closer to the
// outline than `wall`. That's measured square to the surface, so a leaning wall is no thinner than
// an upright one. The result is 0 or less if there's no room for a hollow.
pub fn Outline.inner_radius(self, height: Int, wall: Int) -> Int {
  var inner = F64(@point_at(height).radius - wall)
  for top in @line_at(height - wall)..=@line_at(height + wall) {
    (from, to) = (@points[top - 1], @points[top])
    slope = F64(to.radius - from.radius) / F64(to.height - from.height)

    // Roll a ball of radius `wall` along this line. It reaches farthest in from this much higher
    // up.
    rise = (-F64(wall) * slope / slope.hypot(1.0)).clamp(
      F64(from.height - height),
      F64(to.height - height),
    )
    if rise.abs() > F64(wall) { continue }
    center = F64(from.radius) + slope * (F64(height - from.height) + rise)
    inner = min(inner, center - (F64(wall * wall) - rise * rise).sqrt())
  }

  inner.round().to_int() else panic("an outline is finite")
}

test "a leaning wall is wider on the level, and a corner is rounded inside" {
  outline = Outline([
    Point { height: 0, radius: 90_000 },
    Point { height: 30_000, radius: 50_000 },
    Point { height: 60_000, radius: 90_000 },
    Point { height: 90_000, radius: 90_000 },
  ])
  expect outline.inner_radius(80_000, wall: 3000) == 90_000 - 3000
  expect outline.inner_radius(45_000, wall: 3000) == 70_000 - 5000
  expect outline.inner_radius(31_800, wall: 3000) == 50_000 - 2400
}

test "an outline is measured along its lines" {
  outline = Outline([
    Point { height: 0, radius: 10 },
    Point { height: 40, radius: 40 },
    Point { height: 50, radius: 40 },
  ])
  expect [0, 20, 40, 45, 50].map(height => outline.point_at(height).radius) == [10, 25, 40, 40, 40]
  expect outline.length() == 60.0 and outline.height() == 50 and outline.widest_radius() == 40
  expect outline.mean_radius() == 27.5
}
