// The side outline of a fired pot: straight lines between points, from the foot up to the rim.

// Both measurements are in micrometers.
pub data Point { height: Int, radius: Int }

pub type Outline { pub readonly points: List<Point> }
  where points.size >= 2
    and points[0].height == 0
    and every i in 1..points.size { points[i - 1].height < points[i].height }

pub fn Outline.new(take points: List<Point>) -> Outline { Outline { points } }

pub fn Point.distance_to(self, other: Point) -> F64 {
  F64(other.height - @height).hypot(F64(other.radius - @radius))
}

// Returns the radius at a height, on the line from this point up to `top`.
pub fn Point.radius_toward(self, top: Point, height: Int) -> Int {
  require @height < top.height

  @radius + (top.radius - @radius) * (height - @height) / (top.height - @height)
}

pub fn Outline.height(self) -> Int { @points[@points.size - 1].height }

pub fn Outline.widest_radius(self) -> Int {
  @points.map(point => point.radius).max() else panic("an outline has points")
}

// Returns the distance from the foot to the rim, going along the outline.
pub fn Outline.length(self) -> F64 {
  var length = 0.0
  for i in 1..@points.size { length += @points[i - 1].distance_to(@points[i]) }
  length
}

// Returns the index of the point at the top of the line that passes a height. A height beyond
// either end gets the line at that end.
fn Outline.line_at(self, height: Int) -> Int {
  1 + @points[1..@points.size - 1].partition_point(point => point.height < height)
}

pub fn Outline.point_at(self, height: Int) -> Point {
  require 0 <= height <= @height()

  top = @line_at(height)
  Point { height, radius: @points[top - 1].radius_toward(@points[top], height) }
}

test "an outline is measured along its lines" {
  outline = Outline([
    Point { height: 0, radius: 10 },
    Point { height: 40, radius: 40 },
    Point { height: 50, radius: 40 },
  ])
  expect [0, 20, 40, 45, 50].map(height => outline.point_at(height).radius) == [10, 25, 40, 40, 40]
  expect outline.length() == 60.0 and outline.height() == 50 and outline.widest_radius() == 40
}
