fn knot(height_mm: Int, radius_mm: Int, is_corner: Bool = false) -> Knot {
  Knot { point: Point { height: height_mm * 1000, radius: radius_mm * 1000 }, is_corner }
}

test "corners are joined by straight lines, and so are points in a row" {
  for knots in [
    [knot(0, 30), knot(40, 60, is_corner: true), knot(90, 20)],
    [knot(0, 30), knot(7, 37), knot(90, 120)],
  ] {
    expect through(knots).points == knots.map(drawn => drawn.point)
  }
}

test "points on a circle are joined by nearly that circle" {
  // Straight lines between these points would be up to 1.3 mm inside it.
  knots = [knot(0, 30), knot(10, 40), knot(26, 48), knot(40, 50), knot(54, 48), knot(70, 40)]
  center = Point { height: 40_000, radius: 0 }
  outline = through(knots)
  for height in 0..=70_000 by 500 {
    expect outline.point_at(height).distance_to(center).is_near(50_000.0, 150.0)
  }
}

type Rise = Int where 1 <= it <= 1000
type Radius = Int where 20 <= it <= 20_000

test "the curve passes through every point, and never bulges past its neighbors" (
  first: Radius,
  second: (Rise, Radius, Bool),
  rest: List<(Rise, Radius, Bool)>,
) {
  var knots: List<Knot> = [
    Knot { point: Point { height: 0, radius: first * 100 }, is_corner: false },
  ]
  for (rise, radius, is_corner) in [second] + rest {
    height = knots[knots.size - 1].point.height + rise * 100
    knots.push(Knot { point: Point { height, radius: radius * 100 }, is_corner })
  }

  var top = 1
  points = through(knots).points
  expect points[0] == knots[0].point
  for point in points[1..] {
    (below, above) = (knots[top - 1].point.radius, knots[top].point.radius)
    expect min(below, above) <= point.radius <= max(below, above)
    if point == knots[top].point { top += 1 }
  }

  expect top == knots.size
}

test "the outline's points are the spans' own positions, to the nearest micrometer" {
  knots = [knot(0, 30), knot(10, 60), knot(26, 48)]
  points = through(knots).points
  for span in spans(knots) {
    along = points.filter(point => span.from.height <= point.height <= span.to.height)
    expect along.size > 10
    for at, point in along {
      exact = span.position(F64(at) / F64(along.size - 1))
      expect exact.height.is_near(F64(point.height), 0.5)
      expect exact.radius.is_near(F64(point.radius), 0.5)
    }
  }
}
