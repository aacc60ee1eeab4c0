fn mark(height_mm: Int, radius_mm: Int, is_corner: Bool = false) -> Mark {
  Mark { point: Point { height: height_mm * 1000, radius: radius_mm * 1000 }, is_corner }
}

test "corners are joined by straight lines, and so are points in a row" {
  for marks in [
    [mark(0, 30), mark(40, 60, is_corner: true), mark(90, 20)],
    [mark(0, 30), mark(7, 37), mark(90, 120)],
  ] {
    expect through(marks).points == marks.map(drawn => drawn.point)
  }
}

test "points on a circle are joined by nearly that circle" {
  // Straight lines between these points would be up to 1.3 mm inside it.
  marks = [mark(0, 30), mark(10, 40), mark(26, 48), mark(40, 50), mark(54, 48), mark(70, 40)]
  center = Point { height: 40_000, radius: 0 }
  outline = through(marks)
  for height in 0..=70_000 by 500 {
    expect outline.point_at(height).distance_to(center).is_near(50_000.0, 150.0)
  }
}

type Rise = Int where 1 <= it <= 1000
type Radius = Int where 20 <= it <= 20_000

test "the curve passes through every point, and never bulges past its neighbors" (
  first: Radius,
  second: (Rise, Radius, Bool),
  rest: List<(Rise, Radius, Bool)>,
) {
  var marks: List<Mark> = [
    Mark { point: Point { height: 0, radius: first * 100 }, is_corner: false },
  ]
  for (rise, radius, is_corner) in [second] + rest {
    height = marks[marks.size - 1].point.height + rise * 100
    marks.push(Mark { point: Point { height, radius: radius * 100 }, is_corner })
  }

  var top = 1
  points = through(marks).points
  expect points[0] == marks[0].point
  for point in points[1..] {
    (below, above) = (marks[top - 1].point.radius, marks[top].point.radius)
    expect min(below, above) <= point.radius <= max(below, above)
    if point == marks[top].point { top += 1 }
  }

  expect top == marks.size
}

test "the outline's points are the spans' own positions, to the nearest micrometer" {
  marks = [mark(0, 30), mark(10, 60), mark(26, 48)]
  points = through(marks).points
  for span in spans(marks) {
    along = points.filter(point => span.from.height <= point.height <= span.to.height)
    expect along.size > 10
    for at, point in along {
      exact = span.position(F64(at) / F64(along.size - 1))
      expect exact.height.is_near(F64(point.height), 0.5)
      expect exact.radius.is_near(F64(point.radius), 0.5)
    }
  }
}
