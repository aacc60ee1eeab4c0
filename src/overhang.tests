import ./reader
import ./samples { Design }

// Returns each overhang's lowest and highest height in tenths of a mm, and its steepest lean.
fn flags(limit: Int, points: Str) -> List<(Int, Int, Int)> {
  find(reader.read("wall 1\nshrink 10\noverhang {limit}\n{points}")).map(flag => {
    (flag.points[0].height / 100, flag.points[flag.points.size - 1].height / 100, flag.steepest)
  })
}

test "a wall that's exactly at the limit isn't flagged, and one that's just over it is" {
  expect flags(45, "0 30\n7 37\n1900 1930") == []
  expect flags(45, "0 30\n1900 1930.1") == [(0, 19_000, 451)]
  expect flags(0, "0 30\n2000 30") == []
  expect flags(0, "0 30\n2000 29.9") == [(0, 20_000, -1)]
  expect flags(90, "0 2\n0.1 2000 corner\n10 2000") == []
}

test "neighboring lines are one overhang, unless they lean opposite ways" {
  points = "0 30\n10 30 corner\n20 45 corner\n30 65 corner\n40 50 corner\n50 50 corner\n60 62"
  expect flags(45, points) == [(100, 300, 635), (300, 400, -564), (500, 600, 502)]
}

test "a line is flagged just when it's outside the limit's slope" (design: Design) {
  drawing = design.drawing()
  (points, found) = (drawing.outline.points, find(drawing))
  for top in 1..points.size {
    (from, to) = (points[top - 1], points[top])
    allowed = F64(to.height - from.height) * F64(drawing.overhang).to_radians().tan()
    is_flagged = found.any(flag => flag.points.has(from) and flag.points.has(to))

    // The margin is for the tangent of 45°, which comes out just under 1.
    expect is_flagged == (F64((to.radius - from.radius).abs()) > allowed * (1.0 + 1e-14))
  }
}
