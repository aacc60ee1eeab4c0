import ./curve { Knot }
import ./reader
import ./samples { Degrees, Design, Everyday }

// Returns each overhang's lowest and highest height in tenths of a mm, and its steepest lean.
fn flags(limit: Int, points: Str) -> List<(Int, Int, Int)> {
  find(reader.read("wall 1\nshrink 10\noverhang {limit}\n{points}")).map(flag => {
    (curve.whole(flag.low() / 100.0), curve.whole(flag.high() / 100.0), flag.steepest)
  })
}

test "a wall that's exactly at the limit isn't flagged, and one that's just over it is" {
  expect flags(45, "0 30\n7 37\n1900 1930") == []
  expect flags(45, "0 30\n1900 1930.1") == [(0, 19_000, 451)]
  expect flags(0, "0 30\n2000 30") == []
  expect flags(0, "0 30\n2000 29.9") == [(0, 20_000, -1)]
  expect flags(90, "0 2\n0.1 2000 corner\n10 2000") == []
}

type Rise = Int where 1 <= it <= 400

test "smooth points in a row at the limit aren't flagged, however they're spaced" (
  rises: [Rise; 4],
) {
  var leaning_out = "0 2\n", leaning_in = "0 2000\n", height = 0
  for rise in rises {
    height += rise
    leaning_out += "{height} {2 + height}\n"
    leaning_in += "{height} {2000 - height}\n"
  }

  expect flags(45, leaning_out) == [] and flags(45, leaning_in) == []
  expect flags(44, leaning_out) == [(0, 10 * height, 450)]
  expect flags(44, leaning_in) == [(0, 10 * height, -450)]
}

test "a curve that starts out level leans exactly 90°" {
  points = "0 30\n1 130\n101 131"
  expect flags(90, points) == [] and flags(89, points).map(flag => flag.2) == [900]
}

test "neighboring lines are one overhang, unless they lean opposite ways" {
  points = "0 30\n10 30 corner\n20 45 corner\n30 65 corner\n40 50 corner\n50 50 corner\n60 62"
  expect flags(45, points) == [(100, 300, 635), (300, 400, -564), (500, 600, 502)]
}

test "a straight side is flagged just when it's outside the limit's slope" (design: Design) {
  knots = design.drawing().knots.map(knot => Knot { ..knot, is_corner: true })
  drawing = Drawing { ..design.drawing(), knots, outline: curve.through(knots) }
  (points, found) = (drawing.outline.points, find(drawing))
  for top in 1..points.size {
    (from, to) = (points[top - 1], points[top])
    allowed = F64(to.height - from.height) * F64(drawing.overhang).to_radians().tan()
    is_flagged =
      found.any(flag => flag.points.has(Position.of(from)) and flag.points.has(Position.of(to)))

    // The margin is for the tangent of 45°, which comes out just under 1.
    expect is_flagged == (F64((to.radius - from.radius).abs()) > allowed * (1.0 + 1e-14))
  }
}

// Measures the curve's lean in degrees, from its positions alone. For a cubic, the five-point rule
// gives the exact slope, however long its steps are.
fn measured_lean(span: Span, t: F64) -> F64 {
  var up = 0.0, out = 0.0
  for (step, weight) in [(-2.0, 1.0), (-1.0, -8.0), (1.0, 8.0), (2.0, -1.0)] {
    position = span.position(t + step)
    up += weight * position.height
    out += weight * position.radius
  }

  out.atan2(up).to_degrees()
}

// A place on the curve, and its lean there.
data Reading { height: F64, lean: F64 }

// A span turns fastest near its ends, so the readings crowd there. A corner gets two.
fn readings(spans: [Span]) -> List<Reading> {
  spans.flat_map(span => List.filled_by(1001, step => {
    t = (90.0 * F64(step) / 1000.0).to_radians().sin().powi(2)
    Reading { height: span.position(t).height, lean: measured_lean(span, t) }
  }))
}

fn lean_at_height(spans: [Span], height: F64) -> F64 {
  span = spans[spans[1..].partition_point(other => F64(other.from.height) < height)]
  var below = 0.0, above = 1.0
  for _ in 0..60 {
    middle = (below + above) / 2.0
    if span.position(middle).height < height { below = middle } else { above = middle }
  }

  measured_lean(span, above)
}

// How far rounding may put a measured lean out, in degrees. It's worst in a span of 0.1 mm that's
// two meters up, where the curve all but stops.
const blur = 1e-5

fn Overhang.low(self) -> F64 { @points[0].height }
fn Overhang.high(self) -> F64 { @points[@points.size - 1].height }
fn Overhang.side(self) -> F64 { F64(@steepest.sign()) }

fn expect_nothing_missed(spans: [Span], limit: F64, found: [Overhang]) {
  for reading in readings(spans).filter(other => other.lean.abs() > limit + blur) {
    expect found.any(flag => {
      flag.low() <= reading.height <= flag.high()
        and flag.side() * reading.lean > 0.0
        and F64(flag.steepest.abs()) / 10.0 >= reading.lean.abs() - blur
    })
  }
}

fn expect_no_false_alarm(spans: [Span], limit: F64, flag: Overhang) {
  flagged =
    spans.filter(span => F64(span.from.height) < flag.high() and flag.low() < F64(span.to.height))
  leans = readings(flagged)
    .filter(reading => flag.low() <= reading.height <= flag.high())
    .map(reading => flag.side() * reading.lean)
  expect leans.all(tilt => tilt >= limit - blur)

  // It's rounded up by less than a tenth. The curve's peak may be between two readings.
  expect 10.0 * limit < F64(flag.steepest.abs()) <= 10.0 * (leans.max() else limit) + 1.01
}

fn expect_true_flags(drawing: Drawing) {
  (spans, found, limit) = (curve.spans(drawing.knots), find(drawing), F64(drawing.overhang))
  expect_nothing_missed(spans, limit, found)

  // A flag ends where the curve is at the limit, or else at a corner, the foot or the rim.
  breaks = [0, drawing.outline.height()]
    + drawing.knots.filter(knot => knot.is_corner).map(knot => knot.point.height)
  for at, flag in found {
    expect flag.low() <= flag.high() and (at == 0 or found[at - 1].high() <= flag.low())
    expect_no_false_alarm(spans, limit, flag)
    for end in [flag.low(), flag.high()] {
      if breaks.any(height => F64(height) == end) { continue }
      around = [-1e-8, 0.0, 1e-8].map(step => flag.side() * lean_at_height(spans, end + step))
      expect around.any(tilt => tilt <= limit + blur) and around.any(tilt => tilt >= limit - blur)
    }
  }
}

test "all of the smooth curve that's beyond the limit is flagged, and nothing else is" (
  design: Design,
) {
  expect_true_flags(design.drawing())
}

test "in any everyday pot, at any limit, just the curve that's beyond the limit is flagged" (
  pot: Everyday,
  limit: Degrees,
) {
  expect_true_flags(Drawing { ..pot.drawing(), overhang: limit })
}

test "flags that meet at a waist don't overlap" {
  expect_true_flags(reader.read("wall 0.5\nshrink 0\noverhang 0\n0 26.1\n10.3 2\n10.5 173"))
}
