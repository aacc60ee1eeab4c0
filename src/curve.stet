// Joins the teacher's points with a smooth curve, as a hand would.
//
// Each span is a cubic that stays inside the box between its two points. So the curve never bulges
// past what was drawn, and never turns back down.
import ./outline { Outline, Point, Position }

// About how far the outline's straight lines may stray from the curve, in micrometers.
const flatness = 10.0

// A point that was drawn, which the curve goes through. It may turn sharply at a corner.
pub data Knot { point: Point, is_corner: Bool }

// How quickly the curve gains height and radius, for each micrometer of a span's length.
data Heading { up: F64, out: F64 }

fn heading(from: Point, to: Point) -> Heading {
  length = from.distance_to(to)
  Heading { up: F64(to.height - from.height) / length, out: F64(to.radius - from.radius) / length }
}

fn Heading.cross(self, other: Heading) -> F64 { @up * other.out - @out * other.up }

// Blends the slopes on the two sides of a point, by Steffen's method, which can't overshoot.
fn blend_slopes(before: F64, after: F64, weight_of_before: F64) -> F64 {
  if before * after <= 0.0 { return 0.0 }
  blend = before * weight_of_before + after * (1.0 - weight_of_before)
  min(blend.abs(), 2.0 * min(before.abs(), after.abs())).copysign(before)
}

// Returns the curve's heading through a knot, or none at a corner or an end.
fn heading_through(knots: [Knot], at: Int) -> Heading? {
  if at == 0 or at == knots.size - 1 or knots[at].is_corner { return none }
  (below, point, above) = (knots[at - 1].point, knots[at].point, knots[at + 1].point)
  (before, after) = (heading(below, point), heading(point, above))
  weight = point.distance_to(above) / (below.distance_to(point) + point.distance_to(above))
  Heading {
    up: blend_slopes(before.up, after.up, weight),
    out: blend_slopes(before.out, after.out, weight),
  }
}

// Returns the heading at a span's free end that makes the span a plain parabola.
fn free_heading(chord: Heading, other_end: Heading?) -> Heading {
  other = other_end else chord
  Heading { up: 2.0 * chord.up - other.up, out: 2.0 * chord.out - other.out }
}

// The curve from one knot to the next, with its heading at each end.
pub type Span { pub readonly from: Point, pub readonly to: Point, first: Heading, last: Heading }

fn span_below(knots: [Knot], top: Int) -> Span {
  (from, to) = (knots[top - 1].point, knots[top].point)
  chord = heading(from, to)
  (leaving, arriving) = (heading_through(knots, top - 1), heading_through(knots, top))
  Span {
    from,
    to,
    first: leaving else free_heading(chord, arriving),
    last: arriving else free_heading(chord, leaving),
  }
}

pub fn spans(knots: [Knot]) -> List<Span> {
  List.filled_by(knots.size - 1, below => span_below(knots, below + 1))
}

// Evaluates the cubic that goes from 0 to `change`, with these slopes at its ends.
fn cubic(change: Int, first_slope: F64, last_slope: F64, t: F64) -> F64 {
  rise = F64(change) * t * t * (3.0 - 2.0 * t)
  bend = t * (1.0 - t) * (first_slope * (1.0 - t) - last_slope * t)
  rise + bend
}

// Returns the height and the radius that the span has gained, as `t` goes from 0 to 1.
fn Span.gains(self, t: F64) -> (F64, F64) {
  length = @from.distance_to(@to)
  (
    cubic(@to.height - @from.height, @first.up * length, @last.up * length, t),
    cubic(@to.radius - @from.radius, @first.out * length, @last.out * length, t),
  )
}

pub fn Span.position(self, t: F64) -> Position {
  (up, out) = @gains(t)
  Position { height: F64(@from.height) + up, radius: F64(@from.radius) + out }
}

// Along a span, the heading is a quadratic Bézier curve from `first` to `last`. This is its middle
// control point.
fn Span.middle(self) -> Heading {
  chord = heading(@from, @to)
  Heading {
    up: 3.0 * chord.up - @first.up - @last.up,
    out: 3.0 * chord.out - @first.out - @last.out,
  }
}

// Returns the curve's lean from upright in degrees, which is negative if it leans in. No span leans
// both ways.
pub fn Span.lean(self, t: F64) -> F64 {
  (middle, early, between, late) = (@middle(), (1.0 - t).powi(2), 2.0 * t * (1.0 - t), t * t)
  up = early * @first.up + between * middle.up + late * @last.up
  out = early * @first.out + between * middle.out + late * @last.out
  out.atan2(up).to_degrees()
}

// Returns each `t` inside the span at which its lean may have a peak or a trough, in order.
pub fn Span.inflections(self) -> List<F64> {
  // They're where a·u² + b·u + c is 0, for u = t / (1 - t).
  middle = @middle()
  (a, b, c) = (middle.cross(@last), @first.cross(@last), @first.cross(middle))
  discriminant = b * b - 4.0 * a * c
  if discriminant < 0.0 { return [] }

  // This form of the roots keeps its digits when `a` is tiny. A root that's missing isn't finite.
  q = -(b + discriminant.sqrt().copysign(b)) / 2.0
  [q / a, c / q].filter(u => u.is_finite() and u > 0.0).map(u => u / (1.0 + u)).sorted_by(t => t)
}

// Rounds to the nearest micrometer.
pub fn whole(length: F64) -> Int { length.round().to_int() else panic("a span is finite") }

// Adds the points of a span, apart from its first, which is there already.
fn add_span(edit points: List<Point>, span: Span) {
  Span { from, to, first, last } = span
  (chord, length) = (heading(from, to), from.distance_to(to))

  // A straight span stays one line.
  swerve = max(first.cross(chord).abs(), last.cross(chord).abs())
  pieces = (0.75 * swerve * length / flatness).sqrt().ceil().to_int() else panic("a span is finite")

  for piece in 1..pieces {
    (up, out) = span.gains(F64(piece) / F64(pieces))
    (height, radius) = (from.height + whole(up), from.radius + whole(out))

    // Where the curve is all but level, two points can round to the same height.
    if points[points.size - 1].height < height < to.height { points.push(Point { height, radius }) }
  }

  points.push(to)
}

// There have to be two knots or more, rising from height 0.
pub fn through(knots: [Knot]) -> Outline {
  var points: List<Point> = [knots[0].point]
  for span in spans(knots) { add_span(edit points, span) }
  Outline(points)
}
