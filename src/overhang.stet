// Finds where the smooth curve leans beyond the teacher's limit. The outline's straight lines won't
// do, as the curve is steeper than they are. Shrinking doesn't change angles, so the wet pot leans
// in the same places.
import ./curve { Span }
import ./drawing { Drawing }
import ./outline { Outline, Position }

// Part of the curve that's beyond the limit all the way, and on one side of upright. `points` has
// its two ends, and the outline's points between them.
pub data Overhang { points: List<Position>, steepest: Int }

pub fn Overhang.leans_out(self) -> Bool { @steepest > 0 }

// Floating point can put a lean of exactly 45° a hair over that, so this many degrees are ignored.
// A straight side that's truly past a limit, or any whole tenth, is past it by 2e-10 at least.
const rounding_error = 1e-11

// Returns the lean from upright in tenths of a degree, which is negative if it leans in. It's
// rounded away from upright, so that the least bit over a limit counts.
fn lean(span: Span, t: F64) -> Int {
  degrees = span.lean(t)
  tenths =
    (10.0 * (degrees.abs() - rounding_error)).ceil().to_int(0, 900) else panic("an outline rises")
  if degrees < 0.0 { -tenths } else { tenths }
}

// Part of a span that's steepest at one of its ends.
data Arc { span: Span, start: F64, end: F64 }

fn Arc.steepest(self) -> Int {
  (first, last) = (lean(@span, @start), lean(@span, @end))
  if first.abs() > last.abs() { first } else { last }
}

// Cuts an arc in two if it passes the limit, so that each part is all beyond it or all within it.
fn Arc.cut_at(self, limit: Int) -> List<Arc> {
  starts_beyond = lean(@span, @start).abs() > limit
  if starts_beyond == (lean(@span, @end).abs() > limit) { return [self] }

  // Sixty halvings use up a float's digits.
  var before = @start, after = @end
  for _ in 0..60 {
    middle = (before + after) / 2.0
    if starts_beyond == (lean(@span, middle).abs() > limit) {
      before = middle
    } else {
      after = middle
    }
  }

  [Arc { ..self, end: before }, Arc { ..self, start: after }]
}

// Between its inflections, a span's lean only rises or only falls.
fn arcs_of(span: Span) -> List<Arc> {
  stops = [0.0] + span.inflections() + [1.0]
  List.filled_by(stops.size - 1, at => Arc { span, start: stops[at], end: stops[at + 1] })
}

// The arcs from `start` up to `end`, but not including it.
data Run { start: Int, end: Int }

spec fn is_covered(runs: [Run], arc: Int) -> Bool {
  any run in runs { run.start <= arc < run.end }
}

// Groups the arcs that are beyond a limit. A run ends where the lean changes sides.
fn runs_beyond(leans: [Int], limit: Int) -> List<Run> {
  // Every arc that's beyond the limit is flagged, and no other is.
  claim every arc, lean in leans { is_covered(result, arc) == (lean > limit or lean < -limit) }

  var runs = List<Run>(), start = 0
  for arc, tilt in leans {
    invariant 0 <= start <= arc and every run in runs { run.end <= start }
    invariant every i in 0..start {
      is_covered(runs, i) == (leans[i] > limit or leans[i] < -limit)
    }

    invariant every i in start..arc { leans[i] > limit or leans[i] < -limit }
    invariant start == arc or arc < leans.size and leans[arc].abs() > limit

    if tilt.abs() > limit {
      next = leans.get(arc + 1)
      if next is some(more) and more.abs() > limit and more.sign() == tilt.sign() { continue }
      runs.push(Run { start, end: arc + 1 })
    }

    start = arc + 1
  }

  runs
}

fn trace(outline: Outline, first: Arc, last: Arc) -> List<Position> {
  var low = first.span.position(first.start), high = last.span.position(last.end)

  // Rounding can carry a place at the very top of a span past it, and into the next overhang.
  high.height = min(high.height, F64(last.span.to.height))
  between = outline.points_between(curve.whole(low.height), curve.whole(high.height))
  [low] + between.map(point => Position.of(point)) + [high]
}

pub fn find(drawing: Drawing) -> List<Overhang> {
  limit = 10 * drawing.overhang
  arcs = curve.spans(drawing.knots).flat_map(arcs_of).flat_map(arc => arc.cut_at(limit))
  leans = arcs.map(arc => arc.steepest())
  runs_beyond(leans, limit).map(run => Overhang {
    points: trace(drawing.outline, arcs[run.start], arcs[run.end - 1]),
    steepest: leans[run.start..run.end].max_by(tilt => tilt.abs()) else panic("a run has an arc"),
  })
}
