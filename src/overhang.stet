// Finds where the drawn outline leans beyond the teacher's limit. Shrinking doesn't change angles,
// so the wet pot leans in the same places.
import ./drawing { Drawing }
import ./outline { Point }

// Part of the outline that's beyond the limit all the way, and on one side of upright.
pub data Overhang { points: List<Point>, steepest: Int }

pub fn Overhang.leans_out(self) -> Bool { @steepest > 0 }

// Returns a line's lean from upright in tenths of a degree, which is negative if it leans in. It's
// rounded away from upright, so that the least bit over a limit counts.
fn lean(from: Point, to: Point) -> Int {
  (out, up) = (to.radius - from.radius, to.height - from.height)
  degrees = F64(out.abs()).atan2(F64(up)).to_degrees()
  out.sign() * ((10.0 * degrees).ceil().to_int(0, 900) else panic("an outline rises"))
}

// The lines from `start` up to `end`, but not including it.
data Run { start: Int, end: Int }

spec fn is_covered(runs: [Run], line: Int) -> Bool {
  any run in runs { run.start <= line < run.end }
}

// Groups the lines that are beyond a limit. A run ends where the lean changes sides.
fn runs_beyond(leans: [Int], limit: Int) -> List<Run> {
  // Every line that's beyond the limit is flagged, and no other is.
  claim every line, lean in leans { is_covered(result, line) == (lean > limit or lean < -limit) }

  var runs = List<Run>(), start = 0
  for line, tilt in leans {
    invariant 0 <= start <= line and every run in runs { run.end <= start }
    invariant every i in 0..start {
      is_covered(runs, i) == (leans[i] > limit or leans[i] < -limit)
    }

    invariant every i in start..line { leans[i] > limit or leans[i] < -limit }
    invariant start == line or line < leans.size and leans[line].abs() > limit

    if tilt.abs() > limit {
      next = leans.get(line + 1)
      if next is some(more) and more.abs() > limit and more.sign() == tilt.sign() { continue }
      runs.push(Run { start, end: line + 1 })
    }

    start = line + 1
  }

  runs
}

pub fn find(drawing: Drawing) -> List<Overhang> {
  points = drawing.outline.points
  leans = List.filled_by(points.size - 1, line => lean(points[line], points[line + 1]))
  runs_beyond(leans, 10 * drawing.overhang).map(run => Overhang {
    points: copy points[run.start..run.end + 1],
    steepest: leans[run.start..run.end].max_by(tilt => tilt.abs()) else panic("a run has a line"),
  })
}
