// Measures how closely a pot matches the drawing once it has shrunk.
import ./drawing { Drawing }
import ./nearness { Marked, stays_near }
import ./outline { Point }
import ./pot { Pot }
import ./profile { Profile }

// Whether a fired length is a wet one after shrinking, to the nearest micrometer.
spec fn is_shrunk(fired: Int, wet: F64, shrinkage: Int) -> Bool {
  0 <= fired <= 1_000_000_000
    and 0 <= shrinkage <= 1000
    and (F64(fired) - wet * (1.0 - F64(shrinkage) / 1000.0)).abs() <= 0.501
}

fn shrunk(drawing: Drawing, wet: F64) -> Int {
  require 0.0 <= wet <= 1e9
  claim is_shrunk(result, wet, drawing.shrinkage)

  (wet * drawing.fired_scale()).round().to_int() else panic("it's in range")
}

// Works the pot's outline out afresh from its clay.
pub fn fired_outline(drawing: Drawing, pot: Pot) -> List<Point> {
  claim result.size == pot.sections.size
  claim if pot.heights() returns heights {
    every level, corner in result {
      is_shrunk(corner.height, heights[level], drawing.shrinkage)
        and is_shrunk(corner.radius, F64(pot.sections[level].outer), drawing.shrinkage)
    }
  }

  heights = pot.heights()
  List.filled_by(heights.size, level => Point {
    height: shrunk(drawing, heights[level]),
    radius: shrunk(drawing, F64(pot.sections[level].outer)),
  })
}

// Whether no point of either outline is farther than `gap` from the other. Rounding moves a fired
// corner by less than a micrometer, so that much is kept in hand.
pub spec fn matches(drawn: [Point], fired: [Point], gap: Int) -> Bool {
  gap >= 1 and stays_near(drawn, fired, gap - 1) and stays_near(fired, drawn, gap - 1)
}

// Returns how far the fired pot is from the drawing at most, in micrometers. The profile only says
// which part of the drawing to compare each ring with, so a wrong one can't make the gap too small.
pub fn gap(drawing: Drawing, profile: Profile, pot: Pot) -> Int {
  claim matches(drawing.outline.points, fired_outline(drawing, pot), result)

  points = drawing.outline.points
  drawn = Marked { corners: points, marks: points.map(point => point.height) }
  fired = Marked {
    corners: fired_outline(drawing, pot),
    marks: profile.levels.map(level => level.height),
  }

  nearness.gap(drawn, fired) + 1
}
