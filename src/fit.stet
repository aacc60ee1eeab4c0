// Measures how closely a pot matches the drawing once it has shrunk.
import ./drawing { Drawing }
import ./outline { Point }
import ./pot { Pot }
import ./profile { Profile }

data Spot { height: F64, radius: F64 }

fn Spot.distance_to(self, point: Point) -> F64 {
  (@height - F64(point.height)).hypot(@radius - F64(point.radius))
}

fn Spot.toward(self, other: Spot, share: F64) -> Spot {
  Spot {
    height: @height + (other.height - @height) * share,
    radius: @radius + (other.radius - @radius) * share,
  }
}

// Returns a distance in micrometers, such that no part of either outline is farther than that from
// the other. The pot's outline is worked out afresh from its clay, and the profile only says which
// part of the drawing to compare each ring with.
//
// Both outlines are made of straight lines, so they're farthest apart where one of them bends.
pub fn gap(drawing: Drawing, profile: Profile, pot: Pot) -> Int {
  require profile.levels.all(level => 0 <= level.height <= drawing.outline.height())

  (outline, levels) = (drawing.outline, profile.levels)
  (heights, scale) = (pot.heights(), drawing.fired_scale())
  fired = List.filled_by(heights.size, level => {
    Spot { height: heights[level] * scale, radius: F64(pot.sections[level].outer) * scale }
  })

  var widest = max(
    fired[0].distance_to(outline.points[0]),
    fired[fired.size - 1].distance_to(outline.point_at(outline.height())),
  )
  for top in 1..fired.size {
    (low, high) = (levels[top - 1].height, levels[top].height)
    widest = max(widest, fired[top].distance_to(outline.point_at(high)))
    for point in outline.points_between(low, high) {
      share = F64(point.height - low) / F64(high - low)
      widest = max(widest, fired[top - 1].toward(fired[top], share).distance_to(point))
    }
  }

  // `point_at` gives whole micrometers, so it can hide up to one more.
  (widest + 1.0).ceil().to_int() else panic("a pot is finite")
}
