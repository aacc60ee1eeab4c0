// Measures a pot's wall from its clay, square to the surface, as calipers would.
import ./outline { Point }
import ./pot { Pot }

data Spot { height: F64, radius: F64 }

fn Spot.squared_distance_to_line(self, from: Spot, to: Spot) -> F64 {
  (up, out) = (to.height - from.height, to.radius - from.radius)
  (above, beyond) = (@height - from.height, @radius - from.radius)
  along = above * up + beyond * out
  share = if along <= 0.0 { 0.0 } else { min(along / (up * up + out * out), 1.0) }
  (above - share * up).powi(2) + (beyond - share * out).powi(2)
}

fn Spot.at(point: Point) -> Spot {
  Spot { height: F64(point.height), radius: F64(point.radius) }
}

// Whether any of the points is closer than `distance` to the straight line between two others.
pub fn is_any_closer(points: [Point], from: Point, to: Point, distance: Int) -> Bool {
  (start, end, limit) = (Spot.at(from), Spot.at(to), F64(distance).powi(2))
  points.any(point => Spot.at(point).squared_distance_to_line(start, end) < limit)
}

// Returns the shortest distance from any corner to a surface, or `limit` if that's shorter. The
// surface rises, so only its lines that are about as high as a corner need trying.
fn nearest(corners: [Spot], surface: [Spot], limit: F64) -> F64 {
  var shortest = limit
  for corner in corners {
    lowest = surface.partition_point(spot => spot.height < corner.height - shortest)
    for top in max(lowest, 1)..surface.size {
      if surface[top - 1].height > corner.height + shortest { break }
      squared = corner.squared_distance_to_line(surface[top - 1], surface[top])
      if squared < shortest * shortest { shortest = squared.sqrt() }
    }
  }

  shortest
}

// Returns the wall's thickness where it's thinnest, in wet micrometers. `wall_start` is its first
// level.
pub fn thinnest(pot: Pot, wall_start: Int) -> F64 {
  (heights, sections) = (pot.heights(), pot.sections)
  outside = List.filled_by(heights.size, level => {
    Spot { height: heights[level], radius: F64(sections[level].outer) }
  })

  inside = List.filled_by(heights.size - wall_start, above => {
    Spot { height: heights[wall_start + above], radius: F64(sections[wall_start + above].inner) }
  })

  // Straight lines that don't cross are closest at a corner of one of them.
  from_inside = nearest(inside, outside, limit: F64(sections[wall_start].thickness()))
  nearest(outside, inside, limit: from_inside)
}
