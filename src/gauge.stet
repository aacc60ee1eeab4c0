// Measures a pot's wall from its clay, square to the surface, as calipers would.
import ./outline { Point }
import ./pot { Pot }

data Spot { height: F64, radius: F64 }

fn Spot.squared_distance_to_line(self, from: Spot, to: Spot) -> F64 {
  (up, out) = (to.height - from.height, to.radius - from.radius)
  (above, beyond) = (@height - from.height, @radius - from.radius)
  along = above * up + beyond * out
  share = if along <= 0.0 { 0.0 } else { min(along / (up * up + out * out), 1.0) }
  (above - share * up).powi(2) + (beyond - share * out).powi(2)
}

fn Spot.at(point: Point) -> Spot {
  Spot { height: F64(point.height), radius: F64(point.radius) }
}

// Whether any of the points is closer than `distance` to the straight line between two others.
pub fn is_any_closer(points: [Point], from: Point, to: Point, distance: Int) -> Bool {
  (start, end, limit) = (Spot.at(from), Spot.at(to), F64(distance).powi(2))
  points.any(point => Spot.at(point).squared_distance_to_line(start, end) < limit)
}

// A few neighboring lines of a surface, and the box around them. A thick wall has thousands of
// lines within reach of each corner, and most can be passed over by their box.
data Stretch { spots: [Spot], least: Spot, most: Spot }

const stretch_lines = 32

fn stretches(surface: [Spot]) -> List<Stretch> {
  List.filled_by((surface.size - 1).ceil_div(stretch_lines), at => {
    spots = surface[at * stretch_lines..].first_items(stretch_lines + 1)
    var least = spots[0], most = spots[spots.size - 1]
    for spot in spots {
      least.radius = min(least.radius, spot.radius)
      most.radius = max(most.radius, spot.radius)
    }

    Stretch { spots, least, most }
  })
}

fn Spot.squared_distance_to_box(self, box: Stretch) -> F64 {
  (@height - @height.clamp(box.least.height, box.most.height)).powi(2)
    + (@radius - @radius.clamp(box.least.radius, box.most.radius)).powi(2)
}

// Returns the shortest distance from any corner to a surface, or `limit` if that's shorter. The
// surface rises, so only its lines that are about as high as a corner need trying.
fn nearest(corners: [Spot], surface: [Spot], limit: F64) -> F64 {
  boxes = stretches(surface)
  var shortest = limit
  for corner in corners {
    lowest = boxes.partition_point(box => box.most.height < corner.height - shortest)
    for box in boxes[lowest..] {
      if box.least.height > corner.height + shortest { break }
      if corner.squared_distance_to_box(box) >= shortest * shortest { continue }
      for top in 1..box.spots.size {
        squared = corner.squared_distance_to_line(box.spots[top - 1], box.spots[top])
        if squared < shortest * shortest { shortest = squared.sqrt() }
      }
    }
  }

  shortest
}

// Returns the wall's thickness where it's thinnest, in wet micrometers. `wall_start` is its first
// level.
pub fn thinnest(pot: Pot, wall_start: Int) -> F64 {
  (heights, sections) = (pot.heights(), pot.sections)
  outside = List.filled_by(heights.size, level => {
    Spot { height: heights[level], radius: F64(sections[level].outer) }
  })

  inside = List.filled_by(heights.size - wall_start, above => {
    Spot { height: heights[wall_start + above], radius: F64(sections[wall_start + above].inner) }
  })

  // Straight lines that don't cross are closest at a corner of one of them.
  from_inside = nearest(inside, outside, limit: F64(sections[wall_start].thickness()))
  nearest(outside, inside, limit: from_inside)
}
