// Measures a pot's wall from its clay, square to the surface, as calipers would.
import ./outline { Point, Position }
import ./pot { Pot }

fn squared_distance_to_line(place: Position, from: Position, to: Position) -> F64 {
  (up, out) = (to.height - from.height, to.radius - from.radius)
  (above, beyond) = (place.height - from.height, place.radius - from.radius)
  along = above * up + beyond * out
  share = if along <= 0.0 { 0.0 } else { min(along / (up * up + out * out), 1.0) }
  (above - share * up).powi(2) + (beyond - share * out).powi(2)
}

// Whether any of the points is closer than `distance` to the straight line between two others.
pub fn is_any_closer(points: [Point], from: Point, to: Point, distance: Int) -> Bool {
  (start, end, limit) = (Position.of(from), Position.of(to), F64(distance).powi(2))
  points.any(point => squared_distance_to_line(Position.of(point), start, end) < limit)
}

// A few neighboring lines of a surface, and the box around them. A thick wall has thousands of
// lines within reach of each corner, and most can be passed over by their box.
data Stretch { places: [Position], least: Position, most: Position }

const stretch_lines = 32

fn stretches(surface: [Position]) -> List<Stretch> {
  List.filled_by((surface.size - 1).ceil_div(stretch_lines), at => {
    places = surface[at * stretch_lines..].first_items(stretch_lines + 1)
    var least = places[0], most = places[places.size - 1]
    for place in places {
      least.radius = min(least.radius, place.radius)
      most.radius = max(most.radius, place.radius)
    }

    Stretch { places, least, most }
  })
}

fn squared_distance_to_box(place: Position, box: Stretch) -> F64 {
  (place.height - place.height.clamp(box.least.height, box.most.height)).powi(2)
    + (place.radius - place.radius.clamp(box.least.radius, box.most.radius)).powi(2)
}

// Returns the shortest distance from any corner to a surface, or `limit` if that's shorter. The
// surface rises, so only its lines that are about as high as a corner need trying.
fn nearest(corners: [Position], surface: [Position], limit: F64) -> F64 {
  boxes = stretches(surface)
  var shortest = limit
  for corner in corners {
    lowest = boxes.partition_point(box => box.most.height < corner.height - shortest)
    for box in boxes[lowest..] {
      if box.least.height > corner.height + shortest { break }
      if squared_distance_to_box(corner, box) >= shortest * shortest { continue }
      for top in 1..box.places.size {
        squared = squared_distance_to_line(corner, box.places[top - 1], box.places[top])
        if squared < shortest * shortest { shortest = squared.sqrt() }
      }
    }
  }

  shortest
}

// Returns the wall's thickness where it's thinnest, in wet micrometers. `wall_start` is its first
// level.
pub fn thinnest(pot: Pot, wall_start: Int) -> F64 {
  (heights, sections) = (pot.heights(), pot.sections)
  outside = List.filled_by(heights.size, level => {
    Position { height: heights[level], radius: F64(sections[level].outer) }
  })

  inside = List.filled_by(heights.size - wall_start, above => {
    Position {
      height: heights[wall_start + above],
      radius: F64(sections[wall_start + above].inner),
    }
  })

  // Straight lines that don't cross are closest at a corner of one of them.
  from_inside = nearest(inside, outside, limit: F64(sections[wall_start].thickness()))
  nearest(outside, inside, limit: from_inside)
}
