// Slides a disc in a straight line until it meets a surface. That's how a tip comes to rest on the
// clay, and how much room there is for the finger behind it. Angles are in degrees, as SVG has
// them.
import ./svg { Pixel }

// Returns how far a disc's middle gets from `start` before the disc touches a surface, or infinity.
// Only the parts of the surface that are more than `beyond` along the way count.
fn first_touch(surface: [Pixel], start: Pixel, angle: F64, radius: F64, beyond: F64) -> F64 {
  (cos, sin) = (angle.to_radians().cos(), angle.to_radians().sin())
  var distance = F64.infinity()
  for top in 1..surface.size {
    (from, to) = (surface[top - 1], surface[top])

    // Each line is measured along the disc's way, and across it.
    across = (from.y - start.y) * cos - (from.x - start.x) * sin
    width = (to.y - from.y) * cos - (to.x - from.x) * sin
    if min(across, across + width) > radius or max(across, across + width) < -radius { continue }
    along = (from.x - start.x) * cos + (from.y - start.y) * sin
    length = (to.x - from.x) * cos + (to.y - from.y) * sin

    // The disc meets a line at one of its ends, or where the line is square to the disc's radius.
    square_across = -radius * length / (length * length + width * width).sqrt().copysign(width)
    square = if width == 0.0 { 0.0 } else { ((square_across - across) / width).clamp(0.0, 1.0) }
    for share in [0.0, square, 1.0] {
      (ahead, room) = (along + share * length, radius.powi(2) - (across + share * width).powi(2))
      if ahead > beyond and room >= 0.0 { distance = min(distance, ahead - room.sqrt()) }
    }
  }

  distance
}

// Brings a disc in from far away, heading through `aim`, and returns where it stops against a
// surface. If it misses the surface, that's `aim`.
pub fn approach(surface: [Pixel], aim: Pixel, angle: F64, radius: F64) -> Pixel {
  distance = first_touch(surface, aim, angle, radius, beyond: -F64.infinity())
  if distance.is_finite() { aim.step(angle, distance) } else { aim }
}

// Returns how far a disc that's clear of a surface can go before it meets it, or infinity.
pub fn room(surface: [Pixel], start: Pixel, angle: F64, radius: F64) -> F64 {
  max(first_touch(surface, start, angle, radius, beyond: 0.0), 0.0)
}

// Returns the lines of a surface that pass between two heights. It has to only rise or only fall.
pub fn between(surface: [Pixel], top: F64, bottom: F64) -> [Pixel] {
  is_rising = surface[surface.size - 1].y < surface[0].y
  start = surface.partition_point(at => if is_rising { at.y > bottom } else { at.y < top })
  end = surface.partition_point(at => if is_rising { at.y >= top } else { at.y <= bottom })
  surface[max(start - 1, 0)..min(end + 1, surface.size)]
}

test "a disc stops at a line's side or at its end, and passes one that's behind it" {
  wall = [Pixel { x: 20.0, y: 0.0 }, Pixel { x: 20.0, y: -30.0 }]
  expect room(wall, Pixel { x: 0.0, y: -10.0 }, angle: 0.0, radius: 5.0) == 15.0
  expect room(wall, Pixel { x: 0.0, y: -33.0 }, angle: 0.0, radius: 5.0) == 16.0
  expect room(wall, Pixel { x: 0.0, y: 0.0 }, angle: -60.0, radius: 5.0).is_near(30.0, 1e-9)

  past = Pixel { x: 40.0, y: -10.0 }
  expect room(wall, past, angle: 0.0, radius: 5.0) == F64.infinity()
  expect approach(wall, past, angle: 0.0, radius: 5.0) == Pixel { x: 15.0, y: -10.0 }
}
