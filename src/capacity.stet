// Measures what the fired pot holds, from its clay.
import math { pi }
import ./outline { Position }
import ./plan { Plan }

const cubic_micrometers_per_milliliter = 1e12

// Returns the pot's inside, from the middle of the floor up to `headroom` below the rim.
fn wetted(plan: Plan, headroom: Int) -> List<Position> {
  (heights, scale) = (plan.pot().heights(), plan.drawing.fired_scale())
  surface = heights[heights.size - 1] * scale - F64(headroom)
  var inside = List<Position>()
  for level in plan.profile.wall_start - 1..heights.size {
    next = Position {
      height: heights[level] * scale,
      radius: F64(plan.pot().sections[level].inner) * scale,
    }

    if next.height > surface {
      last = inside.last() else break
      inside.push(last.toward(next, surface))
      break
    }

    inside.push(next)
  }

  inside
}

// This is rounded down.
fn milliliters(inside: [Position]) -> Int {
  var volume = 0.0
  for top in 1..inside.size {
    (from, to) = (inside[top - 1], inside[top])
    volume += (to.height - from.height)
      * (from.radius.powi(2) + from.radius * to.radius + to.radius.powi(2))
  }

  (pi / 3.0 * volume / cubic_micrometers_per_milliliter).floor().to_int()
    else panic("a pot is finite")
}

pub fn to_the_rim(plan: Plan) -> Int { milliliters(wetted(plan, headroom: 0)) }

pub fn below_headroom(plan: Plan) -> Int {
  // Whole units can leave the floor a hair low, which would count for something in a wide pot.
  drawing = plan.drawing
  if drawing.headroom >= drawing.outline.height() - drawing.floor_top() { return 0 }
  milliliters(wetted(plan, drawing.headroom))
}

// Returns where the liquid meets the inside, in a pot that holds some below its headroom.
pub fn shore(plan: Plan) -> Position {
  wetted(plan, plan.drawing.headroom).last() else panic("the pot holds something")
}
