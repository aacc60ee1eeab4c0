// Measures what the fired pot holds, from its clay.
import math { pi }
import ./plan { Plan }
import ./svg { toward }

const cubic_micrometers_per_milliliter = 1e12

// Where a liquid meets the inside of the fired pot, in micrometers.
pub data Shore { height: F64, radius: F64 }

// Returns the pot's inside, from the middle of the floor up to `headroom` below the rim.
fn wetted(plan: Plan, headroom: Int) -> List<Shore> {
  (heights, scale) = (plan.pot().heights(), plan.drawing.fired_scale())
  surface = heights[heights.size - 1] * scale - F64(headroom)
  var inside = List<Shore>()
  for level in plan.profile.wall_start - 1..heights.size {
    next = Shore {
      height: heights[level] * scale,
      radius: F64(plan.pot().sections[level].inner) * scale,
    }

    if next.height > surface {
      last = inside.last() else break
      share = (surface - last.height) / (next.height - last.height)
      inside.push(Shore { height: surface, radius: toward(last.radius, next.radius, share) })
      break
    }

    inside.push(next)
  }

  inside
}

// This is rounded down.
fn milliliters(inside: [Shore]) -> Int {
  var volume = 0.0
  for top in 1..inside.size {
    (from, to) = (inside[top - 1], inside[top])
    volume += (to.height - from.height)
      * (from.radius.powi(2) + from.radius * to.radius + to.radius.powi(2))
  }

  (pi / 3.0 * volume / cubic_micrometers_per_milliliter).floor().to_int()
    else panic("a pot is finite")
}

pub fn to_the_rim(plan: Plan) -> Int { milliliters(wetted(plan, headroom: 0)) }

pub fn below_headroom(plan: Plan) -> Int {
  // Whole units can leave the floor a hair low, which would count for something in a wide pot.
  drawing = plan.drawing
  if drawing.headroom >= drawing.outline.height() - drawing.floor_top() { return 0 }
  milliliters(wetted(plan, drawing.headroom))
}

// Returns the edge of the liquid, in a pot that holds some below its headroom.
pub fn shore(plan: Plan) -> Shore {
  wetted(plan, plan.drawing.headroom).last() else panic("the pot holds something")
}
