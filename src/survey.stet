// Measures the chosen pot once, for both the printed plan and the picture. Lengths are in
// micrometers.
import ./floors { Floors }
import ./gauge
import ./overhang { Overhang }
import ./plan { Plan, Step }
import ./sizing { Sized }
import ./weighing

// In grams. `with_slurry` is what to weigh out, and is none if there's no slurry to allow for.
pub data Weights { lump: Int, with_slurry: Int? }

fn Weights.of(plan: Plan) -> Weights {
  Weights {
    lump: weighing.nearest_grams(plan.lump),
    with_slurry: if plan.drawing.slurry == 0 { none } else { plan.grams_to_weigh() },
  }
}

// Returns the figure that the plan tells the potter to take from a ball.
pub fn Weights.to_take(self) -> Int { @with_slurry else @lump }

// The wet sizes to set a gauge to: the rim's outside width, and the inside's depth.
pub data Opening { rim: F64, depth: F64 }

// All of a stage's figures. Those that it has no use for are none.
pub data Readings {
  height: F64,
  width: F64,
  wall: F64?,
  thinned: F64?,  // How much a pull thinned the wall, in percent.
  grams_to_weigh: Int?,
  floor_to_leave: F64?,
  full_floor_height: F64?,  // How high a pull reaches on the full floor, if the picture's spread.
  opening: Opening?,
}

// Measures the wall where it's thinnest after a stage, or returns none if it's only roughly formed.
fn wall(plan: Plan, stage: Int) -> F64? {
  (step, pot) = (plan.stages[stage].step, plan.stages[stage].pot)
  match step {
    :center | :open | :rough_shape => none
    // The wall is upright, and as thick all the way up.
    :widen | :pull(_) => F64(pot.sections[plan.profile.wall_start].thickness())
    :final_shape | :trim_side | :trim_foot | :fire =>
      gauge.thinnest(pot, plan.profile.wall_start) * plan.scale_at(step)
  }
}

fn thinned(plan: Plan, stage: Int) -> F64? {
  (before, after) = (try wall(plan, stage - 1), try wall(plan, stage))
  100.0 * (before - after) / before
}

fn opening(plan: Plan, stage: Int) -> Opening {
  pot = plan.stages[stage].pot
  (heights, rim) = (pot.heights(), pot.rings.size)
  Opening {
    rim: F64(2 * pot.sections[rim].outer),
    depth: heights[rim] - heights[plan.profile.wall_start],
  }
}

fn Readings.of(plan: Plan, weights: Weights, floor: Floors, stage: Int) -> Readings {
  (step, pot) = (plan.stages[stage].step, plan.stages[stage].pot)
  Readings {
    height: pot.height() * plan.scale_at(step),
    width: F64(2 * pot.widest_radius()) * plan.scale_at(step),
    wall: wall(plan, stage),
    thinned: if step is :pull(_) { thinned(plan, stage) } else { none },
    grams_to_weigh: if step is :center { weights.with_slurry } else { none },
    floor_to_leave: if step is :open | :widen { floor.to_leave } else { none },
    full_floor_height: if step is :pull(_) and floor.is_spread() {
      floors.reach_on_full_floor(plan, stage)
    } else {
      none
    },
    opening: if step is :final_shape { opening(plan, stage) } else { none },
  }
}

// `readings` has an item for each of the plan's stages.
pub data Survey {
  sized: Sized,
  weights: Weights,
  floors: Floors,
  readings: List<Readings>,
  overhangs: List<Overhang>,
}

pub fn Survey.of(take sized: Sized) -> Survey {
  plan = sized.plan
  (weights, floor) = (Weights.of(plan), floors.of(plan))
  readings = List.filled_by(plan.stages.size, stage => Readings.of(plan, weights, floor, stage))
  overhangs = overhang.find(plan.drawing)
  Survey { sized, weights, floors: floor, readings, overhangs }
}

pub fn Survey.plan(self) -> read Plan { @sized.plan }

pub fn Survey.after(self, step: Step) -> Readings { @readings[@plan().stage_of(step)] }
