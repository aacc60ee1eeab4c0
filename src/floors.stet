// Compares the picture's floor with the one that a pupil is told to leave. The picture's keeps its
// own clay, so it can be too thin to copy. Lengths are wet, in micrometers.
import ./plan { Plan, Step }
import ./pot

pub data Floors { to_leave: F64, opened: F64, widened: F64 }

fn shown_after(plan: Plan, step: Step) -> F64 {
  plan.pot_after(step).heights()[plan.profile.wall_start - 1]
}

pub fn of(plan: Plan) -> Floors {
  Floors {
    to_leave: plan.drawing.floor_to_leave(),
    opened: shown_after(plan, :open),
    widened: shown_after(plan, :widen),
  }
}

fn Floors.is_too_thin(self, floor: F64) -> Bool { floor < 0.9 * @to_leave }

pub fn Floors.is_spread(self) -> Bool { @is_too_thin(@widened) }

// If widening leaves the floor as thin or thinner, that's the one to warn of.
pub fn Floors.is_opened_too_deep(self) -> Bool {
  // Neither stage leaves under nine tenths of the floor without a warning.
  claim if not @widened.is_nan() and (@opened < 0.9 * @to_leave or @widened < 0.9 * @to_leave) {
    result or @is_spread()
  }

  // There's no false alarm.
  claim if result { @opened < 0.9 * @to_leave }

  @is_too_thin(@opened) and @opened < @widened
}

// Returns how high a pull reaches if the floor is left as told, or none if that takes the lump.
pub fn reach_on_full_floor(plan: Plan, stage: Int) -> F64? {
  require plan.stages[stage].step is :pull(_)

  wall = plan.stages[stage].pot.sections[plan.profile.wall_start]
  pot.cylinder_height(wall, plan.drawing.floor_to_leave(), plan.lump)
}
