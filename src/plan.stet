// Weighs the lump, and takes it through every stage to the fired pot.
import ./drawing { Drawing, millimeters }
import ./fit
import ./forms
import ./pot { Pot, Section, gains_no_clay }
import ./profile { Profile }
import ./pulls { is_allowed }
import ./weighing { is_enough }

// How far the first of the two shaping passes takes the wall.
const rough_shaping = 0.55

// Pulls are counted from 1.
pub type Step =
  | center
  | open
  | widen
  | pull(Int)
  | rough_shape
  | final_shape
  | trim_side
  | trim_foot
  | fire

pub fn Step.is_trimming(self) -> Bool { self is :trim_side | :trim_foot }

// A step, and the pot after it. The pot is always at its wet size, and firing only changes the
// scale that it's measured at.
pub data Stage { step: Step, pot: Pot }

// Whether the wall has kept its share, in whichever direction it's measured. Each level's inside is
// compared with the outside of every level, and not just its own, so it doesn't matter how the wall
// leans or how high the levels are. No level gets thicker, either.
pub spec fn thins_within(before: [Section], after: [Section], share: Int) -> Bool {
  before.size == after.size and every level in 0..after.size {
    after[level].outer - after[level].inner <= before[level].outer - before[level].inner
      and every other in 0..after.size {
        is_allowed(
          before[level].outer - before[level].inner,
          after[other].outer - after[level].inner,
          share,
        )
      }
  }
}

pub type Plan {
  pub readonly drawing: Drawing,
  pub readonly profile: Profile,
  pub readonly lump: Int,
  pub readonly stages: List<Stage>,
}
  claim @stages.size >= 1
  // At every stage, the clay in the pot plus the trimmings is the starting lump.
  claim every stage in @stages { stage.pot.lump == @lump }
  // No pull thins any part of the pot by more than the teacher allows.
  claim every i in 1..@stages.size {
    if @stages[i].step is :pull(_) {
      thins_within(@stages[i - 1].pot.sections, @stages[i].pot.sections, @drawing.thinning)
    }
  }
  // The whole lump starts on the wheel.
  claim @stages[0].step is :center, @stages[0].pot.trimmings == 0
  // Only trimming takes clay out of a ring.
  claim every i in 1..@stages.size {
    @stages[i].step.is_trimming() or @stages[i].pot.rings == @stages[i - 1].pot.rings
  }
  // Nothing puts clay into a ring, or takes it back from the trimmings.
  claim every i in 1..@stages.size { gains_no_clay(@stages[i - 1].pot, @stages[i].pot) }

// Returns the pot after the last stage.
pub fn Plan.pot(self) -> read Pot { @stages[@stages.size - 1].pot }

pub fn Plan.pull_count(self) -> Int { @stages.count(stage => stage.step is :pull(_)) }

// Returns a step's place in `stages`. Every plan has every step, but for `trim_foot` and the pulls
// beyond its count.
pub fn Plan.stage_of(self, step: Step) -> Int {
  @stages.find_where(stage => stage.step == step) else panic("the plan has that step")
}

pub fn Plan.pot_after(self, step: Step) -> read Pot { @stages[@stage_of(step)].pot }

pub fn Plan.last_pull(self) -> Step { :pull(@pull_count()) }

pub fn Plan.last_cut(self) -> Step {
  @stages.last_where(stage => stage.step.is_trimming())?.step else panic("every pot is trimmed")
}

// The slurry is gone before the lump is centered, so it's in none of the stages.
pub fn Plan.grams_to_weigh(self) -> Int {
  // Less its slurry, it's never lighter than the lump, and one gram less would be.
  claim is_enough(result, @drawing.slurry, @lump)
  claim not is_enough(result - 1, @drawing.slurry, @lump)

  // So nobody is told to weigh out more than a ball that's enough.
  claim every ball: Int {
    if is_enough(ball, @drawing.slurry, @lump) { result <= ball }
  }

  weighing.ball_for(@lump, @drawing.slurry)
}

// Returns what a stage's wet lengths are multiplied by, to get its real ones.
pub fn Plan.scale_at(self, step: Step) -> F64 {
  if step is :fire { @drawing.fired_scale() } else { 1.0 }
}

// Works back from the drawing to the clay that it needs, and centers that on the wheel.
fn Plan.centered(drawing: Drawing) -> Plan {
  claim if succeeds {
    identical(result.drawing, drawing) and result.pull_count() == 0
  }

  slices = profile.of(drawing)
  heights = slices.levels.map(level => F64(level.height) / drawing.fired_scale())
  thrown = Pot.filling(forms.thrown(drawing, slices), heights)
  lump = thrown.reshaped(forms.dome(thrown, pulls.outer_radius(drawing)))
  Plan { drawing, profile: slices, lump: lump.lump, stages: [Stage { step: :center, pot: lump }] }
}

fn Plan.reshape(edit self, step: Step, sections: [Section]) {
  require step is not :pull(_)
  claim @pull_count() == (old self).pull_count()

  @stages.push(Stage { step, pot: @pot().reshaped(sections) })
}

fn Plan.pull(edit self, number: Int, sections: [Section]) {
  proved require thins_within(@pot().sections, sections, @drawing.thinning)

  @stages.push(Stage { step: :pull(number), pot: @pot().reshaped(sections) })
}

fn Plan.trim(edit self, step: Step, sections: [Section]) {
  require step.is_trimming()
  claim @pull_count() == (old self).pull_count()

  if sections != @pot().sections { @stages.push(Stage { step, pot: @pot().trimmed(sections) }) }
}

fn Plan.open_and_pull(edit self) {
  claim @pull_count() == (old self).pull_count() + pulls.thicknesses(@drawing).size - 1

  (outer, thicknesses) = (pulls.outer_radius(@drawing), pulls.thicknesses(@drawing))
  @reshape(:open, forms.holed(@pot().sections, @profile.wall_start, outer - thicknesses[0]))
  @reshape(:widen, forms.cylinder(@profile, outer, thicknesses[0]))
  for pull in 1..thicknesses.size {
    invariant @pull_count() == (old self).pull_count() + pull - 1
    invariant forms.is_cylinder(@pot().sections, @profile, outer, thicknesses[pull - 1])

    @pull(pull, forms.cylinder(@profile, outer, thicknesses[pull]))
  }
}

fn Plan.shape(edit self) {
  claim @pull_count() == (old self).pull_count()

  (cylinder, thrown) = (@pot().sections, forms.thrown(@drawing, @profile))
  rough = forms.partly_shaped(cylinder, thrown, done: List.filled(thrown.size, rough_shaping))
  @reshape(:rough_shape, rough)
  @reshape(:final_shape, thrown)
}

// Returns the sections partway through a shaping stage, given how much of it each level has had.
pub fn Plan.partly_shaped(self, stage: Int, done: [F64]) -> List<Section> {
  claim result.size == done.size

  (rough, from, to) = match @stages[stage].step {
    :rough_shape => (stage, 0.0, rough_shaping)
    :final_shape => (stage - 1, rough_shaping, 1.0)
    else => panic("only two stages shape the pot")
  }

  (cylinder, thrown) = (@stages[rough - 1].pot.sections, @stages[rough + 1].pot.sections)
  forms.partly_shaped(cylinder, thrown, done.map(share => from + (to - from) * share))
}

// Returns how far the fired pot is from the drawing at most, in micrometers.
pub fn Plan.gap(self) -> Int { fit.gap(@drawing, @profile, @pot()) }

// Whole units of clay are too coarse for so slight a pot, and this is the tolerance that it needs.
pub data OutOfTolerance { gap: Int }

pub OutOfTolerance is Shown {
  fn text(self) -> Text {
    "in whole units of clay, this pot only comes within {millimeters(F64(@gap.round_up(100)))} mm "
      + "of the drawing: raise the tolerance, or make it larger"
  }
}

pub fn make(drawing: Drawing) -> Plan {
  // This is checked on every call, and no plan that fails it is returned.
  claim if succeeds { result.gap() <= drawing.tolerance }
  claim if succeeds {
    fit.matches(drawing.outline.points, fit.fired_outline(drawing, result.pot()), result.gap())
  }

  claim if succeeds { identical(result.drawing, drawing) }
  claim if succeeds { result.pull_count() == pulls.thicknesses(drawing).size - 1 }

  var plan = Plan.centered(drawing)
  plan.open_and_pull()
  plan.shape()
  plan.trim(:trim_side, forms.solid_footed(drawing, plan.profile))
  plan.trim(:trim_foot, forms.finished(drawing, plan.profile))
  plan.reshape(:fire, plan.pot().sections)

  gap = plan.gap()
  if gap > drawing.tolerance { fail OutOfTolerance { gap } }
  plan
}
