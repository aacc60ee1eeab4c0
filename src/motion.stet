// Fills in the movement between a plan's stages. Every frame is a pot in its own right, made by
// moving or trimming the clay of the stage before, so the clay stays true in the middle of a step.
import ./banding { Band }
import ./outline { Point }
import ./plan { Plan, Step, thins_within }
import ./pot { Pot, Section, gains_no_clay }

// How long the hands take to come to the clay, or to leave it.
const pause_ms = 250

// A place on the pot's side: a level, and a share of the way up to the next.
pub data Place { level: Int, beyond: F64 = 0.0 }

pub data Frame {
  ms: Int,  // The time since the start.
  stage: Int,
  pot: Pot,
  scale: F64,    // This falls below 1 as the pot shrinks.
  place: Place,  // Where the hands are working, or are about to.
  is_touching: Bool,
}

// A change that travels along the pot from one level to another, with the hands in its middle.
// `spread` is how much of that way is changing at once.
data Sweep { from: Int, to: Int, spread: F64 }

// How a step is played. With no sweep, the whole pot changes at once.
data Pace { ms: Int, frames: Int, sweep: Sweep? = none }

fn pace(plan: Plan, stage: Int) -> Pace {
  (wall, rim) = (plan.profile.wall_start, plan.profile.levels.size - 1)
  match plan.stages[stage].step {
    :center => Pace { ms: 900, frames: 1 }
    :open => Pace { ms: 1500, frames: 10, sweep: Sweep { from: rim, to: wall, spread: 0.2 } }
    :widen => Pace { ms: 1200, frames: 6 }
    // Pulls go by more quickly when there are many.
    :pull(_) => Pace {
      ms: (12_000 / plan.pull_count()).clamp(100, 1800),
      frames: (84 / plan.pull_count()).clamp(2, 14),
      sweep: Sweep { from: wall, to: rim, spread: 0.25 },
    }
    :rough_shape | :final_shape => Pace {
      ms: 2000,
      frames: 12,
      sweep: Sweep { from: wall, to: rim, spread: 0.7 },
    }
    :trim_side => {
      (before, after) = (plan.stages[stage - 1].pot.sections, plan.stages[stage].pot.sections)
      var above_skirt = rim
      while before[above_skirt - 1] == after[above_skirt - 1] { above_skirt -= 1 }
      Pace { ms: 1800, frames: 10, sweep: Sweep { from: above_skirt, to: 0, spread: 0.3 } }
    }
    :trim_foot => Pace { ms: 1400, frames: 8 }
    :fire => Pace { ms: 2000, frames: 2 }
  }
}

// Rises smoothly from 0 to 1, and stays there on either side.
fn ease(progress: F64) -> F64 {
  t = progress.clamp(0.0, 1.0)
  t * t * (3.0 - 2.0 * t)
}

// Returns the distance to each level from the foot, along the drawn outline.
fn distances(plan: Plan) -> List<F64> {
  points =
    plan.profile.levels.map(level => Point { height: level.height, radius: level.section.outer })
  var along: List<F64> = [0.0]
  for i in 1..points.size {
    along.push(along[i - 1] + points[i - 1].distance_to(points[i]))
  }

  along
}

// Returns how much of its change a level has made, from 0 to 1.
fn Sweep.done_at(self, along: [F64], level: Int, progress: F64) -> F64 {
  position = ((along[level] - along[@from]) / (along[@to] - along[@from])).clamp(0.0, 1.0)
  ease((progress * (1.0 + @spread) - position) / @spread)
}

fn Sweep.place(self, along: [F64], progress: F64) -> Place {
  position = (progress * (1.0 + @spread) - @spread / 2.0).clamp(0.0, 1.0)
  distance = along[@from] + position * (along[@to] - along[@from])
  for level in min(@from, @to)..max(@from, @to) {
    if distance < along[level + 1] and along[level] < along[level + 1] {
      return Place { level, beyond: (distance - along[level]) / (along[level + 1] - along[level]) }
    }
  }

  Place { level: max(@from, @to) }
}

// Returns a section partway through a pull. The wall swells outward where the fingers are, as a
// real one does, and that makes it lean. A leaning wall is thinner than a level cut shows, so it
// only swells by as much as it has yet to lose. The pulled wall then always fits inside it.
fn pulled(before: Section, after: Section, done: F64) -> Section {
  claim result.inner <= after.inner, result.outer >= after.outer
  claim result.thickness() <= max(before.thickness(), after.thickness())

  thickness = before.toward(after, done).thickness()
  spare = min(thickness, before.thickness()) - after.thickness()
  if spare <= 0 { return after }
  swell = (F64(thickness) * done * (1.0 - done)).round().to_int_clamped(0, spare)
  Section { inner: after.inner - spare + swell, outer: after.outer + swell }
}

// Whether a pot is one that the clay may pass through on its way to a stage.
spec fn is_on_the_way(plan: Plan, stage: Int, pot: Pot) -> Bool {
  0 <= stage < plan.stages.size
    and pot.lump == plan.lump
    and gains_no_clay(pot, plan.stages[stage].pot)
    and (plan.stages[stage].step.is_trimming() or pot.rings == plan.stages[stage].pot.rings)
    and if plan.stages[stage].step is :pull(_) {
      thins_within(plan.stages[stage - 1].pot.sections, pot.sections, plan.drawing.thinning)
    }
}

// Returns the sections partway through a stage, for a `progress` from 0 to 1.
fn sections_during(
  plan: Plan,
  stage: Int,
  sweep: Sweep?,
  along: [F64],
  progress: F64,
) -> List<Section> {
  claim result.size == plan.stages[stage].pot.sections.size
  claim if plan.stages[stage].step is :pull(_) {
    thins_within(plan.stages[stage - 1].pot.sections, result, plan.drawing.thinning)
  }

  (step, after) = (plan.stages[stage].step, plan.stages[stage].pot)
  before = plan.stages[max(stage - 1, 0)].pot
  done = List.filled_by(after.sections.size, level => {
    if sweep is some(wave) { wave.done_at(along, level, progress) } else { ease(progress) }
  })

  if step is :rough_shape | :final_shape { return plan.partly_shaped(stage, done) }
  List.filled_by(after.sections.size, level => {
    (from, to) = (before.sections[level], after.sections[level])
    if step is :pull(_) { pulled(from, to, done[level]) } else { from.toward(to, done[level]) }
  })
}

// Returns the pot partway through a stage. Trimming goes on from the frame before, which is `last`,
// so that rounding can't put back a unit that has been cut off.
fn pot_during(
  plan: Plan,
  stage: Int,
  last: Pot,
  sweep: Sweep?,
  along: [F64],
  progress: F64,
) -> Pot {
  proved require 0 <= stage < plan.stages.size, last.lump == plan.lump
  proved require gains_no_clay(last, plan.stages[stage].pot)
  claim is_on_the_way(plan, stage, result), gains_no_clay(last, result)

  (step, after) = (plan.stages[stage].step, plan.stages[stage].pot)
  if progress == 1.0 { return after }

  sections = sections_during(plan, stage, sweep, along, progress)
  if step.is_trimming() { last.trimmed_toward(after, sections) } else { after.reshaped(sections) }
}

// Whether each frame is on the way to its stage, and no clay comes back from one to the next.
spec fn keeps_to_plan(plan: Plan, frames: [Frame]) -> Bool {
  (every frame in frames { is_on_the_way(plan, frame.stage, frame.pot) })
    and every i in 1..frames.size { gains_no_clay(frames[i - 1].pot, frames[i].pot) }
}

// Whether the next frame can be one of this stage's.
spec fn is_ready_for(plan: Plan, stage: Int, frames: [Frame]) -> Bool {
  frames.size == 0 or gains_no_clay(frames[frames.size - 1].pot, plan.stages[stage].pot)
}

// When a frame is shown, and how far through its stage it is.
data Cue { ms: Int, progress: F64, is_touching: Bool }

// The hands arrive in the first two frames, and leave in the last.
fn Pace.cues(self, start_ms: Int) -> List<Cue> {
  pause = min(pause_ms, @ms / 4)
  List.filled_by(@frames + 3, index => {
    tick = (index - 1).clamp(0, @frames)
    is_touching = 1 <= index <= @frames + 1
    pauses = if index == 0 { 0 } else if is_touching { 1 } else { 2 }
    Cue {
      ms: start_ms + pauses * pause + @ms * tick / @frames,
      progress: F64(tick) / F64(@frames),
      is_touching,
    }
  })
}

fn Cue.halfway_to(self, next: Cue) -> Cue {
  Cue { ..next, ms: (@ms + next.ms) / 2, progress: (@progress + next.progress) / 2.0 }
}

fn add_stage(
  edit frames: List<Frame>,
  plan: Plan,
  stage: Int,
  start_ms: Int,
  along: [F64],
  bands: [Band],
) {
  proved require 0 <= stage < plan.stages.size
  proved require keeps_to_plan(plan, frames), is_ready_for(plan, stage, frames)
  claim keeps_to_plan(plan, frames), is_ready_for(plan, stage, frames)

  (step, timing) = (plan.stages[stage].step, pace(plan, stage))
  var pending = timing.cues(start_ms).reversed()
  var shown = pending[pending.size - 1]
  var views = banding.views(bands, plan.stages[max(stage - 1, 0)].pot)
  while pending.pop() is some(cue) {
    invariant keeps_to_plan(plan, frames) and is_ready_for(plan, stage, frames)

    last = if frames.is_empty() { plan.stages[stage].pot } else { frames[frames.size - 1].pot }
    pot = pot_during(plan, stage, last, timing.sweep, along, cue.progress)

    // A browser goes straight from one frame to the next. Where clay moves so far that this would
    // swell a band or shrink it, another frame goes in between. So it does where so much is cut
    // that the last frame's figures, which are still on show, would be wrong.
    if cue.progress > shown.progress {
      next = banding.views(bands, pot)
      is_small_change = if step.is_trimming() {
        F64(pot.clay()) >= 0.975 * F64(last.clay())
      } else {
        banding.keeps_clay_between(views, next)
      }

      if cue.ms > shown.ms + 1 and not is_small_change {
        pending.extend([cue, shown.halfway_to(cue)])
        continue
      }

      views = next
    }

    frames.push(Frame {
      ms: cue.ms,
      stage,
      pot,
      scale: 1.0 + (plan.scale_at(step) - 1.0) * cue.progress,
      place: timing.sweep.map(wave => wave.place(along, cue.progress))
        else Place { level: plan.profile.wall_start },
      is_touching: cue.is_touching,
    })

    shown = cue
  }
}

// Returns when a stage begins.
pub fn start_of(frames: [Frame], stage: Int) -> Int {
  frames[frames.partition_point(frame => frame.stage < stage)].ms
}

// The pot is trimmed upside down, as it is on a real wheel.
pub fn is_upside_down(step: Step) -> Bool { step.is_trimming() }

pub fn is_turned_over(plan: Plan, from_stage: Int, to_stage: Int) -> Bool {
  is_upside_down(plan.stages[from_stage].step) != is_upside_down(plan.stages[to_stage].step)
}

pub fn frames(plan: Plan) -> List<Frame> {
  // In every frame, the clay in the pot plus the trimmings is the starting lump.
  claim every frame in result { frame.pot.lump == plan.lump }

  // Each ring has its stage's clay unless it's being trimmed, no ring ever gains any, and a pull
  // keeps to the share all the way through.
  claim keeps_to_plan(plan, result)

  (along, bands) = (distances(plan), banding.bands(plan))
  var all = List<Frame>()
  for at in 0..plan.stages.size {
    var start_ms = 0
    if all.last() is some(last) {
      start_ms = last.ms + if is_turned_over(plan, last.stage, at) { 800 } else { 20 }
    }

    add_stage(edit all, plan, at, start_ms, along, bands)
  }

  all
}
