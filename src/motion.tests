import ./reader
import ./ruler { Sides }
import ./samples { Design, Everyday, Sample }

fn expect_to_follow(plan: Plan) {
  played = frames(plan)
  expect played[0].ms == 0 and played[0].pot == plan.stages[0].pot
  expect played.last()?.pot == plan.pot()
  for i in 1..played.size {
    (before, frame) = (played[i - 1], played[i])
    expect before.ms < frame.ms

    // The clay doesn't jump from one stage to the next.
    if frame.stage != before.stage {
      expect frame.stage == before.stage + 1
      expect before.pot == plan.stages[before.stage].pot and frame.pot == before.pot
    }

    if not plan.stages[frame.stage].step.is_trimming() {
      expect frame.pot.rings == before.pot.rings
    }

    for ring, clay in frame.pot.rings { expect clay <= before.pot.rings[ring] }
  }
}

test "the frames pass through every stage in order" {
  expect_to_follow(plan.make(each(Sample.all).drawing()))
}

test "the frames of any drawing pass through every stage in order" (design: Design) {
  expect_to_follow(plan.make(design.drawing()) catch _ { return })
}

test "the pot stays as tall while it's being trimmed" {
  planned = plan.make(each(Sample.all).drawing())

  // Clay is cut in whole units, and in the goblet's stem one of those is 27 micrometers tall.
  unit = 1000.0 / (planned.pot().sections.map(ruler.area).min() else panic("a pot has sections"))
  for frame in frames(planned).filter(frame => planned.stages[frame.stage].step.is_trimming()) {
    expect frame.pot.height().is_near(planned.pot().height(), max(10.0, unit))
  }
}

test "in a pull, the fingers climb, with thinned wall below them and thick wall above" {
  tube = plan.make(Sample.tube.drawing())
  first_pull = frames(tube).filter(frame => tube.stages[frame.stage].step is :pull(1))
  expect first_pull.map(frame => frame.place.level).is_sorted()

  (wall, rim) = (tube.profile.wall_start, tube.profile.levels.size - 1)
  (start, halfway) = (first_pull[0], first_pull[first_pull.size / 2])
  end = first_pull[first_pull.size - 1]
  expect start.place.level == wall and end.place.level == rim
  expect halfway.pot.sections[wall] == end.pot.sections[wall]
  expect halfway.pot.sections[rim] == start.pot.sections[rim]
  expect start.pot.height() < halfway.pot.height() < end.pot.height()
}

test "in any pull, the fingers are where the wall is halfway changed" (design: Design) {
  planned = plan.make(design.drawing()) catch _ { return }
  for frame in frames(planned) {
    if planned.stages[frame.stage].step is not :pull(_) { continue }
    (before, after) = (planned.stages[frame.stage - 1].pot, planned.stages[frame.stage].pot)

    // Rounding can give a level's own place as all but the whole way up from the one below.
    fingers = (F64(frame.place.level) + frame.place.beyond).round_to(9)
    for level in planned.profile.wall_start..frame.pot.sections.size {
      thickness = frame.pot.sections[level].thickness()
      made = (thickness - before.sections[level].thickness()).abs()
      left = (thickness - after.sections[level].thickness()).abs()

      // Thicknesses are rounded to micrometers.
      if F64(level) < fingers { expect made + 1 >= left }
      if F64(level) > fingers { expect made <= left + 1 }
    }
  }
}

// Returns two areas over π: how far the wall flares from the level below, and how much clay the
// level has beyond a depth of `core`.
fn flare_and_bulk(pot: Pot, level: Int, core: Int) -> [Int; 2] {
  (below, section) = (pot.sections[level - 1], pot.sections[level])
  within = (section.inner + core).pow(2)
  [within - (below.inner + core).pow(2), section.outer.pow(2) - within]
}

test "in any shaping, the fingers are where the wall's areas are halfway changed" (design: Design) {
  planned = plan.make(design.drawing()) catch _ { return }
  rough = planned.stages.find_where(stage => stage.step is :rough_shape) else panic("no shaping")
  ends = planned.stages[rough - 1].pot.sections + planned.stages[rough + 1].pot.sections
  core = ends.map(section => section.thickness()).min() else panic("a pot has sections")
  for frame in frames(planned).filter(frame => rough <= frame.stage <= rough + 1) {
    pots = [planned.stages[frame.stage - 1].pot, frame.pot, planned.stages[frame.stage].pot]
    fingers = (F64(frame.place.level) + frame.place.beyond).round_to(9)

    // Eight radii go into a comparison, and each is rounded to micrometers.
    rounding = 8 * (pots.map(pot => pot.widest_radius()).max() else panic("there are three"))
    for level in planned.profile.wall_start..frame.pot.sections.size {
      areas = pots.map(pot => flare_and_bulk(pot, level, core))
      for at in 0..2 {
        (made, left) = ((areas[1][at] - areas[0][at]).abs(), (areas[2][at] - areas[1][at]).abs())
        if F64(level) < fingers { expect made + rounding >= left }
        if F64(level) > fingers { expect made <= left + rounding }
      }
    }
  }
}

// Measures the wall square to its surface, in every frame of a pull.
fn expect_within_share(plan: Plan, pull: Int) {
  stage = plan.stages.find_where(stage => stage.step == :pull(pull)) else panic("no pull {pull}")
  wall_start = plan.profile.wall_start
  before = Sides.of(plan.stages[stage - 1].pot).thinnest(wall_start)
  for frame in frames(plan).filter(frame => frame.stage == stage) {
    thinnest = Sides.of(frame.pot).thinnest(wall_start)
    expect 100.0 * (before - thinnest) <= F64(plan.drawing.thinning) * before + 1e-6
  }
}

test "where the wall leans under the fingers, it's still no thinner than the share allows" {
  // This wall once went from 13.4 mm to 8.5 mm early in pull 3, which is 36%.
  tube = plan.make(reader.read("wall 6\nshrink 12\nfoot 0\n0 45\n150 45"))
  for pull in 1..=tube.pull_count() { expect_within_share(tube, pull) }
}

test "in every frame of any drawing's pull, the wall is no thinner than the share allows" (
  design: Design,
  pull: u16,
) {
  planned = plan.make(design.drawing()) catch _ { return }
  expect_within_share(planned, 1 + Int(pull) % planned.pull_count())
}

// Returns the thinnest that the wall gets in any frame of the shaping, as a share of its thickness
// once it's shaped. The floor is left out, since it may be drawn thinner than the wall.
fn thinnest_in_shaping(plan: Plan) -> F64 {
  wall_start = plan.profile.wall_start
  walls = frames(plan)
    .filter(frame => plan.stages[frame.stage].step is :rough_shape | :final_shape)
    .map(frame => {
      sides = Sides.of(frame.pot)
      ruler.distance_between(sides.inside[wall_start..], sides.outside[wall_start..])
    })

  shaped = min(walls[walls.size - 1], F64(plan.drawing.wet(plan.drawing.wall)))
  (walls.min() else panic("every pot is shaped")) / shaped
}

test "shaping doesn't pinch the wall of a wide bottle or a waisted jar" {
  points = each("0 118\n66 119\n110 17 corner\n167 20", "0 91\n26 26 corner\n93 59\n127 17")
  expect thinnest_in_shaping(plan.make(reader.read("wall 4\nshrink 12\n{points}"))) >= 0.9
}

test "shaping keeps three quarters of the wall of any everyday pot" (pot: Everyday) {
  expect thinnest_in_shaping(plan.make(pot.drawing())) >= 0.75
}
