import math { pi }
import ./reader
import ./ruler { Sides, Spot }
import ./samples { Design, Sample }

test "a straight tube takes the clay that a hand calculation gives" {
  plan = make(Sample.tube.drawing())
  floor = pi * 50.0 * 50.0 * 5.0
  wall = pi * (50.0 * 50.0 - 45.0 * 45.0) * 100.0

  // The skirt is a triangle, 5 mm wide and 21.67 mm tall, turned about the axis.
  skirt = 5.0 * 21.667 / 2.0 * 2.0 * pi * (50.0 + 5.0 / 3.0)

  // Its tip is inside the slice from 20.625 to 22.188 mm, so it's drawn out to that slice's top.
  tip = 0.24 * (22.188 - 21.667) / 2.0 * 2.0 * pi * 50.0
  expect F64(plan.pot().clay()).is_near(floor + wall, 2.0)
  expect F64(plan.pot().trimmings).is_near(skirt + tip, 4.0)
}

test "clay that shrinks to half its length takes eight times the lump" {
  drawing = Sample.vase.drawing()
  plain = make(Drawing { ..drawing, shrinkage: 0 }).lump
  expect (make(Drawing { ..drawing, shrinkage: 500 }).lump - 8 * plain).abs() <= 16
}

test "the stages come in order, and a flat foot isn't hollowed" {
  expect make(Sample.bowl.drawing()).stages.map(stage => stage.step) == [
    :center,
    :open,
    :widen,
    :pull(1),
    :pull(2),
    :pull(3),
    :pull(4),
    :pull(5),
    :rough_shape,
    :final_shape,
    :trim_side,
    :trim_foot,
    :fire,
  ]
  expect not make(Sample.tube.drawing()).stages.any(stage => stage.step is :trim_foot)
}

test "a stage is found by its step, and the last cut is the foot's if that's hollowed" {
  (bowl, tube) = (make(Sample.bowl.drawing()), make(Sample.tube.drawing()))
  expect bowl.stage_of(:widen) == 2 and bowl.pot_after(:widen) == bowl.stages[2].pot
  expect bowl.last_pull() == :pull(5)
  expect bowl.last_cut() == :trim_foot and tube.last_cut() == :trim_side
}

test "each pull raises the wall, and trimming leaves its height alone" {
  stages = make(each(Sample.all).drawing()).stages
  for i in 1..stages.size {
    (before, after) = (stages[i - 1].pot, stages[i].pot)
    if stages[i].step is :pull(_) { expect after.height() > before.height() }
    if stages[i].step.is_trimming() {
      expect after.height().is_near(before.height(), 5.0) and after.trimmings > before.trimmings
    }
  }
}

fn expect_true_gap(plan: Plan) {
  drawn =
    plan.drawing.outline.points.map(point => Spot { x: F64(point.radius), y: F64(point.height) })
  fired = Sides.of(plan.pot(), scale: 1.0 - F64(plan.drawing.shrinkage) / 1000.0).outside
  gap = F64(plan.gap())
  for spot in drawn { expect spot.distance_to_lines(fired) <= gap }
  for spot in fired { expect spot.distance_to_lines(drawn) <= gap }
}

test "everyday pots meet the tightest tolerance, by a plain measure too" {
  plan = make(Drawing { ..each(Sample.all).drawing(), tolerance: each(100, 500) })
  expect_true_gap(plan)
}

// Only a wall with under 20 mm² of clay in a level cut can be out by 0.05 mm from rounding.
fn is_slight(drawing: Drawing) -> Bool {
  profile.of(drawing).levels.any(level => {
    pi * F64(level.section.outer.pow(2) - level.section.inner.pow(2)) < 20e6
  })
}

test "any drawing gets a true plan, unless it's closed or too slight for its tolerance" (
  design: Design,
) {
  drawing = design.drawing()
  plan = make(drawing) catch e {
    expect e is profile.Closed(_) or is_slight(drawing)
    return
  }

  expect_true_gap(plan)
}

test "a thimble that whole units can't match is refused, with the tolerance that it needs" {
  thimble = "wall 0.5\nshrink 0\nfoot 0\n0 2\n9 2\n"
  expect make(reader.read(thimble + "tolerance 0.1")) fails OutOfTolerance { gap: 101..=200 }
  expect make(reader.read(thimble + "tolerance 0.2")).gap() <= 200
}

test "the gap allows for radii that are rounded to micrometers" {
  expect_true_gap(make(reader.read("wall 0.7\nfloor 0.6\nfoot 0\nshrink 0.1\n0 355.6\n63.7 246.3")))
}

// Returns how far whole units can put a level from its height, in micrometers. Weighing the lump
// and the two trimmings each round by half a unit, and lengths are whole micrometers.
fn rounding(pot: Pot) -> F64 {
  2.0 + 1500.0 / (pot.sections.map(ruler.area).min() else panic("a pot has sections"))
}

// Measures the fired pot from its clay alone, and compares it with the drawing's figures.
fn expect_as_drawn(plan: Plan) {
  (drawing, slack) = (plan.drawing, rounding(plan.pot()))
  fired = Sides.of(plan.pot(), scale: 1.0 - F64(drawing.shrinkage) / 1000.0)
  (wall, leeway) = (F64(drawing.wall), F64(drawing.wall) / 10.0 + 2.0 * slack)
  underside = fired.inside.find_where(spot => spot.x == 0.0) else panic("a pot has a floor")
  floor_top = fired.inside.find_last_where(spot => spot.x == 0.0) else panic("a pot has a floor")

  // The wall is nowhere too thin, and nowhere too thick.
  expect fired.thinnest(floor_top + 1) >= wall - leeway
  for top in floor_top + 2..fired.inside.size {
    (below, above) = (fired.inside[top - 1], fired.inside[top])
    middle = Spot { x: (below.x + above.x) / 2.0, y: (below.y + above.y) / 2.0 }
    for spot in [below, middle, above] {
      expect spot.distance_to_lines(fired.outside) <= wall + leeway
    }
  }

  // The floor has no gap in it, and ends where the drawing says.
  expect fired.inside[underside..floor_top].all(spot => spot.x == 0.0)
  expect fired.inside[floor_top].y.is_near(F64(drawing.foot + drawing.floor), slack)
  expect fired.inside[floor_top + 1].y.is_near(F64(drawing.foot + drawing.floor), slack)

  // The foot is hollowed as deep as it was drawn and as far out as a wall allows, if there's room.
  hollow = if underside > 0 {
    fired.inside[..underside]
  } else {
    [Spot { x: 0.0, y: 0.0 }, Spot { x: 0.0, y: F64(drawing.foot) }]
  }

  ring = ruler.distance_between(hollow, fired.outside)
  if underside > 0 {
    expect hollow.all(spot => spot.x == hollow[0].x) and ring.is_near(wall, leeway)
    expect fired.inside[underside - 1].y.is_near(F64(drawing.foot), slack)
    expect fired.inside[underside].y.is_near(F64(drawing.foot), slack)
  } else {
    expect drawing.foot == 0 or ring <= wall + leeway
  }
}

test "the wall, floor and foot of an everyday pot come out as they were drawn" {
  expect_as_drawn(make(each(Sample.all).drawing()))
}

test "the wall, floor and foot of any drawing come out as they were drawn" (design: Design) {
  expect_as_drawn(make(design.drawing()) catch _ { return })
}

test "the wall keeps its thickness where its inside bends both ways in one slice" {
  // This wall was once only 4.5 mm thick, just under the step.
  points = "0 7.5\n326.1 19.1\n415 19.3\n415.1 9.8\n502.1 74.9"
  expect_as_drawn(
    make(reader.read("wall 5.8\nfloor 0.5\nfoot 0\nshrink 0\ntolerance 0.1\n{points}"))
  )
}

test "the rough shape of any drawing keeps half of its wall, however jagged" (design: Design) {
  plan = make(design.drawing()) catch _ { return }
  rough = plan.stages.find_where(stage => stage.step is :rough_shape) else panic("no shaping")
  wall_start = plan.profile.wall_start
  walls = [rough, rough + 1].map(stage => {
    sides = Sides.of(plan.stages[stage].pot)
    ruler.distance_between(sides.inside[wall_start..], sides.outside[wall_start..])
  })

  expect walls[0] >= min(walls[1], F64(plan.drawing.wet(plan.drawing.wall))) / 2.0
}
