import math { pi }
import ./samples { Sample }

test "a straight tube takes the clay that a hand calculation gives" {
  plan = make(Sample.tube.drawing())
  floor = pi * 50.0 * 50.0 * 5.0
  wall = pi * (50.0 * 50.0 - 45.0 * 45.0) * 100.0

  // The skirt is a triangle, 5 mm wide and 21.67 mm tall, turned about the axis.
  skirt = 5.0 * 21.667 / 2.0 * 2.0 * pi * (50.0 + 5.0 / 3.0)

  // Its tip is inside the slice from 20.625 to 22.188 mm, so it's drawn out to that slice's top.
  tip = 0.24 * (22.188 - 21.667) / 2.0 * 2.0 * pi * 50.0
  expect F64(plan.pot().clay()).is_near(floor + wall, 2.0)
  expect F64(plan.pot().trimmings).is_near(skirt + tip, 4.0)
}

test "clay that shrinks to half its length takes eight times the lump" {
  drawing = Sample.vase.drawing()
  plain = make(Drawing { ..drawing, shrinkage: 0 }).lump
  expect (make(Drawing { ..drawing, shrinkage: 500 }).lump - 8 * plain).abs() <= 16
}

test "the stages come in order, and a flat foot isn't hollowed" {
  expect make(Sample.bowl.drawing()).stages.map(stage => stage.step) == [
    :center,
    :open,
    :widen,
    :pull(1),
    :pull(2),
    :pull(3),
    :pull(4),
    :pull(5),
    :rough_shape,
    :final_shape,
    :trim_side,
    :trim_foot,
    :fire,
  ]
  expect not make(Sample.tube.drawing()).stages.any(stage => stage.step is :trim_foot)
}

test "each pull raises the wall, and trimming leaves its height alone" {
  stages = make(each(Sample.all).drawing()).stages
  for i in 1..stages.size {
    (before, after) = (stages[i - 1].pot, stages[i].pot)
    if stages[i].step is :pull(_) { expect after.height() > before.height() }
    if stages[i].step.is_trimming() {
      expect after.height().is_near(before.height(), 5.0) and after.trimmings > before.trimmings
    }
  }
}
