import ./plan
import ./pot { Section }
import ./ruler { Sides }
import ./samples { Design }

// Each level is a height, an inner radius and an outer one, in mm.
fn thinnest_mm(levels: [(Int, Int, Int)]) -> Text {
  sections = levels.map(((_, inner, outer)) => Section { inner: inner * 1000, outer: outer * 1000 })
  pot = Pot.filling(sections, levels.map(level => F64(level.0 * 1000)))
  (thinnest(pot, wall_start: 0) / 1000.0).to_fixed(2)
}

test "a wall is measured square to its surface, from whichever side has the corner" {
  expect thinnest_mm([(0, 45, 50), (30, 45, 50)]) == "5.00"
  expect thinnest_mm([(0, 45, 50), (30, 85, 90)]) == "3.00"
  expect thinnest_mm([(0, 40, 50), (30, 85, 90), (60, 40, 130)]) == "3.00"
  expect thinnest_mm([(0, 45, 99), (30, 45, 50), (60, 85, 130)]) == "3.00"
}

test "the thinnest wall agrees with a plain ruler at any stage of any pot" (
  design: Design,
  stage: u16,
) {
  planned = plan.make(design.drawing()) catch _ { return }
  (pot, wall_start) =
    (planned.stages[Int(stage) % planned.stages.size].pot, planned.profile.wall_start)
  expect thinnest(pot, wall_start).is_near(Sides.of(pot).thinnest(wall_start), 0.01)
}
