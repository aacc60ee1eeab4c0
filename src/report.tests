import ./drawing { Slurry }
import ./reader
import ./ruler { Sides }
import ./samples { Design, Everyday, survey_of }

test "every printed length is what a plain ruler finds in the clay" (design: Design, pull: u16) {
  planned = plan.make(design.drawing()) catch _ { return }
  survey = survey_of(planned)
  one_pull = Step.pull(1 + Int(pull) % planned.pull_count())
  for at, stage in planned.stages {
    if stage.step is :pull(_) and stage.step != one_pull { continue }
    shrinkage = if stage.step is :fire { F64(planned.drawing.shrinkage) / 1000.0 } else { 0.0 }
    sides = Sides.of(stage.pot, scale: (1.0 - shrinkage) / 1000.0)
    [_, height, width, wall, ..] = stage_row(survey, at) else panic("a row has those columns")
    expect is_rounded(height, sides.outside[sides.outside.size - 1].y)
    expect is_rounded(width, 2.0 * (sides.outside.map(spot => spot.x).max() else 0.0))
    expect wall.is_empty() == (stage.step is :center | :open | :rough_shape)
    if not wall.is_empty() {
      expect is_rounded(wall, sides.thinnest(planned.profile.wall_start))
    }
  }
}

fn is_rounded(printed: Str, length: F64) -> Bool {
  printed.to_float() is some(number) and number.is_near(length, 0.050_001)
}

test "a wall that comes out thinner than it was drawn is printed as it is" {
  // The slices cut across the curve of this belly, which a loose tolerance lets them do.
  planned =
    plan.make(reader.read("wall 20\nshrink 0\ntolerance 5\n0 100\n300 400\n500 100\n900 300"))
  [_, _, _, wall, ..] =
    stage_row(survey_of(planned), planned.stages.size - 1) else panic("a row has a wall")
  expect wall == "19.6"
}

// Returns the figure that comes after some words in the printed plan.
fn figure_after(printed: Str, words: Str) -> Text? {
  "{(try printed.cut_text("{words} ").1).cut(' ').0}"
}

fn floor_top(sides: Sides) -> F64 {
  (sides.inside.last_where(spot => spot.x == 0.0) else panic("a pot has a floor")).y
}

fn expect_true_floor(planned: Plan) {
  (drawing, printed) = (planned.drawing, text(survey_of(planned)))
  told = figure_after(printed, "Leave the floor") else panic("the plan gives no floor")
  needed = F64(drawing.floor + drawing.foot) / F64(1000 - drawing.shrinkage)
  expect is_rounded(told, needed)

  // These are the floors from the opening to the last pull.
  shown = planned.stages[1..3 + planned.pull_count()].map(
    stage => floor_top(Sides.of(stage.pot, scale: 0.001))
  )
  (opened, widened) = (shown[0], shown[1])
  warnings = ["opens", "spreads"].map(verb => figure_after(printed, "The picture {verb} it to"))

  // A pupil who copies any of them is warned of one that's as thin, or is safe.
  for floor in shown {
    expect floor >= 0.9 * needed
      or warnings.any(warning => warning?.to_float() is some(owned) and owned <= floor + 0.050_001)
  }

  match warnings[0] {
    some(figure) => expect opened < min(0.9 * needed, widened) and is_rounded(figure, opened)
    none => expect opened >= min(0.9 * needed, widened)
  }

  match warnings[1] {
    some(figure) => expect widened < 0.9 * needed and is_rounded(figure, widened)
    none => expect widened >= 0.9 * needed
  }
}

test "the floor to leave shrinks to the floor plus the foot, and a thinner one is owned up to" (
  design: Design,
) {
  expect_true_floor(plan.make(design.drawing()) catch _ { return })
}

test "any everyday pot is told the right floor to leave, and a thinner one is owned up to" (
  pot: Everyday,
) {
  expect_true_floor(plan.make(pot.drawing()))
}

type SlenderRadius = Int where 10 <= it <= 30
type SlenderHeight = Int where 100 <= it <= 400

test "any slender pot is told the right floor to leave, and a thinner one is owned up to" (
  foot: SlenderRadius,
  rim: SlenderRadius,
  height: SlenderHeight,
) {
  expect_true_floor(plan.make(reader.read("wall 5\nshrink 12\n0 {foot}\n{height} {rim}")))
}

test "the rim to throw shrinks to the drawing's, and the depth is the thrown pot's" (
  design: Design,
) {
  planned = plan.make(design.drawing()) catch _ { return }
  (drawing, printed) = (planned.drawing, text(survey_of(planned)))
  rim = drawing.outline.points[drawing.outline.points.size - 1]
  told = figure_after(printed, "Throw the rim") else panic("the plan gives no rim")

  // A wet radius is rounded up to a micrometer.
  wet_width = F64(2 * rim.radius) / F64(1000 - drawing.shrinkage)
  expect is_rounded(told, wet_width) or is_rounded(told, wet_width + 0.002)

  thrown =
    planned.stages.first_where(stage => stage.step is :final_shape) else panic("it's not shaped")
  inside = Sides.of(thrown.pot, scale: 0.001).inside
  floor = inside.find_last_where(spot => spot.x == 0.0) else panic("a pot has a floor")
  depth = figure_after(printed, "and the inside") else panic("the plan gives no depth")
  expect is_rounded(depth, inside[inside.size - 1].y - inside[floor + 1].y)
}

test "slurry only adds a line, with the fewest grams that leave the lump" (
  design: Design,
  slurry: Slurry,
) {
  planned = plan.make(design.drawing()) catch _ { return }
  printed = text(survey_of(plan.make(Drawing { ..planned.drawing, slurry })))
  var expected = text(survey_of(planned))
  if slurry > 0 {
    told = figure_after(printed, "Weigh out") else panic("the plan gives nothing to weigh out")
    grams = told.replace(",", "").to_int() else panic("{told} isn't a number")

    // These are in micrograms.
    (lump, kept_of_a_gram) = (1900 * planned.lump, 1_000_000 - 10_000 * slurry)
    expect (grams - 1) * kept_of_a_gram < lump <= grams * kept_of_a_gram
    expected = expected.replace(
      "wet.\n",
      "wet.\nWeigh out {grams.with_commas()} g, to allow {slurry}% for slurry.\n",
    )
  }

  expect printed == expected
}
