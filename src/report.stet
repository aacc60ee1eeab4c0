// The plan in words, for standard output and for the picture's captions.
import unicode
import ./capacity
import ./drawing { Drawing, millimeters }
import ./floors
import ./gauge
import ./overhang { Overhang }
import ./plan { Plan, Step }
import ./survey { Survey }
import ./weighing

pub fn describe(drawing: Drawing) -> Text {
  height = millimeters(F64(drawing.outline.height()))
  width = millimeters(F64(2 * drawing.outline.widest_radius()))
  wall = millimeters(F64(drawing.wall))
  shrinkage = F64(drawing.shrinkage) / 10.0
  "{height} mm tall and {width} mm wide, with a {wall} mm wall, after shrinking by {shrinkage}%"
}

pub fn volume(milliliters: Int) -> Text { "{milliliters.with_commas()} ml" }

fn describe_capacity(plan: Plan) -> Text {
  brimful = "It holds {volume(capacity.to_the_rim(plan))} to the rim"
  if plan.drawing.headroom == 0 { return "{brimful}." }
  headroom = millimeters(F64(plan.drawing.headroom))
  "{brimful}, and {volume(capacity.below_headroom(plan))} to {headroom} mm below it."
}

// Returns none if the drawing asked for no sizing.
fn describe_size(survey: Survey) -> Text? {
  plan = survey.plan()
  sized = "Sized to {try survey.sized.percent}% of the drawing"
  ball = plan.drawing.ball else return "{sized}."

  // This is the figure that the plan tells the potter to take from the ball.
  taken = if plan.drawing.slurry == 0 {
    weighing.nearest_grams(plan.lump)
  } else {
    plan.grams_to_weigh()
  }

  "{sized}, which leaves {(ball - taken).with_commas()} g of the ball."
}

// Returns the lines that follow the pot's measurements: its capacity, and any size.
pub fn summary(survey: Survey) -> List<Text> {
  var lines: List<Text> = [describe_capacity(survey.plan())]
  if describe_size(survey) is some(size) { lines.push(size) }
  lines
}

pub fn weight(clay: Int) -> Text { "about {weighing.nearest_grams(clay).with_commas()} g" }

// Returns none if there's no slurry to allow for.
pub fn weight_with_slurry(plan: Plan) -> Text? {
  if plan.drawing.slurry == 0 { return none }
  "{plan.grams_to_weigh().with_commas()} g"
}

fn describe_lump(plan: Plan) -> Text {
  start =
    "Start with {plan.lump.with_commas()} units of clay, {weight(plan.lump)}. A unit is 1 mm³, wet."
  weighed = weight_with_slurry(plan) else return start
  "{start}\nWeigh out {weighed}, to allow {plan.drawing.slurry}% for slurry."
}

pub fn title(plan: Plan, step: Step) -> Text {
  match step {
    :center => "Center the lump"
    :open => "Open it"
    :widen => "Widen the floor"
    :pull(pull) => "Pull {pull} of {plan.pull_count()}"
    :rough_shape => "Rough out the shape"
    :final_shape => "Finish the shape"
    :trim_side => "Trim the side"
    :trim_foot => "Hollow the foot"
    :fire => "Dry and fire"
  }
}

// Measures the wall where it's thinnest after a stage, or returns none if it's only roughly formed.
fn wall(plan: Plan, stage: Int) -> F64? {
  (step, pot) = (plan.stages[stage].step, plan.stages[stage].pot)
  match step {
    :center | :open | :rough_shape => none
    // The wall is upright, and as thick all the way up.
    :widen | :pull(_) => F64(pot.sections[plan.profile.wall_start].thickness())
    :final_shape | :trim_side | :trim_foot | :fire =>
      gauge.thinnest(pot, plan.profile.wall_start) * plan.scale_at(step)
  }
}

// What a ruler would show after a stage, in millimeters, and how much a pull thinned the wall.
// `floor` is the thickness to leave, in the stages that open the lump.
pub data Readings { height: Text, width: Text, wall: Text?, thinned: Text?, floor: Text? }

pub fn readings(plan: Plan, stage: Int) -> Readings {
  (step, pot) = (plan.stages[stage].step, plan.stages[stage].pot)
  var thinned: Text? = none
  if step is :pull(_)
      and wall(plan, stage - 1) is some(before)
      and wall(plan, stage) is some(after) {
    thinned = "{(100.0 * (before - after) / before).to_fixed(1)}%"
  }

  Readings {
    height: millimeters(pot.height() * plan.scale_at(step)),
    width: millimeters(F64(2 * pot.widest_radius()) * plan.scale_at(step)),
    wall: wall(plan, stage).map(thickness => millimeters(thickness)),
    thinned,
    floor: if step is :open | :widen { millimeters(plan.drawing.floor_to_leave()) } else { none },
  }
}

// Returns the height that a pull reaches on the full floor, if the picture's has spread.
pub fn full_floor_height(plan: Plan, stage: Int) -> Text? {
  if plan.stages[stage].step is not :pull(_) or not floors.of(plan).is_spread() { return none }
  millimeters(try floors.reach_on_full_floor(plan, stage))
}

fn describe_full_floor(plan: Plan) -> Text {
  match full_floor_height(plan, plan.stage_of(plan.last_pull())) {
    some(height) => "With the full floor, the last pull only reaches {height} mm."
    none => "With the full floor, no clay is left for a wall that wide."
  }
}

fn describe_floor(plan: Plan) -> Text {
  floor = floors.of(plan)
  var advice = "Leave the floor {millimeters(floor.to_leave)} mm thick when you open it."
  if floor.is_opened_too_deep() {
    advice += " The picture opens it to {millimeters(floor.opened)} mm, which is too thin."
  }

  if floor.is_spread() {
    advice += " The picture spreads it to {millimeters(floor.widened)} mm until shaping."
    advice += "\n{describe_full_floor(plan)}"
  }

  advice
}

// The wet sizes to set a gauge to, in millimeters: the rim's outside width, and the inside's depth.
pub data Opening { rim: Text, depth: Text }

pub fn opening(plan: Plan) -> Opening {
  thrown = plan.pot_after(:final_shape)
  (heights, rim) = (thrown.heights(), thrown.rings.size)
  Opening {
    rim: millimeters(F64(2 * thrown.sections[rim].outer)),
    depth: millimeters(heights[rim] - heights[plan.profile.wall_start]),
  }
}

fn describe_opening(plan: Plan) -> Text {
  Opening { rim, depth } = opening(plan)
  "Throw the rim {rim} mm wide, and the inside {depth} mm deep."
}

pub fn describe_fit(plan: Plan) -> Text {
  gap = (F64(plan.gap().round_up(10)) / 1000.0).to_fixed(2)
  tolerance = millimeters(F64(plan.drawing.tolerance))
  "Fired, it's within {gap} mm of the drawing. The tolerance is {tolerance} mm."
}

// Heights are the drawing's.
pub fn describe_overhang(flag: Overhang) -> Text {
  (low, high) = (flag.points[0].height, flag.points[flag.points.size - 1].height)
  side = if flag.leans_out() { "out" } else { "in" }
  degrees = F64(flag.steepest.abs()) / 10.0
  "{millimeters(low)} to {millimeters(high)} mm: leans {side} up to {degrees}°"
}

pub fn overhang_heading(survey: Survey) -> Text {
  count = survey.overhangs.size
  found = if count == 0 { "No overhang" } else { count.with_noun("overhang", "overhangs") }
  "{found} beyond the limit of {survey.plan().drawing.overhang}°"
}

fn overhang_list(survey: Survey) -> Text {
  (flags, heading) = (survey.overhangs, overhang_heading(survey))
  if flags.is_empty() { return "{heading}." }
  "Warning: {heading}.\n{flags.map(flag => "  {describe_overhang(flag)}").join("\n")}"
}

fn stage_table(plan: Plan) -> Text {
  var rows: List<List<Text>> = [
    ["Stage", "Height", "Width", "Wall", "Thinned", "In the pot", "Trimmings"],
  ]
  for at, stage in plan.stages {
    measured = readings(plan, at)
    rows.push([
      title(plan, stage.step),
      measured.height,
      measured.width,
      measured.wall else "",
      measured.thinned else "",
      stage.pot.clay().with_commas(),
      stage.pot.trimmings.with_commas(),
    ])
  }

  unicode.format_table(rows, [:left, :right, :right, :right, :right, :right, :right])
}

// These are written as a drawing has them.
fn point_list(drawing: Drawing) -> Text {
  lines = drawing.knots.map(knot => {
    (height, radius) = (millimeters(F64(knot.point.height)), millimeters(F64(knot.point.radius)))
    "  {height} {radius}{if knot.is_corner { " corner" } else { "" }}\n"
  })

  "\nThe points at this size:\n{lines.join("")}"
}

pub fn text(survey: Survey) -> Text {
  plan = survey.plan()
  points = if survey.sized.percent is none { "" } else { point_list(plan.drawing) }
  """
    {plan.drawing.name}
    {describe(plan.drawing)}
    {summary(survey).join("\n")}

    {describe_lump(plan)}
    Lengths are in mm. No pull thins the wall by more than {plan.drawing.thinning}%.
    {describe_floor(plan)}
    {describe_opening(plan)}

    {stage_table(plan)}
    {describe_fit(plan)}
    {overhang_list(survey)}
    {points}
    """
}
