// The plan in words, for standard output and for the picture's captions.
import unicode
import ./capacity
import ./drawing { Drawing, millimeters }
import ./overhang { Overhang }
import ./plan { Plan, Step }
import ./survey { Opening, Survey }

pub fn describe(drawing: Drawing) -> Text {
  height = millimeters(F64(drawing.outline.height()))
  width = millimeters(F64(2 * drawing.outline.widest_radius()))
  wall = millimeters(F64(drawing.wall))
  shrinkage = F64(drawing.shrinkage) / 10.0
  "{height} mm tall and {width} mm wide, with a {wall} mm wall, after shrinking by {shrinkage}%"
}

pub fn volume(milliliters: Int) -> Text { "{milliliters.with_commas()} ml" }

pub fn grams(whole: Int) -> Text { "{whole.with_commas()} g" }

pub fn percent(share: F64) -> Text { "{share.to_fixed(1)}%" }

fn describe_capacity(plan: Plan) -> Text {
  brimful = "It holds {volume(capacity.to_the_rim(plan))} to the rim"
  if plan.drawing.headroom == 0 { return "{brimful}." }
  headroom = millimeters(F64(plan.drawing.headroom))
  "{brimful}, and {volume(capacity.below_headroom(plan))} to {headroom} mm below it."
}

// Returns none if the drawing asked for no sizing.
fn describe_size(survey: Survey) -> Text? {
  sized = "Sized to {try survey.sized.percent}% of the drawing"
  ball = survey.plan().drawing.ball else return "{sized}."
  "{sized}, which leaves {grams(ball - survey.weights.to_take())} of the ball."
}

// Returns the lines that follow the pot's measurements: its capacity, and any size.
pub fn summary(survey: Survey) -> List<Text> {
  var lines: List<Text> = [describe_capacity(survey.plan())]
  if describe_size(survey) is some(size) { lines.push(size) }
  lines
}

pub fn lump_weight(survey: Survey) -> Text { "about {grams(survey.weights.lump)}" }

fn describe_lump(survey: Survey) -> Text {
  plan = survey.plan()
  start = "Start with {plan.lump.with_commas()} units of clay, {lump_weight(survey)}. A unit is 1 mm³, wet."
  weighed = survey.weights.with_slurry else return start
  "{start}\nWeigh out {grams(weighed)}, to allow {plan.drawing.slurry}% for slurry."
}

pub fn title(plan: Plan, step: Step) -> Text {
  match step {
    :center => "Center the lump"
    :open => "Open it"
    :widen => "Widen the floor"
    :pull(pull) => "Pull {pull} of {plan.pull_count()}"
    :rough_shape => "Rough out the shape"
    :final_shape => "Finish the shape"
    :trim_side => "Trim the side"
    :trim_foot => "Hollow the foot"
    :fire => "Dry and fire"
  }
}

fn describe_full_floor(survey: Survey) -> Text {
  match survey.after(survey.plan().last_pull()).full_floor_height {
    some(height) => "With the full floor, the last pull only reaches {millimeters(height)} mm."
    none => "With the full floor, no clay is left for a wall that wide."
  }
}

fn describe_floor(survey: Survey) -> Text {
  floor = survey.floors
  var advice = "Leave the floor {millimeters(floor.to_leave)} mm thick when you open it."
  if floor.is_opened_too_deep() {
    advice += " The picture opens it to {millimeters(floor.opened)} mm, which is too thin."
  }

  if floor.is_spread() {
    advice += " The picture spreads it to {millimeters(floor.widened)} mm until shaping."
    advice += "\n{describe_full_floor(survey)}"
  }

  advice
}

fn describe_opening(survey: Survey) -> Text {
  Opening { rim, depth } = survey.after(:final_shape).opening else panic("shaping gives it")
  "Throw the rim {millimeters(rim)} mm wide, and the inside {millimeters(depth)} mm deep."
}

pub fn describe_fit(plan: Plan) -> Text {
  gap = (F64(plan.gap().round_up(10)) / 1000.0).to_fixed(2)
  tolerance = millimeters(F64(plan.drawing.tolerance))
  "Fired, it's within {gap} mm of the drawing. The tolerance is {tolerance} mm."
}

// Heights are the drawing's.
pub fn describe_overhang(flag: Overhang) -> Text {
  (low, high) = (flag.points[0].height, flag.points[flag.points.size - 1].height)
  side = if flag.leans_out() { "out" } else { "in" }
  degrees = F64(flag.steepest.abs()) / 10.0
  "{millimeters(low)} to {millimeters(high)} mm: leans {side} up to {degrees}°"
}

pub fn overhang_heading(survey: Survey) -> Text {
  count = survey.overhangs.size
  found = if count == 0 { "No overhang" } else { count.with_noun("overhang", "overhangs") }
  "{found} beyond the limit of {survey.plan().drawing.overhang}°"
}

fn overhang_list(survey: Survey) -> Text {
  (flags, heading) = (survey.overhangs, overhang_heading(survey))
  if flags.is_empty() { return "{heading}." }
  "Warning: {heading}.\n{flags.map(flag => "  {describe_overhang(flag)}").join("\n")}"
}

fn stage_row(survey: Survey, at: Int) -> List<Text> {
  (stage, measured) = (survey.plan().stages[at], survey.readings[at])
  [
    title(survey.plan(), stage.step),
    millimeters(measured.height),
    millimeters(measured.width),
    measured.wall.map(millimeters) else "",
    measured.thinned.map(percent) else "",
    stage.pot.clay().with_commas(),
    stage.pot.trimmings.with_commas(),
  ]
}

fn stage_table(survey: Survey) -> Text {
  var rows: List<List<Text>> = [
    ["Stage", "Height", "Width", "Wall", "Thinned", "In the pot", "Trimmings"],
  ]
  for at in 0..survey.readings.size { rows.push(stage_row(survey, at)) }
  unicode.format_table(rows, [:left, :right, :right, :right, :right, :right, :right])
}

// These are written as a drawing has them.
fn point_list(drawing: Drawing) -> Text {
  lines = drawing.knots.map(knot => {
    (height, radius) = (millimeters(F64(knot.point.height)), millimeters(F64(knot.point.radius)))
    "  {height} {radius}{if knot.is_corner { " corner" } else { "" }}\n"
  })

  "\nThe points at this size:\n{lines.join("")}"
}

pub fn text(survey: Survey) -> Text {
  plan = survey.plan()
  points = if survey.sized.percent is none { "" } else { point_list(plan.drawing) }
  """
    {plan.drawing.name}
    {describe(plan.drawing)}
    {summary(survey).join("\n")}

    {describe_lump(survey)}
    Lengths are in mm. No pull thins the wall by more than {plan.drawing.thinning}%.
    {describe_floor(survey)}
    {describe_opening(survey)}

    {stage_table(survey)}
    {describe_fit(plan)}
    {overhang_list(survey)}
    {points}
    """
}
