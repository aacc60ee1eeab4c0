import ./drawing { Slurry }
import ./report
import ./ruler { Sides }
import ./samples { Design, Everyday }
import ./survey { Survey }

const settings = "name Cup\nwall 4\nshrink 12\nfloor 6\nfoot 3\nthinning 20\nheadroom 5\n"

test "a size changes the points, with halves rounded up, and leaves corners and settings alone" {
  drawing = reader.read(settings + "0 35\n3 35 corner\n10.1 41.3\n95 41")
  expect plan_at(drawing, 150)?.drawing
    == reader.read(settings + "0 52.5\n4.5 52.5 corner\n15.2 62\n142.5 61.5")
  expect plan_at(drawing, 100)?.drawing == drawing
}

test "a size is skipped for anything that a drawing is refused for" {
  (file, made, refused) = each(
    ("wall 5\n0 300\n1000 300", 200, 201),                    // It's too tall.
    ("wall 5\n0 1000\n300 1000", 200, 201),                   // It's too wide.
    ("wall 1\n0 4\n1 40 corner\n80 40", 49, 48),              // The foot is too narrow.
    ("wall 2\n0 40\n50 40\n50.1 41\n80 40", 50, 49),          // Two points are at one height.
    ("wall 5\n0 40\n20 40", 51, 50),                          // The floor reaches the rim.
    ("wall 6\n0 40\n60 30\n90 6\n120 20", 101, 100),          // The neck is closed.
    ("wall 0.5\nfoot 0\ntolerance 0.1\n0 2\n9 2", 300, 100),  // It misses the tolerance.
  )

  drawing = reader.read("shrink 0\n{file}")
  expect plan_at(drawing, made) is not none and plan_at(drawing, refused) is none
}

// A slow, plain model: it writes the drawing out at every size, as a teacher would by trial.
fn by_trial(drawing: Drawing) -> List<(Int, Plan)> {
  var made = List<(Int, Plan)>()
  for percent in 25..=400 {
    points = drawing.knots.map(knot => {
      tenths = [knot.point.height, knot.point.radius].map(
        length => (F64(length / 100 * percent) / 100.0).round()
      )
      "{tenths[0] / 10.0} {tenths[1] / 10.0} {if knot.is_corner { "corner" } else { "" }}\n"
    })

    planned = plan.make(reader.read(settings_of(drawing) + points.join(""))) catch _ { continue }
    made.push((percent, planned))
  }

  made
}

// Writes every setting but `ball` and `holds`.
fn settings_of(drawing: Drawing) -> Text {
  """
    name {drawing.name}
    wall {F64(drawing.wall) / 1000.0}
    floor {F64(drawing.floor) / 1000.0}
    foot {F64(drawing.foot) / 1000.0}
    shrink {F64(drawing.shrinkage) / 10.0}
    thinning {drawing.thinning}
    overhang {drawing.overhang}
    tolerance {F64(drawing.tolerance) / 1000.0}
    headroom {F64(drawing.headroom) / 1000.0}
    slurry {drawing.slurry}

    """
}

// Returns the clay that a pot takes, with its slurry.
fn grams(planned: Plan) -> F64 {
  F64(planned.lump * 19) / F64(10_000 - 100 * planned.drawing.slurry)
}

// Measures the fired pot below its headroom. The ruler is in centimeters.
fn measured_milliliters(planned: Plan) -> F64 {
  fired = Sides.of(planned.pot(), scale: F64(1000 - planned.drawing.shrinkage) / 1e7)
  fired.volume_below(fired.inside[fired.inside.size - 1].y - F64(planned.drawing.headroom) / 1e4)
}

// Checks the size or the refusal against the model, and draws the printed points afresh.
fn expect_as_by_trial(drawing: Drawing, made: [(Int, Plan)]) {
  ball = drawing.ball else 0
  found = if drawing.holds is some(asked) {
    made.first_where(((_, planned)) => capacity.below_headroom(planned) >= asked)
  } else {
    made.last_where(((_, planned)) => grams(planned) <= F64(ball))
  }

  (percent, expected) = found else {
    unmet = drawing.holds.map(asked => Unmet.capacity(asked)) else Unmet.ball(ball)
    _ = choose(drawing) catch e {
      expect e is Unmet(reason) and reason == unmet
      return
    }

    panic("no size should suit")
  }

  if drawing.ball is not none and grams(expected) > F64(ball) {
    _ = choose(drawing) catch e {
      expect e is Unmet(:too_heavy(at, needed))
        and at == percent
        and F64(needed) == grams(expected).ceil()
      return
    }

    panic("the ball should be too light")
  }

  sized = choose(drawing)
  survey = Survey.of(sized)
  expect sized.percent == percent and sized.plan.stages == expected.stages
  if drawing.holds is some(asked) {
    expect measured_milliliters(sized.plan) * (1.0 + 1e-11) >= F64(asked)
  }

  if drawing.ball is not none {
    taken = if drawing.slurry == 0 { grams(expected).round() } else { grams(expected).ceil() }
    left = ball - (taken.to_int() else panic("a lump has a weight"))
    expect left >= 0
    expect report.summary(survey)[1]
      == "Sized to {percent}% of the drawing, which leaves {left.with_commas()} g of the ball."
  }

  (printed, some(points)) = report.text(survey).cut_text("\nThe points at this size:\n")
    else panic("the plan gives no points")
  redrawn = plan.make(reader.read(settings_of(drawing) + points))
  expect redrawn.stages == sized.plan.stages
  expect report.text(samples.survey_of(redrawn)).lines()
    == printed.lines().filter(line => not line.starts_with("Sized to "))
}

// A goal is put at what some size needs or gives, or one off it, since that's where the choice
// turns.
data Goal {
  near: u16,
  ball_off_by: Offset,
  holds_off_by: Offset,
  headroom: Millimeters,
  slurry: Slurry,
}

type Offset = Int where -1 <= it <= 1
type Millimeters = Int where 0 <= it <= 30

fn expect_true_sizes(drawn: Drawing, goal: Goal) {
  drawing = Drawing { ..drawn, headroom: 1000 * goal.headroom, slurry: each(0, goal.slurry) }
  made = by_trial(drawing)
  var ball = 1, holds = 1
  if not made.is_empty() {
    aim = made[Int(goal.near) % made.size].1
    ball = (grams(aim).ceil() + F64(goal.ball_off_by)).to_int_clamped(1, 1_000_000)
    holds = (capacity.below_headroom(aim) + goal.holds_off_by).clamp(1, 1_000_000)
  }

  expect_as_by_trial(Drawing { ..drawing, ball }, made)
  expect_as_by_trial(Drawing { ..drawing, holds }, made)
  expect_as_by_trial(Drawing { ..drawing, ball, holds }, made)
}

test "an everyday pot gets the size that trial finds, and its printed points give its plan" (
  pot: Everyday,
  goal: Goal,
) {
  set_time_limit(120s)
  expect_true_sizes(pot.drawing(), goal)
}

test "any drawing gets the size that trial finds, and its printed points give its plan" (
  design: Design,
  goal: Goal,
) {
  set_time_limit(120s)
  expect_true_sizes(design.drawing(), goal)
}

test "a pot that has no wall as it's written is sized to one that has" {
  sized = choose(reader.read("wall 5\nshrink 12\nholds 1\n0 40\n10 40"))
  expect sized.percent == 103
}

test "a drawing that's a pot at no size is refused for its goal" {
  closed = "wall 20\nshrink 12\n0 4\n90 4\n"
  expect choose(reader.read(closed + "ball 1000000")) fails Unmet.ball(1_000_000)
  expect choose(reader.read(closed + "holds 1")) fails Unmet.capacity(1)
}

test "the sizes end at 25% and 400%" {
  expect choose(reader.read(settings + "holds 1\n0 100\n200 100")).percent == 25
  expect choose(reader.read(settings + "ball 1000000\n0 100\n200 100")).percent == 400
}
