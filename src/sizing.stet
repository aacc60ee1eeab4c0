// Sizes a drawing to a ball of clay, or to what it must hold. Only its points change.
//
// The sizes are tried one by one. A search by halves could miss the right one, since any size may
// be refused, and rounding the points can make a larger size the lighter one.
import ./capacity
import ./curve { Knot }
import ./drawing { Drawing }
import ./outline { Point }
import ./plan { Plan }
import ./reader
import ./weighing { is_enough }

const smallest = 25
const largest = 400

pub type Percent = Int where smallest <= it <= largest

// Lengths are in micrometers.
fn scaled(length: Int, percent: Percent) -> Int {
  // It's the nearest tenth of a millimeter, and a half goes up.
  claim result % 100 == 0, -5000 < 100 * result - length * percent <= 5000

  (length * percent + 5000).floor_div(10_000) * 100
}

// Returns none if the points at this size would be refused as a drawing.
fn plan_at(drawing: Drawing, percent: Percent) -> Plan? {
  // The settings stay as they were given.
  claim if result is some(made) {
    identical(made.drawing, Drawing {
      ..drawing,
      knots: made.drawing.knots,
      outline: made.drawing.outline,
    })
  }

  knots = drawing.knots.map(knot => Knot {
    ..knot,
    point: Point {
      height: scaled(knot.point.height, percent),
      radius: scaled(knot.point.radius, percent),
    },
  })

  plan.make(reader.redraw(drawing, knots)) catch _ { return none }
}

// `percent` is none if the drawing asks for no sizing.
pub data Sized { plan: Plan, percent: Percent? }

// The figures are in grams, and in milliliters.
pub type Unmet = ball(Int) | capacity(Int) | too_heavy(percent: Percent, needed: Int)

pub Unmet is Shown {
  fn text(self) -> Text {
    no_size = "no size from {smallest}% to {largest}%"
    match self {
      :ball(grams) => "{no_size} suits the ball: none makes a pot from {grams.with_commas()} g"
      :capacity(milliliters) =>
        "{no_size} has the capacity: none makes a pot that holds {milliliters.with_commas()} ml"
      :too_heavy(percent, needed) =>
        "the pot holds enough at {percent}%, and there it needs a ball of {needed.with_commas()} g"
    }
  }
}

fn largest_from(drawing: Drawing, ball: Int) -> Sized {
  claim if succeeds { is_enough(ball, drawing.slurry, result.plan.lump) }
  claim if succeeds {
    result.percent is some(chosen) and identical(plan_at(drawing, chosen), result.plan)
  }

  // No larger size would do, and it only fails if none would.
  claim every percent in 25..401 {
    if plan_at(drawing, percent) returns some(other)
        and is_enough(ball, drawing.slurry, other.lump) {
      succeeds and result.percent is some(chosen) and percent <= chosen
    }
  }

  for percent in reverse smallest..largest + 1 {
    plan = plan_at(drawing, percent) else continue
    if plan.grams_to_weigh() <= ball { return Sized { plan, percent } }
  }

  fail Unmet.ball(ball)
}

fn smallest_holding(drawing: Drawing, milliliters: Int) -> Sized {
  claim if succeeds { capacity.below_headroom(result.plan) >= milliliters }
  claim if succeeds and drawing.ball is some(ball) {
    is_enough(ball, drawing.slurry, result.plan.lump)
  }

  claim if succeeds {
    result.percent is some(chosen) and identical(plan_at(drawing, chosen), result.plan)
  }

  // No smaller size would do. If any would, it only fails for the ball.
  claim every percent in 25..401 {
    if plan_at(drawing, percent) returns some(other)
        and capacity.below_headroom(other) returns held
        and held >= milliliters {
      if succeeds {
        result.percent is some(chosen) and chosen <= percent
      } else {
        drawing.ball is not none
      }
    }
  }

  for percent in smallest..largest + 1 {
    plan = plan_at(drawing, percent) else continue
    if capacity.below_headroom(plan) < milliliters { continue }
    needed = plan.grams_to_weigh()
    if drawing.ball is some(ball) and needed > ball { fail Unmet.too_heavy(percent, needed) }
    return Sized { plan, percent }
  }

  fail Unmet.capacity(milliliters)
}

pub fn choose(drawing: Drawing) -> Sized {
  // The pot never needs more clay than the ball, or holds less than was asked.
  claim if succeeds and drawing.ball is some(ball) {
    is_enough(ball, drawing.slurry, result.plan.lump)
  }

  claim if succeeds and drawing.holds is some(asked) {
    capacity.below_headroom(result.plan) >= asked
  }

  // It's filled to the headroom that was asked for, and allows for the slurry that was given.
  claim if succeeds { result.plan.drawing.headroom == drawing.headroom }
  claim if succeeds { result.plan.drawing.slurry == drawing.slurry }

  if drawing.holds is some(milliliters) { return smallest_holding(drawing, milliliters) }
  if drawing.ball is some(ball) { return largest_from(drawing, ball) }
  Sized { plan: plan.make(drawing), percent: none }
}
