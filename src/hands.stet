// Shows where the fingertips and the trimming tool meet the clay. Angles are in degrees, clockwise
// from pointing right, as SVG has them.
import markup
import ./cutaway { View }
import ./motion { Frame, Place }
import ./plan { Plan }
import ./svg { Pixel, Track }

// In pixels.
const tip_radius = 9.0

const up = -90.0

// A tip may go straight for this long, if it's within `leeway` pixels of its place halfway there.
const longest_leap_ms = 20
const leeway = 0.25

type Hand = inner_finger | outer_finger | tool

// What a tip rests against: a side of the wall, or the clay under it.
type Rest = outside | inside | below

// The middle of a fingertip or of the tool's loop, and the way from there to the wrist.
data Pose { tip: Pixel, angle: F64, rest: Rest }

// Returns the tip and angle that touch a surface at a place, coming from `side`, which is the angle
// from the surface's own direction to the open air. Only levels from `lowest` up are that surface.
fn touching(surface: [Pixel], lowest: Int, place: Place, side: F64) -> (Pixel, F64) {
  last = surface.size - 1
  level = max(place.level, lowest)
  (from, to) = (surface[level], surface[min(level + 1, last)])
  beyond = if place.level < lowest { 0.0 } else { place.beyond }

  // Looking a little way to each side keeps the hand steady over short rings.
  (behind, ahead) = (surface[max(level - 1, lowest)], surface[min(level + 2, last)])
  angle = (ahead.y - behind.y).atan2(ahead.x - behind.x).to_degrees() + side
  tip = Pixel {
    x: from.x + (to.x - from.x) * beyond + tip_radius * angle.to_radians().cos(),
    y: from.y + (to.y - from.y) * beyond + tip_radius * angle.to_radians().sin(),
  }

  (tip, angle)
}

// Moves a tip sideways to where it just touches a surface, so that clay above or below the place
// can't bury it. `side` is 1 if it comes from outside the pot, and -1 if from the axis.
fn resting_on(surface: [Pixel], tip: Pixel, side: F64) -> Pixel {
  var reach = -F64.infinity()
  for top in 1..surface.size {
    (from, to) = (surface[top - 1], surface[top])
    if min(from.y, to.y) > tip.y + tip_radius or max(from.y, to.y) < tip.y - tip_radius { continue }

    // The tip meets a line at one of its ends, or where the line is square to the tip's radius.
    (dx, dy) = (to.x - from.x, to.y - from.y)
    square_y = tip.y + side * tip_radius * dx / dx.hypot(dy).copysign(dy)
    square = if dy == 0.0 { 0.0 } else { ((square_y - from.y) / dy).clamp(0.0, 1.0) }
    for share in [0.0, square, 1.0] {
      room = tip_radius.powi(2) - (from.y + share * dy - tip.y).powi(2)
      if room >= 0.0 {
        reach = max(reach, side * (from.x + share * dx) + room.sqrt())
      }
    }
  }

  if reach.is_finite() { Pixel { ..tip, x: side * reach } } else { tip }
}

// Returns where the tip has to be to rest against the clay. It stays on its own side of the axis.
fn Pose.rested(self, view: View, wall_start: Int) -> Pose {
  tip = match @rest {
    :outside => resting_on(view.outside, @tip, side: 1.0)
    :inside => resting_on(view.inside[wall_start..], @tip, side: -1.0)
    :below => @tip
  }

  Pose { ..self, tip: Pixel { ..tip, x: max(tip.x, 0.0) } }
}

// The outer finger stays above the wheel head.
fn outside(view: View, place: Place) -> Pose {
  (tip, angle) = touching(view.outside, 0, place, side: 90.0)
  Pose {
    tip: Pixel { ..tip, y: min(tip.y, -tip_radius) },
    angle: min(angle - 30.0, -5.0),
    rest: :outside,
  }
}

// The inner finger stays above the floor.
fn inside(view: View, place: Place, wall_start: Int) -> Pose {
  (tip, angle) = touching(view.inside, wall_start, place, side: -90.0)
  Pose {
    tip: Pixel { ..tip, y: min(tip.y, view.inside[wall_start].y - tip_radius) },
    angle: (angle + 70.0).clamp(-130.0, up),
    rest: :inside,
  }
}

fn pressing_down(x: F64, y: F64) -> Pose {
  Pose { tip: Pixel { x, y: y - tip_radius }, angle: up, rest: :below }
}

// Returns none if the hand has no part in this frame's stage.
fn pose(plan: Plan, frame: Frame, view: View, hand: Hand) -> Pose? {
  (wall_start, rim) = (plan.profile.wall_start, view.outside.size - 1)
  aimed = match (plan.stages[frame.stage].step, hand) {
    (:center, :inner_finger) => pressing_down(0.0, view.outside[rim].y)
    (:open, :inner_finger) => pressing_down(0.0, view.inside[frame.place.level].y)
    (:center | :open, :outer_finger) => outside(view, Place { level: (2 * wall_start + rim) / 3 })
    (:widen | :pull(_) | :rough_shape | :final_shape, :inner_finger) =>
      inside(view, frame.place, wall_start)
    (:widen | :pull(_) | :rough_shape | :final_shape, :outer_finger) => outside(view, frame.place)
    // The cut can undercut the skirt, so following the surface would swing the handle into the pot.
    (:trim_side, :tool) => {
      (tip, _) = touching(view.outside, 0, frame.place, side: -90.0)
      Pose { tip, angle: -25.0, rest: :outside }
    }
    (:trim_foot, :tool) => {
      underside = plan.profile.levels.partition_point(level => level.height < plan.drawing.foot)
      pressing_down(max(view.inside[0].x - tip_radius, 0.0), view.inside[underside].y)
    }
    else => return none
  }

  aimed.rested(view, wall_start)
}

// A hand and the clay at one time.
data Shot { ms: Int, view: View, pose: Pose }

// A browser moves a hand in a straight line between two shots, which could go through the clay. So
// this adds the places that it has to pass on the way.
fn add_detours(edit position: Track, from: Shot, to: Shot, wall_start: Int) {
  if to.ms - from.ms < 2 { return }
  ms = (from.ms + to.ms) / 2
  share = F64(ms - from.ms) / F64(to.ms - from.ms)
  (view, straight) = (from.view.toward(to.view, share), from.pose.tip.toward(to.pose.tip, share))
  halfway = Shot { ms, view, pose: Pose { ..from.pose, tip: straight }.rested(view, wall_start) }
  if to.ms - from.ms <= longest_leap_ms and halfway.pose.tip.x.is_near(straight.x, leeway) {
    return
  }

  add_detours(edit position, from, halfway, wall_start)
  position.add(ms, svg.pair(halfway.pose.tip))
  add_detours(edit position, halfway, to, wall_start)
}

// Each is drawn with its tip at the origin, pointing left.
fn Hand.sketch(self) -> Html {
  match self {
    :inner_finger | :outer_finger => """
      <path d='M58 -11.5L0 -9a9 9 0 0 0 0 18L58 11.5' fill='url(#skin)' stroke='url(#skin-edge)' stroke-width='1.3'/>
      <rect x='-5.5' y='-5' width='13' height='10' rx='4.5' fill='#fbe6da' stroke='#c48d6c' stroke-width='0.8'/>
      <path d='M19 -5q2 5 0 10M23 -4q1.6 4 0 8' fill='none' stroke='#c48d6c' stroke-width='0.8'/>
      """
    :tool => """
      <path d='M22 -2L3 -7.6a8.2 8.2 0 1 0 0 15.2L22 2' fill='none' stroke='#55606a' stroke-width='2'/>
      <rect x='20' y='-4.5' width='48' height='9' rx='4' fill='#c49a5e' stroke='#6f5027'/>
      """
  }
}

// The gradients that fade a finger out toward the hand.
pub const shading: Html = """
  <linearGradient id='skin'><stop offset='0.65' stop-color='#e9b896'/><stop offset='1' stop-color='#e9b896' stop-opacity='0'/></linearGradient>
  <linearGradient id='skin-edge'><stop offset='0.65' stop-color='#94603f'/><stop offset='1' stop-color='#94603f' stop-opacity='0'/></linearGradient>
  """

pub fn animated(plan: Plan, frames: [Frame], zoom: F64, loop_ms: Int) -> List<Html> {
  var drawn = List<Html>()
  for hand in Hand.all {
    var opacity = Track(loop_ms), position = Track(loop_ms), angle = Track(loop_ms)
    var working: Shot? = none
    for frame in frames {
      view = View.of(plan, frame, zoom)
      held = pose(plan, frame, view, hand)
      opacity.add(
        frame.ms,
        svg.number(if held is not none and frame.is_touching { 1.0 } else { 0.0 }),
      )
      if held is some(now) {
        shot = Shot { ms: frame.ms, view, pose: now }
        if frame.is_touching and working is some(last) {
          add_detours(edit position, last, shot, plan.profile.wall_start)
        }

        working = if frame.is_touching and now.rest is not :below { shot } else { none }
        position.add(frame.ms, svg.pair(now.tip))
        angle.add(frame.ms, svg.number(now.angle))
      }
    }

    // A pot with nothing to trim has no use for the tool.
    if position.is_empty() { continue }
    turning: Html = "<g>{angle.play(:turn)}{hand.sketch()}</g>"
    drawn.push(
      "<g class='{hand.name}' opacity='0'>{opacity.play(:opacity)}{position.play(:move)}{turning}</g>\n"
    )
  }

  drawn
}
