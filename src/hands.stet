// Shows where the fingertips and the trimming tool meet the clay. Angles are in degrees, clockwise
// from pointing right, as SVG has them.
import markup
import ./animation { Animation }
import ./clearance
import ./motion { Frame, Place }
import ./svg { Pixel, Track }
import ./view { View }

// In pixels. No part of a hand is wider than its tip.
const tip_radius = 9.0

// A hand that rests against one surface has to be able to slide along it, despite rounding.
const sliding_radius = tip_radius - 0.001

const left = -180.0
const up = -90.0
const right = 0.0
const down = 90.0

// A hand may go straight for this long, if both its ends are within `leeway` pixels of their places
// halfway there.
const longest_leap_ms = 20
const leeway = 0.25

// `length` is from the middle of the tip, in pixels.
table Hand     | length: F64 {
  inner_finger | 58.0
  outer_finger | 58.0
  tool         | 68.0
}

// What a tip rests against: a side of the wall, the clay under it, or that and the side of the
// foot's hollow. It's loose if it has to go where it doesn't fit.
type Rest = outside | inside | below | foot | loose

// The middle of a fingertip or of the tool's loop, and the way from there to the wrist, if the clay
// allows it.
data Pose { tip: Pixel, angle: F64, rest: Rest } where is_open_air(angle, rest)

// Hands reach the clay from the open air: from above, or from the side that the tip rests against.
fn is_open_air(angle: F64, rest: Rest) -> Bool {
  match rest {
    :outside => up <= angle <= right
    :inside => left <= angle <= up
    :below | :foot | :loose => angle == up
  }
}

// The rest of the finger or the tool, as it's drawn.
data Shaft { angle: F64, length: F64 }

// Returns the tip and angle that touch a surface at a place, coming from `side`, which is the angle
// from the surface's own direction to the open air. Only levels from `lowest` up are that surface.
fn touching(surface: [Pixel], lowest: Int, place: Place, side: F64) -> (Pixel, F64) {
  last = surface.size - 1
  level = max(place.level, lowest)
  (from, to) = (surface[level], surface[min(level + 1, last)])
  beyond = if place.level < lowest { 0.0 } else { place.beyond }

  // Looking a little way to each side keeps the hand steady over short rings.
  (behind, ahead) = (surface[max(level - 1, lowest)], surface[min(level + 2, last)])
  angle = (ahead.y - behind.y).atan2(ahead.x - behind.x).to_degrees() + side
  (from.toward(to, beyond).step(angle, tip_radius), angle)
}

// Returns where the tip has to be to rest against the clay. It comes in sideways or from above, so
// that no clay near its place can bury it. It stays on its own side of the axis.
fn Pose.rested(self, view: View, wall_start: Int) -> Pose {
  tip = match @rest {
    :outside => clearance.approach(view.outside, @tip, left, tip_radius)
    :inside => clearance.approach(view.inside[wall_start..], @tip, right, tip_radius)
    :below => clearance.approach(view.inside, @tip, down, sliding_radius)
    :foot => {
      x = max(view.inside[0].x - tip_radius, 0.0)
      clearance.approach(view.inside, Pixel { ..@tip, x }, down, sliding_radius)
    }
    :loose => @tip
  }

  Pose { ..self, tip: Pixel { ..tip, x: max(tip.x, 0.0) } }
}

// Whether a shaft clears a surface for its whole length, or as far as the axis.
fn Shaft.clears(self, surface: [Pixel], tip: Pixel) -> Bool {
  room = clearance.room(surface, tip, @angle, sliding_radius)
  room >= @length or tip.step(@angle, room).x < 0.0
}

// Turns a shaft just far enough to clear a surface. It's sure to at the angle `level`, since that's
// the way that its tip came in.
fn Shaft.turned(self, surface: [Pixel], tip: Pixel, level: F64) -> Shaft {
  if @clears(surface, tip) { return self }
  var blocked = @angle, clear = level
  while not clear.is_near(blocked, 0.05) {
    angle = (blocked + clear) / 2.0
    if Shaft { ..self, angle }.clears(surface, tip) { clear = angle } else { blocked = angle }
  }

  Shaft { ..self, angle: clear }
}

// Returns a shaft that keeps out of the clay, on both sides of the axis.
fn Pose.shaft(self, view: View, wall_start: Int, length: F64) -> Shaft {
  (top, bottom) = (@tip.y - length - tip_radius, @tip.y + tip_radius)
  match @rest {
    :outside => Shaft { angle: @angle, length }.turned(
      clearance.between(view.outside, top, bottom),
      @tip,
      level: right,
    )
    :inside if @tip.x > 0.0 => {
      // It only leans across the axis to get under the clay, and then ends at the far wall.
      wall = clearance.between(view.inside[wall_start..], top, bottom)
      to_the_axis = up - min(@tip.x / length, 1.0).asin().to_degrees()
      angle =
        Shaft { angle: max(@angle, to_the_axis), length }.turned(wall, @tip, level: left).angle
      room = clearance.room(wall, Pixel { ..@tip, x: -@tip.x }, left - angle, sliding_radius)
      Shaft { angle, length: min(length, room) }
    }
    :inside | :below | :foot | :loose => Shaft { angle: up, length }
  }
}

// The outer finger stays above the wheel head.
fn outside(view: View, place: Place) -> Pose {
  (tip, angle) = touching(view.outside, 0, place, side: 90.0)
  Pose {
    tip: Pixel { ..tip, y: min(tip.y, -tip_radius) },
    angle: (angle - 30.0).clamp(up, -5.0),
    rest: :outside,
  }
}

// The inner finger stays above the floor.
fn inside(view: View, place: Place, wall_start: Int) -> Pose {
  (tip, angle) = touching(view.inside, wall_start, place, side: -90.0)
  Pose {
    tip: Pixel { ..tip, y: min(tip.y, view.inside[wall_start].y - tip_radius) },
    angle: (angle + 70.0).clamp(-130.0, up),
    rest: :inside,
  }
}

fn pressing_down(x: F64, y: F64, rest: Rest = :below) -> Pose {
  Pose { tip: Pixel { x, y: y - tip_radius }, angle: up, rest }
}

// Returns none if the hand has no part in this frame's stage. `view` is the frame's.
fn pose(animation: Animation, frame: Frame, view: View, hand: Hand) -> Pose? {
  (wall_start, rim) = (animation.plan.profile.wall_start, view.outside.size - 1)
  aimed = match (animation.step(frame), hand) {
    (:center, :inner_finger) => pressing_down(0.0, view.outside[rim].y)
    (:open, :inner_finger) => {
      hole = F64(animation.plan.stages[frame.stage].pot.sections[rim].inner) * animation.zoom
      rest = if hole < tip_radius { Rest.loose } else { Rest.below }
      pressing_down(0.0, view.inside[frame.place.level].y, rest)
    }
    (:center | :open, :outer_finger) => outside(view, Place { level: (2 * wall_start + rim) / 3 })
    (:widen | :pull(_) | :rough_shape | :final_shape, :inner_finger) =>
      inside(view, frame.place, wall_start)
    (:widen | :pull(_) | :rough_shape | :final_shape, :outer_finger) => outside(view, frame.place)
    // The cut can undercut the skirt, so following the surface would swing the handle into the pot.
    (:trim_side, :tool) => {
      (tip, _) = touching(view.outside, 0, frame.place, side: -90.0)

      // It stays above the wheel head, or it could come at a chuck from underneath.
      Pose { tip: Pixel { ..tip, y: min(tip.y, -tip_radius) }, angle: -25.0, rest: :outside }
    }
    (:trim_foot, :tool) => pressing_down(0.0, view.inside[0].y, :foot)
    else => return none
  }

  aimed.rested(view, wall_start)
}

// Returns the `y` of the lowest part of the tool in any frame. It goes no lower in between, since
// it only gives way sideways there, or rests on the foot.
pub fn lowest_reach_of_tool(animation: Animation, frames: [Frame]) -> F64 {
  tips = frames.filter_map(frame => pose(animation, frame, animation.view(frame), :tool)?.tip.y)
  tip_radius + (tips.max() else panic("every pot is trimmed"))
}

// A hand and the clay at one time.
data Shot { ms: Int, hand: Hand, view: View, pose: Pose, shaft: Shaft }

fn Shot.of(ms: Int, hand: Hand, take view: View, pose: Pose, wall_start: Int) -> Shot {
  shaft = pose.shaft(view, wall_start, hand.length)
  Shot { ms, hand, view, pose, shaft }
}

// Where a hand's tip is as the picture plays, which way its shaft points, and how much of it shows.
data Route { position: Track, angle: Track, stretch: Track }

fn Route.add(edit self, shot: Shot) {
  @position.add(shot.ms, svg.pair(shot.pose.tip))
  @angle.add(shot.ms, svg.number(shot.shaft.angle))
  @stretch.add(shot.ms, svg.pair(Pixel { x: shot.shaft.length / shot.hand.length, y: 1.0 }))
}

// A browser moves and turns a hand evenly between two shots, which could take it through the clay.
// So this adds the shots that it has to pass on the way.
fn Route.add_detours(edit self, from: Shot, to: Shot, wall_start: Int) {
  if to.ms - from.ms < 2 { return }
  ms = (from.ms + to.ms) / 2
  share = F64(ms - from.ms) / F64(to.ms - from.ms)
  (view, tip) = (from.view.toward(to.view, share), from.pose.tip.toward(to.pose.tip, share))
  aimed = Pose { ..from.pose, tip, angle: svg.toward(from.pose.angle, to.pose.angle, share) }
  rested = aimed.rested(view, wall_start)
  halfway = Shot.of(ms, from.hand, view, rested, wall_start)
  end = tip.step(
    svg.toward(from.shaft.angle, to.shaft.angle, share),
    svg.toward(from.shaft.length, to.shaft.length, share),
  )

  if to.ms - from.ms <= longest_leap_ms
      and tip.distance_to(rested.tip) <= leeway
      and end.distance_to(rested.tip.step(halfway.shaft.angle, halfway.shaft.length)) <= leeway {
    return
  }

  @add_detours(from, halfway, wall_start)
  @add(halfway)
  @add_detours(halfway, to, wall_start)
}

// Each is drawn with its tip at the origin, pointing left. With its outline, it's no wider than
// `tip_radius` allows, and no longer than its `length`. `shorten` animates all but the tip.
fn Hand.sketch(self, shorten: Html) -> Html {
  match self {
    :inner_finger | :outer_finger => """
      <g>{shorten}<path d='M0 -8.3H58V8.3H0' fill='url(#skin)' stroke='url(#skin-edge)' stroke-width='1.3'/>
      <path d='M19 -5q2 5 0 10M23 -4q1.6 4 0 8' fill='none' stroke='#c48d6c' stroke-width='0.8'/></g>
      <circle r='7.7' fill='#e9b896'/><path d='M0 -8.3a8.3 8.3 0 0 0 0 16.6' fill='#e9b896' stroke='#94603f' stroke-width='1.3'/>
      <rect x='-5.5' y='-5' width='13' height='10' rx='4.5' fill='#fbe6da' stroke='#c48d6c' stroke-width='0.8'/>
      """
    :tool => """
      <path d='M3 -7.4a8 8 0 1 0 0 14.8' fill='none' stroke='#55606a' stroke-width='2'/>
      <g>{shorten}<path d='M22 -2L3 -7.4M22 2L3 7.4' stroke='#55606a' stroke-width='2' stroke-linecap='round'/>
      <rect x='20' y='-4.5' width='48' height='9' rx='4' fill='#c49a5e' stroke='#6f5027'/></g>
      """
  }
}

// The gradients that fade a finger out toward the hand.
pub const shading: Html = """
  <linearGradient id='skin'><stop offset='0.65' stop-color='#e9b896'/><stop offset='1' stop-color='#e9b896' stop-opacity='0'/></linearGradient>
  <linearGradient id='skin-edge'><stop offset='0.65' stop-color='#94603f'/><stop offset='1' stop-color='#94603f' stop-opacity='0'/></linearGradient>
  """

pub fn animated(animation: Animation) -> List<Html> {
  (loop_ms, wall_start) = (animation.loop_ms, animation.plan.profile.wall_start)
  var drawn = List<Html>()
  for hand in Hand.all {
    var route = Route { position: Track(loop_ms), angle: Track(loop_ms), stretch: Track(loop_ms) }
    var opacity = Track(loop_ms), working: Shot? = none
    for frame in animation.frames {
      view = animation.view(frame)
      held = pose(animation, frame, view, hand)
      opacity.add(
        frame.ms,
        svg.number(if held is not none and frame.is_touching { 1.0 } else { 0.0 }),
      )
      if held is some(now) {
        shot = Shot.of(frame.ms, hand, view, now, wall_start)
        if frame.is_touching and working is some(last) { route.add_detours(last, shot, wall_start) }

        route.add(shot)
        working = if frame.is_touching { shot } else { none }
      }
    }

    // A pot with nothing to trim has no use for the tool.
    if route.position.is_empty() { continue }
    turning: Html = "<g>{route.angle.play(:turn)}{hand.sketch(route.stretch.play(:grow))}</g>"
    drawn.push(
      "<g class='{hand.name}' opacity='0'>{opacity.play(:opacity)}{route.position.play(:move)}{turning}</g>\n"
    )
  }

  drawn
}
