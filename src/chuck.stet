// Draws the chuck that holds a narrow-mouthed pot while it's trimmed upside down. It's cut in half
// like the pot, and positions are from the middle of the wheel head.
import markup
import ./animation { Animation }
import ./drawing { Drawing }
import ./hands
import ./motion { Frame }
import ./svg { Pixel }

// A collar reaches under this share of the pot's width, if the tool allows it.
const reach = 0.75

// The rest are in pixels.
const thickness = 12.0
const seat_height = 14.0
const lowest_collar = 6.0
const tool_gap = 3.0

// The corners of the chuck's cut face, and of what shows of its far side, on the right of the axis.
pub data Chuck { face: List<Pixel>, far_side: List<Pixel> }

fn is_needed(drawing: Drawing) -> Bool {
  points = drawing.outline.points
  2 * points[points.size - 1].radius < drawing.outline.widest_radius()
}

// Returns the part of a rising surface that's below `top`.
fn below(surface: [Pixel], top: F64) -> List<Pixel> {
  above =
    surface.find_where(corner => corner.y < top) else panic("the pot is taller than its chuck")
  (from, to) = (surface[above - 1], surface[above])
  surface[..above] + [from.toward(to, (top - from.y) / (to.y - from.y))]
}

// A ring whose top follows the pot. Below that seat it's upright, unless the pot is in the way.
fn collar(outside: [Pixel], top: F64) -> Chuck {
  held = below(outside, top)
  seat = below(outside, min(top + seat_height, 0.0))
  bore = min(seat[seat.size - 1].x, held[held.size - 1].x)
  inner = held.map(corner => Pixel { ..corner, x: max(corner.x, bore) })
  outer = thickness + (inner.map(corner => corner.x).max() else panic("a collar has corners"))
  Chuck {
    face: inner + [Pixel { x: outer, y: top }, Pixel { x: outer + thickness / 2.0, y: 0.0 }],
    far_side: held + inner.reversed(),
  }
}

// A post that fills the neck, and reaches up to the floor. Cutting whole units can move the floor
// of a very slight pot, so it stops where that's lowest.
fn post(animation: Animation, trimming: [Frame]) -> Chuck {
  wall_start = animation.plan.profile.wall_start
  var x = F64.infinity(), y = -F64.infinity()
  for frame in trimming {
    view = animation.view(frame)
    y = max(y, view.inside[wall_start].y)
    for corner in view.inside[wall_start..] { x = min(x, corner.x) }
  }

  face = [(0.0, 0.0), (x, 0.0), (x, y), (0.0, y)].map(corner => Pixel { x: corner.0, y: corner.1 })
  Chuck { face, far_side: [] }
}

// Returns none if the pot can stand on its rim.
pub fn under(animation: Animation) -> Chuck? {
  if not is_needed(animation.plan.drawing) { return none }
  trimming = animation.frames.filter(frame => animation.step(frame).is_trimming())
  limit = hands.lowest_reach_of_tool(animation, trimming) + tool_gap
  if limit > -lowest_collar { return post(animation, trimming) }

  // This is the outside as it's drawn, from the wheel up. No clay below the tool is cut, so a
  // collar that stays below it fits all through the trimming.
  view = animation.view(trimming[0])
  outside = animation.bands.flat_map(band => band.trace(view.outside)).reversed()
  widest = outside.map(corner => corner.x).max() else panic("a pot has corners")
  shoulder = outside.first_where(corner => corner.x >= reach * widest) else panic("one is widest")
  collar(outside, top: max(min(shoulder.y, -seat_height), limit))
}

// Draws it at a share of its size.
pub fn Chuck.still(self, scale: F64 = 1.0) -> Html {
  var half = List<Html>()
  for (corners, color) in [(@far_side, "#cfd3d6"), (@face, "#7d868e")] {
    if corners.is_empty() { continue }
    outline = svg.polygon(corners.map(corner => Pixel { x: corner.x * scale, y: corner.y * scale }))
    half.push("<path fill='{color}' d='{outline.text}'/>")
  }

  "<g class='chuck'>{half}<g transform='scale(-1 1)'>{half}</g></g>"
}

// It comes and goes while the pot is out of sight, being turned over.
pub fn Chuck.animated(self, animation: Animation) -> Html {
  turns_ms = List.filled_by(animation.frames.size, at => animation.turn_before(at))
  [over_ms, back_ms] = turns_ms.filter_map(ms => ms) else panic("a pot is turned over, and back")
  animation.during(over_ms, back_ms, @still())
}
