// Draws the teacher's outline as a dashed guide, with its overhangs marked in red.
import markup
import ./animation { Animation }
import ./outline { Position }
import ./overhang { Overhang }
import ./plan { Plan }
import ./svg { Pixel }

pub const warning_color = "#d01f2e"

// The panel has room for this many overhangs. The printed plan lists them all.
pub const listed_overhangs = 4

const badge_radius = 9.0

// An overhang's number, to match its mark with its description.
pub fn badge(number: Int, at: Pixel) -> Html {
  """
    <g transform='translate({svg.pair(at).text})'><circle r='{badge_radius}' fill='{warning_color}'/><text y='4' text-anchor='middle' font-size='11' font-weight='700' fill='#fff'>{number}</text></g>
    """
}

// Places points on the left of the axis, which is the side that the hands aren't on.
fn on_the_left(points: [Position], zoom: F64) -> List<Pixel> {
  points.map(point => Pixel { x: -point.radius * zoom, y: -point.height * zoom })
}

// The room that a badge takes. A long number reaches past its circle.
data Berth { middle: Pixel, half_width: F64 }

fn Berth.overlaps(self, other: Berth) -> Bool {
  (@middle.x - other.middle.x).abs() < @half_width + other.half_width
    and (@middle.y - other.middle.y).abs() < 2.0 * badge_radius
}

// A number that the panel lists moves left until it's clear of the others. The rest have no
// description to match, so they're left out if their place is taken.
fn find_berth(number: Int, wanted: Pixel, taken: [Berth]) -> Berth? {
  var berth = Berth { middle: wanted, half_width: max(badge_radius, 4.0 * F64("{number}".size)) }
  while taken.first_where(other => other.overlaps(berth)) is some(other) {
    if number > listed_overhangs { return none }
    berth.middle.x = other.middle.x - other.half_width - berth.half_width - 1.0
  }

  berth
}

// Returns a step of one pixel away from the pot, square to a flag that goes from `first` to `last`.
// If those are too close to give a direction, its lean does.
fn outward(flag: Overhang, first: Pixel, last: Pixel) -> Pixel {
  length = first.distance_to(last)
  if length >= 0.01 {
    return Pixel { x: (last.y - first.y) / length, y: (first.x - last.x) / length }
  }

  lean = (F64(flag.steepest) / 10.0).to_radians()
  Pixel { x: -lean.cos(), y: lean.sin() }
}

// An overhang's line, and the place that's wanted for its number.
data Mark { line: List<Pixel>, label: Pixel }

// The line runs just outside the outline, so that it doesn't hide the wall.
fn Mark.of(flag: Overhang, zoom: F64) -> Mark {
  flagged = on_the_left(flag.points, zoom)
  (first, last) = (flagged[0], flagged[flagged.size - 1])
  away = outward(flag, first, last)
  Mark {
    line: flagged.map(at => Pixel { x: at.x + 5.0 * away.x, y: at.y + 5.0 * away.y }),
    label: Pixel {
      x: (first.x + last.x) / 2.0 + 24.0 * away.x,
      y: min((first.y + last.y) / 2.0 + 24.0 * away.y, -10.0),
    },
  }
}

// The round ends make a dot of a line that has no length.
fn Mark.stroke(self) -> Html {
  """
    <path class='overhang' d='{svg.line(@line).text}' fill='none' stroke='{warning_color}' stroke-width='3.5' stroke-linecap='round' stroke-linejoin='round'/>
    """
}

// The numbers are painted after all the lines, so that none is covered.
fn marks(overhangs: [Overhang], zoom: F64) -> Html {
  placed = overhangs.map(flag => Mark.of(flag, zoom))
  var drawn = placed.map(mark => mark.stroke()), taken = List<Berth>()
  for at, mark in placed {
    berth = find_berth(at + 1, mark.label, taken) else continue
    drawn.push(badge(at + 1, berth.middle))
    taken.push(berth)
  }

  Html.join(drawn)
}

fn drawn_outline(plan: Plan, zoom: F64) -> Html {
  points = plan.drawing.outline.points.map(point => Position.of(point))
  side = svg.line(on_the_left(points, zoom)).text
  """
    <g fill='none' stroke='#5d4c41' stroke-width='1.2' stroke-dasharray='5 4'><path d='{side}'/><path d='{side}' transform='scale(-1 1)'/></g>
    """
}

// The guide is at its wet size while the pot is thrown, and its marks wait for the shaping. It
// comes back at its true size for the firing, and the pot shrinks into it.
pub fn animated(animation: Animation, overhangs: [Overhang]) -> List<Html> {
  (plan, zoom) = (animation.plan, animation.zoom)
  shaping_ms = animation.start_of(plan.stage_of(:rough_shape))
  thrown_ms = animation.last_frame_of(plan.stage_of(:final_shape)).ms
  firing_ms = animation.start_of(plan.stage_of(:fire))
  wet_zoom = zoom / plan.drawing.fired_scale()
  [
    animation.during(0, thrown_ms, drawn_outline(plan, wet_zoom)),
    animation.during(shaping_ms, thrown_ms, marks(overhangs, wet_zoom)),
    animation.during(firing_ms, animation.loop_ms, drawn_outline(plan, zoom)),
    animation.during(firing_ms, animation.loop_ms, marks(overhangs, zoom)),
  ]
}
