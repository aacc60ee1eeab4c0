// Marks the level below the headroom in the fired pot, and says what it holds to there.
import markup
import ./animation { Animation }
import ./capacity
import ./clearance
import ./report
import ./svg { Pixel }

const color = "#14619c"

// The label keeps this many pixels from the pot, and from the wheel head.
const margin = 8.0

// An overhang's number is on the left, but a long one can reach this far past the axis.
const badge_reach = 20.0

// Draws nothing if the pot holds 0 ml below its headroom. The label is on the right of the pot,
// so that it covers no clay.
pub fn animated(animation: Animation) -> Html {
  (plan, zoom) = (animation.plan, animation.zoom)
  milliliters = capacity.below_headroom(plan)
  if milliliters == 0 { return "" }

  (fired, shore) = (animation.last_frame_of(plan.stage_of(:fire)), capacity.shore(plan))
  end = Pixel { x: shore.radius * zoom, y: -shore.height * zoom }
  middle = min(end.y, -margin)
  var widest = badge_reach
  for corner in clearance.between(animation.view(fired).outside, middle - margin, middle + margin) {
    widest = max(widest, corner.x)
  }

  (line, label) =
    (svg.line([Pixel { ..end, x: -end.x }, end]), Pixel { x: widest + margin, y: middle + 4.0 })
  animation.during(fired.ms, animation.loop_ms, """
    <path class='waterline' d='{line.text}' stroke='{color}' stroke-width='2'/><text transform='translate({svg.pair(label).text})' font-size='12' fill='{color}'>{report.volume(milliliters)}</text>
    """)
}
