// These tests read the chuck back from the saved SVG, and play the clay and the tool against it.
import ./playback { Limb, Playback, picture_of }
import ./reader
import ./ruler { Spot }
import ./samples { Design, Everyday, Lesson }
import ./plan { Plan }

// The chuck's cut face on the right of the axis, ending at its first corner.
data PlayedChuck { opacity: Playback, face: List<Spot> }

fn played_chuck(saved: Str) -> PlayedChuck? {
  wheel = saved.cut_text("<g id='cut'>").0
  markup = try wheel.split_text("<g opacity=").first_where(group => group.contains("class='chuck'"))
  face = markup.cut_text("<path fill='#7d868e'").1 else panic("a chuck has a face")
  corners = playback.path(face)
  PlayedChuck { opacity: Playback.of(markup), face: corners + [corners[0]] }
}

test "only a rim that's under half the pot's width gets a chuck" {
  (rim, is_chucked) = each(("39.9", true), ("40", false), ("80", false))
  pot = reader.read("wall 5\nshrink 13\n0 40\n60 80\n120 {rim}")
  expect (played_chuck(picture_of(plan.make(pot))) is not none) == is_chucked
}

// Returns how deep a spot is in a shape, or 0 if it's outside.
fn depth_in(spot: Spot, shape: [Spot]) -> F64 {
  if ruler.distance_to_shape(spot, spot, shape) > 0.0 { 0.0 } else { spot.distance_to_lines(shape) }
}

// Returns a shape's corners, and spots along its edges that are 2 pixels apart at most.
fn edge_spots(shape: [Spot]) -> List<Spot> {
  var spots = List<Spot>()
  for next in 1..shape.size {
    (from, to) = (shape[next - 1], shape[next])
    count = 1 + (from.distance_to(to) / 2.0).to_int_clamped(0, 1000)
    for step in 0..count {
      share = F64(step) / F64(count)
      spots.push(Spot { x: from.x + (to.x - from.x) * share, y: from.y + (to.y - from.y) * share })
    }
  }

  spots
}

const leeway = 3.0 * playback.rounding

// It stands on the wheel, touches the clay at its own top, and neither is in the other. A post
// holds up clay that's being cut, which whole units can lift off it by `play` pixels.
fn expect_support(chuck: [Spot], faces: [List<Spot>], play: F64) {
  gap = if chuck[0].x == 0.0 { leeway + play } else { leeway }
  top = chuck.map(spot => spot.y).max() else panic("a chuck has corners")
  expect chuck.map(spot => spot.y).min() == 0.0
  expect chuck.any(spot => spot.y == top and faces.any(face => spot.distance_to_lines(face) <= gap))
  edge = edge_spots(chuck)
  for face in faces {
    if face.all(spot => spot.y > top) { continue }
    expect edge.all(spot => depth_in(spot, face) <= leeway)
    expect face.all(spot => depth_in(spot, chuck) <= leeway)
  }
}

fn expect_true_chuck(planned: Plan) {
  (saved, frames) = (picture_of(planned), motion.frames(planned))
  radii = planned.drawing.knots.map(knot => knot.point.radius)
  is_narrow = radii.any(radius => radius > 2 * radii[radii.size - 1])
  chuck = played_chuck(saved) else {
    expect not is_narrow
    return
  }

  expect is_narrow
  bands = playback.played_bands(saved)
  pot_opacity = playback.pot_opacity(saved)
  tool = playback.played_hand(saved, :tool)

  // The floor and the rim are each within half a unit of their heights, in any one frame.
  fired = playback.cut_faces(bands, frames[frames.size - 1].ms).flat_map(face => face)
  pixels_per_mm = (fired.map(spot => spot.y).max() else panic("a pot has corners")) * 1000.0
    / (planned.pot().height() * planned.drawing.fired_scale())
  play = 2.0 * pixels_per_mm
    / (planned.pot().sections.map(ruler.area).min() else panic("a pot has sections"))
  for next in 1..frames.size {
    (from, to) = (frames[next - 1], frames[next])
    [was_trimming, is_trimming] = [from, to].map(
      frame => planned.stages[frame.stage].step.is_trimming()
    ) else panic("there are two")
    if is_trimming {
      expect_support(chuck.face, playback.cut_faces(bands, to.ms), play)
    }

    for ms in from.ms..to.ms by if was_trimming or is_trimming { 3 } else { 1000 } {
      // It's there whenever the pot is seen upside down, and never when it's seen upright.
      is_upside_down = if ms - from.ms < to.ms - ms { was_trimming } else { is_trimming }
      if pot_opacity.at_ms(ms) != [0.0] {
        expect chuck.opacity.held_at_ms(ms) == [if is_upside_down { 1.0 } else { 0.0 }]
      }

      // The tool is never cut short, so this is all of it.
      seen = tool.at_ms(ms) else continue
      expect seen.tip.distance_to(seen.end).is_near(Limb.tool.length, playback.rounding)
      expect ruler.distance_to_shape(seen.tip, seen.end, chuck.face) >= playback.hand_radius
    }
  }
}

test "the chuck supports a lesson's pot, and keeps clear of its clay and of the tool" {
  expect_true_chuck(plan.make(each(Lesson.all).drawing()))
}

test "the chuck supports a shoulder that's flat or in the skirt, and a pot too low for a collar" {
  points = each(
    "0 50\n60 70 corner\n60.1 20",
    "0 100\n20 100 corner\n25 15 corner\n270 15\n280 25",
    "0 120\n60 15",
    "0 200\n14 200 corner\n20 30",
    "floor 90\n0 60\n100 20",
  )

  expect_true_chuck(plan.make(reader.read("wall 4\nshrink 12\n{points}")))
}

test "the tool doesn't go under a pot that's all but flat, and so meet its post" {
  settings = "wall 0.5\nfloor 2.5\nfoot 0\nshrink 0\nthinning 1\ntolerance 0.1\n"
  expect_true_chuck(plan.make(reader.read(settings + "0 2.1\n0.1 453.8\n0.4 2\n2.6 2")))
}

test "a post keeps out of a thimble's floor, which moves as whole units are cut" {
  thimble = "wall 0.5\nfloor 4.9\nfoot 0\nshrink 0\nthinning 1\ntolerance 0.1\n0 4.1\n5 2"
  expect_true_chuck(plan.make(reader.read(thimble)))
}

test "a bottle rests on its shoulder, in a collar that has over half its width" {
  planned = plan.make(Lesson.bottle.drawing())
  saved = picture_of(planned)
  chuck = played_chuck(saved) else panic("a bottle needs one")
  trimmed_ms = motion.frames(planned)
      .last_where(frame => frame.stage == planned.stages.size - 2)?.ms
    else panic("it's trimmed")
  clay = playback.cut_faces(playback.played_bands(saved), trimmed_ms).flat_map(face => face)
  expect chuck.face.all(corner => clay.all(spot => corner.x >= 0.5 * spot.x))
}

test "the still of a trimmed bottle has the same chuck, and no other still has one" {
  saved = picture_of(plan.make(Lesson.bottle.drawing()))
  [still] = saved.lines()
      .filter(line => line.contains("class='chuck'") and line.contains("font-size='12'"))
    else panic("one still has it")
  expect still.contains(">Trimmed<")

  markup = still.cut_text("<path fill='#7d868e'").1 else panic("a chuck has a face")
  chuck = played_chuck(saved) else panic("a bottle needs one")
  for at, corner in playback.path(markup) {
    expect corner.distance_to(Spot { x: 0.19 * chuck.face[at].x, y: 0.19 * chuck.face[at].y })
      <= leeway
  }
}

test "the chuck supports any everyday pot, and keeps clear of its clay and of the tool" (
  pot: Everyday,
) {
  set_time_limit(120s)
  expect_true_chuck(plan.make(pot.drawing()))
}

test "the chuck supports any drawing's pot, and keeps clear of its clay and of the tool" (
  design: Design,
) {
  set_time_limit(120s)
  expect_true_chuck(plan.make(design.drawing()) catch _ { return })
}
