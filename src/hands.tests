// These tests go from the hands' poses to the saved SVG: first where the tips touch the clay, and
// then whether the whole of each hand keeps out of it. What's read from the SVG is measured by the
// tests' own sizes, which are in playback.
import ./plan { Plan, Step }
import ./playback {
  Limb, Playback, Sighting, cut_faces, hand_radius, is_about_at, picture_of, played_hand,
}
import ./reader
import ./ruler { Sides, Spot }
import ./samples { Design, Everyday, Lesson, Sample }

// ---- Poses ----

test "in a pull, the fingertips are on the two sides of the wall" {
  tube = plan.make(Sample.tube.drawing())
  animation = Animation { ..Animation.of(tube), zoom: 0.002 }
  for frame in animation.frames.filter(frame => animation.step(frame) is :pull(_)) {
    view = animation.view(frame)
    inner = pose(animation, frame, view, :inner_finger) else panic("a pull takes two fingers")
    outer = pose(animation, frame, view, :outer_finger) else panic("a pull takes two fingers")
    (within, beyond) = (view.inside[frame.place.level], view.outside[frame.place.level])
    expect inner.tip.x < within.x and beyond.x < outer.tip.x
    expect (outer.tip.x - beyond.x).hypot(outer.tip.y - beyond.y) < 2.0 * tip_radius

    // The thick wall just above can hold the inner finger off, by as much as it juts out.
    jut = within.x - view.inside[view.inside.size - 1].x
    expect max(within.x - inner.tip.x - jut, 0.0).hypot(inner.tip.y - within.y) < 2.0 * tip_radius
  }
}

test "fingers throw, the tool trims, and nothing touches the pot in the kiln" {
  planned = plan.make(each(Sample.all).drawing())
  animation = Animation { ..Animation.of(planned), zoom: 0.001 }
  for frame in animation.frames {
    view = animation.view(frame)
    step = planned.stages[frame.stage].step
    expected: List<Hand> = if step is :fire {
      []
    } else if step.is_trimming() {
      [:tool]
    } else {
      [:inner_finger, :outer_finger]
    }

    expect Hand.all.filter(hand => pose(animation, frame, view, hand) is not none) == expected
  }
}

// ---- The tips, in the saved SVG ----

// How closely the file gives a tip's place.
const tip_rounding = 2.0 * playback.rounding

// Returns the clay in pixels, the way up that it stands.
fn on_the_wheel(frame: Frame, step: Step, zoom: F64) -> Sides {
  sides = Sides.of(frame.pot, scale: zoom)
  if not step.is_trimming() { return sides }
  rim = sides.outside[sides.outside.size - 1].y
  Sides {
    inside: sides.inside.map(spot => Spot { ..spot, y: rim - spot.y }),
    outside: sides.outside.map(spot => Spot { ..spot, y: rim - spot.y }),
  }
}

fn height_at(surface: [Spot], place: Place) -> F64 {
  (from, to) = (surface[place.level], surface[min(place.level + 1, surface.size - 1)])
  from.y + (to.y - from.y) * place.beyond
}

fn expect_outside(tip: Spot, clay: Sides) {
  expect tip.distance_to_lines(clay.outside).is_near(hand_radius, tip_rounding)
  expect not tip.is_within(clay.outside)
}

// A finger that's too wide for the hollow stays on the axis.
fn expect_inside(tip: Spot, clay: Sides, wall_start: Int) {
  (wall, rim) = (clay.inside[wall_start..], clay.inside[clay.inside.size - 1])
  distance = tip.distance_to_lines(wall)
  expect distance <= hand_radius + tip_rounding
    and (tip.x == 0.0 or distance >= hand_radius - tip_rounding)
  expect tip.x >= 0.0 and tip.y >= wall[0].y + hand_radius - tip_rounding
  expect tip.x == 0.0 or tip.is_within(wall) or tip.y >= rim.y - tip_rounding
}

// The tool rests on the foot until the hollow is wide enough for it. Then it's down on the floor's
// underside, against the hollow's side. The pot is upside down.
fn expect_in_the_foot(tool: Spot, inside: [Spot], within: F64) {
  (mouth, underside) = (inside[0], inside.find_where(spot => spot.x == 0.0) else panic("no floor"))
  expect tool.distance_to_lines(inside).is_near(hand_radius, within)
  expect tool.x.is_near(max(mouth.x - hand_radius, 0.0), within)
  if mouth.x < hand_radius - within { expect tool.y >= mouth.y - within }
  if mouth.x > hand_radius + within {
    expect inside[underside].y <= tool.y - hand_radius + within
    expect tool.y - hand_radius - within <= inside[underside - 1].y
  }
}

fn expect_true_hands(planned: Plan) {
  Animation { frames, zoom, .. } = Animation.of(planned)
  (picture, wall_start) = (picture_of(planned), planned.profile.wall_start)
  hands = Limb.all.map(limb => played_hand(picture, limb))
  for frame in frames {
    step = planned.stages[frame.stage].step
    clay = on_the_wheel(frame, step, zoom)
    work = height_at(clay.outside, frame.place)
    match (step, hands.map(hand => hand.at_ms(frame.ms)?.tip)) {
      (_, [none, none, none]) => expect step is :fire or not frame.is_touching
      (:center | :open, [some(inner), some(outer), none]) => {
        hole = F64(planned.stages[frame.stage].pot.sections[clay.inside.size - 1].inner) * zoom
        if hole >= hand_radius {
          // It rests in the bottom of the hole, as far as that's open.
          expect inner.x == 0.0
            and inner.distance_to_lines(clay.inside).is_near(hand_radius, tip_rounding)
        } else {
          pressed = if step is :center { clay.inside.size - 1 } else { frame.place.level }
          expect is_about_at(inner, Spot { x: 0.0, y: clay.inside[pressed].y + hand_radius })
        }

        expect_outside(outer, clay)
      }
      (:widen | :pull(_) | :rough_shape | :final_shape, [some(inner), some(outer), none]) => {
        expect_inside(inner, clay, wall_start)
        expect_outside(outer, clay)
        expect outer.y >= hand_radius and outer.y.is_near(work, hand_radius + tip_rounding)
        expect inner.y.is_near(max(work, clay.inside[wall_start].y), hand_radius + tip_rounding)
      }
      (:trim_side, [none, none, some(tool)]) => {
        expect_outside(tool, clay)
        expect tool.y.is_near(work, hand_radius + tip_rounding)
      }
      (:trim_foot, [none, none, some(tool)]) => expect_in_the_foot(tool, clay.inside, tip_rounding)
      else => panic("the wrong hands are on show at {frame.ms} ms")
    }
  }
}

test "in every frame, the hands touch the clay where it's being worked, and aren't buried in it" {
  expect_true_hands(plan.make(each(Sample.all).drawing()))
}

test "in every frame of any drawing, the hands touch the clay and aren't buried in it" (
  design: Design,
) {
  set_time_limit(120s)
  expect_true_hands(plan.make(design.drawing()) catch _ { return })
}

// Returns how far a tip is from a surface, which is negative if it has gone through to the far
// side.
fn gap_to(tip: Spot, surface: [Spot], comes_from_outside: Bool) -> F64 {
  is_beside = surface[0].y < tip.y < surface[surface.size - 1].y
    or surface[0].y > tip.y > surface[surface.size - 1].y
  distance = tip.distance_to_lines(surface)
  if is_beside and tip.is_within(surface) == comes_from_outside { -distance } else { distance }
}

fn moved(from: [Spot], to: [Spot], share: F64) -> List<Spot> {
  List.filled_by(from.size, at => Spot {
    x: from[at].x + (to[at].x - from[at].x) * share,
    y: from[at].y + (to[at].y - from[at].y) * share,
  })
}

// Plays the hands every few milliseconds, while the clay goes straight from frame to frame. A tip
// may press a pixel into the clay, or lift a pixel off it.
fn expect_hands_to_follow(planned: Plan, every_ms: Int) {
  Animation { frames, zoom, .. } = Animation.of(planned)
  (picture, wall_start) = (picture_of(planned), planned.profile.wall_start)
  [inner, outer, tool] =
    Limb.all.map(limb => played_hand(picture, limb)) else panic("there are three hands")
  for next in 1..frames.size {
    (from, to) = (frames[next - 1], frames[next])
    step = planned.stages[from.stage].step
    if not from.is_touching or not to.is_touching or step is :fire { continue }
    (before, after) = (on_the_wheel(from, step, zoom), on_the_wheel(to, step, zoom))
    for ms in from.ms..to.ms by every_ms {
      share = F64(ms - from.ms) / F64(to.ms - from.ms)
      if step is :trim_foot {
        cutter = tool.at_ms(ms)?.tip else panic("it's at work")
        expect_in_the_foot(cutter, moved(before.inside, after.inside, share), within: 1.0)
        continue
      }

      outside = moved(before.outside, after.outside, share)
      tip = (if step is :trim_side { tool } else { outer }).at_ms(ms)?.tip
        else panic("it's at work")
      expect gap_to(tip, outside, comes_from_outside: true).is_near(hand_radius, 1.0)
      if step is :center | :open | :trim_side { continue }

      // A finger that's too wide for the hollow stays on the axis.
      wall = moved(before.inside[wall_start..], after.inside[wall_start..], share)
      finger = inner.at_ms(ms)?.tip else panic("it's at work")
      room = gap_to(finger, wall, comes_from_outside: false)
      expect room <= hand_radius + 1.0 and (room >= hand_radius - 1.0 or finger.x <= 1.0)
    }
  }
}

test "between frames, the fingers go round a jar's shoulder and not through it" {
  jar = reader.read("wall 5\nshrink 12\n0 50\n100 55 corner\n110 25 corner\n130 25")
  expect_hands_to_follow(plan.make(jar), every_ms: 5)
}

test "between frames, the hands stay against the clay of any everyday pot" (pot: Everyday) {
  set_time_limit(120s)
  expect_hands_to_follow(plan.make(pot.drawing()), every_ms: 7)
}

test "between frames, the hands stay against the clay of any drawing" (design: Design) {
  set_time_limit(120s)
  expect_hands_to_follow(plan.make(design.drawing()) catch _ { return }, every_ms: 23)
}

// ---- The whole hands, against the cut clay in the saved SVG ----

// Returns how far a straight line is from the cut clay, on either side of the axis. It may give any
// larger figure for one that's well clear.
fn distance_to_clay(start: Spot, end: Spot, faces: [List<Spot>]) -> F64 {
  (low, high) = (min(start.y, end.y) - 2.0 * hand_radius, max(start.y, end.y) + 2.0 * hand_radius)
  var nearest = F64.infinity()
  for face in faces {
    if face.all(spot => spot.y < low) or face.all(spot => spot.y > high) { continue }
    nearest = min(nearest, ruler.distance_to_shape(start, end, face))
    if min(start.x, end.x) < 0.0 {
      mirrored = [start, end].map(spot => Spot { ..spot, x: -spot.x })
      nearest = min(nearest, ruler.distance_to_shape(mirrored[0], mirrored[1], face))
    }
  }

  nearest
}

fn expect_clear_at(planned: Plan, hand: Limb, ms: Int) {
  saved = picture_of(planned)
  seen = played_hand(saved, hand).at_ms(ms) else panic("it's at work")
  expect distance_to_clay(seen.tip, seen.end, cut_faces(playback.played_bands(saved), ms))
    >= hand_radius - 1.0
}

test "the inner finger doesn't lie across a seed pot's shoulder, or the thick wall of a jar" {
  (lesson, ms) = each((Lesson.seed_pot, 18_100), (Lesson.jar, 6300))
  expect_clear_at(plan.make(lesson.drawing()), :inner_finger, ms)
}

// Returns the radius of the hole that opening leaves. A band's outside comes before its inside.
fn opened_hole(planned: Plan, bands: [Playback]) -> F64 {
  widen = planned.stages.find_where(stage => stage.step is :widen) else panic("it's not opened")
  rim = playback.spots(bands[bands.size - 1].at_ms(motion.start_of(motion.frames(planned), widen)))
  rim[rim.size / 2].x
}

// Whether the inner finger stands on the axis, in a hollow that's narrower than its tip. The hole
// that opens the lump always narrows to a point, so it's judged by its full width.
fn is_squeezed(seen: Sighting, step: Step, hole: F64, faces: [List<Spot>]) -> Bool {
  if seen.tip.x > 1.0 or seen.end.x.abs() > 1.0 { return false }
  if step is :center | :open { return step is :open and hole <= hand_radius }
  distance_to_clay(Spot { ..seen.tip, x: 0.0 }, Spot { ..seen.tip, x: 0.0 }, faces) < hand_radius
}

// No hand comes from below. The inner finger comes from the axis's side, and the others from
// outside.
fn expect_from_open_air(seen: Sighting, hand: Limb) {
  expect seen.end.y >= seen.tip.y - playback.rounding
  outward = seen.end.x - seen.tip.x
  expect (if hand is :inner_finger { -outward } else { outward }) >= -playback.rounding
}

// Plays the hands every few milliseconds. None may be more than a pixel over the cut clay.
fn expect_clear_hands(planned: Plan, every_ms: Int) {
  (saved, frames) = (picture_of(planned), motion.frames(planned))
  bands = playback.played_bands(saved)
  hole = opened_hole(planned, bands)
  for hand in Limb.all {
    played = played_hand(saved, hand)
    for next in 1..frames.size {
      step = planned.stages[frames[next - 1].stage].step
      for ms in frames[next - 1].ms..frames[next].ms by every_ms {
        seen = played.at_ms(ms) else continue
        expect_from_open_air(seen, hand)
        faces = cut_faces(bands, ms)
        if hand is :inner_finger and is_squeezed(seen, step, hole, faces) { continue }
        expect distance_to_clay(seen.tip, seen.end, faces) >= hand_radius - 1.0

        // It only ends early where it meets the clay.
        expect seen.tip.distance_to(seen.end).is_near(hand.length, 1.0)
          or distance_to_clay(seen.end, seen.end, faces) <= hand_radius + 1.0
      }
    }
  }
}

test "no hand is drawn over the clay of a lesson's pot" {
  set_time_limit(120s)
  expect_clear_hands(plan.make(each(Lesson.all).drawing()), every_ms: 5)
}

test "no hand is drawn over the clay of a sample pot" {
  set_time_limit(120s)
  expect_clear_hands(plan.make(each(Sample.all).drawing()), every_ms: 5)
}

test "no hand is drawn over the clay of any everyday pot" (pot: Everyday) {
  set_time_limit(120s)
  expect_clear_hands(plan.make(pot.drawing()), every_ms: 13)
}

test "the tool starts on the surface of a jar's solid foot" {
  planned = plan.make(Lesson.jar.drawing())
  start = motion.frames(planned)
      .first_where(frame => frame.is_touching and planned.stages[frame.stage].step is :trim_foot)
    else panic("the jar has a foot")
  expect_clear_at(planned, :tool, start.ms)
}

test "in a narrow pot, the inner finger ends at the far wall, or under a hollow that's too tight" {
  set_time_limit(120s)
  narrow = each(
    "wall 5\n0 20\n40 60\n80 50\n110 15 corner\n180 15",
    "wall 6\n0 16\n70 15\n140 30\n210 15 corner\n280 15",
  )

  expect_clear_hands(plan.make(reader.read("shrink 12\n{narrow}")), every_ms: 5)
}

// Turning a hand clear of the clay could hide one that's aimed into it, by laying it along the
// wall.
test "at a jar's plain wall, the hands stand off it at their full length" {
  planned = plan.make(Lesson.jar.drawing())
  (step, hand) = each(
    (Step.widen, Limb.inner_finger),
    (Step.widen, Limb.outer_finger),
    (Step.trim_side, Limb.tool),
  )
  last = motion.frames(planned)
      .last_where(frame => frame.is_touching and planned.stages[frame.stage].step == step)
    else panic("the jar has that stage")
  saved = picture_of(planned)
  seen = played_hand(saved, hand).at_ms(last.ms) else panic("it's at work")
  expect seen.tip.distance_to(seen.end).is_near(hand.length, playback.rounding)
  expect distance_to_clay(seen.end, seen.end, cut_faces(playback.played_bands(saved), last.ms))
    >= 2.0 * hand_radius
}
