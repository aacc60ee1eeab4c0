// These tests play the whole of each hand in the saved SVG, against the cut clay that's in it.
import ./motion
import ./plan { Plan, Step }
import ./playback { Limb, Playback, Sighting, cut_faces, hand_radius, picture_of, played_hand }
import ./reader
import ./ruler { Spot }
import ./samples { Everyday, Lesson, Sample }

// Returns how far a straight line is from the cut clay, on either side of the axis. It may give any
// larger figure for one that's well clear.
fn distance_to_clay(start: Spot, end: Spot, faces: [List<Spot>]) -> F64 {
  (low, high) = (min(start.y, end.y) - 2.0 * hand_radius, max(start.y, end.y) + 2.0 * hand_radius)
  var nearest = F64.infinity()
  for face in faces {
    if face.all(spot => spot.y < low) or face.all(spot => spot.y > high) { continue }
    nearest = min(nearest, ruler.distance_to_shape(start, end, face))
    if min(start.x, end.x) < 0.0 {
      mirrored = [start, end].map(spot => Spot { ..spot, x: -spot.x })
      nearest = min(nearest, ruler.distance_to_shape(mirrored[0], mirrored[1], face))
    }
  }

  nearest
}

fn expect_clear_at(planned: Plan, hand: Limb, ms: Int) {
  saved = picture_of(planned)
  seen = played_hand(saved, hand).at_ms(ms) else panic("it's at work")
  expect distance_to_clay(seen.tip, seen.end, cut_faces(playback.played_bands(saved), ms))
    >= hand_radius - 1.0
}

test "the inner finger doesn't lie across a seed pot's shoulder, or the thick wall of a jar" {
  (lesson, ms) = each((Lesson.seed_pot, 18_100), (Lesson.jar, 6300))
  expect_clear_at(plan.make(lesson.drawing()), :inner_finger, ms)
}

// Returns the radius of the hole that opening leaves. A band's outside comes before its inside.
fn opened_hole(planned: Plan, bands: [Playback]) -> F64 {
  widen = planned.stages.find_where(stage => stage.step is :widen) else panic("it's not opened")
  rim = playback.spots(bands[bands.size - 1].at_ms(motion.start_of(motion.frames(planned), widen)))
  rim[rim.size / 2].x
}

// Whether the inner finger stands on the axis, in a hollow that's narrower than its tip. The hole
// that opens the lump always narrows to a point, so it's judged by its full width.
fn is_squeezed(seen: Sighting, step: Step, hole: F64, faces: [List<Spot>]) -> Bool {
  if seen.tip.x > 1.0 or seen.end.x.abs() > 1.0 { return false }
  if step is :center | :open { return step is :open and hole <= hand_radius }
  distance_to_clay(Spot { ..seen.tip, x: 0.0 }, Spot { ..seen.tip, x: 0.0 }, faces) < hand_radius
}

// No hand comes from below. The inner finger comes from the axis's side, and the others from
// outside.
fn expect_from_open_air(seen: Sighting, hand: Limb) {
  expect seen.end.y >= seen.tip.y - playback.rounding
  outward = seen.end.x - seen.tip.x
  expect (if hand is :inner_finger { -outward } else { outward }) >= -playback.rounding
}

// Plays the hands every few milliseconds. None may be more than a pixel over the cut clay.
fn expect_clear_hands(planned: Plan, every_ms: Int) {
  (saved, frames) = (picture_of(planned), motion.frames(planned))
  bands = playback.played_bands(saved)
  hole = opened_hole(planned, bands)
  for hand in Limb.all {
    played = played_hand(saved, hand)
    for next in 1..frames.size {
      step = planned.stages[frames[next - 1].stage].step
      for ms in frames[next - 1].ms..frames[next].ms by every_ms {
        seen = played.at_ms(ms) else continue
        expect_from_open_air(seen, hand)
        faces = cut_faces(bands, ms)
        if hand is :inner_finger and is_squeezed(seen, step, hole, faces) { continue }
        expect distance_to_clay(seen.tip, seen.end, faces) >= hand_radius - 1.0

        // It only ends early where it meets the clay.
        expect seen.tip.distance_to(seen.end).is_near(hand.length, 1.0)
          or distance_to_clay(seen.end, seen.end, faces) <= hand_radius + 1.0
      }
    }
  }
}

test "no hand is drawn over the clay of a lesson's pot" {
  set_time_limit(120s)
  expect_clear_hands(plan.make(each(Lesson.all).drawing()), every_ms: 5)
}

test "no hand is drawn over the clay of a sample pot" {
  set_time_limit(120s)
  expect_clear_hands(plan.make(each(Sample.all).drawing()), every_ms: 5)
}

test "no hand is drawn over the clay of any everyday pot" (pot: Everyday) {
  set_time_limit(120s)
  expect_clear_hands(plan.make(pot.drawing()), every_ms: 13)
}

test "the tool starts on the surface of a jar's solid foot" {
  planned = plan.make(Lesson.jar.drawing())
  start = motion.frames(planned)
      .first_where(frame => frame.is_touching and planned.stages[frame.stage].step is :trim_foot)
    else panic("the jar has a foot")
  expect_clear_at(planned, :tool, start.ms)
}

test "in a narrow pot, the inner finger ends at the far wall, or under a hollow that's too tight" {
  set_time_limit(120s)
  narrow = each(
    "wall 5\n0 20\n40 60\n80 50\n110 15 corner\n180 15",
    "wall 6\n0 16\n70 15\n140 30\n210 15 corner\n280 15",
  )

  expect_clear_hands(plan.make(reader.read("shrink 12\n{narrow}")), every_ms: 5)
}

// Turning a hand clear of the clay could hide one that's aimed into it, by laying it along the
// wall.
test "at a jar's plain wall, the hands stand off it at their full length" {
  planned = plan.make(Lesson.jar.drawing())
  (step, hand) = each(
    (Step.widen, Limb.inner_finger),
    (Step.widen, Limb.outer_finger),
    (Step.trim_side, Limb.tool),
  )
  last = motion.frames(planned)
      .last_where(frame => frame.is_touching and planned.stages[frame.stage].step == step)
    else panic("the jar has that stage")
  saved = picture_of(planned)
  seen = played_hand(saved, hand).at_ms(last.ms) else panic("it's at work")
  expect seen.tip.distance_to(seen.end).is_near(hand.length, playback.rounding)
  expect distance_to_clay(seen.end, seen.end, cut_faces(playback.played_bands(saved), last.ms))
    >= 2.0 * hand_radius
}
