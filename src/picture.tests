// These tests read the saved SVG back, and play it as a browser would.
import ./drawing { Drawing }
import ./motion { Frame, Place }
import ./plan { Plan, Step }
import ./playback { Limb, hand_radius, is_about_at, picture_of, played_bands, played_hand }
import ./reader
import ./ruler { Sides, Spot }
import ./samples { Design, Everyday, Sample, Sketch }

// How closely the file gives a tip's place.
const tip_rounding = 2.0 * playback.rounding

// Returns the clay in pixels, the way up that it stands.
fn on_the_wheel(frame: Frame, step: Step, zoom: F64) -> Sides {
  sides = Sides.of(frame.pot, scale: zoom)
  if not step.is_trimming() { return sides }
  rim = sides.outside[sides.outside.size - 1].y
  Sides {
    inside: sides.inside.map(spot => Spot { ..spot, y: rim - spot.y }),
    outside: sides.outside.map(spot => Spot { ..spot, y: rim - spot.y }),
  }
}

fn height_at(surface: [Spot], place: Place) -> F64 {
  (from, to) = (surface[place.level], surface[min(place.level + 1, surface.size - 1)])
  from.y + (to.y - from.y) * place.beyond
}

fn expect_outside(tip: Spot, clay: Sides) {
  expect tip.distance_to_lines(clay.outside).is_near(hand_radius, tip_rounding)
  expect not tip.is_within(clay.outside)
}

// A finger that's too wide for the hollow stays on the axis.
fn expect_inside(tip: Spot, clay: Sides, wall_start: Int) {
  (wall, rim) = (clay.inside[wall_start..], clay.inside[clay.inside.size - 1])
  distance = tip.distance_to_lines(wall)
  expect distance <= hand_radius + tip_rounding
    and (tip.x == 0.0 or distance >= hand_radius - tip_rounding)
  expect tip.x >= 0.0 and tip.y >= wall[0].y + hand_radius - tip_rounding
  expect tip.x == 0.0 or tip.is_within(wall) or tip.y >= rim.y - tip_rounding
}

// The tool rests on the foot until the hollow is wide enough for it. Then it's down on the floor's
// underside, against the hollow's side. The pot is upside down.
fn expect_in_the_foot(tool: Spot, inside: [Spot], within: F64) {
  (mouth, underside) = (inside[0], inside.find_where(spot => spot.x == 0.0) else panic("no floor"))
  expect tool.distance_to_lines(inside).is_near(hand_radius, within)
  expect tool.x.is_near(max(mouth.x - hand_radius, 0.0), within)
  if mouth.x < hand_radius - within { expect tool.y >= mouth.y - within }
  if mouth.x > hand_radius + within {
    expect inside[underside].y <= tool.y - hand_radius + within
    expect tool.y - hand_radius - within <= inside[underside - 1].y
  }
}

fn expect_true_hands(planned: Plan) {
  Animation { frames, zoom, .. } = Animation.of(planned)
  (picture, wall_start) = (picture_of(planned), planned.profile.wall_start)
  hands = Limb.all.map(limb => played_hand(picture, limb))
  for frame in frames {
    step = planned.stages[frame.stage].step
    clay = on_the_wheel(frame, step, zoom)
    work = height_at(clay.outside, frame.place)
    match (step, hands.map(hand => hand.at_ms(frame.ms)?.tip)) {
      (_, [none, none, none]) => expect step is :fire or not frame.is_touching
      (:center | :open, [some(inner), some(outer), none]) => {
        hole = F64(planned.stages[frame.stage].pot.sections[clay.inside.size - 1].inner) * zoom
        if hole >= hand_radius {
          // It rests in the bottom of the hole, as far as that's open.
          expect inner.x == 0.0
            and inner.distance_to_lines(clay.inside).is_near(hand_radius, tip_rounding)
        } else {
          pressed = if step is :center { clay.inside.size - 1 } else { frame.place.level }
          expect is_about_at(inner, Spot { x: 0.0, y: clay.inside[pressed].y + hand_radius })
        }

        expect_outside(outer, clay)
      }
      (:widen | :pull(_) | :rough_shape | :final_shape, [some(inner), some(outer), none]) => {
        expect_inside(inner, clay, wall_start)
        expect_outside(outer, clay)
        expect outer.y >= hand_radius and outer.y.is_near(work, hand_radius + tip_rounding)
        expect inner.y.is_near(max(work, clay.inside[wall_start].y), hand_radius + tip_rounding)
      }
      (:trim_side, [none, none, some(tool)]) => {
        expect_outside(tool, clay)
        expect tool.y.is_near(work, hand_radius + tip_rounding)
      }
      (:trim_foot, [none, none, some(tool)]) => expect_in_the_foot(tool, clay.inside, tip_rounding)
      else => panic("the wrong hands are on show at {frame.ms} ms")
    }
  }
}

test "in every frame, the hands touch the clay where it's being worked, and aren't buried in it" {
  expect_true_hands(plan.make(each(Sample.all).drawing()))
}

test "in every frame of any drawing, the hands touch the clay and aren't buried in it" (
  design: Design,
) {
  set_time_limit(120s)
  expect_true_hands(plan.make(design.drawing()) catch _ { return })
}

// Returns how far a tip is from a surface, which is negative if it has gone through to the far
// side.
fn clearance(tip: Spot, surface: [Spot], comes_from_outside: Bool) -> F64 {
  is_beside = surface[0].y < tip.y < surface[surface.size - 1].y
    or surface[0].y > tip.y > surface[surface.size - 1].y
  distance = tip.distance_to_lines(surface)
  if is_beside and tip.is_within(surface) == comes_from_outside { -distance } else { distance }
}

fn moved(from: [Spot], to: [Spot], share: F64) -> List<Spot> {
  List.filled_by(from.size, at => Spot {
    x: from[at].x + (to[at].x - from[at].x) * share,
    y: from[at].y + (to[at].y - from[at].y) * share,
  })
}

// Plays the hands every few milliseconds, while the clay goes straight from frame to frame. A tip
// may press a pixel into the clay, or lift a pixel off it.
fn expect_hands_to_follow(planned: Plan, every_ms: Int) {
  Animation { frames, zoom, .. } = Animation.of(planned)
  (picture, wall_start) = (picture_of(planned), planned.profile.wall_start)
  [inner, outer, tool] =
    Limb.all.map(limb => played_hand(picture, limb)) else panic("there are three hands")
  for next in 1..frames.size {
    (from, to) = (frames[next - 1], frames[next])
    step = planned.stages[from.stage].step
    if not from.is_touching or not to.is_touching or step is :fire { continue }
    (before, after) = (on_the_wheel(from, step, zoom), on_the_wheel(to, step, zoom))
    for ms in from.ms..to.ms by every_ms {
      share = F64(ms - from.ms) / F64(to.ms - from.ms)
      if step is :trim_foot {
        cutter = tool.at_ms(ms)?.tip else panic("it's at work")
        expect_in_the_foot(cutter, moved(before.inside, after.inside, share), within: 1.0)
        continue
      }

      outside = moved(before.outside, after.outside, share)
      tip = (if step is :trim_side { tool } else { outer }).at_ms(ms)?.tip
        else panic("it's at work")
      expect clearance(tip, outside, comes_from_outside: true).is_near(hand_radius, 1.0)
      if step is :center | :open | :trim_side { continue }

      // A finger that's too wide for the hollow stays on the axis.
      wall = moved(before.inside[wall_start..], after.inside[wall_start..], share)
      finger = inner.at_ms(ms)?.tip else panic("it's at work")
      room = clearance(finger, wall, comes_from_outside: false)
      expect room <= hand_radius + 1.0 and (room >= hand_radius - 1.0 or finger.x <= 1.0)
    }
  }
}

test "between frames, the fingers go round a jar's shoulder and not through it" {
  jar = reader.read("wall 5\nshrink 12\n0 50\n100 55 corner\n110 25 corner\n130 25")
  expect_hands_to_follow(plan.make(jar), every_ms: 5)
}

test "between frames, the hands stay against the clay of any everyday pot" (pot: Everyday) {
  set_time_limit(120s)
  expect_hands_to_follow(plan.make(pot.drawing()), every_ms: 7)
}

test "between frames, the hands stay against the clay of any drawing" (design: Design) {
  set_time_limit(120s)
  expect_hands_to_follow(plan.make(design.drawing()) catch _ { return }, every_ms: 23)
}

test "a name can't add markup" {
  named = Drawing { ..Sample.mug.drawing(), name: "<script>&" }
  picture = picture_of(plan.make(named))
  expect picture.contains("&lt;script&gt;&amp;") and not picture.contains("<script")
}

test "any pot that can be planned can be drawn, and stays in its part of the picture" (
  sketch: Sketch,
) {
  set_time_limit(120s)
  planned = plan.make(sketch.drawing()) catch _ { return }
  for band in played_bands(picture_of(planned)) {
    expect band.times[0] == 0.0 and band.times.last() == 1.0 and band.times.is_sorted()
    expect band.times.size == band.shapes.size
    for shape in band.shapes {
      expect shape.size == band.shapes[0].size
      for i in 0..shape.size by 2 {
        expect 0.0 <= shape[i] <= animation.room_beside
          and -animation.room_above <= shape[i + 1] <= 0.0
      }
    }
  }
}

test "slurry adds one row to the picture, and changes nothing else in it" {
  drawing = each(Sample.all).drawing()
  planned = plan.make(Drawing { ..drawing, slurry: each(1, 50) })
  row = "<text y='94' fill='#76655a'>Weigh out</text>"
    + "<text x='290' y='94' text-anchor='end'>{planned.grams_to_weigh().with_commas()} g</text>"
  (before, some(after)) =
    picture_of(planned).cut_text(row) else panic("the picture has no such row")
  expect "{before}{after}" == picture_of(plan.make(drawing))
}
