// These tests read the line and its label back from the saved SVG.
import ./drawing { Drawing }
import ./playback { Playback, picture_of }
import ./reader
import ./ruler { Sides, Spot }
import ./samples { Design, Everyday, Lesson }
import ./plan { Plan }
import ./motion

fn marked_level(saved: Str) -> Text? {
  "{try saved.split_text("<g opacity=").first_where(group => group.contains("class='waterline'"))}"
}

test "the waterline is labeled with what the pot holds to there" {
  (headroom, label) = each((0, ">1,142 ml<"), (15, ">737 ml<"))
  points = "0 30.6\n6.8 30.6 corner\n27.2 71.4\n74.8 102"
  bowl = reader.read("wall 6\nshrink 12\nheadroom {headroom}\n{points}")
  expect (marked_level(picture_of(plan.make(bowl))) else "").contains(label)
}

test "there's no waterline for 0 ml" {
  dish = reader.read("wall 5\nshrink 10\nheadroom {each("11.9", "12", "30")}\n0 50\n22 60")
  expect marked_level(picture_of(plan.make(dish))) is none
}

fn expect_true_line(planned: Plan) {
  (saved, frames, drawing) = (picture_of(planned), motion.frames(planned), planned.drawing)
  markup = marked_level(saved) else {
    expect capacity.below_headroom(planned) == 0
    return
  }

  // It waits until the pot has shrunk, and then stays.
  (opacity, fired_ms) = (Playback.of(markup), frames[frames.size - 1].ms)
  for frame in frames {
    expect opacity.held_at_ms(frame.ms) == [if frame.ms == fired_ms { 1.0 } else { 0.0 }]
  }

  expect opacity.shapes.last() == [1.0]

  // The picture's scale is found from its own rim, so it's only as exact as that is.
  faces = playback.cut_faces(playback.played_bands(saved), fired_ms)
  rim = faces[faces.size - 1].map(spot => spot.y).max() else panic("a band has corners")
  shrinkage = F64(1000 - drawing.shrinkage) / 1000.0
  zoom = rim / (planned.pot().height() * shrinkage)
  [left, right] = playback.path(markup) else panic("it's one line")
  expect left == Spot { ..right, x: -right.x }
  expect right.y.is_near(rim - F64(drawing.headroom) * zoom, 2.0 * playback.rounding)
  inside = Sides.of(planned.pot(), scale: shrinkage * zoom).inside[planned.profile.wall_start - 1..]
  expect right.distance_to_lines(inside) <= (3.0 + right.x / rim) * playback.rounding

  // The label starts beside the line, and has no clay under it or on its right.
  label = playback.translation(markup)
  expect label.y.is_near(max(right.y, 8.0) - 4.0, 2.0 * playback.rounding)
  for face in faces {
    middle = Spot { ..label, y: label.y + 4.0 }
    expect ruler.distance_to_shape(middle, Spot { ..middle, x: 1000.0 }, face) >= 7.9
  }
}

type Percent = Int where 0 <= it <= 100

fn filled(drawing: Drawing, unfilled: Percent) -> Drawing {
  Drawing { ..drawing, headroom: (drawing.outline.height() - drawing.floor_top()) * unfilled / 100 }
}

test "once a pot has shrunk, the waterline goes from wall to wall at the headroom" {
  expect_true_line(plan.make(filled(each(Lesson.all).drawing(), unfilled: each(0, 20))))
}

test "in any everyday pot, the waterline goes from wall to wall at the headroom" (
  pot: Everyday,
  unfilled: Percent,
) {
  set_time_limit(120s)
  expect_true_line(plan.make(filled(pot.drawing(), unfilled)))
}

test "in any drawing, the waterline goes from wall to wall at the headroom" (
  design: Design,
  unfilled: Percent,
) {
  set_time_limit(120s)
  expect_true_line(plan.make(filled(design.drawing(), unfilled)) catch _ { return })
}
