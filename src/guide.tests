// These tests read the guides, their marks and their numbers back from the saved SVG.
import math { pi }
import ./drawing { Drawing }
import ./plan { Step }
import ./playback { Playback, is_about_at, picture_of }
import ./reader
import ./ruler { Spot }
import ./samples { Design, Sample }

test "each overhang is marked on the wet guide and on the fired one" {
  vase = Sample.vase.drawing()
  expect picture_of(plan.make(vase)).count("class='overhang'") == 2 * 3  // Foot, shoulder and lip.
  expect picture_of(plan.make(Drawing { ..vase, overhang: 60 })).count("class='overhang'") == 0
}

// The markup of a dashed outline, and of the marks that come after it.
data Guide { outline: Text, marks: Text }

// Returns the wet guide, and then the fired one.
fn guides(picture: Str) -> List<Guide> {
  groups = picture.split_text("<g opacity=").list()
  var found = List<Guide>()
  for at, group in groups {
    if group.contains("stroke-dasharray='5 4'") {
      found.push(Guide { outline: group, marks: groups[at + 1].cut('\n').0 })
    }
  }

  found
}

fn left_side(points: [Position], scale: F64) -> List<Spot> {
  points.map(point => Spot { x: -point.radius * scale, y: point.height * scale })
}

// A number as it's written on the guide. A bold digit is under 8 pixels wide, and 14 tall.
data Numeral { middle: Spot, digits: Int }

fn Numeral.is_within(self, margin: F64, other: Numeral) -> Bool {
  (@middle.x - other.middle.x).abs() < 3.9 * F64(@digits + other.digits) + margin
    and (@middle.y - other.middle.y).abs() < 14.0 + margin
}

// The markup of each number on a guide, and all that's painted after it.
fn from_each_number(markup: Str) -> List<Text> {
  pieces = markup.split_text("<g transform='translate(").list()
  List.filled_by(pieces.size - 1, at => " transform='translate({pieces[at + 1..].join("<g")}")
}

fn number_in(markup: Str) -> Str {
  (markup.cut_text("fill='#fff'>").1 else panic("no number")).cut('<').0
}

// A mark's line is 3.5 pixels wide at most.
fn expect_uncovered(number: Str, kind: Str) {
  digits = number_in(number).size
  for mark in number.split_text("<path class='{kind}'").list()[1..] {
    line = playback.path(mark)
    expect playback.translation(number).distance_to_lines(line)
      >= (3.9 * F64(digits)).hypot(4.0) + 1.75
  }
}

// A mark follows its own part of the outline, 5 pixels clear of it, and has its number beside it,
// unless one of the `earlier` numbers is in the way.
fn expect_mark(
  mark: Str,
  numbers: [Text],
  number: Int,
  flag: Overhang,
  scale: F64,
  edit earlier: List<Numeral>,
) {
  flagged = left_side(flag.points, scale)
  line = playback.path(mark)
  (low, high) = (flagged[0], flagged[flagged.size - 1])
  outward = if low.distance_to(high) < 0.01 {
    pi + (F64(flag.steepest) / 10.0).to_radians()
  } else {
    (high.y - low.y).atan2(high.x - low.x) + pi / 2.0
  }

  expect line.size == flagged.size and outward.cos() < 0.0
  for at, spot in flagged {
    expect is_about_at(line[at], Spot {
      x: spot.x + 5.0 * outward.cos(),
      y: spot.y + 5.0 * outward.sin(),
    })
  }

  middle = Spot { x: (low.x + high.x) / 2.0, y: (low.y + high.y) / 2.0 }
  beside = Numeral {
    middle: Spot {
      x: middle.x + 24.0 * outward.cos(),
      y: max(middle.y + 24.0 * outward.sin(), 10.0),
    },
    digits: "{number}".size,
  }

  is_crowded = earlier.any(other => other.is_within(10.5, beside))
  written = numbers.first_where(markup => number_in(markup) == "{number}") else {
    expect is_crowded and number > 4
    return
  }

  badge = Numeral { ..beside, middle: playback.translation(written) }
  expect badge.middle.x <= middle.x + playback.rounding
  if is_crowded {
    expect is_about_at(Spot { ..badge.middle, x: beside.middle.x }, beside.middle)
    expect badge.middle.x >= beside.middle.x - 3.0 * 37.0
  } else {
    expect badge.middle.distance_to(middle) <= 26.01
  }

  // It's in the picture, under the heading, and clear of the other numbers.
  expect badge.middle.x >= -307.0 and badge.middle.y <= 440.0
  expect not earlier.any(other => other.is_within(0.0, badge))
  earlier.push(badge)
}

fn expect_true_guides(planned: Plan) {
  Animation { frames, zoom, .. } = Animation.of(planned)
  (drawing, picture) = (planned.drawing, picture_of(planned))
  [wet, fired] = guides(picture) else panic("there are two guides")

  // No number is painted over by a mark, or by the waterline in the fired pot.
  for number in from_each_number(wet.marks) { expect_uncovered(number, "overhang") }
  above = picture.cut_text(fired.marks).1 else panic("the marks are in the picture")
  for number in from_each_number(fired.marks) {
    expect_uncovered(number, "overhang")
    expect_uncovered("{number}{above}", "waterline")
  }

  for (shown, step, scale) in [
    (wet, Step.final_shape, zoom * 1000.0 / F64(1000 - drawing.shrinkage)),
    (fired, Step.fire, zoom),
  ] {
    // Each is on show as the pot comes to its size, and not while the pot is upside down.
    (opacity, marks_opacity) = (Playback.of(shown.outline), Playback.of(shown.marks))
    for frame in frames.filter(frame => frame.is_touching) {
      now = planned.stages[frame.stage].step
      if now == step or now.is_trimming() {
        expect opacity.held_at_ms(frame.ms) == [if now == step { 1.0 } else { 0.0 }]
      }

      // The marks are never over the lump or the cylinder.
      is_marked = now == step or step is :final_shape and now is :rough_shape
      expect marks_opacity.held_at_ms(frame.ms) == [if is_marked { 1.0 } else { 0.0 }]
    }

    expect not shown.outline.contains("class='overhang'")
    pieces = shown.marks.split_text("<path class='overhang'").list()
    (dashed, drawn) = (
      playback.path(shown.outline),
      left_side(drawing.outline.points.map(point => Position.of(point)), scale),
    )
    expect dashed.size == drawn.size
    for at, spot in drawn { expect is_about_at(dashed[at], spot) }

    flags = overhang.find(drawing)
    expect pieces.size == 1 + flags.size
    numbers = from_each_number(shown.marks)
    var numerals = List<Numeral>()
    for at, flag in flags {
      expect_mark(pieces[at + 1], numbers, at + 1, flag, scale, edit numerals)
    }

    expect numerals.size == shown.marks.count("<text")
  }
}

test "the guides have the clay's scale, and each mark is beside its overhang" {
  expect_true_guides(plan.make(each(Sample.all).drawing()))
}

test "an overhang is marked however short it is" {
  // The first is 0.2 mm long, and the second a few thousandths of a pixel.
  lip = each("0 40\n30 40\n60 40\n90 40\n98 44", "0 400\n1996 400\n1999 400\n1999.8 400.4")
  planned = plan.make(reader.read("wall 4\nshrink 12\n{lip}"))
  expect picture_of(planned).count("class='overhang'") == 2
  expect_true_guides(planned)
}

test "the numbers of overhangs that are close together don't overlap" {
  var ridged = "wall 2\nshrink 10\n0 40\n"
  for ridge in 0..=each(2, 7, 150) { ridged += "{50 + ridge} {40 - ridge % 2 * 3} corner\n" }
  expect_true_guides(plan.make(reader.read(ridged + "250 40")))
}

test "the numbers of deep ridges can be read in the firing" {
  [_, fired] = guides(picture_of(plan.make(reader.read(samples.deep_ridges()))))
    else panic("there are two guides")
  for listed in 1..=4 { expect fired.marks.contains("fill='#fff'>{listed}</text>") }
  for number in from_each_number(fired.marks) { expect_uncovered(number, "overhang") }
}

type RidgeCount = Int where 2 <= it <= 40
type RidgeSize = Int where 1 <= it <= 15

test "a pot with any ridges has true guides" (
  count: RidgeCount,
  rise: RidgeSize,
  depth: RidgeSize,
) {
  set_time_limit(120s)
  points = List.filled_by(count + 1, at => "{at * rise} {50 + at % 2 * depth} corner\n")
  expect_true_guides(plan.make(reader.read("wall 1\nshrink 12\nfoot 0\n{points.join("")}")))
}

test "the waterline doesn't strike out the number of a flat plate's overhang" {
  expect_true_guides(plan.make(reader.read("wall 2\nshrink 12\nfoot 0\n0 100\n7 150")))
}

test "any drawing has true guides" (design: Design) {
  set_time_limit(120s)
  expect_true_guides(plan.make(design.drawing()) catch _ { return })
}
