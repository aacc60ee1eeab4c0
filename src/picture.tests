// These tests read the saved SVG back, and play it as a browser would.
import math { pi }
import ./banding { Band }
import ./drawing { Drawing, Share }
import ./motion { Frame, Place }
import ./outline { Position }
import ./overhang { Overhang }
import ./plan { Plan, Step }
import ./playback {
  Limb, Playback, hand_radius, picture_of, played_bands, played_hand, pot_opacity, volume,
}
import ./reader
import ./ruler { Sides, Spot }
import ./samples { Design, Everyday, Lesson, Sample, Sketch }

// Returns the picture's scale from the drawing alone: the pot that's left at the end is that tall.
fn drawn_scale(bands: [Playback], drawing: Drawing) -> F64 {
  top = bands[bands.size - 1].shape_at(0.999).min() else panic("a band has corners")
  -top * 1000.0 / F64(drawing.outline.height())
}

// Returns the units of clay that each band shows.
fn clay_at(bands: [Playback], drawing: Drawing, ms: Int) -> List<F64> {
  pixels_per_mm = drawn_scale(bands, drawing)
  bands.map(band => volume(band.at_ms(ms)) / pixels_per_mm.powi(3))
}

// Positions are rounded to a hundredth of a pixel, and a browser goes straight from frame to frame.
fn is_about(shown: F64, clay: F64, percent: F64) -> Bool {
  shown.is_near(clay, clay * percent / 100.0)
}

test "in every frame until the firing, the picture holds the clay that the numbers say" {
  planned = plan.make(each(Sample.all).drawing())
  bands = played_bands(picture_of(planned))
  for frame in motion.frames(planned).filter(frame => frame.scale == 1.0) {
    expect is_about(
      clay_at(bands, planned.drawing, frame.ms).sum(),
      F64(frame.pot.clay()),
      percent: 0.2,
    )
  }
}

test "each band keeps its own clay until the trimming, even between frames" {
  planned = plan.make(each(Sample.all).drawing())
  bands = played_bands(picture_of(planned))
  thrown = motion.frames(planned)
      .last_where(frame => planned.stages[frame.stage].step is :final_shape)
    else panic("every pot is shaped")
  in_the_lump = clay_at(bands, planned.drawing, 0)
  expect in_the_lump.size >= 8
  for ms in 0..thrown.ms by 70 {
    for band, clay in clay_at(bands, planned.drawing, ms) {
      expect is_about(clay, in_the_lump[band], percent: 3.0)
    }
  }
}

test "a bottle doesn't collapse as it's turned over" {
  planned = plan.make(Lesson.bottle.drawing())
  picture = picture_of(planned)
  (bands, opacity) = (played_bands(picture), pot_opacity(picture))
  frames = motion.frames(planned)
  for ms in 0..=motion.start_of(frames, planned.stages.size - 1) by 50 {
    if opacity.at_ms(ms) == [0.0] { continue }
    expect clay_at(bands, planned.drawing, ms).sum() >= 0.97 * F64(planned.pot().clay())
  }
}

test "as a wide bowl is trimmed, the figure on show keeps up with the picture" {
  planned = plan.make(Lesson.wide_bowl.drawing())
  (bands, frames) = (played_bands(picture_of(planned)), motion.frames(planned))
  for next in 1..frames.size {
    (from, to) = (frames[next - 1], frames[next])
    if from.pot.clay() == to.pot.clay() { continue }

    // A frame's figure stays until the next frame.
    expect is_about(
      clay_at(bands, planned.drawing, to.ms - 1).sum(),
      F64(from.pot.clay()),
      percent: 3.0,
    )
  }
}

fn clay_in(band: Band, frame: Frame) -> Int {
  frame.pot.rings[band.levels[0]..band.levels[band.levels.size - 1]].sum()
}

// At every millisecond of a turn, the pot is out of sight, or just as it is before it or after.
fn expect_true_turn(played: [Playback], opacity: Playback, from_ms: Int, to_ms: Int) {
  for ms in from_ms..to_ms {
    if opacity.at_ms(ms) == [0.0] { continue }
    end = if ms - from_ms < to_ms - ms { from_ms } else { to_ms }
    for band in played { expect band.at_ms(ms) == band.at_ms(end) }
  }
}

// Compares each band in the file with its own rings, in every frame and on the way to the next.
fn expect_true_bands(planned: Plan) {
  picture = picture_of(planned)
  Animation { frames, bands, zoom, .. } = Animation.of(planned)
  (played, opacity, pixels_per_mm) = (played_bands(picture), pot_opacity(picture), 1000.0 * zoom)
  expect played.size == bands.size
  for frame in frames {
    expect opacity.at_ms(frame.ms) == [1.0]
    var counted = 0
    for at, band in bands {
      clay = clay_in(band, frame)
      (shape, unit) = (played[at].at_ms(frame.ms), (pixels_per_mm * frame.scale).powi(3))
      expect volume(shape).is_near(F64(clay) * unit, playback.volume_rounding(shape))
      counted += clay
    }

    expect counted + frame.pot.trimmings == planned.lump
  }

  for next in 1..frames.size {
    (from, to) = (frames[next - 1], frames[next])
    steps = [from, to].map(frame => planned.stages[frame.stage].step)
    if steps[0].is_trimming() != steps[1].is_trimming() {
      expect_true_turn(played, opacity, from.ms, to.ms)
      continue
    }

    for fifth in 1..5 {
      share = F64((to.ms - from.ms) * fifth / 5) / F64(to.ms - from.ms)
      unit = (pixels_per_mm * (from.scale + (to.scale - from.scale) * share)).powi(3)
      for at, band in bands {
        shape = played[at].at_ms(from.ms + (to.ms - from.ms) * fifth / 5)
        (shown, rounding) = (volume(shape), playback.volume_rounding(shape))
        expect shown <= 1.03 * F64(clay_in(band, from)) * unit + rounding
        expect shown >= 0.97 * F64(clay_in(band, to)) * unit - rounding
      }
    }

    // A frame's figure stays on show until the next frame.
    shapes = played.map(band => band.at_ms(to.ms - 1))
    expect shapes.sum(shape => volume(shape) + playback.volume_rounding(shape))
      >= 0.97 * F64(from.pot.clay()) * (pixels_per_mm * to.scale).powi(3)
  }
}

test "in any pot, each band holds its own clay, and stays within 3% of it between frames" (
  design: Design,
) {
  set_time_limit(120s)
  expect_true_bands(plan.make(design.drawing()) catch _ { return })
}

test "a band keeps its clay through a hard pull, or as it's laid down flat" {
  expect_true_bands(
    plan.make(
      reader.read(
        each(
          "wall 1\nshrink 12\nthinning 90\n0 45\n150 45",
          "wall 2\nshrink 12\n0 30\n10 30 corner\n11 200",
        )
      )
    )
  )
}

test "the clay in ridges that are too fine to see is still in the picture" {
  set_time_limit(120s)
  var ridged = "wall 1\nshrink 10\nfoot 0\n"
  for ridge in 0..=900 {
    ridged += "{ridge / 10}.{ridge % 10} {40 + ridge % 2 * 3} corner\n"
  }

  expect_true_bands(plan.make(reader.read(ridged + each("160 40", "170 50", "400 90"))))
}

// Measures the wall in the file, square to its surface. A band's outside comes before its inside.
fn thinnest_shown(bands: [Playback], ms: Int) -> F64 {
  var sides = Sides { inside: [], outside: [] }
  for band in bands {
    corners = playback.spots(band.at_ms(ms))
    sides.outside.extend(corners[..corners.size / 2])
    sides.inside.append(corners[corners.size / 2..].reversed())
  }

  sides.thinnest(1 + (sides.inside.find_last_where(spot => spot.x == 0.0) else panic("no floor")))
}

fn expect_share_as_played(planned: Plan, pulls: [Int]) {
  (frames, bands) = (motion.frames(planned), played_bands(picture_of(planned)))
  for at, stage in planned.stages {
    :pull(pull) = stage.step else continue
    if not pulls.has(pull) { continue }
    start = motion.start_of(frames, at)
    least = thinnest_shown(bands, start) * F64(100 - planned.drawing.thinning) / 100.0
    for ms in start..motion.start_of(frames, at + 1) by 20 {
      expect thinnest_shown(bands, ms) >= least - 4.0 * playback.rounding
    }
  }
}

test "as the file plays, no pull thins the wall beyond the share, even between frames" {
  set_time_limit(120s)
  settings = "wall 6\nshrink 12\nfoot 0\nthinning {each(30, 90)}\n"
  planned = plan.make(reader.read(settings + "0 45\n150 45"))
  expect_share_as_played(planned, List.filled_by(planned.pull_count(), pull => pull + 1))
}

test "as the file plays, no pull of an everyday pot thins the wall beyond any share" (
  pot: Everyday,
  share: Share,
  pull: u16,
) {
  set_time_limit(120s)
  planned = plan.make(Drawing { ..pot.drawing(), thinning: share })
  expect_share_as_played(planned, [1 + Int(pull) % planned.pull_count()])
}

test "the pot at the end of the picture has the drawn outline" {
  planned = plan.make(each(Sample.all).drawing())
  (bands, outline) = (played_bands(picture_of(planned)), planned.drawing.outline)
  pixels_per_mm = drawn_scale(bands, planned.drawing)
  for band in bands {
    shape = band.shape_at(0.999).map(pixels => pixels / pixels_per_mm * 1000.0)
    for i in 0..shape.size / 2 by 2 {
      height = (-shape[i + 1]).to_int_clamped(0, outline.height())
      expect shape[i].is_near(F64(outline.point_at(height).radius), F64(planned.drawing.tolerance))
    }
  }
}

test "each overhang is marked on the wet guide and on the fired one" {
  vase = Sample.vase.drawing()
  expect picture_of(plan.make(vase)).count("class='overhang'") == 2 * 3  // Foot, shoulder and lip.
  expect picture_of(plan.make(Drawing { ..vase, overhang: 60 })).count("class='overhang'") == 0
}

// The markup of a dashed outline, and of the marks that come after it.
data Guide { outline: Text, marks: Text }

// Returns the wet guide, and then the fired one.
fn guides(picture: Str) -> List<Guide> {
  groups = picture.split_text("<g opacity=").list()
  var found = List<Guide>()
  for at, group in groups {
    if group.contains("stroke-dasharray='5 4'") {
      found.push(Guide { outline: group, marks: groups[at + 1].cut('\n').0 })
    }
  }

  found
}

fn on_the_left(points: [Position], scale: F64) -> List<Spot> {
  points.map(point => Spot { x: -point.radius * scale, y: point.height * scale })
}

fn is_about_at(shown: Spot, spot: Spot) -> Bool {
  shown.distance_to(spot) <= 2.0 * playback.rounding
}

// A number as it's written on the guide. A bold digit is under 8 pixels wide, and 14 tall.
data Numeral { middle: Spot, digits: Int }

fn Numeral.is_within(self, margin: F64, other: Numeral) -> Bool {
  (@middle.x - other.middle.x).abs() < 3.9 * F64(@digits + other.digits) + margin
    and (@middle.y - other.middle.y).abs() < 14.0 + margin
}

// The markup of each number on a guide, and all that's painted after it.
fn from_each_number(markup: Str) -> List<Text> {
  pieces = markup.split_text("<g transform='translate(").list()
  List.filled_by(pieces.size - 1, at => " transform='translate({pieces[at + 1..].join("<g")}")
}

fn number_in(markup: Str) -> Str {
  (markup.cut_text("fill='#fff'>").1 else panic("no number")).cut('<').0
}

// A mark's line is 3.5 pixels wide at most.
fn expect_uncovered(number: Str, kind: Str) {
  digits = number_in(number).size
  for mark in number.split_text("<path class='{kind}'").list()[1..] {
    line = playback.path(mark)
    expect playback.translation(number).distance_to_lines(line)
      >= (3.9 * F64(digits)).hypot(4.0) + 1.75
  }
}

// A mark follows its own part of the outline, 5 pixels clear of it, and has its number beside it,
// unless one of the `earlier` numbers is in the way.
fn expect_mark(
  mark: Str,
  numbers: [Text],
  number: Int,
  flag: Overhang,
  scale: F64,
  edit earlier: List<Numeral>,
) {
  flagged = on_the_left(flag.points, scale)
  line = playback.path(mark)
  (low, high) = (flagged[0], flagged[flagged.size - 1])
  outward = if low.distance_to(high) < 0.01 {
    pi + (F64(flag.steepest) / 10.0).to_radians()
  } else {
    (high.y - low.y).atan2(high.x - low.x) + pi / 2.0
  }

  expect line.size == flagged.size and outward.cos() < 0.0
  for at, spot in flagged {
    expect is_about_at(line[at], Spot {
      x: spot.x + 5.0 * outward.cos(),
      y: spot.y + 5.0 * outward.sin(),
    })
  }

  middle = Spot { x: (low.x + high.x) / 2.0, y: (low.y + high.y) / 2.0 }
  beside = Numeral {
    middle: Spot {
      x: middle.x + 24.0 * outward.cos(),
      y: max(middle.y + 24.0 * outward.sin(), 10.0),
    },
    digits: "{number}".size,
  }

  is_crowded = earlier.any(other => other.is_within(10.5, beside))
  written = numbers.first_where(markup => number_in(markup) == "{number}") else {
    expect is_crowded and number > 4
    return
  }

  badge = Numeral { ..beside, middle: playback.translation(written) }
  expect badge.middle.x <= middle.x + playback.rounding
  if is_crowded {
    expect is_about_at(Spot { ..badge.middle, x: beside.middle.x }, beside.middle)
    expect badge.middle.x >= beside.middle.x - 3.0 * 37.0
  } else {
    expect badge.middle.distance_to(middle) <= 26.01
  }

  // It's in the picture, under the heading, and clear of the other numbers.
  expect badge.middle.x >= -307.0 and badge.middle.y <= 440.0
  expect not earlier.any(other => other.is_within(0.0, badge))
  earlier.push(badge)
}

fn expect_true_guides(planned: Plan) {
  Animation { frames, zoom, .. } = Animation.of(planned)
  (drawing, picture) = (planned.drawing, picture_of(planned))
  [wet, fired] = guides(picture) else panic("there are two guides")

  // No number is painted over by a mark, or by the level's line in the fired pot.
  for number in from_each_number(wet.marks) { expect_uncovered(number, "overhang") }
  above = picture.cut_text(fired.marks).1 else panic("the marks are in the picture")
  for number in from_each_number(fired.marks) {
    expect_uncovered(number, "overhang")
    expect_uncovered("{number}{above}", "waterline")
  }

  for (shown, step, scale) in [
    (wet, Step.final_shape, zoom * 1000.0 / F64(1000 - drawing.shrinkage)),
    (fired, Step.fire, zoom),
  ] {
    // Each is on show as the pot comes to its size, and not while the pot is upside down.
    (opacity, marks_opacity) = (Playback.of(shown.outline), Playback.of(shown.marks))
    for frame in frames.filter(frame => frame.is_touching) {
      now = planned.stages[frame.stage].step
      if now == step or now.is_trimming() {
        expect opacity.held_at_ms(frame.ms) == [if now == step { 1.0 } else { 0.0 }]
      }

      // The marks are never over the lump or the cylinder.
      is_marked = now == step or step is :final_shape and now is :rough_shape
      expect marks_opacity.held_at_ms(frame.ms) == [if is_marked { 1.0 } else { 0.0 }]
    }

    expect not shown.outline.contains("class='overhang'")
    pieces = shown.marks.split_text("<path class='overhang'").list()
    (dashed, drawn) = (
      playback.path(shown.outline),
      on_the_left(drawing.outline.points.map(point => Position.of(point)), scale),
    )
    expect dashed.size == drawn.size
    for at, spot in drawn { expect is_about_at(dashed[at], spot) }

    flags = overhang.find(drawing)
    expect pieces.size == 1 + flags.size
    numbers = from_each_number(shown.marks)
    var numerals = List<Numeral>()
    for at, flag in flags {
      expect_mark(pieces[at + 1], numbers, at + 1, flag, scale, edit numerals)
    }

    expect numerals.size == shown.marks.count("<text")
  }
}

test "the guides have the clay's scale, and each mark is beside its overhang" {
  expect_true_guides(plan.make(each(Sample.all).drawing()))
}

test "an overhang is marked however short it is" {
  // The first is 0.2 mm long, and the second a few thousandths of a pixel.
  lip = each("0 40\n30 40\n60 40\n90 40\n98 44", "0 400\n1996 400\n1999 400\n1999.8 400.4")
  planned = plan.make(reader.read("wall 4\nshrink 12\n{lip}"))
  expect picture_of(planned).count("class='overhang'") == 2
  expect_true_guides(planned)
}

test "the numbers of overhangs that are close together don't overlap" {
  var ridged = "wall 2\nshrink 10\n0 40\n"
  for ridge in 0..=each(2, 7, 150) { ridged += "{50 + ridge} {40 - ridge % 2 * 3} corner\n" }
  expect_true_guides(plan.make(reader.read(ridged + "250 40")))
}

test "the numbers of deep ridges can be read in the firing" {
  [_, fired] = guides(picture_of(plan.make(reader.read(samples.deep_ridges()))))
    else panic("there are two guides")
  for listed in 1..=4 { expect fired.marks.contains("fill='#fff'>{listed}</text>") }
  for number in from_each_number(fired.marks) { expect_uncovered(number, "overhang") }
}

type RidgeCount = Int where 2 <= it <= 40
type RidgeSize = Int where 1 <= it <= 15

test "a pot with any ridges has true guides" (
  count: RidgeCount,
  rise: RidgeSize,
  depth: RidgeSize,
) {
  set_time_limit(120s)
  points = List.filled_by(count + 1, at => "{at * rise} {50 + at % 2 * depth} corner\n")
  expect_true_guides(plan.make(reader.read("wall 1\nshrink 12\nfoot 0\n{points.join("")}")))
}

test "the waterline doesn't strike out the number of a flat plate's overhang" {
  expect_true_guides(plan.make(reader.read("wall 2\nshrink 12\nfoot 0\n0 100\n7 150")))
}

test "any drawing has true guides" (design: Design) {
  set_time_limit(120s)
  expect_true_guides(plan.make(design.drawing()) catch _ { return })
}

// How closely the file gives a tip's place.
const tip_rounding = 2.0 * playback.rounding

// Returns the clay in pixels, the way up that it stands.
fn on_the_wheel(frame: Frame, step: Step, zoom: F64) -> Sides {
  sides = Sides.of(frame.pot, scale: zoom)
  if not step.is_trimming() { return sides }
  rim = sides.outside[sides.outside.size - 1].y
  Sides {
    inside: sides.inside.map(spot => Spot { ..spot, y: rim - spot.y }),
    outside: sides.outside.map(spot => Spot { ..spot, y: rim - spot.y }),
  }
}

fn height_at(surface: [Spot], place: Place) -> F64 {
  (from, to) = (surface[place.level], surface[min(place.level + 1, surface.size - 1)])
  from.y + (to.y - from.y) * place.beyond
}

fn expect_outside(tip: Spot, clay: Sides) {
  expect tip.distance_to_lines(clay.outside).is_near(hand_radius, tip_rounding)
  expect not tip.is_within(clay.outside)
}

// A finger that's too wide for the hollow stays on the axis.
fn expect_inside(tip: Spot, clay: Sides, wall_start: Int) {
  (wall, rim) = (clay.inside[wall_start..], clay.inside[clay.inside.size - 1])
  distance = tip.distance_to_lines(wall)
  expect distance <= hand_radius + tip_rounding
    and (tip.x == 0.0 or distance >= hand_radius - tip_rounding)
  expect tip.x >= 0.0 and tip.y >= wall[0].y + hand_radius - tip_rounding
  expect tip.x == 0.0 or tip.is_within(wall) or tip.y >= rim.y - tip_rounding
}

// The tool rests on the foot until the hollow is wide enough for it. Then it's down on the floor's
// underside, against the hollow's side. The pot is upside down.
fn expect_in_the_foot(tool: Spot, inside: [Spot], within: F64) {
  (mouth, underside) = (inside[0], inside.find_where(spot => spot.x == 0.0) else panic("no floor"))
  expect tool.distance_to_lines(inside).is_near(hand_radius, within)
  expect tool.x.is_near(max(mouth.x - hand_radius, 0.0), within)
  if mouth.x < hand_radius - within { expect tool.y >= mouth.y - within }
  if mouth.x > hand_radius + within {
    expect inside[underside].y <= tool.y - hand_radius + within
    expect tool.y - hand_radius - within <= inside[underside - 1].y
  }
}

fn expect_true_hands(planned: Plan) {
  Animation { frames, zoom, .. } = Animation.of(planned)
  (picture, wall_start) = (picture_of(planned), planned.profile.wall_start)
  hands = Limb.all.map(limb => played_hand(picture, limb))
  for frame in frames {
    step = planned.stages[frame.stage].step
    clay = on_the_wheel(frame, step, zoom)
    work = height_at(clay.outside, frame.place)
    match (step, hands.map(hand => hand.at_ms(frame.ms)?.tip)) {
      (_, [none, none, none]) => expect step is :fire or not frame.is_touching
      (:center | :open, [some(inner), some(outer), none]) => {
        hole = F64(planned.stages[frame.stage].pot.sections[clay.inside.size - 1].inner) * zoom
        if hole >= hand_radius {
          // It rests in the bottom of the hole, as far as that's open.
          expect inner.x == 0.0
            and inner.distance_to_lines(clay.inside).is_near(hand_radius, tip_rounding)
        } else {
          pressed = if step is :center { clay.inside.size - 1 } else { frame.place.level }
          expect is_about_at(inner, Spot { x: 0.0, y: clay.inside[pressed].y + hand_radius })
        }

        expect_outside(outer, clay)
      }
      (:widen | :pull(_) | :rough_shape | :final_shape, [some(inner), some(outer), none]) => {
        expect_inside(inner, clay, wall_start)
        expect_outside(outer, clay)
        expect outer.y >= hand_radius and outer.y.is_near(work, hand_radius + tip_rounding)
        expect inner.y.is_near(max(work, clay.inside[wall_start].y), hand_radius + tip_rounding)
      }
      (:trim_side, [none, none, some(tool)]) => {
        expect_outside(tool, clay)
        expect tool.y.is_near(work, hand_radius + tip_rounding)
      }
      (:trim_foot, [none, none, some(tool)]) => expect_in_the_foot(tool, clay.inside, tip_rounding)
      else => panic("the wrong hands are on show at {frame.ms} ms")
    }
  }
}

test "in every frame, the hands touch the clay where it's being worked, and aren't buried in it" {
  expect_true_hands(plan.make(each(Sample.all).drawing()))
}

test "in every frame of any drawing, the hands touch the clay and aren't buried in it" (
  design: Design,
) {
  set_time_limit(120s)
  expect_true_hands(plan.make(design.drawing()) catch _ { return })
}

// Returns how far a tip is from a surface, which is negative if it has gone through to the far
// side.
fn clearance(tip: Spot, surface: [Spot], comes_from_outside: Bool) -> F64 {
  is_beside = surface[0].y < tip.y < surface[surface.size - 1].y
    or surface[0].y > tip.y > surface[surface.size - 1].y
  distance = tip.distance_to_lines(surface)
  if is_beside and tip.is_within(surface) == comes_from_outside { -distance } else { distance }
}

fn moved(from: [Spot], to: [Spot], share: F64) -> List<Spot> {
  List.filled_by(from.size, at => Spot {
    x: from[at].x + (to[at].x - from[at].x) * share,
    y: from[at].y + (to[at].y - from[at].y) * share,
  })
}

// Plays the hands every few milliseconds, while the clay goes straight from frame to frame. A tip
// may press a pixel into the clay, or lift a pixel off it.
fn expect_hands_to_follow(planned: Plan, every_ms: Int) {
  Animation { frames, zoom, .. } = Animation.of(planned)
  (picture, wall_start) = (picture_of(planned), planned.profile.wall_start)
  [inner, outer, tool] =
    Limb.all.map(limb => played_hand(picture, limb)) else panic("there are three hands")
  for next in 1..frames.size {
    (from, to) = (frames[next - 1], frames[next])
    step = planned.stages[from.stage].step
    if not from.is_touching or not to.is_touching or step is :fire { continue }
    (before, after) = (on_the_wheel(from, step, zoom), on_the_wheel(to, step, zoom))
    for ms in from.ms..to.ms by every_ms {
      share = F64(ms - from.ms) / F64(to.ms - from.ms)
      if step is :trim_foot {
        cutter = tool.at_ms(ms)?.tip else panic("it's at work")
        expect_in_the_foot(cutter, moved(before.inside, after.inside, share), within: 1.0)
        continue
      }

      outside = moved(before.outside, after.outside, share)
      tip = (if step is :trim_side { tool } else { outer }).at_ms(ms)?.tip
        else panic("it's at work")
      expect clearance(tip, outside, comes_from_outside: true).is_near(hand_radius, 1.0)
      if step is :center | :open | :trim_side { continue }

      // A finger that's too wide for the hollow stays on the axis.
      wall = moved(before.inside[wall_start..], after.inside[wall_start..], share)
      finger = inner.at_ms(ms)?.tip else panic("it's at work")
      room = clearance(finger, wall, comes_from_outside: false)
      expect room <= hand_radius + 1.0 and (room >= hand_radius - 1.0 or finger.x <= 1.0)
    }
  }
}

test "between frames, the fingers go round a jar's shoulder and not through it" {
  jar = reader.read("wall 5\nshrink 12\n0 50\n100 55 corner\n110 25 corner\n130 25")
  expect_hands_to_follow(plan.make(jar), every_ms: 5)
}

test "between frames, the hands stay against the clay of any everyday pot" (pot: Everyday) {
  set_time_limit(120s)
  expect_hands_to_follow(plan.make(pot.drawing()), every_ms: 7)
}

test "between frames, the hands stay against the clay of any drawing" (design: Design) {
  set_time_limit(120s)
  expect_hands_to_follow(plan.make(design.drawing()) catch _ { return }, every_ms: 23)
}

test "a name can't add markup" {
  named = Drawing { ..Sample.mug.drawing(), name: "<script>&" }
  picture = picture_of(plan.make(named))
  expect picture.contains("&lt;script&gt;&amp;") and not picture.contains("<script")
}

test "any pot that can be planned can be drawn, and stays in its part of the picture" (
  sketch: Sketch,
) {
  set_time_limit(120s)
  planned = plan.make(sketch.drawing()) catch _ { return }
  for band in played_bands(picture_of(planned)) {
    expect band.times[0] == 0.0 and band.times.last() == 1.0 and band.times.is_sorted()
    expect band.times.size == band.shapes.size
    for shape in band.shapes {
      expect shape.size == band.shapes[0].size
      for i in 0..shape.size by 2 {
        expect 0.0 <= shape[i] <= animation.room_beside
          and -animation.room_above <= shape[i + 1] <= 0.0
      }
    }
  }
}

test "slurry adds one row to the picture, and changes nothing else in it" {
  drawing = each(Sample.all).drawing()
  planned = plan.make(Drawing { ..drawing, slurry: each(1, 50) })
  row = "<text y='94' fill='#76655a'>Weigh out</text>"
    + "<text x='290' y='94' text-anchor='end'>{planned.grams_to_weigh().with_commas()} g</text>"
  (before, some(after)) =
    picture_of(planned).cut_text(row) else panic("the picture has no such row")
  expect "{before}{after}" == picture_of(plan.make(drawing))
}
