// These tests read the bands of clay back from the saved SVG, and play them as a browser would.
import ./drawing { Drawing, Share }
import ./motion { Frame }
import ./plan { Plan }
import ./playback { Playback, picture_of, played_bands, pot_opacity, volume }
import ./reader
import ./ruler { Sides }
import ./samples { Design, Everyday, Lesson, Sample }

// Returns the picture's scale from the drawing alone: the pot that's left at the end is that tall.
fn drawn_scale(bands: [Playback], drawing: Drawing) -> F64 {
  top = bands[bands.size - 1].shape_at(0.999).min() else panic("a band has corners")
  -top * 1000.0 / F64(drawing.outline.height())
}

// Returns the units of clay that each band shows.
fn clay_at(bands: [Playback], drawing: Drawing, ms: Int) -> List<F64> {
  pixels_per_mm = drawn_scale(bands, drawing)
  bands.map(band => volume(band.at_ms(ms)) / pixels_per_mm.powi(3))
}

// Positions are rounded to a hundredth of a pixel, and a browser goes straight from frame to frame.
fn is_about(shown: F64, clay: F64, percent: F64) -> Bool {
  shown.is_near(clay, clay * percent / 100.0)
}

test "in every frame until the firing, the picture holds the clay that the numbers say" {
  planned = plan.make(each(Sample.all).drawing())
  bands = played_bands(picture_of(planned))
  for frame in motion.frames(planned).filter(frame => frame.scale == 1.0) {
    expect is_about(
      clay_at(bands, planned.drawing, frame.ms).sum(),
      F64(frame.pot.clay()),
      percent: 0.2,
    )
  }
}

test "each band keeps its own clay until the trimming, even between frames" {
  planned = plan.make(each(Sample.all).drawing())
  bands = played_bands(picture_of(planned))
  thrown = motion.frames(planned)
      .last_where(frame => planned.stages[frame.stage].step is :final_shape)
    else panic("every pot is shaped")
  in_the_lump = clay_at(bands, planned.drawing, 0)
  expect in_the_lump.size >= 8
  for ms in 0..thrown.ms by 70 {
    for band, clay in clay_at(bands, planned.drawing, ms) {
      expect is_about(clay, in_the_lump[band], percent: 3.0)
    }
  }
}

test "a bottle doesn't collapse as it's turned over" {
  planned = plan.make(Lesson.bottle.drawing())
  picture = picture_of(planned)
  (bands, opacity) = (played_bands(picture), pot_opacity(picture))
  frames = motion.frames(planned)
  for ms in 0..=motion.start_of(frames, planned.stages.size - 1) by 50 {
    if opacity.at_ms(ms) == [0.0] { continue }
    expect clay_at(bands, planned.drawing, ms).sum() >= 0.97 * F64(planned.pot().clay())
  }
}

test "as a wide bowl is trimmed, the figure on show keeps up with the picture" {
  planned = plan.make(Lesson.wide_bowl.drawing())
  (bands, frames) = (played_bands(picture_of(planned)), motion.frames(planned))
  for next in 1..frames.size {
    (from, to) = (frames[next - 1], frames[next])
    if from.pot.clay() == to.pot.clay() { continue }

    // A frame's figure stays until the next frame.
    expect is_about(
      clay_at(bands, planned.drawing, to.ms - 1).sum(),
      F64(from.pot.clay()),
      percent: 3.0,
    )
  }
}

fn clay_in(band: Band, frame: Frame) -> Int {
  frame.pot.rings[band.levels[0]..band.levels[band.levels.size - 1]].sum()
}

// At every millisecond of a turn, the pot is out of sight, or just as it is before it or after.
fn expect_true_turn(played: [Playback], opacity: Playback, from_ms: Int, to_ms: Int) {
  for ms in from_ms..to_ms {
    if opacity.at_ms(ms) == [0.0] { continue }
    end = if ms - from_ms < to_ms - ms { from_ms } else { to_ms }
    for band in played { expect band.at_ms(ms) == band.at_ms(end) }
  }
}

// Compares each band in the file with its own rings, in every frame and on the way to the next.
fn expect_true_bands(planned: Plan) {
  picture = picture_of(planned)
  Animation { frames, bands, zoom, .. } = Animation.of(planned)
  (played, opacity, pixels_per_mm) = (played_bands(picture), pot_opacity(picture), 1000.0 * zoom)
  expect played.size == bands.size
  for frame in frames {
    expect opacity.at_ms(frame.ms) == [1.0]
    var counted = 0
    for at, band in bands {
      clay = clay_in(band, frame)
      (shape, unit) = (played[at].at_ms(frame.ms), (pixels_per_mm * frame.scale).powi(3))
      expect volume(shape).is_near(F64(clay) * unit, playback.volume_rounding(shape))
      counted += clay
    }

    expect counted + frame.pot.trimmings == planned.lump
  }

  for next in 1..frames.size {
    (from, to) = (frames[next - 1], frames[next])
    steps = [from, to].map(frame => planned.stages[frame.stage].step)
    if steps[0].is_trimming() != steps[1].is_trimming() {
      expect_true_turn(played, opacity, from.ms, to.ms)
      continue
    }

    for fifth in 1..5 {
      share = F64((to.ms - from.ms) * fifth / 5) / F64(to.ms - from.ms)
      unit = (pixels_per_mm * (from.scale + (to.scale - from.scale) * share)).powi(3)
      for at, band in bands {
        shape = played[at].at_ms(from.ms + (to.ms - from.ms) * fifth / 5)
        (shown, rounding) = (volume(shape), playback.volume_rounding(shape))
        expect shown <= 1.03 * F64(clay_in(band, from)) * unit + rounding
        expect shown >= 0.97 * F64(clay_in(band, to)) * unit - rounding
      }
    }

    // A frame's figure stays on show until the next frame.
    shapes = played.map(band => band.at_ms(to.ms - 1))
    expect shapes.sum(shape => volume(shape) + playback.volume_rounding(shape))
      >= 0.97 * F64(from.pot.clay()) * (pixels_per_mm * to.scale).powi(3)
  }
}

test "in any pot, each band holds its own clay, and stays within 3% of it between frames" (
  design: Design,
) {
  set_time_limit(120s)
  expect_true_bands(plan.make(design.drawing()) catch _ { return })
}

test "a band keeps its clay through a hard pull, or as it's laid down flat" {
  expect_true_bands(
    plan.make(
      reader.read(
        each(
          "wall 1\nshrink 12\nthinning 90\n0 45\n150 45",
          "wall 2\nshrink 12\n0 30\n10 30 corner\n11 200",
        )
      )
    )
  )
}

test "the clay in ridges that are too fine to see is still in the picture" {
  set_time_limit(120s)
  var ridged = "wall 1\nshrink 10\nfoot 0\n"
  for ridge in 0..=900 {
    ridged += "{ridge / 10}.{ridge % 10} {40 + ridge % 2 * 3} corner\n"
  }

  expect_true_bands(plan.make(reader.read(ridged + each("160 40", "170 50", "400 90"))))
}

// Measures the wall in the file, square to its surface. A band's outside comes before its inside.
fn thinnest_shown(bands: [Playback], ms: Int) -> F64 {
  var sides = Sides { inside: [], outside: [] }
  for band in bands {
    corners = playback.spots(band.at_ms(ms))
    sides.outside.extend(corners[..corners.size / 2])
    sides.inside.append(corners[corners.size / 2..].reversed())
  }

  sides.thinnest(1 + (sides.inside.find_last_where(spot => spot.x == 0.0) else panic("no floor")))
}

fn expect_share_as_played(planned: Plan, pulls: [Int]) {
  (frames, bands) = (motion.frames(planned), played_bands(picture_of(planned)))
  for at, stage in planned.stages {
    :pull(pull) = stage.step else continue
    if not pulls.has(pull) { continue }
    start = motion.start_of(frames, at)
    least = thinnest_shown(bands, start) * F64(100 - planned.drawing.thinning) / 100.0
    for ms in start..motion.start_of(frames, at + 1) by 20 {
      expect thinnest_shown(bands, ms) >= least - 4.0 * playback.rounding
    }
  }
}

test "as the file plays, no pull thins the wall beyond the share, even between frames" {
  set_time_limit(120s)
  settings = "wall 6\nshrink 12\nfoot 0\nthinning {each(30, 90)}\n"
  planned = plan.make(reader.read(settings + "0 45\n150 45"))
  expect_share_as_played(planned, List.filled_by(planned.pull_count(), pull => pull + 1))
}

test "as the file plays, no pull of an everyday pot thins the wall beyond any share" (
  pot: Everyday,
  share: Share,
  pull: u16,
) {
  set_time_limit(120s)
  planned = plan.make(Drawing { ..pot.drawing(), thinning: share })
  expect_share_as_played(planned, [1 + Int(pull) % planned.pull_count()])
}

test "the pot at the end of the picture has the drawn outline" {
  planned = plan.make(each(Sample.all).drawing())
  (bands, outline) = (played_bands(picture_of(planned)), planned.drawing.outline)
  pixels_per_mm = drawn_scale(bands, planned.drawing)
  for band in bands {
    shape = band.shape_at(0.999).map(pixels => pixels / pixels_per_mm * 1000.0)
    for i in 0..shape.size / 2 by 2 {
      height = (-shape[i + 1]).to_int_clamped(0, outline.height())
      expect shape[i].is_near(F64(outline.point_at(height).radius), F64(planned.drawing.tolerance))
    }
  }
}
