import ./playback { Playback }
import ./reader
import ./ruler
import ./samples { Design, Everyday, Lesson, Sample }

// Reads the figure that's written after a label.
fn figure(text: Str, label: Str) -> Int {
  after = text.cut_text("{label}</text>").1 else panic("no {label}")
  digits = (after.cut('>').1 else panic("no figure")).cut('<').0
  digits.replace(",", "").to_int() else panic("{digits} isn't a number")
}

test "the figures on show always add up to the lump" {
  planned = plan.make(each(Sample.all).drawing())
  shown = account(motion.frames(planned), loop_ms: 100_000).map(figures => figures.text())
  expect shown.size > 2
  expect shown.all(text => figure(text, "In the pot") + figure(text, "Trimmings") == planned.lump)
  expect figure(shown[0], "Trimmings") == 0
  expect figure(shown[shown.size - 1], "Trimmings") == planned.pot().trimmings
}

test "in any pot, the bar and the figures on show are those of the frame" (design: Design) {
  set_time_limit(120s)
  planned = plan.make(design.drawing()) catch _ { return }
  (frames, bands) = (motion.frames(planned), banding.bands(planned))
  loop_ms = frames[frames.size - 1].ms + 1000
  bar = clay_bar(planned, frames, bands, loop_ms).into_text()
  parts = bar.split_text("<path").list()[1..].map(markup => Playback.of(markup))
  accounts =
    account(frames, loop_ms).map(figures => (Playback.of(figures.text()), "{figures.text()}"))
  for frame in frames {
    on_show = accounts.filter(((opacity, _)) => opacity.held_at_ms(frame.ms) == [1.0])
    [(_, text)] = on_show else panic("{on_show.size} accounts are on show")
    expect figure(text, "In the pot") == frame.pot.rings.sum()
    expect figure(text, "Trimmings") == frame.pot.trimmings

    edges = parts.map(played => played.at_ms(frame.ms)[0]) + [width]
    pixels_per_unit = width / F64(planned.lump)
    expect edges[0].is_near(F64(frame.pot.trimmings) * pixels_per_unit, playback.rounding)
    for at, band in bands {
      clay = frame.pot.rings[band.levels[0]..band.levels[band.levels.size - 1]].sum()
      expect (edges[at + 1] - edges[at]).is_near(
        F64(clay) * pixels_per_unit,
        2.0 * playback.rounding,
      )
    }
  }
}

test "overhangs that there's no room for are counted" {
  var ridges = "wall 2\nshrink 10\n"
  for ridge in 0..=7 { ridges += "{ridge * 5} {40 + ridge % 2 * 10} corner\n" }
  text = overhangs(plan.make(reader.read(ridges))).into_text()
  expect text.contains("7 overhangs beyond the limit of 45°") and text.contains("and 3 more")
}

test "the captions give the floor to leave while the lump is opened, and only then" {
  planned = plan.make(Lesson.wide_bowl.drawing())
  for at, stage in planned.stages {
    markup = caption(planned, at).into_text()
    floor = markup.cut_text(">Leave a floor of</text>").1.map(rest => "{rest.cut('>').1 else ""}")
    if stage.step is :open | :widen {
      expect (floor else "").starts_with("15.9 mm<")
    } else {
      expect floor is none
    }

    // No row is written over another.
    rows = markup.split_text("<text x=").list()[1..].map(row => playback.attribute(row, "y"))
    expect Set.of(rows).size == rows.size
  }
}

test "the caption of the finished shape gives the rim and the depth, and no other does" {
  planned = plan.make(Lesson.bottle.drawing())
  for at, stage in planned.stages {
    markup = caption(planned, at).into_text()
    for (label, length) in [("Rim", "36.4 mm<"), ("Depth inside", "272.7 mm<")] {
      shown = markup.cut_text(">{label}</text>").1.map(rest => "{rest.cut('>').1 else ""}")
      if stage.step is :final_shape {
        expect (shown else "").starts_with(length)
      } else {
        expect shown is none
      }
    }
  }
}

test "with slurry, the caption of centering gives the grams to weigh out, and no other does" {
  slurry = each(0, 15)
  planned = plan.make(reader.read("{Lesson.salad_bowl.file()}slurry {slurry}"))
  for at, stage in planned.stages {
    markup = caption(planned, at).into_text()
    shown = markup.cut_text(">Weigh out</text>").1.map(rest => "{rest.cut('>').1 else ""}")
    if stage.step is :center and slurry > 0 {
      expect (shown else "").starts_with("2,635 g<")
    } else {
      expect shown is none
    }
  }
}

// Reads the millimeters that are written after a label, or returns none if there's no such row.
fn length_after(markup: Str, label: Str) -> Text? {
  row = try markup.cut_text(">{label}</text>").1
  "{(row.cut('>').1 else panic("no figure")).cut_text(" mm<").0}"
}

// Throws each pull as a pupil would, on the floor that the plan says to leave.
fn expect_reachable_pulls(planned: Plan) {
  (drawing, lines) = (planned.drawing, report.text(planned).lines().map(line => "{line}"))
  advice = lines.find_where(line => line.starts_with("Leave the floor")) else panic("no floor")
  is_spread = lines[advice].contains("The picture spreads it")
  (floor, lump) =
    (F64(drawing.floor + drawing.foot) / F64(1000 - drawing.shrinkage), F64(planned.lump))

  var last_reach: Text? = none
  for at, stage in planned.stages {
    reach = length_after(caption(planned, at).text(), "With the full floor")
    wall = stage.pot.sections[stage.pot.rings.size]
    has_wall = ruler.cylinder_clay(wall, floor, height: floor) < lump
    expect (reach is not none) == (stage.step is :pull(_) and is_spread and has_wall)
    if stage.step is :pull(_) { last_reach = reach }
    height = reach?.to_float() else continue
    expect ruler.cylinder_clay(wall, floor, height - 0.050_001) <= lump
    expect ruler.cylinder_clay(wall, floor, height + 0.050_001) >= lump
  }

  if last_reach is some(height) {
    expect lines[advice + 1] == "With the full floor, the last pull only reaches {height} mm."
  } else if is_spread {
    expect lines[advice + 1] == "With the full floor, no clay is left for a wall that wide."
  } else {
    expect lines[advice + 1].starts_with("Throw the rim")
  }
}

test "if the floor spreads, each pull gives the height at which the lump runs out on the full one" (
  design: Design,
) {
  expect_reachable_pulls(plan.make(design.drawing()) catch _ { return })
}

test "so it does in any everyday pot" (pot: Everyday) {
  expect_reachable_pulls(plan.make(pot.drawing()))
}

test "the captions gain nothing if the full floor would take the whole lump" {
  cake_stand = plan.make(reader.read("wall 4\nshrink 12\nfloor 50\n0 20\n54 20 corner\n70 160"))
  expect_reachable_pulls(cake_stand)
}
