import ./plan { Plan }
import ./playback { Playback }
import ./reader
import ./ruler
import ./samples { Design, Everyday, Lesson, Sample, survey_of }

// Reads what's written after a label, or returns none if there's no such row.
fn row_value(markup: Str, label: Str) -> Text? {
  after = try markup.cut_text(">{label}</text>").1
  "{(after.cut('>').1 else panic("{label} has no value")).cut('<').0}"
}

fn units(markup: Str, label: Str) -> Int {
  row_value(markup, label)?.replace(",", "").to_int() else panic("{label} has no number")
}

test "the figures on show always add up to the lump" {
  planned = plan.make(each(Sample.all).drawing())
  shown = account(Animation.of(planned)).map(figures => figures.text())
  expect shown.size > 2
  expect shown.all(text => units(text, "In the pot") + units(text, "+ Trimmings") == planned.lump)
  expect units(shown[0], "+ Trimmings") == 0
  expect units(shown[shown.size - 1], "+ Trimmings") == planned.pot().trimmings
}

test "in any pot, the bar and the figures on show are those of the frame" (design: Design) {
  set_time_limit(120s)
  planned = plan.make(design.drawing()) catch _ { return }
  animation = Animation.of(planned)
  bar = clay_bar(animation).into_text()
  parts = bar.split_text("<path").list()[1..].map(markup => Playback.of(markup))
  accounts = account(animation).map(figures => (Playback.of(figures.text()), "{figures.text()}"))
  for frame in animation.frames {
    on_show = accounts.filter(((opacity, _)) => opacity.held_at_ms(frame.ms) == [1.0])
    [(_, text)] = on_show else panic("{on_show.size} accounts are on show")
    expect units(text, "In the pot") == frame.pot.rings.sum()
    expect units(text, "+ Trimmings") == frame.pot.trimmings

    edges = parts.map(played => played.at_ms(frame.ms)[0]) + [width]
    pixels_per_unit = width / F64(planned.lump)
    expect edges[0].is_near(F64(frame.pot.trimmings) * pixels_per_unit, playback.rounding)
    for at, band in animation.bands {
      clay = frame.pot.rings[band.levels[0]..band.levels[band.levels.size - 1]].sum()
      expect (edges[at + 1] - edges[at]).is_near(
        F64(clay) * pixels_per_unit,
        2.0 * playback.rounding,
      )
    }
  }
}

test "overhangs that there's no room for are counted" {
  var ridges = "wall 2\nshrink 10\n"
  for ridge in 0..=7 { ridges += "{ridge * 5} {40 + ridge % 2 * 10} corner\n" }
  text = overhangs(survey_of(plan.make(reader.read(ridges)))).into_text()
  expect text.contains("7 overhangs beyond the limit of 45°") and text.contains("and 3 more")
}

// Expects a row in the captions of some steps, and in no other.
fn expect_row(planned: Plan, label: Str, value: Str, steps: [Step]) {
  survey = survey_of(planned)
  for at, stage in planned.stages {
    expected: Text? = if steps.has(stage.step) { value } else { none }
    expect row_value(caption(survey, at).text(), label) == expected
  }
}

test "the captions give the floor to leave while the lump is opened, and only then" {
  planned = plan.make(Lesson.wide_bowl.drawing())
  expect_row(planned, "Leave a floor of", "15.9 mm", steps: [:open, :widen])
}

test "the caption of the finished shape gives the rim and the depth, and no other does" {
  planned = plan.make(Lesson.bottle.drawing())
  expect_row(planned, "Rim", "36.4 mm", steps: [:final_shape])
  expect_row(planned, "Depth inside", "272.7 mm", steps: [:final_shape])
}

test "with slurry, the caption of centering gives the grams to weigh out, and no other does" {
  slurry = each(0, 15)
  planned = plan.make(reader.read("{Lesson.salad_bowl.file()}slurry {slurry}"))
  steps: List<Step> = if slurry > 0 { [:center] } else { [] }
  expect_row(planned, "Weigh out", "2,635 g", steps)
}

test "a caption gives the same height, width, wall and thinning as the printed plan" {
  survey = survey_of(plan.make(each(Sample.all).drawing()))
  printed = report.text(survey)
  for at, stage in survey.plan().stages {
    (markup, title) = (caption(survey, at).into_text(), report.title(survey.plan(), stage.step))
    line = printed.lines().first_where(other => other.starts_with(title)) else panic("no {title}")
    cells = line.trim_prefix(title).words().map(cell => "{cell}")
    shown = ["Aim for a height of", "Width", "Wall", "Thinned by"].filter_map(
      label => "{(try row_value(markup, label)).cut(' ').0}"
    )

    // The last two columns are the clay's.
    expect shown == cells[..cells.size - 2]
  }
}

test "no row of a caption is written over another" {
  survey = survey_of(plan.make(Lesson.wide_bowl.drawing()))
  for at in 0..survey.plan().stages.size {
    markup = caption(survey, at).into_text()
    rows = markup.split_text("<text x=").list()[1..].map(row => playback.attribute(row, "y"))
    expect Set.of(rows).size == rows.size
  }
}

// Throws each pull as a pupil would, on the floor that the plan says to leave.
fn expect_reachable_pulls(planned: Plan) {
  (drawing, survey) = (planned.drawing, survey_of(planned))
  lines = report.text(survey).lines().map(line => "{line}")
  advice = lines.find_where(line => line.starts_with("Leave the floor")) else panic("no floor")
  is_spread = lines[advice].contains("The picture spreads it")
  (floor, lump) =
    (F64(drawing.floor + drawing.foot) / F64(1000 - drawing.shrinkage), F64(planned.lump))

  var last_reach: Text? = none
  for at, stage in planned.stages {
    reach = row_value(caption(survey, at).text(), "With the full floor")
    wall = stage.pot.sections[stage.pot.rings.size]
    has_wall = ruler.cylinder_clay(wall, floor, height: floor) < lump
    expect (reach is not none) == (stage.step is :pull(_) and is_spread and has_wall)
    if stage.step is :pull(_) { last_reach = reach }
    told = reach else continue
    height = told.strip_suffix(" mm")?.to_float() else panic("{told} isn't a length")
    expect ruler.cylinder_clay(wall, floor, height - 0.050_001) <= lump
    expect ruler.cylinder_clay(wall, floor, height + 0.050_001) >= lump
  }

  if last_reach is some(height) {
    expect lines[advice + 1] == "With the full floor, the last pull only reaches {height}."
  } else if is_spread {
    expect lines[advice + 1] == "With the full floor, no clay is left for a wall that wide."
  } else {
    expect lines[advice + 1].starts_with("Throw the rim")
  }
}

test "if the floor spreads, each pull gives the height at which the lump runs out on the full one" (
  design: Design,
) {
  expect_reachable_pulls(plan.make(design.drawing()) catch _ { return })
}

test "if an everyday pot's floor spreads, each pull gives its height on the full one" (
  pot: Everyday,
) {
  expect_reachable_pulls(plan.make(pot.drawing()))
}

test "the captions gain nothing if the full floor would take the whole lump" {
  cake_stand = plan.make(reader.read("wall 4\nshrink 12\nfloor 50\n0 20\n54 20 corner\n70 160"))
  expect_reachable_pulls(cake_stand)
}
