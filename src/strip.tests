import ./plan { Plan }
import ./playback { Playback }
import ./ruler { Sides }
import ./samples { Design, Lesson, Sample }

fn pulls_with_stills(pull_count: Int) -> List<Int> {
  List.filled_by(pull_count, i => i + 1).filter(pull => label(:pull(pull), pull_count) is not none)
}

test "a few pulls all have stills, and many share four" {
  expect pulls_with_stills(3) == [1, 2, 3]
  expect pulls_with_stills(100) == [25, 50, 75, 100]
}

test "there's one still of the trimmed pot, whether or not its foot is hollow" {
  planned = plan.make(each(Sample.mug, Sample.tube).drawing())
  stills = animated(Animation.of(planned))
  expect Html.join(stills).text().count(">Trimmed<") == 1
}

// The stills are measured at a scale of the tests' own, in pixels to a micrometer.
const zoom = 0.002

fn expect_true_stills(planned: Plan) {
  animation = Animation { ..Animation.of(planned), zoom }
  for still in animated(animation) {
    markup = still.text()
    var clay = F64(planned.lump)
    if markup.contains(">Trimmed<") { clay = F64(planned.pot().clay()) }
    if markup.contains(">Fired<") {
      clay = F64(planned.pot().clay()) * (1.0 - F64(planned.drawing.shrinkage) / 1000.0).powi(3)
    }

    // The cut faces of the right half are drawn last.
    paths = markup.split_text("<path").list()
    faces = paths.last_items(animation.bands.size).map(path => playback.path_numbers(path))
    expect faces
      .sum(face => playback.volume(face))
      .is_near(
        clay * (1000.0 * zoom * reduction).powi(3),
        faces.sum(face => playback.volume_rounding(face)),
      )
  }
}

test "each still holds the clay of the stage that it's named for" {
  expect_true_stills(plan.make(each(Sample.all).drawing()))
}

test "each still of any drawing holds the clay of the stage that it's named for" (design: Design) {
  set_time_limit(120s)
  expect_true_stills(plan.make(design.drawing()) catch _ { return })
}

fn name_of(still: Str) -> Str {
  (still.cut_text("font-size='12'>").1 else panic("a still has a name")).cut('<').0
}

test "a still that stands for two pulls names them both" {
  planned = plan.make(Lesson.salad_bowl.drawing())
  stills = animated(Animation.of(planned))
  expect stills.map(still => "{name_of(still.text())}")
    == ["Lump", "Opened", "Pulls 1–2", "Pull 3", "Pull 4", "Pull 5", "Shaped", "Trimmed", "Fired"]
}

// Returns what a still should be called, if it's lit from one step to another.
fn name_for(first: Step, last: Step) -> Text {
  match (first, last) {
    (:center, :center) => "Lump"
    (:open, :widen) => "Opened"
    (:pull(from), :pull(to)) => if from == to { "Pull {to}" } else { "Pulls {from}–{to}" }
    (:rough_shape, :final_shape) => "Shaped"
    (:trim_side | :trim_foot, :trim_side | :trim_foot) => "Trimmed"
    (:fire, :fire) => "Fired"
    else => panic("no still stands for {first} to {last}")
  }
}

test "one still is lit at a time, which is named for what plays and shows how that ends" (
  design: Design,
) {
  set_time_limit(120s)
  planned = plan.make(design.drawing()) catch _ { return }
  animation = Animation { ..Animation.of(planned), zoom }
  frames = animation.frames
  var next = 0
  for still in animated(animation) {
    (markup, first) = (still.text(), next)
    light = Playback.of(markup)
    while next < frames.size and light.held_at_ms(frames[next].ms) == [1.0] { next += 1 }
    expect frames.count(frame => light.held_at_ms(frame.ms) == [1.0]) == next - first

    (start, end) = (planned.stages[frames[first].stage], planned.stages[frames[next - 1].stage])
    expect name_of(markup) == name_for(start.step, end.step)

    corners = markup.split_text("<path").list()[1..].flat_map(path => playback.path(path))
    sides = Sides.of(end.pot, scale: zoom * reduction * planned.scale_at(end.step))
    expect (corners.map(spot => spot.y).max() else panic("a still has corners")).is_near(
      sides.outside[sides.outside.size - 1].y,
      playback.rounding,
    )
  }

  expect next == frames.size
}
