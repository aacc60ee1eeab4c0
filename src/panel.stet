// The column beside the wheel: the stage, the clay's account and the overhangs. Positions are from
// its top left.
import markup
import ./animation { Animation }
import ./drawing { Share, millimeters }
import ./guide { listed_overhangs }
import ./plan { Step }
import ./report
import ./survey { Readings, Survey }
import ./svg { Pixel, Track }

const width = 290.0
const trimmings_color = "#a39a90"

fn advice(step: Step) -> Str {
  match step {
    :center => "Hold still until it runs true."
    :open => "Press down, and stop at the floor."
    :widen => "Draw the clay out toward you."
    :pull(_) => "Pinch low, and rise steadily."
    :rough_shape => "Ease the wall toward the line."
    :final_shape => "Follow the line up to the rim."
    :trim_side => "Leather-hard: cut the skirt away."
    :trim_foot => "Cut outward, and leave a ring."
    :fire => "It shrinks into the drawing."
  }
}

fn row(y: Int, label: Str, value: Str) -> Html {
  "<text y='{y}' fill='#76655a'>{label}</text><text x='{width}' y='{y}' text-anchor='end'>{value}</text>"
}

fn length(micrometers: F64) -> Text { "{millimeters(micrometers)} mm" }

// Returns the label and the value of each figure that a stage has.
fn labeled(measured: Readings, limit: Share) -> List<(Text, Text)> {
  all: List<(Text, Text?)> = [
    ("Aim for a height of", length(measured.height)),
    ("With the full floor", measured.full_floor_height.map(length)),
    ("Width", length(measured.width)),
    ("Weigh out", measured.grams_to_weigh.map(report.grams)),
    ("Wall", measured.wall.map(length)),
    ("Leave a floor of", measured.floor_to_leave.map(length)),
    ("Rim", measured.opening.map(opening => length(opening.rim))),
    ("Depth inside", measured.opening.map(opening => length(opening.depth))),
    ("Thinned by", measured.thinned.map(share => "{report.percent(share)} (limit {limit}%)")),
  ]
  all.filter_map(((label, value)) => (label, try value))
}

fn caption(survey: Survey, stage: Int) -> Html {
  plan = survey.plan()
  (step, figures) =
    (plan.stages[stage].step, labeled(survey.readings[stage], plan.drawing.thinning))
  rows = List.filled_by(figures.size, at => row(52 + 21 * at, figures[at].0, figures[at].1))
  "<text font-size='21' font-weight='700'>{report.title(plan, step)}</text><text y='24' font-style='italic'>{advice(step)}</text>{rows}"
}

fn captions(animation: Animation, survey: Survey) -> List<Html> {
  List.filled_by(survey.readings.size, stage => {
    animation.during(animation.start_of(stage), animation.end_of(stage), caption(survey, stage))
  })
}

// A bar as long as the lump, which has each band's clay, and the trimmings at its left end.
fn clay_bar(animation: Animation) -> Html {
  var parts = List<Html>()
  for band in animation.bands {
    // Each part runs to the right end, and the next covers what isn't its own.
    var track = Track(animation.loop_ms)
    for frame in animation.frames {
      before = frame.pot.trimmings + frame.pot.rings[..band.levels[0]].sum()
      left = width * F64(before) / F64(animation.plan.lump)
      corners = [(left, 196.0), (width, 196.0), (width, 216.0), (left, 216.0)]
      track.add(frame.ms, svg.polygon(corners.map(((x, y)) => Pixel { x, y })))
    }

    parts.push("<path fill='{band.color.cut}' d='{track.last()}'>{track.play(:outline)}</path>")
  }

  "<rect y='196' width='{width}' height='20' fill='{trimmings_color}'/>{parts}"
}

// The figures change with each frame of the trimming.
fn account(animation: Animation) -> List<Html> {
  frames = animation.frames
  var figures = List<Html>(), since_ms = 0
  for at, frame in frames {
    is_last = at == frames.size - 1
    if not is_last and frames[at + 1].pot.trimmings == frame.pot.trimmings { continue }
    until_ms = if is_last { animation.loop_ms } else { frames[at + 1].ms }
    rows = [
      row(240, "In the pot", frame.pot.clay().with_commas()),
      row(262, "+ Trimmings", frame.pot.trimmings.with_commas()),
    ]
    figures.push(animation.during(since_ms, until_ms, Html.join(rows)))
    since_ms = until_ms
  }

  figures
}

fn overhangs(survey: Survey) -> Html {
  flags = survey.overhangs
  var lines = List<Html>()
  for at, flag in flags.first_items(listed_overhangs) {
    y = 388.0 + 23.0 * F64(at)
    lines.push(guide.badge(at + 1, Pixel { x: 9.0, y: y - 4.0 }))
    lines.push("<text x='24' y='{y}' font-size='11.5'>{report.describe_overhang(flag)}</text>")
  }

  if flags.size > listed_overhangs {
    lines.push(
      "<text x='24' y='478' font-size='11.5'>and {flags.size - listed_overhangs} more, in the printed plan</text>"
    )
  }

  color = if flags.is_empty() { "#4d7038" } else { guide.warning_color }
  "<text y='362' font-size='13' font-weight='700' fill='{color}'>{report.overhang_heading(survey)}</text>{lines}"
}

pub fn animated(animation: Animation, survey: Survey) -> Html {
  """
    {captions(animation, survey)}
    <path d='M0 150H{width}M0 330H{width}M170 271H{width}' stroke='#d9cdbd'/>
    <text y='182' font-size='13' font-weight='700'>Clay, in units of 1 mm³</text>
    {clay_bar(animation)}
    {account(animation)}
    {row(290, "= The lump", animation.plan.lump.with_commas())}
    {row(310, "", report.lump_weight(survey))}
    {overhangs(survey)}
    """
}
