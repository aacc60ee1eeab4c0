// A row of small stills under the wheel, so that the whole plan shows at a glance, or on paper.
// Positions are from the middle of the line that they stand on.
import markup
import ./animation { Animation }
import ./chuck { Chuck }
import ./cutaway
import ./plan { Step }

const spacing = 102.0

// A still's size beside the animation's.
const reduction = 0.19

// If there are more pulls than this, the stills are spread among them, ending with the last.
const max_pulls = 4

fn has_still(pull: Int, pull_count: Int) -> Bool {
  pull * max_pulls / pull_count > (pull - 1) * max_pulls / pull_count
}

// A pull's still also stands for the pulls since the still before.
fn name_pulls(last: Int, pull_count: Int) -> Text {
  var first = last
  while first > 1 and not has_still(first - 1, pull_count) { first -= 1 }
  if first == last { "Pull {last}" } else { "Pulls {first}–{last}" }
}

// Returns none for a stage that has no still.
fn label(step: Step, pull_count: Int, is_last_cut: Bool = false) -> Text? {
  match step {
    :center => "Lump"
    :widen => "Opened"
    :pull(pull) if has_still(pull, pull_count) => name_pulls(pull, pull_count)
    :final_shape => "Shaped"
    :trim_side | :trim_foot if is_last_cut => "Trimmed"
    :fire => "Fired"
    :open | :pull(_) | :rough_shape | :trim_side | :trim_foot => none
  }
}

// Each still lights up while the animation is on its way there.
pub fn animated(animation: Animation, holder: Chuck? = none) -> List<Html> {
  plan = animation.plan
  (pull_count, last_cut) = (plan.pull_count(), plan.last_cut())
  var labels = List<(Int, Text)>()
  for at, stage in plan.stages {
    is_last_cut = stage.step == last_cut
    if label(stage.step, pull_count, is_last_cut) is some(name) { labels.push((at, name)) }
  }

  var stills = List<Html>(), since_ms = 0
  for at, (stage, name) in labels {
    until_ms = animation.end_of(stage)
    pot = cutaway.still(animation.view(animation.last_frame_of(stage), reduction), animation.bands)
    light: Html =
      "<rect x='-49' y='-88' width='98' height='114' rx='8' fill='#fffdf8' stroke='#c9b79e'/>"
    x = spacing * (F64(at) - F64(labels.size - 1) / 2.0)
    var support: Html = ""
    if plan.stages[stage].step.is_trimming() and holder is some(held) {
      support = held.still(reduction)
    }

    stills.push("""
      <g transform='translate({x} 0)'>{animation.during(since_ms, until_ms, light)}{pot}{support}<text y='18' text-anchor='middle' font-size='12'>{name}</text></g>
      """)
    since_ms = until_ms
  }

  stills
}
