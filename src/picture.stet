// Lays out the animated SVG.
import markup
import ./animation { Animation }
import ./chuck { Chuck }
import ./cutaway
import ./guide
import ./hands
import ./panel
import ./overhang { Overhang }
import ./report
import ./strip
import ./survey { Survey }
import ./waterline

fn wheel(radius: F64) -> Html {
  spin: Html =
    "<animate attributeName='stroke-dashoffset' values='40;0' dur='0.4s' repeatCount='indefinite'/>"
  """
    <path d='M-16 12h32l6 26h-44z' fill='#6d6a66'/>
    <rect x='{-radius}' y='1' width='{2.0 * radius}' height='13' rx='5' fill='#8f8c87'/>
    <path d='M{6.0 - radius} 7.5H{radius - 6.0}' stroke='#c9c5be' stroke-width='2.5' stroke-linecap='round' stroke-dasharray='14 26'>{spin}</path>
    """
}

fn heading(survey: Survey) -> List<Html> {
  plan = survey.plan()
  lines = [report.describe(plan.drawing)] + report.summary(survey) + [report.describe_fit(plan)]
  List.filled_by(
    lines.size,
    at => "<text x='28' y='{68 + 20 * at}' fill='#76655a'>{lines[at]}</text>\n",
  )
}

// Returns what's on the wheel, in the order that it's painted. The guide has to come after the
// waterline, or the line could strike out an overhang's number.
fn scene(animation: Animation, overhangs: [Overhang], holder: Chuck?) -> Html {
  widest =
    animation.frames.map(frame => frame.pot.widest_radius()).max() else panic("a plan has frames")
  support: Html = holder?.animated(animation) else ""
  """
    {wheel((F64(widest) * animation.zoom).round() + 60.0)}
    {cutaway.animated(animation, support)}
    {waterline.animated(animation)}
    {guide.animated(animation, overhangs)}
    {hands.animated(animation)}
    """
}

pub fn draw(survey: Survey) -> Text {
  (name, animation) = (survey.plan().drawing.name, Animation.of(survey.plan()))
  holder = chuck.under(animation)
  page: Html = """
    <svg xmlns='http://www.w3.org/2000/svg' viewBox='0 0 960 780' font-family='system-ui, sans-serif' font-size='14' fill='#3b2a20'>
    <title>{name}, from the lump to the fired pot</title>
    <defs>{cutaway.shading()}{hands.shading}</defs>
    <rect width='960' height='780' fill='#faf5ec'/>
    <text x='28' y='44' font-size='26' font-weight='700'>{name}</text>
    {heading(survey)}
    <rect x='622' y='126' width='322' height='520' rx='10' fill='#fffdf8' stroke='#e3d8c8'/>
    <g id='wheel' transform='translate(311 595)'>
    {scene(animation, survey.overhangs, holder)}
    </g>
    <g transform='translate(638 158)'>{panel.animated(animation, survey)}</g>
    <g transform='translate(480 746)'>{strip.animated(animation, holder)}</g>
    </svg>

    """
  page.xml()
}
