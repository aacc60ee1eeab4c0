// Lays out the animated SVG.
import markup
import ./banding
import ./chuck
import ./cutaway
import ./guide
import ./hands
import ./motion { Frame }
import ./panel
import ./plan { Plan }
import ./report
import ./sizing { Percent }
import ./strip
import ./waterline

// The room for the pot, in pixels above the wheel head and to each side of its axis.
const headroom = 405.0
const elbow_room = 225.0

// How long the fired pot stays before the loop starts again.
const closing_ms = 3000

// Returns the pixels in a micrometer at which every frame fits.
fn zoom_to_fit(frames: [Frame]) -> F64 {
  frames
      .map(frame => min(headroom / frame.pot.height(), elbow_room / F64(frame.pot.widest_radius())))
      .min()
    else panic("a plan has frames")
}

fn wheel(radius: F64) -> Html {
  spin: Html =
    "<animate attributeName='stroke-dashoffset' values='40;0' dur='0.4s' repeatCount='indefinite'/>"
  """
    <path d='M-16 12h32l6 26h-44z' fill='#6d6a66'/>
    <rect x='{-radius}' y='1' width='{2.0 * radius}' height='13' rx='5' fill='#8f8c87'/>
    <path d='M{6.0 - radius} 7.5H{radius - 6.0}' stroke='#c9c5be' stroke-width='2.5' stroke-linecap='round' stroke-dasharray='14 26'>{spin}</path>
    """
}

fn heading(plan: Plan, size: Percent?) -> List<Html> {
  lines = [report.describe(plan.drawing)] + report.summary(plan, size) + [report.describe_fit(plan)]
  List.filled_by(
    lines.size,
    at => "<text x='28' y='{68 + 20 * at}' fill='#76655a'>{lines[at]}</text>\n",
  )
}

pub fn draw(plan: Plan, size: Percent? = none) -> Text {
  frames = motion.frames(plan)
  loop_ms = frames[frames.size - 1].ms + closing_ms
  zoom = zoom_to_fit(frames)
  bands = banding.bands(plan)
  widest = frames.map(frame => frame.pot.widest_radius()).max() else panic("a plan has frames")
  holder = chuck.under(plan, frames, bands, zoom)
  support: Html = holder?.animated(plan, frames, loop_ms) else ""

  page: Html = """
    <svg xmlns='http://www.w3.org/2000/svg' viewBox='0 0 960 780' font-family='system-ui, sans-serif' font-size='14' fill='#3b2a20'>
    <title>{plan.drawing.name}, from the lump to the fired pot</title>
    <defs>{cutaway.shading()}{hands.shading}</defs>
    <rect width='960' height='780' fill='#faf5ec'/>
    <text x='28' y='44' font-size='26' font-weight='700'>{plan.drawing.name}</text>
    {heading(plan, size)}
    <rect x='622' y='126' width='322' height='520' rx='10' fill='#fffdf8' stroke='#e3d8c8'/>
    <g id='wheel' transform='translate(311 595)'>
    {wheel((F64(widest) * zoom).round() + 60.0)}
    {cutaway.animated(plan, frames, bands, zoom, loop_ms, support)}
    {waterline.animated(plan, frames, zoom, loop_ms)}
    {guide.animated(plan, frames, zoom, loop_ms)}
    {hands.animated(plan, frames, zoom, loop_ms)}
    </g>
    <g transform='translate(638 158)'>{panel.animated(plan, frames, bands, loop_ms)}</g>
    <g transform='translate(480 746)'>{strip.animated(plan, frames, bands, zoom, loop_ms, holder)}</g>
    </svg>

    """
  page.xml()
}
