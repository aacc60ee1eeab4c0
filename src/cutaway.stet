// Draws the pot cut in half, in colored bands that each stay with the same rings of clay.
// Positions are from the middle of the wheel head. The right half is drawn, and then mirrored.
import markup
import ./motion { Frame }
import ./plan { Plan }
import ./svg { Pixel, Track, Value }

// A band's color on the cut face, and on the far wall at its middle and at its edge.
pub table Color | cut: Str  | lit: Str  | shaded: Str {
  terracotta    | "#b5502f" | "#f3d5c6" | "#dba088"
  ochre         | "#dc9a2e" | "#faebc8" | "#e8c583"
  sage          | "#77935a" | "#e3ebd2" | "#b3c59a"
  slate         | "#3f7590" | "#d6e6ec" | "#9bbccb"
  plum          | "#85527a" | "#ebdae7" | "#c3a2bc"
}

const band_count = 10

// The rings from `start` up to `end`, but not including it.
pub data Band { start: Int, end: Int, color: Color }

// Divides the lump into layers with about the same clay in each.
pub fn bands(plan: Plan) -> List<Band> {
  shares = plan.stages[0].pot.shares_below()
  var layers = List<Band>(), start = 0
  for layer in 1..=band_count {
    end = if layer == band_count {
      shares.size - 1
    } else {
      shares.partition_point(share => share < F64(layer) / F64(band_count))
    }

    if end == start { continue }
    layers.push(Band { start, end, color: Color.all[layers.size % Color.all.size] })
    start = end
  }

  layers
}

// A frame as it's seen: each section's inside and outside, on the right of the axis.
pub data View { ms: Int, inside: List<Pixel>, outside: List<Pixel> }

// `zoom` is the pixels in a micrometer.
pub fn View.of(plan: Plan, frame: Frame, zoom: F64) -> View {
  (heights, scale) = (frame.pot.heights(), zoom * frame.scale)
  is_upside_down = motion.is_upside_down(plan.stages[frame.stage].step)
  var view = View { ms: frame.ms, inside: [], outside: [] }
  for level, section in frame.pot.sections {
    height = if is_upside_down {
      heights[heights.size - 1] - heights[level]
    } else {
      heights[level]
    }

    view.inside.push(Pixel { x: F64(section.inner) * scale, y: -height * scale })
    view.outside.push(Pixel { x: F64(section.outer) * scale, y: -height * scale })
  }

  view
}

fn View.cut_face(self, band: Band) -> Value {
  svg.polygon(@outside[band.start..band.end + 1] + @inside[band.start..band.end + 1].reversed())
}

// This reaches just past the axis, so that no seam shows between the halves.
fn View.far_wall(self, band: Band) -> Value {
  ends = [band.end, band.start].map(level => Pixel { x: -0.5, y: @inside[level].y })
  svg.polygon(@inside[band.start..band.end + 1] + ends)
}

// The gradients that make the far wall look round.
pub fn shading() -> Html {
  Html.join(Color.all.map(color => """
    <linearGradient id='{color.name}'><stop offset='0.2' stop-color='{color.lit}'/><stop offset='1' stop-color='{color.shaded}'/></linearGradient>
    """))
}

pub fn still(view: View, layers: [Band]) -> Html {
  walls: List<Html> =
    layers.map(band => "<path fill='url(#{band.color.name})' d='{view.far_wall(band).text}'/>")
  faces: List<Html> =
    layers.map(band => "<path fill='{band.color.cut}' d='{view.cut_face(band).text}'/>")
  "{walls}<g transform='scale(-1 1)'>{walls}{faces}</g>{faces}"
}

pub fn animated(views: [View], layers: [Band], loop_ms: Int) -> Html {
  var walls = List<Html>(), faces = List<Html>()
  for band in layers {
    var wall = Track(loop_ms), face = Track(loop_ms)
    for view in views {
      wall.add(view.ms, view.far_wall(band))
      face.add(view.ms, view.cut_face(band))
    }

    walls.push(
      "<path fill='url(#{band.color.name})' d='{wall.last()}'>{wall.play(:outline)}</path>\n"
    )
    faces.push(
      "<path class='band' fill='{band.color.cut}' d='{face.last()}'>{face.play(:outline)}</path>\n"
    )
  }

  """
    <g id='far'>{walls}</g>
    <use href='#far' transform='scale(-1 1)'/>
    <g stroke='#3b2a20' stroke-width='2' stroke-linejoin='round'><use href='#cut'/><use href='#cut' transform='scale(-1 1)'/></g>
    <g id='cut'>{faces}</g>
    <use href='#cut' transform='scale(-1 1)'/>
    """
}
