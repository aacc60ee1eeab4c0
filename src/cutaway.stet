// Draws the pot cut in half, in colored bands that each stay with the same rings of clay.
// Positions are from the middle of the wheel head. The right half is drawn, and then mirrored.
import markup
import ./animation { Animation }
import ./banding { Band, Color }
import ./svg { Pixel, Track, Value }
import ./view { View }

fn cut_face(view: View, band: Band) -> Value {
  svg.polygon(band.trace(view.outside) + band.trace(view.inside).reversed())
}

// This reaches just past the axis, so that no seam shows between the halves.
fn far_wall(view: View, band: Band) -> Value {
  edge = band.trace(view.inside)
  svg.polygon(edge + [edge[edge.size - 1], edge[0]].map(end => Pixel { x: -0.5, y: end.y }))
}

// The gradients that make the far wall look round.
pub fn shading() -> Html {
  Html.join(Color.all.map(color => """
    <linearGradient id='{color.name}'><stop offset='0.2' stop-color='{color.lit}'/><stop offset='1' stop-color='{color.shaded}'/></linearGradient>
    """))
}

pub fn still(view: View, bands: [Band]) -> Html {
  walls: List<Html> =
    bands.map(band => "<path fill='url(#{band.color.name})' d='{far_wall(view, band).text}'/>")
  faces: List<Html> =
    bands.map(band => "<path fill='{band.color.cut}' d='{cut_face(view, band).text}'/>")
  "{walls}<g transform='scale(-1 1)'>{walls}{faces}</g>{faces}"
}

// A browser would flatten the pot on the way from upright to upside down. So it fades out, is
// turned over in the middle of this many milliseconds, and fades in again.
const unseen_ms = 100

// The outlines of each band's far wall and cut face, as the picture plays.
type Outlines = List<(Track, Track)>

fn add_view(edit tracks: Outlines, ms: Int, view: View, bands: [Band]) {
  for at, band in bands {
    tracks[at].0.add(ms, far_wall(view, band))
    tracks[at].1.add(ms, cut_face(view, band))
  }
}

// `support` fades with the pot. It's drawn in front of the far wall, and behind the cut clay.
pub fn animated(animation: Animation, support: Html) -> Html {
  (bands, loop_ms) = (animation.bands, animation.loop_ms)
  var tracks = List.filled(bands.size, (Track(loop_ms), Track(loop_ms))), opacity = Track(loop_ms)
  for at, frame in animation.frames {
    view = animation.view(frame)
    if animation.turn_before(at) is some(turn_ms) {
      opacity.add(turn_ms - unseen_ms / 2, svg.number(0.0))
      add_view(
        edit tracks,
        turn_ms - unseen_ms / 4,
        animation.view(animation.frames[at - 1]),
        bands,
      )
      add_view(edit tracks, turn_ms + unseen_ms / 4, view, bands)
      opacity.add(turn_ms + unseen_ms / 2, svg.number(0.0))
    }

    add_view(edit tracks, frame.ms, view, bands)
    opacity.add(frame.ms, svg.number(1.0))
  }

  var walls = List<Html>(), faces = List<Html>()
  for at, band in bands {
    (wall, face) = tracks[at]
    walls.push(
      "<path fill='url(#{band.color.name})' d='{wall.last()}'>{wall.play(:outline)}</path>\n"
    )
    faces.push(
      "<path class='band' fill='{band.color.cut}' d='{face.last()}'>{face.play(:outline)}</path>\n"
    )
  }

  """
    <g class='pot'>{opacity.play(:opacity)}
    <g id='far'>{walls}</g>
    <use href='#far' transform='scale(-1 1)'/>{support}
    <g stroke='#3b2a20' stroke-width='2' stroke-linejoin='round'><use href='#cut'/><use href='#cut' transform='scale(-1 1)'/></g>
    <g id='cut'>{faces}</g>
    <use href='#cut' transform='scale(-1 1)'/>
    </g>
    """
}
