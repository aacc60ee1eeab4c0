// A pot cut in half, as it's seen. Positions are from the middle of the wheel head.
import ./pot { Pot }
import ./svg { Pixel }

// The two surfaces of a pot or of one of its bands, on the right of the axis.
pub data View { inside: List<Pixel>, outside: List<Pixel> }

// Each surface has a corner at every level. `zoom` is the pixels in a micrometer.
pub fn View.of(pot: Pot, zoom: F64, is_upside_down: Bool = false) -> View {
  (heights, sections) = (pot.heights(), pot.sections)
  rim = heights[heights.size - 1]
  ys = heights.map(height => -(if is_upside_down { rim - height } else { height }) * zoom)
  View {
    inside: List.filled_by(ys.size, at => Pixel { x: F64(sections[at].inner) * zoom, y: ys[at] }),
    outside: List.filled_by(ys.size, at => Pixel { x: F64(sections[at].outer) * zoom, y: ys[at] }),
  }
}

// Returns what a browser shows, a share of the way to the next frame.
pub fn View.toward(self, next: View, share: F64) -> View {
  View {
    inside: svg.moved(@inside, next.inside, share),
    outside: svg.moved(@outside, next.outside, share),
  }
}
