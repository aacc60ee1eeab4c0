// Drawings for the other modules' tests.
import ./drawing { Drawing, Share, Shrinkage }
import ./reader

const vase: [u8] = embed "../examples/vase.txt"
const bowl: [u8] = embed "../examples/bowl.txt"
const mug: [u8] = embed "../examples/mug.txt"

pub type Sample = vase | bowl | mug | plate | goblet | tube

pub fn Sample.drawing(self) -> Drawing {
  reader.read(match self {
    :vase => vase.utf8_lossy()
    :bowl => bowl.utf8_lossy()
    :mug => mug.utf8_lossy()
    :plate => "wall 6\nshrink 11\n0 70\n5 70 corner\n14 100\n26 115 corner\n30 140"
    :goblet => "wall 4\nshrink 12\nfloor 60\n0 35\n12 8\n45 3\n70 25\n130 42"
    :tube => "wall 5\nshrink 0\nfoot 0\n0 50\n105 50"
  })
}

// Any drawing that the reader might accept, with lengths in tenths of a millimeter.
pub data Sketch {
  foot_radius: Radius,
  rim: Stroke,
  strokes: List<Stroke>,
  wall: Thickness,
  floor: Thickness,
  foot: Hollow,
  shrinkage: Shrinkage,
  thinning: Share,
  overhang: Degrees,
  tolerance: Rise,
}

pub data Stroke { rise: Rise, radius: Radius, is_corner: Bool }
pub type Radius = Int where 20 <= it <= 20_000
pub type Rise = Int where 1 <= it <= 5000
pub type Thickness = Int where 5 <= it <= 2000
pub type Hollow = Int where 0 <= it <= 300
pub type Degrees = Int where 0 <= it <= 90

fn tenths(number: Int) -> Text { "{number / 10}.{number % 10}" }

// The last stroke starts from the top of the floor at the lowest, so that there's always a wall.
pub fn Sketch.drawing(self) -> Drawing {
  var lines = "0 {tenths(@foot_radius)}\n", height = 0
  for stroke in @strokes {
    if height + stroke.rise > 15_000 { break }
    height += stroke.rise
    lines += "{tenths(height)} {tenths(stroke.radius)} {if stroke.is_corner { "corner" } else { "" }}\n"
  }

  reader.read("""
    {lines}
    {tenths(max(height, @foot + @floor) + @rim.rise)} {tenths(@rim.radius)}
    wall {tenths(@wall)}
    floor {tenths(@floor)}
    foot {tenths(@foot)}
    shrink {tenths(@shrinkage)}
    thinning {@thinning}
    overhang {@overhang}
    tolerance {tenths(@tolerance)}
    """)
}
