// Drawings for the other modules' tests.
import random
import ./drawing { Drawing, Share, Shrinkage }
import ./plan { Plan }
import ./reader
import ./sizing { Sized }
import ./survey { Survey }

const vase: Str = embed "../examples/vase.txt"
const bowl: Str = embed "../examples/bowl.txt"
const mug: Str = embed "../examples/mug.txt"

pub type Sample = vase | bowl | mug | plate | goblet | tube

pub fn Sample.file(self) -> Str {
  match self {
    :vase => vase
    :bowl => bowl
    :mug => mug
    :plate => "wall 6\nshrink 11\n0 70\n5 70 corner\n14 100\n26 115 corner\n30 140"
    :goblet => "wall 4\nshrink 12\nfloor 60\n0 35\n12 8\n45 3\n70 25\n130 42"
    :tube => "wall 5\nshrink 0\nfoot 0\n0 50\n105 50"
  }
}

pub fn Sample.drawing(self) -> Drawing { reader.read(@file()) }

// The pots that the teacher has tried in class, and their drawing files.
pub type Lesson = wide_bowl | seed_pot | jar | bottle | salad_bowl | cylinder | cone

pub fn Lesson.file(self) -> Str {
  match self {
    :wide_bowl => "name Wide bowl\nwall 5\nshrink 12\nfoot 9\n0 30\n14 30 corner\n40 110\n90 150\n"
    :seed_pot => "name Seed pot\nwall 5\nshrink 12\n0 50\n50 70 corner\n60 25\n"
    :jar => "name Jar\nwall 5\nshrink 12\n0 50\n100 55 corner\n110 25 corner\n130 25\n"
    :bottle => "name Bottle\nwall 5\nshrink 12\n0 40\n60 70\n130 65\n180 20\n240 12\n250 16\n"
    :salad_bowl => "name Salad bowl\nwall 6\nshrink 12\n0 45\n10 45 corner\n40 105\n110 150\n"
    :cylinder => "name Cyl\nwall 6\nshrink 12\nfoot 0\n0 45\n150 45\n"
    :cone => "name Cone\nwall 4\nshrink 0\nfloor 7\nfoot 0\n0 25\n70 90\n"
  }
}

pub fn Lesson.drawing(self) -> Drawing { reader.read(@file()) }

// The drawing file of a pot with 60 overhangs, close together.
pub fn deep_ridges() -> Text {
  points = List.filled_by(61, ridge => "{2 * ridge} {50 + ridge % 2 * 12} corner\n")
  "name Deep ridges\nwall 3\nshrink 12\n{points.join("")}"
}

// Measures a plan that wasn't sized.
pub fn survey_of(planned: Plan) -> Survey { Survey.of(Sized { plan: planned, percent: none }) }

// Any drawing that the reader might accept, with lengths in tenths of a millimeter.
pub data Sketch {
  foot_radius: Radius,
  rim: Stroke,
  strokes: List<Stroke>,
  wall: Thickness,
  floor: Thickness,
  foot: Hollow,
  shrinkage: Shrinkage,
  thinning: Share,
  overhang: Degrees,
  tolerance: Rise,
}

pub data Stroke { rise: Rise, radius: Radius, is_corner: Bool }
pub type Radius = Int where 20 <= it <= 20_000
pub type Rise = Int where 1 <= it <= 5000
pub type Thickness = Int where 5 <= it <= 2000
pub type Hollow = Int where 0 <= it <= 300
pub type Degrees = Int where 0 <= it <= 90

fn tenths(number: Int) -> Text { "{number / 10}.{number % 10}" }

// The last stroke starts from the top of the floor at the lowest, so that there's always a wall.
pub fn Sketch.drawing(self) -> Drawing {
  var lines = "0 {tenths(@foot_radius)}\n", height = 0
  for stroke in @strokes {
    if height + stroke.rise > 15_000 { break }
    height += stroke.rise
    lines += "{tenths(height)} {tenths(stroke.radius)} {if stroke.is_corner { "corner" } else { "" }}\n"
  }

  reader.read("""
    {lines}
    {tenths(max(height, @foot + @floor) + @rim.rise)} {tenths(@rim.radius)}
    wall {tenths(@wall)}
    floor {tenths(@floor)}
    foot {tenths(@foot)}
    shrink {tenths(@shrinkage)}
    thinning {@thinning}
    overhang {@overhang}
    tolerance {tenths(@tolerance)}
    """)
}

// Generated sketches lean toward the ends of their ranges, and many can't be made. Scattered ones
// have a few strokes of every size in between.
pub type Design = sketched(Sketch) | scattered(seed: u32)

// Each doubling is as likely as any other.
fn scatter(edit rng: random.Rng, low: Int, high: Int) -> Int {
  (F64(low) * (F64(high) / F64(low)).pow(rng.float())).to_int_clamped(low, high)
}

fn scattered_stroke(edit rng: random.Rng, size: Int) -> Stroke {
  Stroke {
    rise: scatter(edit rng, max(size / 100, 1), min(2 * size, 5000)),
    radius: scatter(edit rng, max(size / 4, 20), 2 * size),
    is_corner: rng.below(2) == 0,
  }
}

pub fn Design.drawing(self) -> Drawing {
  match self {
    :sketched(sketch) => sketch.drawing()
    :scattered(seed) => {
      var rng = random.new(seed)
      size = scatter(edit rng, 50, 10_000)
      Sketch {
        foot_radius: scattered_stroke(edit rng, size).radius,
        rim: scattered_stroke(edit rng, size),
        strokes: List.filled_by(rng.below(7), _ => scattered_stroke(edit rng, size)),
        wall: scatter(edit rng, 5, size / 5),
        floor: scatter(edit rng, 5, size / 5),
        foot: rng.below(min(size / 5, 300)),
        shrinkage: rng.below(501),
        thinning: scatter(edit rng, 10, 90),
        overhang: rng.below(91),
        tolerance: scatter(edit rng, 1, 50),
      }.drawing()
    }
  }
}

// A pot of a size that a class might throw, in any shape. Lengths are in millimeters.
pub data Everyday { wall: EverydayWall, foot_radius: EverydayRadius, spans: [Span; 4] }

pub data Span { rise: EverydayRise, radius: EverydayRadius, is_corner: Bool }
pub type EverydayWall = Int where 3 <= it <= 6
pub type EverydayRadius = Int where 15 <= it <= 120
pub type EverydayRise = Int where 8 <= it <= 70

pub fn Everyday.drawing(self) -> Drawing {
  var lines = "wall {@wall}\nshrink 12\n0 {@foot_radius}\n", height = 0
  for span in @spans {
    height += span.rise
    lines += "{height} {span.radius} {if span.is_corner { "corner" } else { "" }}\n"
  }

  reader.read(lines)
}
