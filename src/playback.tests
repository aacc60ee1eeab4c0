// Reads a saved SVG back, and plays it as a browser would, for the other modules' tests.
import math { pi }
import ./picture
import ./plan { Plan }
import ./ruler { Spot }
import ./samples

// Returns the SVG that's saved for a plan.
pub fn picture_of(planned: Plan) -> Text { picture.draw(samples.survey_of(planned)) }

pub fn attribute(element: Str, name: Str) -> Str {
  (element.cut_text(" {name}='").1 else panic("no {name}")).cut('\'').0
}

fn numbers(text: Str, separator: u8) -> List<F64> {
  text.split(separator).map(word => word.to_float() else panic("{word} isn't a number"))
}

// Reads a path, a position or a single number.
fn value(text: Str) -> List<F64> { numbers(text.trim_prefix("M").trim_suffix("Z"), ' ') }

// Reads the first path in some markup, as x, y, x, y and so on.
pub fn path_numbers(markup: Str) -> List<F64> { value(attribute(markup, "d")) }

// Reads the corners of the first path in some markup.
pub fn path(markup: Str) -> List<Spot> { spots(path_numbers(markup)) }

// Reads the first translation in some markup.
pub fn translation(markup: Str) -> Spot {
  spots(value(attribute(markup, "transform").trim_prefix("translate(").trim_suffix(")")))[0]
}

// Pairs up x, y, x, y and so on. Heights are above the wheel head, where SVG's go down.
pub fn spots(shape: [F64]) -> List<Spot> {
  List.filled_by(shape.size / 2, i => Spot { x: shape[2 * i], y: -shape[2 * i + 1] })
}

// One attribute's animation.
pub data Playback { loop_ms: F64, times: List<F64>, shapes: List<List<F64>> }

// Reads the first animation in some markup.
pub fn Playback.of(markup: Str) -> Playback {
  Playback {
    loop_ms: attribute(markup, "dur").trim_suffix("ms").to_float() else panic("no duration"),
    times: numbers(attribute(markup, "keyTimes"), ';'),
    shapes: attribute(markup, "values").split(';').map(value),
  }
}

pub fn played_bands(picture: Str) -> List<Playback> {
  picture.lines().filter(line => line.contains("class='band'")).map(line => Playback.of(line))
}

pub fn pot_opacity(picture: Str) -> Playback {
  Playback.of(picture.cut_text("<g class='pot'").1 else panic("no pot"))
}

// Returns the cut face of each band on the right of the axis, ending at its first corner.
pub fn cut_faces(bands: [Playback], ms: Int) -> List<List<Spot>> {
  bands.map(band => {
    corners = spots(band.at_ms(ms))
    corners + [corners[0]]
  })
}

// A hand is taken to cover all that's within this many pixels of the line from its tip to its end.
// The tests keep these sizes apart from the program's.
pub const hand_radius = 9.0

pub table Limb | length: F64 {
  inner_finger | 58.0
  outer_finger | 58.0
  tool         | 68.0
}

pub type PlayedHand {
  limb: Limb,
  opacity: Playback,
  position: Playback,
  angle: Playback,
  stretch: Playback,
}

fn transform(markup: Str, kind: Str) -> Playback {
  Playback.of(markup.cut_text("type='{kind}'").1 else panic("nothing plays a {kind}"))
}

pub fn played_hand(picture: Str, limb: Limb) -> PlayedHand {
  markup = picture.cut_text("<g class='{limb.name}'").1 else panic("there's no {limb}")
  PlayedHand {
    limb,
    opacity: Playback.of(markup),
    position: transform(markup, "translate"),
    angle: transform(markup, "rotate"),
    stretch: transform(markup, "scale"),
  }
}

// A hand as it's seen at one time: the middle of its tip, and the far end of its shaft.
pub data Sighting { tip: Spot, end: Spot }

// Returns none if the hand isn't on show.
pub fn PlayedHand.at_ms(self, ms: Int) -> Sighting? {
  if @opacity.at_ms(ms) == [0.0] { return none }
  (tip, angle) = (spots(@position.at_ms(ms))[0], @angle.at_ms(ms)[0].to_radians())
  scale = @stretch.at_ms(ms)
  expect scale[1] == 1.0
  length = @limb.length * scale[0]
  Sighting { tip, end: Spot { x: tip.x + length * angle.cos(), y: tip.y - length * angle.sin() } }
}

pub fn Playback.shape_at(self, time: F64) -> List<F64> {
  next = @times.partition_point(key => key <= time)
  share = (time - @times[next - 1]) / (@times[next] - @times[next - 1])
  (from, to) = (@shapes[next - 1], @shapes[next])
  expect from.size == to.size  // A browser would jump otherwise.
  List.filled_by(from.size, i => from[i] + (to[i] - from[i]) * share)
}

// The file gives times to six places, so this lands right on a frame that's at that time.
pub fn Playback.at_ms(self, ms: Int) -> List<F64> { @shape_at((F64(ms) / @loop_ms).round_to(6)) }

// Plays an animation that jumps from each value to the next.
pub fn Playback.held_at_ms(self, ms: Int) -> List<F64> {
  @shapes[@times.partition_point(key => key <= (F64(ms) / @loop_ms).round_to(6)) - 1]
}

// Returns the volume that a shape sweeps out about the axis, by Pappus's theorem.
pub fn volume(shape: [F64]) -> F64 {
  var moment = 0.0
  for i in 0..shape.size by 2 {
    next = (i + 2) % shape.size
    moment += (shape[i] + shape[next]) * (shape[i] * shape[next + 1] - shape[next] * shape[i + 1])
  }

  (pi * moment / 3.0).abs()
}

// The file gives positions to a hundredth of a pixel, so each may be out by this much either way.
pub const rounding = 0.005_001

pub fn is_about_at(shown: Spot, spot: Spot) -> Bool { shown.distance_to(spot) <= 2.0 * rounding }

// Returns the most that rounding a shape's corners can have changed its volume.
pub fn volume_rounding(shape: [F64]) -> F64 {
  var surface = 0.0
  for i in 0..shape.size by 2 {
    next = (i + 2) % shape.size
    edge = (shape[i] - shape[next]).abs() + (shape[i + 1] - shape[next + 1]).abs() + 4.0 * rounding
    surface += pi * (shape[i] + shape[next] + 2.0 * rounding) * edge
  }

  surface * rounding
}
