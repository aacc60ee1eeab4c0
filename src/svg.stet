// Paths and looping animations, in SVG's own terms. The picture needs no script.
import markup

// An attribute's value. It can only be made from numbers, so it's safe anywhere in markup.
pub type Value { pub readonly text: Text }

// A position in pixels, with y going down.
pub data Pixel { x: F64, y: F64 }

// Returns the number that's a share of the way to another, as a browser would change it.
pub fn toward(from: F64, to: F64, share: F64) -> F64 { from + (to - from) * share }

// Returns the position that's a share of the way to another, as a browser would move it.
pub fn Pixel.toward(self, goal: Pixel, share: F64) -> Pixel {
  Pixel { x: toward(@x, goal.x, share), y: toward(@y, goal.y, share) }
}

// Returns the position that's a distance away, at an angle in degrees clockwise from the right.
pub fn Pixel.step(self, angle: F64, distance: F64) -> Pixel {
  Pixel { x: @x + distance * angle.to_radians().cos(), y: @y + distance * angle.to_radians().sin() }
}

pub fn Pixel.distance_to(self, other: Pixel) -> F64 { (other.x - @x).hypot(other.y - @y) }

pub fn moved(from: [Pixel], to: [Pixel], share: F64) -> List<Pixel> {
  List.filled_by(from.size, at => from[at].toward(to[at], share))
}

fn digits(number: F64, places: Int) -> Text {
  require number.is_finite()

  // Adding 0 turns -0 into 0.
  "{number.round_to(places) + 0.0}"
}

pub fn number(value: F64) -> Value { Value { text: digits(value, 3) } }

pub fn pair(at: Pixel) -> Value { Value { text: "{digits(at.x, 2)} {digits(at.y, 2)}" } }

pub fn line(points: [Pixel]) -> Value {
  Value { text: "M{points.map(at => pair(at).text).join(" ")}" }
}

pub fn polygon(points: [Pixel]) -> Value { Value { text: line(points).text + "Z" } }

pub table Motion | element: Str {
  outline        | "animate attributeName='d'"
  opacity        | "animate attributeName='opacity'"
  blink          | "animate attributeName='opacity' calcMode='discrete'"
  move           | "animateTransform attributeName='transform' type='translate'"
  turn           | "animateTransform attributeName='transform' type='rotate'"
  grow           | "animateTransform attributeName='transform' type='scale'"
}

data Key { ms: Int, value: Value }

// The values that one attribute takes, over a loop that's `loop_ms` long.
pub type Track { loop_ms: Int, keys: List<Key> }

pub fn Track.new(loop_ms: Int) -> Track { Track { loop_ms, keys: [] } }

pub fn Track.is_empty(self) -> Bool { @keys.is_empty() }

// Adds a value, later than the others. The first one holds from the start of the loop.
pub fn Track.add(edit self, ms: Int, take value: Value) {
  if @keys.is_empty() and ms > 0 { @keys.push(Key { ms: 0, value }) }

  // A value that stays the same only needs a key at each end.
  if @keys is [.., earlier, last] and earlier.value == value and last.value == value {
    _ = @keys.pop()
  }

  @keys.push(Key { ms, value })
}

// Returns the value at the end, which is also what a viewer that can't animate should show.
pub fn Track.last(self) -> Str { @keys[@keys.size - 1].value.text }

// Returns the element that plays the track. The last value holds to the end of the loop.
pub fn Track.play(self, motion: Motion) -> Html {
  var values = @keys.map(key => key.value.text).join(";")
  var times = @keys.map(key => digits(F64(key.ms) / F64(@loop_ms), 6)).join(";")
  if @keys[@keys.size - 1].ms < @loop_ms {
    values += ";{@last()}"
    times += ";1"
  }

  // A template won't fill in `values`, since that could set a link. These are only numbers.
  markup.any_html(
    "<{motion.element} dur='{@loop_ms}ms' repeatCount='indefinite' keyTimes='{times}' values='{values}'/>"
  )
}

// Shows something from one time in the loop until another.
pub fn during(from_ms: Int, until_ms: Int, loop_ms: Int, content: Html) -> Html {
  var opacity = Track(loop_ms)
  if from_ms > 0 { opacity.add(0, number(0.0)) }
  opacity.add(from_ms, number(1.0))
  if until_ms < loop_ms { opacity.add(until_ms, number(0.0)) }
  "<g opacity='{opacity.last()}'>{opacity.play(:blink)}{content}</g>\n"
}

test "only what lasts to the end of the loop shows in a still picture" {
  expect during(250, 500, 1000, "").text().starts_with("<g opacity='0'>")
  expect during(250, 500, 1000, "").text().contains("keyTimes='0;0.25;0.5;1' values='0;1;0;0'")
  expect during(500, 1000, 1000, "").text().starts_with("<g opacity='1'>")
}

test "a track fills its loop, and drops the keys that say nothing" {
  var track = Track(1000)
  for (ms, value) in [(100, 0.0), (200, -0.0001), (300, 0.5), (400, 0.5), (500, 0.5), (750, 1.0)] {
    track.add(ms, number(value))
  }

  expect track.last() == "1"
  expect track.play(:opacity).text()
    == "<animate attributeName='opacity' dur='1000ms' repeatCount='indefinite' "
      + "keyTimes='0;0.2;0.3;0.5;0.75;1' values='0;0;0.5;0.5;1;1'/>"
}

expect polygon([Pixel { x: 0.0, y: -1.256 }, Pixel { x: 30.004, y: 2.0 }]).text == "M0 -1.26 30 2Z"
