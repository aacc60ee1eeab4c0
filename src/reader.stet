// Reads a drawing file, whose format is in README.md.
import printf
import ./curve { Knot }
import ./drawing { Drawing, millimeters }
import ./outline { Point }

type Number = Decimal(1)

// What's wrong with a drawing file, with its line if a single line is at fault.
pub data Mistake { line: Int? = none, message: Text }

pub Mistake is Shown {
  fn text(self) -> Text {
    if @line is some(line) { "line {line}: {@message}" } else { @message }
  }
}

// The numbers in a drawing. The ranges are far beyond any wheel, and keep the arithmetic in range.
table Measure | low: Number | high: Number | unit: Str | is_whole: Bool {
  wall        | 0.5         | 2000         | "mm"      | false
  floor       | 0.5         | 2000         | "mm"      | false
  foot        | 0           | 2000         | "mm"      | false
  shrink      | 0           | 50           | "percent" | false
  thinning    | 1           | 90           | "percent" | true
  overhang    | 0           | 90           | "degrees" | true
  tolerance   | 0.1         | 2000         | "mm"      | false
  ball        | 1           | 1_000_000    | "grams"   | true
  holds       | 1           | 1_000_000    | "ml"      | true
  headroom    | 0           | 2000         | "mm"      | false
  slurry      | 0           | 50           | "percent" | true
  height      | 0           | 2000         | "mm"      | false
  radius      | 2           | 2000         | "mm"      | false
}

const settings: List<Measure> = [
  :wall,
  :shrink,
  :floor,
  :foot,
  :thinning,
  :overhang,
  :tolerance,
  :ball,
  :holds,
  :headroom,
  :slurry,
]

const default_thinning: Number = 30
const default_overhang: Number = 45
const default_tolerance: Number = 0.5

fn refuse(take message: Text) -> Mistake { Mistake { message } }

fn Measure.read(self, word: Str) -> Number {
  if Number.read(word) is some(number) and @low <= number <= @high {
    if not @is_whole or number.units % 10 == 0 { return number }
  }

  (low, high) = (@low.text().without_trailing_zeros(), @high.text().without_trailing_zeros())
  places = if @is_whole { "no decimals" } else { "one decimal at most" }
  fail refuse("{@name} must be a number from {low} to {high} {@unit}, with {places}")
}

fn micrometers(length: Number) -> Int { length.units * 100 }

// What the lines so far have said.
type Draft { name: Text? = none, settings: Map<Measure, Number> = Map(), knots: List<Knot> = [] }

fn Draft.add_line(edit self, line: Str) {
  // A name is the rest of its line, since it may have a # in it.
  if line.words().first() == "name" { return @set_name(line.trim().trim_prefix("name").trim()) }

  words = line.cut('#').0.words().list()
  match words {
    [] => {}
    [word, ..] if word[0].is_letter() => @add_setting(word, words[1..])
    [height, radius] => @add_knot(height, radius, is_corner: false)
    [height, radius, "corner"] => @add_knot(height, radius, is_corner: true)
    else => fail refuse("a point is a height and a radius, as in \"40 62.5\" or \"40 62.5 corner\"")
  }
}

fn Draft.set_name(edit self, name: Str) {
  if @name is not none { fail refuse("name is given twice") }
  if name.is_empty() { fail refuse("name needs some text after it") }
  @name = printf.replace_control_chars(name)
}

fn Draft.add_setting(edit self, word: Str, values: [Str]) {
  measure = settings.first_where(setting => setting.name == word)
    else fail refuse("the settings are name, {settings.map(setting => setting.name).join(", ")}")

  if @settings.has(measure) { fail refuse("{word} is given twice") }
  [value] = values else fail refuse("{word} needs one number after it, with no unit")
  @settings[measure] = measure.read(value)
}

fn Draft.add_knot(edit self, height: Str, radius: Str, is_corner: Bool) {
  point = Point {
    height: micrometers(Measure.height.read(height)),
    radius: micrometers(Measure.radius.read(radius)),
  }

  if @knots.last()?.point is some(last) {
    if point.height <= last.height { fail refuse("each point must be higher than the one before") }
  } else if point.height != 0 {
    fail refuse("the first point must be at height 0")
  }

  @knots.push(Knot { point, is_corner })
}

fn Draft.finish(self) -> Drawing {
  wall = @settings.get(:wall) else fail refuse("the wall's thickness is missing, as in \"wall 5\"")
  shrink = @settings.get(:shrink) else fail refuse("the shrinkage is missing, as in \"shrink 12\"")
  if @knots.size < 2 { fail refuse("the outline needs two points or more") }

  drawing = Drawing {
    name: @name else "Untitled pot",
    knots: @knots,
    outline: curve.through(@knots),
    wall: micrometers(wall),
    floor: micrometers(@settings.get(:floor) else wall),
    foot: micrometers(@settings.get(:foot) else wall),
    shrinkage: shrink.units,
    thinning: (@settings.get(:thinning) else default_thinning).units / 10,
    overhang: (@settings.get(:overhang) else default_overhang).units / 10,
    tolerance: micrometers(@settings.get(:tolerance) else default_tolerance),
    headroom: micrometers(@settings.get(:headroom) else 0),
    ball: @settings.get(:ball).map(grams => grams.units / 10),
    holds: @settings.get(:holds).map(milliliters => milliliters.units / 10),
    slurry: (@settings.get(:slurry) else 0).units / 10,
  }

  // Points that will be sized needn't make a pot as they're written.
  if drawing.ball is none and drawing.holds is none { check_room_for_a_wall(drawing) }
  drawing
}

fn check_room_for_a_wall(drawing: Drawing) {
  if drawing.floor_top() >= drawing.outline.height() {
    fail refuse("the foot and the floor reach the rim, so there's no wall to pull")
  }
}

pub fn read(text: Str) -> Drawing {
  var draft = Draft {}
  for index, line in text.lines() {
    draft.add_line(line) catch mistake { fail Mistake { ..mistake, line: index + 1 } }
  }

  draft.finish()
}

// Gives a drawing other points, and refuses them as it would if they were written in its file.
pub fn redraw(drawing: Drawing, knots: [Knot]) -> Drawing {
  var draft = Draft {}
  for knot in knots {
    (height, radius) = (millimeters(F64(knot.point.height)), millimeters(F64(knot.point.radius)))
    draft.add_knot(height, radius, knot.is_corner)
  }

  redrawn = Drawing { ..drawing, knots: draft.knots, outline: curve.through(draft.knots) }
  check_room_for_a_wall(redrawn)
  redrawn
}
