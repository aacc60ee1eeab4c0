// Makes a drawing larger or smaller. Only its points change, and its settings stay as they are.
import ./curve { Mark }
import ./drawing { Drawing }
import ./outline { Point }
import ./plan { Plan }
import ./reader

const smallest = 25
const largest = 400

pub type Percent = Int where smallest <= it <= largest

// Lengths are in micrometers.
fn scaled(length: Int, percent: Percent) -> Int {
  // It's the nearest tenth of a millimeter, and a half goes up.
  claim result % 100 == 0, -5000 < 100 * result - length * percent <= 5000

  (length * percent + 5000).floor_div(10_000) * 100
}

// Returns none if the points at this size would be refused as a drawing.
fn plan_at(drawing: Drawing, percent: Percent) -> Plan? {
  marks = drawing.marks.map(mark => Mark {
    ..mark,
    point: Point {
      height: scaled(mark.point.height, percent),
      radius: scaled(mark.point.radius, percent),
    },
  })

  plan.make(reader.redraw(drawing, marks)) catch _ { return none }
}
