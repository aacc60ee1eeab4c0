// The plan in words, for standard output.
import ./drawing { Drawing, millimeters }

pub fn describe(drawing: Drawing) -> Text {
  height = millimeters(F64(drawing.outline.height()))
  width = millimeters(F64(2 * drawing.outline.widest_radius()))
  wall = millimeters(F64(drawing.wall))
  shrinkage = F64(drawing.shrinkage) / 10.0
  "{height} mm tall and {width} mm wide, with a {wall} mm wall, after shrinking by {shrinkage}%"
}

pub fn text(drawing: Drawing) -> Text { "{drawing.name}\n{describe(drawing)}\n" }
