import ./pot { Section }
import ./profile { Level }
import ./reader

// Compares a drawing that's 100 mm tall with a solid cylinder of one ring, whose size is in mm.
fn gap_to_cylinder(points: Str, radius: Int, height: Int) -> Int {
  section = Section { inner: 0, outer: radius * 1000 }
  gap(
    reader.read("wall 5\nshrink 20\n{points}"),
    Profile {
      levels: [Level { height: 0, section }, Level { height: 100_000, section }],
      wall_start: 1,
    },
    Pot.filling([section, section], [0.0, F64(height * 1000)]),
  )
}

test "a pot that shrinks to the drawing has no gap to speak of" {
  expect gap_to_cylinder("0 40\n100 40", radius: 50, height: 125) <= 2
}

test "a pot that's too wide, too short or missing a bulge is found out" {
  expect gap_to_cylinder("0 40\n100 40", radius: 55, height: 125) is 4001..=4002
  expect gap_to_cylinder("0 40\n100 40", radius: 50, height: 120) is 4001..=4002
  expect gap_to_cylinder("0 40\n30 43 corner\n100 40", radius: 50, height: 125) is 3001..=3002
  expect gap_to_cylinder("0 38\n100 40", radius: 50, height: 125) is 2001..=2002
}
