import ./reader
import ./samples { Sample }

fn drawn_levels(planned: Plan) -> List<Int> {
  var levels = bands(planned).flat_map(band => band.levels)
  levels.dedup()
  levels
}

test "the bands of an everyday pot go through every level, in order" {
  planned = plan.make(each(Sample.all).drawing())
  expect drawn_levels(planned) == List.filled_by(planned.profile.levels.size, level => level)
}

test "ridges too fine to see are left out of the picture, and the rest of the pot isn't" {
  var ridged = "wall 5\nshrink 10\nfoot 0\n"
  for ridge in 0..=2000 {
    ridged += "{ridge / 10}.{ridge % 10} {80 + ridge % 2} corner\n"
  }

  planned = plan.make(reader.read(ridged + "900 200"))
  (levels, drawn) = (planned.profile.levels, drawn_levels(planned))
  expect levels.size > 2000 and drawn.size < 300
  for at, level in levels { expect level.height < 200_000 or drawn.has(at) }
}
