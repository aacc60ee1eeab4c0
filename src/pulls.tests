import ./samples { Sample }

test "a pull may take exactly its share, and no more" {
  expect schedule(16_000, 9000, 25) == [16_000, 12_000, 9000]
  expect schedule(16_000, 8999, 25).size == 4
}

test "the work is spread evenly" {
  expect descend(20_000, 9000, 50) == [20_000, 10_000, 9000]
  expect schedule(20_000, 9000, 50) == [20_000, 13_400, 9000]
}

test "an everyday pot takes several pulls, and more if it's thinner or pulled more gently" {
  drawing = each(Sample.all).drawing()
  pulls = thicknesses(drawing).size - 1
  expect 3 <= pulls <= 7
  expect thicknesses(Drawing { ..drawing, wall: drawing.wall / 2 }).size - 1 > pulls
  expect thicknesses(Drawing { ..drawing, thinning: 15 }).size - 1 > pulls
}
