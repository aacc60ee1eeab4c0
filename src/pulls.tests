import ./reader
import ./samples { Design, Sample }

test "a pull may take exactly its share, and no more" {
  expect schedule(16_000, 9000, 25) == [16_000, 12_000, 9000]
  expect schedule(16_000, 8999, 25).size == 4
}

test "the thinning is spread evenly among the pulls" {
  expect descend(20_000, 9000, 50) == [20_000, 10_000, 9000]
  expect schedule(20_000, 9000, 50) == [20_000, 13_416, 9000]
}

// Each pull takes its even share to within a fifth, apart from rounding to micrometers.
fn expect_even(walls: [Int]) {
  pulls = walls.size - 1
  even_share = 1.0 - (F64(walls[pulls]) / F64(walls[0])).pow(1.0 / F64(pulls))
  for pull in 1..=pulls {
    even = even_share * F64(walls[pull - 1])
    expect F64(walls[pull - 1] - walls[pull]).is_near(even, even / 5.0 + 3.0)
  }
}

test "the last of many gentle pulls isn't a token one" {
  expect_even(thicknesses(reader.read("wall 6\nshrink 12\nthinning 5\n0 45\n150 45")))
}

test "the pulls of any drawing thin the wall about equally" (design: Design) {
  expect_even(thicknesses(design.drawing()))
}

test "an everyday pot takes several pulls, and more if it's thinner or pulled more gently" {
  drawing = each(Sample.all).drawing()
  pulls = thicknesses(drawing).size - 1
  expect 3 <= pulls <= 7
  expect thicknesses(Drawing { ..drawing, wall: drawing.wall / 2 }).size - 1 > pulls
  expect thicknesses(Drawing { ..drawing, thinning: 15 }).size - 1 > pulls
}
