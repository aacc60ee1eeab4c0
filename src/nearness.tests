// The proof says that the gap is never too small. These check that it's no larger than it has to
// be.

// Each corner is a height, a radius and a mark.
fn marked(corners: [(Int, Int, Int)]) -> Marked {
  Marked {
    corners: corners.map(((height, radius, _)) => Point { height, radius }),
    marks: corners.map(((_, _, mark)) => mark),
  }
}

test "one line has no gap from itself, wherever it's divided" {
  whole = marked([(0, 10, 0), (90, 40, 90)])
  expect gap(whole, marked([(0, 10, 0), (30, 20, 30), (30, 20, 30), (90, 40, 90)])) == 0
}

test "the gap is the widest distance, rounded up" {
  upright = marked([(0, 10, 0), (90, 10, 90)])
  expect gap(upright, marked([(0, 10, 0), (93, 14, 90)])) == 5
  expect gap(upright, marked([(0, 10, 0), (93, 15, 90)])) == 6
  expect gap(marked([(0, 10, 0), (40, 17, 40), (90, 10, 90)]), upright) == 7
}

test "a ledge counts, though it has no height" {
  ledged = marked([(0, 10, 0), (40, 10, 40), (40, 19, 40), (40, 10, 40), (90, 10, 90)])
  expect gap(marked([(0, 10, 0), (90, 10, 90)]), ledged) == 9
}
