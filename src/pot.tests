fn tube(inner_mm: Int, outer_mm: Int, sections: Int = 2) -> List<Section> {
  List.filled(sections, Section { inner: inner_mm * 1000, outer: outer_mm * 1000 })
}

test "a cylinder, a tube and a cone hold what the textbook says" {
  expect Pot.filling(tube(0, 10), [0.0, 100_000.0]).lump == 31_416
  expect Pot.filling(tube(40, 50), [0.0, 100_000.0]).lump == 282_743

  cone = [Section { inner: 0, outer: 30_000 }, Section { inner: 0, outer: 1 }]
  expect Pot.filling(cone, [0.0, 10_000.0]).lump == 9425
}

test "a wall with half the area stands twice as high" {
  pot = Pot.filling(tube(1, 7), [0.0, 50_000.0])
  expect pot.reshaped(tube(5, 7)).height().is_near(2.0 * pot.height(), 0.001)
}

test "rounding doesn't add up over many small rings" {
  // Each ring should hold 0.94 of a unit, so rounding each alone would end 6 mm too high.
  pot = Pot.filling(tube(1, 2, 1001), List.filled_by(1001, level => F64(level) * 100.0))
  expect pot.lump == 942
  expect pot.height().is_near(100_000.0, 54.0)
}

test "trimming keeps the height, and leaves alone the rings that it doesn't touch" {
  pot = Pot.filling(tube(40, 50, 4), [0.0, 10_000.0, 10_000.0, 30_000.0])
  trimmed = pot.trimmed(tube(40, 45) + tube(40, 50))
  expect trimmed.rings == [13_352, 0, pot.rings[2]]
  expect trimmed.trimmings == 28_274 - 13_352
  expect trimmed.height().is_near(30_000.0, 1.0)
}
