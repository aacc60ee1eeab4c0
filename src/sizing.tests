const settings = "name Cup\nwall 4\nshrink 12\nfloor 6\nfoot 3\nthinning 20\nheadroom 5\n"

test "a size changes the points, with halves rounded up, and leaves corners and settings alone" {
  drawing = reader.read(settings + "0 35\n3 35 corner\n10.1 41.3\n95 41")
  expect plan_at(drawing, 150)?.drawing
    == reader.read(settings + "0 52.5\n4.5 52.5 corner\n15.2 62\n142.5 61.5")
  expect plan_at(drawing, 100)?.drawing == drawing
}

test "a size is skipped for anything that a drawing is refused for" {
  (file, made, refused) = each(
    ("wall 5\n0 300\n1000 300", 200, 201),                    // It's too tall.
    ("wall 5\n0 1000\n300 1000", 200, 201),                   // It's too wide.
    ("wall 1\n0 4\n1 40 corner\n80 40", 49, 48),              // The foot is too narrow.
    ("wall 2\n0 40\n50 40\n50.1 41\n80 40", 50, 49),          // Two points are at one height.
    ("wall 5\n0 40\n20 40", 51, 50),                          // The floor reaches the rim.
    ("wall 6\n0 40\n60 30\n90 6\n120 20", 101, 100),          // The neck is closed.
    ("wall 0.5\nfoot 0\ntolerance 0.1\n0 2\n9 2", 300, 100),  // It misses the tolerance.
  )

  drawing = reader.read("shrink 0\n{file}")
  expect plan_at(drawing, made) is not none and plan_at(drawing, refused) is none
}
