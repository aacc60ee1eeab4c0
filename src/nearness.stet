// Measures how far apart two outlines are. It's all in whole numbers, so that the answer is proved
// for every point of both, and not just for their corners.
import ./outline { Point }

part proofs/nearness

// How a point divides a straight line: the part before it, to the part after. Any ratio will do.
pub spec data Split { passed: Int, left: Int }

pub spec fn is_split(split: Split) -> Bool {
  split.passed >= 0 and split.left >= 0 and split.passed + split.left > 0
}

// An exact position, counted in units of which `parts` make a micrometer.
pub spec data Spot { height: Int, radius: Int, parts: Int }

pub spec fn along(from: Point, to: Point, split: Split) -> Spot {
  Spot {
    height: from.height * split.left + to.height * split.passed,
    radius: from.radius * split.left + to.radius * split.passed,
    parts: split.passed + split.left,
  }
}

pub spec fn is_no_longer(up: Int, out: Int, length: Int) -> Bool {
  up * up + out * out <= length * length
}

pub spec fn is_within(a: Spot, b: Spot, gap: Int) -> Bool {
  is_no_longer(
    a.height * b.parts - b.height * a.parts,
    a.radius * b.parts - b.radius * a.parts,
    gap * a.parts * b.parts,
  )
}

pub spec fn is_near(spot: Spot, corners: [Point], gap: Int) -> Bool {
  any line in 1..corners.size {
    any split: Split {
      is_split(split) and is_within(spot, along(corners[line - 1], corners[line], split), gap)
    }
  }
}

// Whether every point on one outline has a point on the other that's no more than `gap` away.
pub spec fn stays_near(one: [Point], other: [Point], gap: Int) -> Bool {
  every line in 1..one.size {
    every split: Split {
      if is_split(split) { is_near(along(one[line - 1], one[line], split), other, gap) }
    }
  }
}

// An outline, with a mark for each corner. Two outlines are compared where their marks are equal.
pub data Marked { corners: List<Point>, marks: List<Int> }
  where corners.size >= 2 and marks.size == corners.size and marks.is_sorted()

// The point at a mark on a line. A line with one mark at both ends has it all the way along, and
// `is_last` says which end to take.
pub spec fn split_at(low: Int, high: Int, mark: Int, is_last: Bool) -> Split {
  if low < high {
    Split { passed: mark - low, left: high - mark }
  } else if is_last {
    Split { passed: 1, left: 0 }
  } else {
    Split { passed: 0, left: 1 }
  }
}

spec fn spot_at(side: Marked, line: Int, mark: Int, is_last: Bool) -> Spot {
  if not 1 <= line < side.corners.size { return Spot { height: 0, radius: 0, parts: 1 } }
  split = split_at(side.marks[line - 1], side.marks[line], mark, is_last)
  along(side.corners[line - 1], side.corners[line], split)
}

// Whether two lines are within `gap` at both ends of the marks that they share, if they share any.
spec fn lines_match(one: Marked, line: Int, other: Marked, other_line: Int, gap: Int) -> Bool {
  if not (1 <= line < one.marks.size and 1 <= other_line < other.marks.size) { return true }
  first = max(one.marks[line - 1], other.marks[other_line - 1])
  last = min(one.marks[line], other.marks[other_line])
  first > last
    or (is_within(spot_at(one, line, first, false), spot_at(other, other_line, first, false), gap)
      and is_within(spot_at(one, line, last, true), spot_at(other, other_line, last, true), gap))
}

// A Spot that the program can hold.
data Position { height: Int, radius: Int, parts: Int } where parts > 0

spec fn Position.spot(self) -> Spot { Spot { height: @height, radius: @radius, parts: @parts } }

fn Marked.position(self, line: Int, mark: Int, is_last: Bool) -> Position {
  require 1 <= line < @corners.size
  claim result.spot() == spot_at(self, line, mark, is_last)

  (from, to, low, high) = (@corners[line - 1], @corners[line], @marks[line - 1], @marks[line])
  (passed, left) = if low < high {
    (mark - low, high - mark)
  } else if is_last {
    (1, 0)
  } else {
    (0, 1)
  }

  Position {
    height: from.height * left + to.height * passed,
    radius: from.radius * left + to.radius * passed,
    parts: passed + left,
  }
}

// Returns how far apart two fractions are, rounded up.
fn difference(a: Int, a_parts: Int, b: Int, b_parts: Int) -> Int {
  require a_parts > 0, b_parts > 0
  claim result >= 0, (a * b_parts - b * a_parts).abs() <= result * (a_parts * b_parts)

  crossed = i128(a) * i128(b_parts) - i128(b) * i128(a_parts)
  parts = i128(a_parts) * i128(b_parts)
  Int((max(crossed, -crossed) + parts - 1) / parts)
}

// This is rounded up.
fn Position.distance_to(self, other: Position) -> Int {
  claim result >= 0, is_within(@spot(), other.spot(), result)

  up = difference(@height, @parts, other.height, other.parts)
  out = difference(@radius, @parts, other.radius, other.parts)
  root = (up * up + out * out).isqrt()
  distance = if root * root < up * up + out * out { root + 1 } else { root }
  proof rounding_up_is_safe(@spot(), other.spot(), up, out, distance)
  distance
}

fn line_gap(one: Marked, line: Int, other: Marked, other_line: Int) -> Int {
  require 1 <= line < one.marks.size, 1 <= other_line < other.marks.size
  claim result >= 0
  claim every gap: Int {
    if gap >= result { lines_match(one, line, other, other_line, gap) }
  }

  first = max(one.marks[line - 1], other.marks[other_line - 1])
  last = min(one.marks[line], other.marks[other_line])
  if first > last { return 0 }
  at_first = one.position(line, first, false).distance_to(other.position(other_line, first, false))
  at_last = one.position(line, last, true).distance_to(other.position(other_line, last, true))
  prove every gap: Int {
    if gap >= max(at_first, at_last) { lines_match(one, line, other, other_line, gap) }
  } by {
    wider_is_safe(
      spot_at(one, line, first, false),
      spot_at(other, other_line, first, false),
      at_first,
      gap,
    )
    wider_is_safe(
      spot_at(one, line, last, true),
      spot_at(other, other_line, last, true),
      at_last,
      gap,
    )
  }

  max(at_first, at_last)
}

// Returns a distance such that no point of either outline is farther than that from the other.
pub fn gap(one: Marked, other: Marked) -> Int {
  require one.marks[0] == other.marks[0]
  require one.marks[one.marks.size - 1] == other.marks[other.marks.size - 1]
  claim result >= 0
  claim stays_near(one.corners, other.corners, result)
  claim stays_near(other.corners, one.corners, result)

  var widest = 0
  for line in 1..one.marks.size {
    // The lines so far match, within this gap or any wider one that's found later.
    invariant widest >= 0 and every gap: Int {
      if gap >= widest { all_match(one, line, other, gap) }
    }

    start = max(other.marks.partition_point(mark => mark < one.marks[line - 1]), 1)
    end = min(other.marks.partition_point(mark => mark <= one.marks[line]) + 1, other.marks.size)
    for other_line in start..end {
      invariant widest >= 0 and every gap: Int {
        if gap >= widest { all_match(one, line, other, gap) }
      }

      invariant every gap: Int {
        if gap >= widest {
          every done in start..other_line { lines_match(one, line, other, done, gap) }
        }
      }

      widest = max(widest, line_gap(one, line, other, other_line))
    }

    prove every gap: Int {
      if gap >= widest { all_match(one, line + 1, other, gap) }
    } by {
      one_more_line_matches(one, line, other, start, end, gap)
    }
  }

  proof matching_is_mutual(one, other, widest)
  proof matching_outlines_stay_near(one, other, widest)

  // The same argument holds with the outlines swapped.
  proof matching_outlines_stay_near(other, one, widest)
  widest
}
