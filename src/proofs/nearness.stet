// Why it's enough to compare two outlines where one of them bends: between there, both are
// straight.
part of nearness

// Whether the lines before `end` each match all of the other outline's.
spec fn all_match(one: Marked, end: Int, other: Marked, gap: Int) -> Bool {
  every line in 1..end {
    every other_line in 1..other.marks.size { lines_match(one, line, other, other_line, gap) }
  }
}

proof fn one_more_line_matches(
  one: Marked,
  line: Int,
  other: Marked,
  start: Int,
  end: Int,
  gap: Int,
) {
  require 1 <= line < one.marks.size, all_match(one, line, other, gap)
  require 1 <= start <= other.marks.size, 1 <= end <= other.marks.size
  require start == 1 or other.marks[start - 1] < one.marks[line - 1]
  require end == other.marks.size or other.marks[end - 1] > one.marks[line]
  require every done in start..end { lines_match(one, line, other, done, gap) }
  claim all_match(one, line + 1, other, gap)

  prove every other_line in 1..other.marks.size {
    lines_match(one, line, other, other_line, gap)
  } by {
    prove if other_line < start { other.marks[other_line] <= other.marks[start - 1] }
    prove if other_line >= end { other.marks[other_line - 1] >= other.marks[end - 1] }
  }
}

proof fn square_grows(small: Int, large: Int) {
  require -large <= small <= large
  claim small * small <= large * large
}

proof fn rounding_up_is_safe(a: Spot, b: Spot, up: Int, out: Int, gap: Int) {
  require (a.height * b.parts - b.height * a.parts).abs() <= up * (a.parts * b.parts)
  require (a.radius * b.parts - b.radius * a.parts).abs() <= out * (a.parts * b.parts)
  require is_no_longer(up, out, gap)
  claim is_within(a, b, gap)

  parts = a.parts * b.parts
  square_grows(a.height * b.parts - b.height * a.parts, up * parts)
  square_grows(a.radius * b.parts - b.radius * a.parts, out * parts)
  scaling_keeps_length(up, out, gap, parts)
}

// Names the three sides of `is_within`, so that the algebra can be done apart from the squares.
proof fn is_within_by(a: Spot, b: Spot, gap: Int, up: Int, out: Int, length: Int) {
  require up == a.height * b.parts - b.height * a.parts
  require out == a.radius * b.parts - b.radius * a.parts
  require length == gap * a.parts * b.parts
  claim is_within(a, b, gap) == is_no_longer(up, out, length)
}

proof fn scaling_keeps_length(up: Int, out: Int, length: Int, scale: Int) {
  claim if is_no_longer(up, out, length) { is_no_longer(up * scale, out * scale, length * scale) }
  claim if scale != 0 and is_no_longer(up * scale, out * scale, length * scale) {
    is_no_longer(up, out, length)
  }
}

proof fn wider_is_safe(a: Spot, b: Spot, gap: Int, wider: Int) {
  require 0 <= gap <= wider, is_within(a, b, gap)
  claim is_within(a, b, wider)

  square_grows(gap, wider)
}

proof fn within_is_mutual(a: Spot, b: Spot, gap: Int) {
  claim is_within(a, b, gap) == is_within(b, a, gap)
}

proof fn matching_is_mutual(one: Marked, other: Marked, gap: Int) {
  require all_match(one, one.marks.size, other, gap)
  claim all_match(other, other.marks.size, one, gap)

  prove every line in 1..other.marks.size {
    every other_line in 1..one.marks.size { lines_match(other, line, one, other_line, gap) }
  } by {
    lines_match_both_ways(one, other_line, other, line, gap)
  }
}

proof fn lines_match_both_ways(one: Marked, line: Int, other: Marked, other_line: Int, gap: Int) {
  require 1 <= line < one.marks.size, 1 <= other_line < other.marks.size
  require lines_match(one, line, other, other_line, gap)
  claim lines_match(other, other_line, one, line, gap)

  // The lines share the same marks either way round.
  first = max(one.marks[line - 1], other.marks[other_line - 1])
  within_is_mutual(spot_at(one, line, first, false), spot_at(other, other_line, first, false), gap)
}

// A disc has no dents: what's between two of its points is in it too.
proof fn disc_is_convex(
  up: Int,
  out: Int,
  other_up: Int,
  other_out: Int,
  length: Int,
  share: Split,
) {
  require is_no_longer(up, out, length), is_no_longer(other_up, other_out, length), is_split(share)
  claim is_no_longer(
    up * share.left + other_up * share.passed,
    out * share.left + other_out * share.passed,
    length * (share.left + share.passed),
  )
}

spec fn blend(from: Spot, to: Spot, share: Split) -> Spot {
  Spot {
    height: from.height * share.left + to.height * share.passed,
    radius: from.radius * share.left + to.radius * share.passed,
    parts: from.parts * share.left + to.parts * share.passed,
  }
}

spec fn blend_splits(from: Split, to: Split, share: Split) -> Split {
  Split {
    passed: from.passed * share.left + to.passed * share.passed,
    left: from.left * share.left + to.left * share.passed,
  }
}

proof fn blends_stay_within(a: Spot, next_a: Spot, b: Spot, next_b: Spot, share: Split, gap: Int) {
  require is_within(a, b, gap), is_within(next_a, next_b, gap), is_split(share)
  require a.parts == next_a.parts, b.parts == next_b.parts
  claim is_within(blend(a, next_a, share), blend(b, next_b, share), gap)

  (up, out) = (a.height * b.parts - b.height * a.parts, a.radius * b.parts - b.radius * a.parts)
  next_up = next_a.height * b.parts - next_b.height * a.parts
  next_out = next_a.radius * b.parts - next_b.radius * a.parts
  (length, whole) = (gap * a.parts * b.parts, share.left + share.passed)
  disc_is_convex(up, out, next_up, next_out, length, share)
  scaling_keeps_length(
    up * share.left + next_up * share.passed,
    out * share.left + next_out * share.passed,
    length * whole,
    whole,
  )

  (one, other) = (blend(a, next_a, share), blend(b, next_b, share))
  is_within_by(
    one,
    other,
    gap,
    (up * share.left + next_up * share.passed) * whole,
    (out * share.left + next_out * share.passed) * whole,
    length * whole * whole,
  )
}

proof fn blends_stay_on_the_line(from: Point, to: Point, first: Split, last: Split, share: Split) {
  require is_split(first), is_split(last), is_split(share)
  claim is_split(blend_splits(first, last, share))
  claim blend(along(from, to, first), along(from, to, last), share)
    == along(from, to, blend_splits(first, last, share))
}

proof fn only_the_ratio_counts(
  from: Point,
  to: Point,
  split: Split,
  scale: Int,
  other: Spot,
  gap: Int,
) {
  require scale > 0
  require is_within(
    along(from, to, Split { passed: split.passed * scale, left: split.left * scale }),
    other,
    gap,
  )
  claim is_within(along(from, to, split), other, gap)

  spot = along(from, to, split)
  scaled = along(from, to, Split { passed: split.passed * scale, left: split.left * scale })
  up = spot.height * other.parts - other.height * spot.parts
  out = spot.radius * other.parts - other.radius * spot.parts
  length = gap * spot.parts * other.parts
  is_within_by(scaled, other, gap, up * scale, out * scale, length * scale)
  scaling_keeps_length(up, out, length, scale)
}

// Returns a line, no later than `last`, that has the mark `mark / parts`.
spec fn line_with(marks: [Int], mark: Int, parts: Int, last: Int) -> Int {
  decreases last
  claim if 1 <= last < marks.size and marks[0] * parts <= mark <= marks[last] * parts {
    1 <= result <= last and marks[result - 1] * parts <= mark <= marks[result] * parts
  }

  if not 1 < last < marks.size or marks[last - 1] * parts <= mark { return last }
  line_with(marks, mark, parts, last - 1)
}

// Says how a point of a line divides the part of that line from the mark `first` to `last`.
spec fn share_of(low: Int, high: Int, first: Int, last: Int, split: Split) -> Split {
  (mark, parts) = (low * split.left + high * split.passed, split.left + split.passed)
  if low == high { return split }
  if first == last { return Split { passed: 0, left: parts } }
  Split { passed: mark - first * parts, left: last * parts - mark }
}

spec fn scale_of(low: Int, high: Int, first: Int, last: Int) -> Int {
  max(high - low, 1) * max(last - first, 1)
}

proof fn share_leads_back(low: Int, high: Int, first: Int, last: Int, split: Split) {
  require low <= first <= last <= high, is_split(split)
  require first * (split.left + split.passed) <= low * split.left + high * split.passed
  require low * split.left + high * split.passed <= last * (split.left + split.passed)

  spec share = share_of(low, high, first, last, split)
  spec scale = scale_of(low, high, first, last)
  claim is_split(share), scale > 0
  claim blend_splits(split_at(low, high, first, false), split_at(low, high, last, true), share)
    == Split { passed: split.passed * scale, left: split.left * scale }
}

proof fn point_is_near_its_line(
  one: Marked,
  line: Int,
  split: Split,
  other: Marked,
  other_line: Int,
  gap: Int,
) {
  require 1 <= line < one.marks.size, 1 <= other_line < other.marks.size, is_split(split)
  require lines_match(one, line, other, other_line, gap)
  require other.marks[other_line - 1] * (split.left + split.passed)
    <= one.marks[line - 1] * split.left + one.marks[line] * split.passed
    <= other.marks[other_line] * (split.left + split.passed)
  claim is_near(along(one.corners[line - 1], one.corners[line], split), other.corners, gap)

  (from, to) = (one.corners[line - 1], one.corners[line])
  (other_from, other_to) = (other.corners[other_line - 1], other.corners[other_line])
  (low, high) = (one.marks[line - 1], one.marks[line])
  (other_low, other_high) = (other.marks[other_line - 1], other.marks[other_line])
  (first, last) = (max(low, other_low), min(high, other_high))
  share_leads_back(low, high, first, last, split)

  share = share_of(low, high, first, last, split)
  (start, end) = (split_at(low, high, first, false), split_at(low, high, last, true))
  other_start = split_at(other_low, other_high, first, false)
  other_end = split_at(other_low, other_high, last, true)
  blends_stay_within(
    along(from, to, start),
    along(from, to, end),
    along(other_from, other_to, other_start),
    along(other_from, other_to, other_end),
    share,
    gap,
  )
  blends_stay_on_the_line(from, to, start, end, share)
  blends_stay_on_the_line(other_from, other_to, other_start, other_end, share)

  nearby = blend_splits(other_start, other_end, share)
  only_the_ratio_counts(
    from,
    to,
    split,
    scale_of(low, high, first, last),
    along(other_from, other_to, nearby),
    gap,
  )
}

proof fn point_is_near(one: Marked, line: Int, split: Split, other: Marked, gap: Int) {
  require 1 <= line < one.marks.size, is_split(split), all_match(one, one.marks.size, other, gap)
  require one.marks[0] == other.marks[0]
  require one.marks[one.marks.size - 1] == other.marks[other.marks.size - 1]
  claim is_near(along(one.corners[line - 1], one.corners[line], split), other.corners, gap)

  (low, high, top) = (one.marks[line - 1], one.marks[line], other.marks.size - 1)
  (mark, parts) = (low * split.left + high * split.passed, split.left + split.passed)

  // The point's mark is between the first and the last, so some line of the other outline has it.
  mul_monotonic(other.marks[0], low, split.left)
  point_is_near_its_line(one, line, split, other, line_with(other.marks, mark, parts, top), gap)
}

proof fn matching_outlines_stay_near(one: Marked, other: Marked, gap: Int) {
  require all_match(one, one.marks.size, other, gap), one.marks[0] == other.marks[0]
  require one.marks[one.marks.size - 1] == other.marks[other.marks.size - 1]
  claim stays_near(one.corners, other.corners, gap)

  prove every line in 1..one.corners.size {
    every split: Split {
      if is_split(split) {
        is_near(along(one.corners[line - 1], one.corners[line], split), other.corners, gap)
      }
    }
  } by {
    point_is_near(one, line, split, other, gap)
  }
}
