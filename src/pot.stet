// The clay on the wheel, as a stack of rings that each hold a whole number of units.
//
// A ring's height isn't stored. It follows from the ring's clay and its radii, so a wall that's
// made thinner has to rise. Lengths are in micrometers, and a unit is a cubic millimeter of wet
// clay.
import math { pi }

const cubic_micrometers_per_unit = 1e9

// A level cut through the pot. `inner` is 0 where the clay is solid.
pub data Section { inner: Int, outer: Int } where 0 <= inner < outer

pub fn Section.thickness(self) -> Int { @outer - @inner }

// Returns the section that's part of the way to another, for a `progress` from 0 to 1.
pub fn Section.toward(self, goal: Section, progress: F64) -> Section {
  inner = between(@inner, goal.inner, progress)
  Section { inner, outer: inner + between(@thickness(), goal.thickness(), progress) }
}

fn between(from: Int, to: Int, progress: F64) -> Int {
  from + ((F64(to - from) * progress).round().to_int() else panic("progress is from 0 to 1"))
}

// Ring i, counting up from the wheel, lies between sections i and i + 1. A ring with no clay has
// no height, which makes a ledge, such as the top of the floor.
pub type Pot {
  pub readonly lump: Int,
  pub readonly rings: List<Int>,
  pub readonly trimmings: Int,
  pub readonly sections: List<Section>,
}
  // The clay in the pot plus the trimmings is the starting lump.
  claim @rings.sum() + @trimmings == @lump
  // The sum isn't balanced by a debt.
  claim @trimmings >= 0, every clay in @rings { clay >= 0 }
  claim @sections.size == @rings.size + 1

// Whether every ring has at most the clay that it had, and all that was trimmed stays trimmed.
pub spec fn gains_no_clay(before: Pot, after: Pot) -> Bool {
  after.trimmings >= before.trimmings
    and after.rings.size == before.rings.size
    and every ring, clay in after.rings { clay <= before.rings[ring] }
}

// By the textbook, the volume of a hollow cone is π/3 times its height times this.
spec fn cone_factor(bottom: Section, top: Section) -> Int {
  (bottom.outer * bottom.outer + bottom.outer * top.outer + top.outer * top.outer)
    - (bottom.inner * bottom.inner + bottom.inner * top.inner + top.inner * top.inner)
}

// Whether a hollow cone of this height holds this much clay, to twelve digits.
spec fn holds(factor: Int, height: F64, clay: Int) -> Bool {
  1 <= factor <= Int.max_value()
    and 0 <= clay <= Int.max_value()
    and (3.141592653589793 / 3.0 * height * F64(factor) - 1e9 * F64(clay)).abs() <= 1e-3 * F64(clay)
}

// The hollow is taken off in whole numbers, so that a thin wall loses no digits.
fn squares_between(bottom: Section, top: Section) -> Int {
  claim result == cone_factor(bottom, top), result >= 1

  (bottom.outer + top.outer) * bottom.outer
    + top.outer * top.outer
    - ((bottom.inner + top.inner) * bottom.inner + top.inner * top.inner)
}

// Returns the clay that each micrometer of height holds, in a hollow cone between two sections.
fn clay_per_height(bottom: Section, top: Section) -> F64 {
  clay_per_height_of(squares_between(bottom, top))
}

fn clay_per_height_of(squares: Int) -> F64 {
  F64(squares) * (pi / 3.0 / cubic_micrometers_per_unit)
}

fn ring_height(squares: Int, clay: Int) -> F64 {
  proved require squares >= 1, clay >= 0
  claim 0.0 <= result <= 1e30
  claim holds(squares, result, clay)

  F64(clay) / clay_per_height_of(squares)
}

// Returns how tall some clay stands as an upright wall on a solid floor, or none if the floor takes
// it all.
pub fn cylinder_height(wall: Section, floor: F64, clay: Int) -> F64? {
  solid = Section { ..wall, inner: 0 }
  left = F64(clay) - floor * clay_per_height(solid, solid)
  if left <= 0.0 { none } else { floor + left / clay_per_height(wall, wall) }
}

// Returns the whole units that come closest to filling a gap, or 0 if it's filled already.
fn clay_to_fill(gap: F64, per_height: F64) -> Int {
  claim result >= 0

  if gap <= 0.0 { return 0 }
  (gap * per_height).round().to_int(0, Int.max_value()) else panic("a pot's size is limited")
}

// Weighs out the clay that puts each section at its height. Each ring makes up for the rounding of
// those below it, so that errors don't add up on the way to the rim.
pub fn Pot.filling(sections: [Section], heights: [F64]) -> Pot {
  require sections.size >= 1, heights.size == sections.size
  claim result.trimmings == 0, result.sections == sections

  var rings = List<Int>(), reached = 0.0
  for ring in 0..sections.size - 1 {
    per_height = clay_per_height(sections[ring], sections[ring + 1])
    clay = clay_to_fill(heights[ring + 1] - reached, per_height)
    rings.push(clay)
    reached += F64(clay) / per_height
  }

  Pot { lump: rings.sum(), rings, trimmings: 0, sections }
}

// Returns the clay that's still in the pot.
pub fn Pot.clay(self) -> Int {
  claim result + @trimmings == @lump

  @rings.sum()
}

// Whether each ring stands on the one below, and is as tall as its clay makes it.
pub spec fn is_stacked(pot: Pot, heights: [F64]) -> Bool {
  heights.size == pot.sections.size and heights[0] == 0.0 and every ring, clay in pot.rings {
    any height: F64 {
      holds(cone_factor(pot.sections[ring], pot.sections[ring + 1]), height, clay)
        and heights[ring + 1] == heights[ring] + height
    }
  }
}

// Returns the height of each section above the wheel.
pub fn Pot.heights(self) -> List<F64> {
  claim is_stacked(self, result)

  var heights: List<F64> = [0.0]
  for ring, clay in @rings {
    invariant heights.size == ring + 1 and heights[0] == 0.0
    invariant every below in 0..ring {
      any height: F64 {
        holds(cone_factor(@sections[below], @sections[below + 1]), height, @rings[below])
          and heights[below + 1] == heights[below] + height
      }
    }

    squares = squares_between(@sections[ring], @sections[ring + 1])
    heights.push(heights[ring] + ring_height(squares, clay))
  }

  heights
}

pub fn Pot.height(self) -> F64 { @heights()[@rings.size] }

pub fn Pot.widest_radius(self) -> Int {
  @sections.map(section => section.outer).max() else panic("a pot has sections")
}

// Returns the share of the pot's clay that's below each section, from 0 to 1.
pub fn Pot.shares_below(self) -> List<F64> {
  var shares: List<F64> = [0.0], below = 0
  total = F64(@clay())
  for clay in @rings {
    below += clay
    shares.push(F64(below) / total)
  }

  shares
}

// Moves the clay to new radii. Every ring keeps its own clay.
pub fn Pot.reshaped(self, take sections: List<Section>) -> Pot {
  require sections.size == @sections.size
  claim result.sections == old sections
  claim result.rings == @rings, result.trimmings == @trimmings, result.lump == @lump

  Pot { ..self, sections }
}

// Cuts the pot down to new radii, and leaves its heights as they are. What's cut off becomes
// trimmings.
pub fn Pot.trimmed(self, take sections: List<Section>) -> Pot {
  require sections.size == @sections.size
  claim result.sections == old sections, result.lump == @lump
  claim gains_no_clay(self, result)

  @cut(sections, @heights(), least: List.filled(@rings.size, 0))
}

// Makes part of the cut that ends at `goal`. Rounding never takes a unit that the goal still has.
pub fn Pot.trimmed_toward(self, goal: Pot, take sections: List<Section>) -> Pot {
  require sections.size == @sections.size
  proved require gains_no_clay(self, goal), goal.lump == @lump
  claim result.sections == old sections, result.lump == @lump
  claim gains_no_clay(self, result), gains_no_clay(result, goal)

  @cut(sections, goal.heights(), least: goal.rings)
}

// Takes clay from each ring whose sections change, to put it at its height, but leaves it `least`.
fn Pot.cut(self, take sections: List<Section>, heights: [F64], least: [Int]) -> Pot {
  require sections.size == @sections.size, least.size == @rings.size
  proved require every ring, clay in least { 0 <= clay <= @rings[ring] }
  claim result.sections == old sections, result.lump == @lump
  claim gains_no_clay(self, result)
  claim every ring, clay in least { clay <= result.rings[ring] }

  var rings = @rings, trimmings = @trimmings, reached = 0.0
  for ring in 0..rings.size {
    (bottom, top) = (sections[ring], sections[ring + 1])
    per_height = clay_per_height(bottom, top)
    if bottom != @sections[ring] or top != @sections[ring + 1] {
      kept = max(clay_to_fill(heights[ring + 1] - reached, per_height), least[ring])
      cut = max(rings[ring] - kept, 0)
      rings[ring] -= cut
      trimmings += cut
    }

    reached += F64(rings[ring]) / per_height
  }

  Pot { lump: @lump, rings, trimmings, sections }
}
