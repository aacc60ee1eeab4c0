// Decides how many pulls a pot takes, and how thick its wall is after each. The wall is an upright
// cylinder all this time. Thicknesses are wet, in micrometers.
import ./drawing { Drawing, Share }
import ./outline { Outline }

// Even a pull of 1% takes a whole micrometer off a wall this thick.
const min_thickness = 100

// A pull's effort is the part of the wall that it sets out to take, in billionths.
const full_effort = 1_000_000_000

// Whether going from one thickness to another loses no more than `share` percent of the first.
pub spec fn is_allowed(before: Int, after: Int, share: Int) -> Bool {
  100 * (before - after) <= share * before
}

// Counts the pulls from one thickness down to another, if each takes all that it may.
pub spec fn pulls_needed(from: Int, to: Int, share: Share) -> Int {
  decreases from
  claim result >= 0

  if from <= to or from < min_thickness { return 0 }
  1 + pulls_needed(from - from * share / 100, to, share)
}

// Lists the thicknesses from `from` down to `to`, if each pull takes as much of `effort` as
// `share` allows.
fn descend(from: Int, to: Int, share: Share, effort: Int = full_effort) -> List<Int> {
  require min_thickness <= to <= from
  claim if effort == full_effort { result.size == 1 + pulls_needed(from, to, share) }
  claim result[0] == from, result[result.size - 1] == to
  claim every i in 1..result.size { is_allowed(result[i - 1], result[i], share) }
  claim every i in 1..result.size { result[i] <= result[i - 1] }

  var thicknesses: List<Int> = [from], thickness = from
  while thickness > to {
    invariant if effort == full_effort {
      thicknesses.size + pulls_needed(thickness, to, share) == 1 + pulls_needed(from, to, share)
    }

    loss = (thickness * effort / full_effort).clamp(1, thickness * share / 100)
    thickness = max(thickness - loss, to)
    thicknesses.push(thickness)
  }

  thicknesses
}

// Lists the thicknesses from `from` down to `to`, in as few pulls as `share` allows. The work is
// spread evenly, so that the last pull isn't a token one.
fn schedule(from: Int, to: Int, share: Share) -> List<Int> {
  require min_thickness <= to <= from
  claim result.size == 1 + pulls_needed(from, to, share)
  claim result[0] == from, result[result.size - 1] == to
  claim every i in 1..result.size { is_allowed(result[i - 1], result[i], share) }
  claim every i in 1..result.size { result[i] <= result[i - 1] }

  // Find the least effort that takes no more pulls.
  var evenest = descend(from, to, share), too_little = 0, enough = full_effort
  while enough - too_little > 1 {
    effort = (too_little + enough) / 2
    gentler = descend(from, to, share, effort)
    if gentler.size == evenest.size {
      evenest = gentler
      enough = effort
    } else {
      too_little = effort
    }
  }

  evenest
}

// The proportions of the cylinder, at the fired size. They depend on the outline alone, which is
// why a thinner wall can't mean fewer pulls.
data Cylinder {
  radius: Int,
  spare: Int,    // How much thicker the wall is before the first pull than after the last.
  stretch: Int,  // The radius after shaping, on average, as a percentage of this one.
} where spare > 0 and stretch >= 100

fn round_up(length: F64) -> Int { length.ceil().to_int() else panic("an outline is finite") }

fn Cylinder.around(outline: Outline) -> Cylinder {
  radius = max(F64(outline.points[0].radius), 0.85 * outline.mean_radius())
  Cylinder {
    radius: round_up(radius),
    spare: round_up(min(0.4 * radius, outline.length() / 6.0)),
    stretch: max(round_up(100.0 * outline.mean_radius() / radius), 100),
  }
}

// Returns the thickness to stop pulling at. Shaping stretches the wall, so some is left for that,
// but never more than one pull would be allowed to take.
pub fn last_thickness(drawing: Drawing) -> Int {
  claim result >= drawing.wet(drawing.wall)
  claim is_allowed(result, drawing.wet(drawing.wall), drawing.thinning)

  wall = drawing.wet(drawing.wall)
  min(wall * Cylinder.around(drawing.outline).stretch / 100, wall * 100 / (100 - drawing.thinning))
}

// Returns the wall's thickness once the lump is opened.
pub fn first_thickness(drawing: Drawing) -> Int {
  last_thickness(drawing) + drawing.wet(Cylinder.around(drawing.outline).spare)
}

// Returns the cylinder's outer radius. That stays the same while the wall is pulled, so that the
// floor isn't disturbed.
pub fn outer_radius(drawing: Drawing) -> Int {
  radius = drawing.wet(Cylinder.around(drawing.outline).radius)
  max(radius, first_thickness(drawing) + radius / 4)  // Even a very thick wall needs a hollow.
}

// Lists the wall's thickness before the first pull, and then after each.
pub fn thicknesses(drawing: Drawing) -> List<Int> {
  claim result.size
    == 1 + pulls_needed(first_thickness(drawing), last_thickness(drawing), drawing.thinning)
  claim result[0] == first_thickness(drawing), result[result.size - 1] == last_thickness(drawing)
  claim every i in 1..result.size { is_allowed(result[i - 1], result[i], drawing.thinning) }
  claim every i in 1..result.size { result[i] <= result[i - 1] }

  schedule(first_thickness(drawing), last_thickness(drawing), drawing.thinning)
}

// Of two pots that are the same but for their wall, floor and foot, the one with the thinner wall
// gets at least as many pulls.
pub proof fn thinner_pots_get_no_fewer_pulls(thin: Drawing, thick: Drawing) {
  require identical(thin.outline, thick.outline), thin.shrinkage == thick.shrinkage
  require thin.thinning == thick.thinning, thin.wall <= thick.wall
  claim if thicknesses(thin) returns more and thicknesses(thick) returns fewer {
    more.size >= fewer.size
  }

  if thicknesses(thin) returns more and thicknesses(thick) returns fewer {
    thicker_stays_thicker(
      thin.wet(thin.wall),
      thick.wet(thick.wall),
      Cylinder.around(thin.outline).stretch,
      thin.thinning,
    )
    same_loss_is_no_harder_when_thicker(
      more[0],
      more[more.size - 1],
      fewer[0],
      fewer[fewer.size - 1],
      thin.thinning,
    )
  }
}

proof fn thicker_stays_thicker(thin: Int, thick: Int, stretch: Int, share: Share) {
  require 0 <= thin <= thick, stretch >= 0
  claim min(thin * stretch / 100, thin * 100 / (100 - share))
    <= min(thick * stretch / 100, thick * 100 / (100 - share))
}

// A thicker wall may lose more in each pull, so it loses a given amount at least as soon.
proof fn same_loss_is_no_harder_when_thicker(
  thin_from: Int,
  thin_to: Int,
  thick_from: Int,
  thick_to: Int,
  share: Share,
) {
  require min_thickness <= thin_to <= thick_to, thick_from - thick_to <= thin_from - thin_to
  decreases thin_from
  claim pulls_needed(thick_from, thick_to, share) <= pulls_needed(thin_from, thin_to, share)

  if thick_from > thick_to {
    same_loss_is_no_harder_when_thicker(
      thin_from - thin_from * share / 100,
      thin_to,
      thick_from - thick_from * share / 100,
      thick_to,
      share,
    )
  }
}
