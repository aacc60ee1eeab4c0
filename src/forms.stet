// The shapes that the clay passes through. Each is a list of wet sections, one for every level of
// the profile, and the clay in each ring then settles how tall it stands.
import ./drawing { Drawing }
import ./outline { Point }
import ./pot { Pot, Section }
import ./profile { Profile }

// The widest hole that a thumb makes, as a radius in micrometers.
const thumb_radius = 11_000

// A centered lump: a dome with a flat top. It's narrower than the cylinder that it will open into,
// unless that would make it a tower.
pub fn dome(pot: Pot, cylinder_radius: Int) -> List<Section> {
  squat = 1000.0 * (0.35 * F64(pot.lump)).cbrt()  // The radius at which it's about as tall as that.
  radius = (0.95 * F64(cylinder_radius)).clamp(0.7 * squat, squat)
  pot.shares_below().map(share => {
    outer = (radius * (1.0 - 0.2 * share * share - 0.58 * share.powi(10)).sqrt()).to_int()
      else panic("a lump has clay")
    Section { inner: 0, outer }
  })
}

// The dome with a hole down to the floor, for a wall that will be opened out to `inner`. The clay
// that's pushed aside swells the outside.
pub fn holed(dome: [Section], wall_start: Int, inner: Int) -> List<Section> {
  hole = min(thumb_radius, inner.ceil_div(2))
  List.filled_by(dome.size, level => {
    if level < wall_start { return dome[level] }
    Section { inner: hole, outer: (dome[level].outer.pow(2) + hole.pow(2)).isqrt() + 1 }
  })
}

pub spec fn is_cylinder(sections: [Section], profile: Profile, outer: Int, thickness: Int) -> Bool {
  sections.size == profile.levels.size and every level, section in sections {
    section.outer == outer
      and section.inner == if level < profile.wall_start { 0 } else { outer - thickness }
  }
}

// An upright wall of one thickness, on a solid floor.
pub fn cylinder(profile: Profile, outer: Int, thickness: Int) -> List<Section> {
  claim is_cylinder(result, profile, outer, thickness)

  List.filled_by(profile.levels.size, level => {
    Section { inner: if level < profile.wall_start { 0 } else { outer - thickness }, outer }
  })
}

// The drawn pot, made larger by as much as it will shrink.
pub fn finished(drawing: Drawing, profile: Profile) -> List<Section> {
  profile.levels.map(level => Section {
    inner: drawing.wet(level.section.inner),
    outer: drawing.wet(level.section.outer),
  })
}

// The finished pot before its foot is hollowed.
pub fn solid_footed(drawing: Drawing, profile: Profile) -> List<Section> {
  var sections = finished(drawing, profile)
  for edit section in sections[..profile.wall_start] { section.inner = 0 }
  sections
}

// The pot as it comes off the wheel. A skirt of spare clay holds up the lowest sixth of the wall.
pub fn thrown(drawing: Drawing, profile: Profile) -> List<Section> {
  outline = drawing.outline
  top = outline.point_at(drawing.floor_top() + (outline.height() - drawing.floor_top()) / 6)
  foot = outline.points[0].radius
  base = Point { height: 0, radius: max(foot + drawing.wall, (2 * foot + top.radius) / 3) }

  var sections = solid_footed(drawing, profile)
  for at, level in profile.levels {
    if level.height >= top.height { break }
    sections[at].outer = max(sections[at].outer, drawing.wet(base.radius_toward(top, level.height)))
  }

  sections
}
