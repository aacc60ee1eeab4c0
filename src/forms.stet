// The shapes that the clay passes through. Each is a list of wet sections, one for every level of
// the profile, and the clay in each ring then settles how tall it stands.
import ./drawing { Drawing }
import ./outline { Point }
import ./pot { Pot, Section }
import ./profile { Profile }

// The widest hole that a thumb makes, as a radius in micrometers.
const thumb_radius = 11_000

// A centered lump: a dome with a flat top. It's narrower than the cylinder that it will open into,
// unless that would make it a tower.
pub fn dome(pot: Pot, cylinder_radius: Int) -> List<Section> {
  squat = 1000.0 * (0.35 * F64(pot.lump)).cbrt()  // The radius at which it's about as tall as that.
  radius = (0.95 * F64(cylinder_radius)).clamp(0.7 * squat, squat)
  pot.shares_below().map(share => {
    outer = (radius * (1.0 - 0.2 * share * share - 0.58 * share.powi(10)).sqrt()).to_int()
      else panic("a lump has clay")
    Section { inner: 0, outer }
  })
}

// The dome with a hole down to the floor, for a wall that will be opened out to `inner`. The clay
// that's pushed aside swells the outside.
pub fn holed(dome: [Section], wall_start: Int, inner: Int) -> List<Section> {
  hole = min(thumb_radius, inner.ceil_div(2))
  List.filled_by(dome.size, level => {
    if level < wall_start { return dome[level] }
    Section { inner: hole, outer: (dome[level].outer.pow(2) + hole.pow(2)).isqrt() + 1 }
  })
}

pub spec fn is_cylinder(sections: [Section], profile: Profile, outer: Int, thickness: Int) -> Bool {
  sections.size == profile.levels.size and every level, section in sections {
    section.outer == outer
      and section.inner == if level < profile.wall_start { 0 } else { outer - thickness }
  }
}

// An upright wall of one thickness, on a solid floor.
pub fn cylinder(profile: Profile, outer: Int, thickness: Int) -> List<Section> {
  claim is_cylinder(result, profile, outer, thickness)

  List.filled_by(profile.levels.size, level => {
    Section { inner: if level < profile.wall_start { 0 } else { outer - thickness }, outer }
  })
}

// The drawn pot, made larger by as much as it will shrink.
pub fn finished(drawing: Drawing, profile: Profile) -> List<Section> {
  profile.levels.map(level => Section {
    inner: drawing.wet(level.section.inner),
    outer: drawing.wet(level.section.outer),
  })
}

// The finished pot before its foot is hollowed.
pub fn solid_footed(drawing: Drawing, profile: Profile) -> List<Section> {
  var sections = finished(drawing, profile)
  for edit section in sections[..profile.wall_start] { section.inner = 0 }
  sections
}

// The pot as it comes off the wheel. A skirt of spare clay holds up the lowest sixth of the wall.
pub fn thrown(drawing: Drawing, profile: Profile) -> List<Section> {
  outline = drawing.outline
  top = outline.point_at(drawing.floor_top() + (outline.height() - drawing.floor_top()) / 6)
  foot = outline.points[0].radius
  base = Point { height: 0, radius: max(foot + drawing.wall, (2 * foot + top.radius) / 3) }

  var sections = solid_footed(drawing, profile)
  for at, level in profile.levels {
    if level.height >= top.height { break }
    sections[at].outer = max(sections[at].outer, drawing.wet(base.radius_toward(top, level.height)))
  }

  sections
}

// The wall on its way from the pulled cylinder to the thrown pot. `done` says how far each level
// has got, from 0 to 1. It's the same up to the wall's first level, and never rises above there.
//
// It's areas that move evenly, and not radii, since a ring of clay only reaches across so much
// area before it gets thin. The wall above a ring is carried along with it for the same reason.
pub fn partly_shaped(cylinder: [Section], thrown: [Section], done: [F64]) -> List<Section> {
  claim result.size == done.size

  // The wall's thinnest width is counted with the hollow, so that every level keeps that much.
  core = min(narrowest(cylinder), narrowest(thrown))

  var sections = List<Section>(), carried = 0.0, widening_below = 0.0
  for level, share in done {
    (from, to) = (Areas.of(cylinder[level], core), Areas.of(thrown[level], core))
    widening = to.within - from.within
    carried += (widening - widening_below) * share
    widening_below = widening
    areas = Areas {
      within: from.within + carried,
      beyond: from.beyond + (to.beyond - from.beyond) * share,
    }

    sections.push(areas.section(core))
  }

  sections
}

fn narrowest(sections: [Section]) -> Int {
  sections.map(section => section.thickness()).min() else panic("a pot has sections")
}

// A section's area over π, in two parts: out to a depth of `core` in the clay, and the rest.
data Areas { within: F64, beyond: F64 }

fn Areas.of(section: Section, core: Int) -> Areas {
  within = (section.inner + core).pow(2)
  Areas { within: F64(within), beyond: F64(section.outer.pow(2) - within) }
}

fn Areas.section(self, core: Int) -> Section {
  Section { inner: radius_of(@within) - core, outer: radius_of(@within + @beyond) }
}

fn radius_of(area: F64) -> Int {
  area.sqrt().round().to_int() else panic("an area is positive")
}
