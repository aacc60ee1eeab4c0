import ./reader
import ./drawing { Drawing }
import ./ruler { Spot }
import ./samples { Design, Sample }

test "the foot is hollow, the floor is solid, and the wall is as thick as it was drawn" {
  profile = of(reader.read("wall 5\nshrink 10\nfoot 3\nfloor 7\n0 50\n100 50"))
  var steps = profile.levels.map(level => level.section.inner)
  steps.dedup()
  expect steps == [45_000, 0, 45_000]
  expect profile.levels.filter(level => level.section.inner == 0).map(level => level.height).min()
    == 3000
  expect profile.levels[profile.wall_start - 1].height == 10_000
  expect profile.levels[profile.wall_start].height == 10_000
  expect profile.levels.all(level => level.section.outer == 50_000)
}

test "between the levels too, the wall is within a tenth of its thickness" {
  drawing = each(Sample.all).drawing()
  profile = of(drawing)
  outside = List.filled_by(2001, i => drawing.outline.point_at(drawing.outline.height() * i / 2000))
  for top in profile.wall_start + 1..profile.levels.size {
    (below, above) = (profile.levels[top - 1], profile.levels[top])
    inside = Point {
      height: (below.height + above.height) / 2,
      radius: (below.section.inner + above.section.inner) / 2,
    }

    thickness = outside.map(point => point.distance_to(inside)).min() else panic("there are points")
    expect thickness.is_near(F64(drawing.wall), F64(drawing.wall) / 10.0)
  }
}

test "a neck that the wall would close is refused" {
  bottle = "shrink 10\n0 40\n60 40 corner\n90 6 corner\n120 6\n"
  expect of(reader.read(bottle + "wall 6")) fails Closed { height: 88_000..=90_000 }
  expect of(reader.read(bottle + "wall 5.9")).levels.last()?.section.inner == 100
}

test "a neck that's only closed between two cuts is refused" {
  expect of(reader.read("wall 6\nshrink 12\n0 40\n60 30\n90 6\n120 20")) fails Closed {
    height: 90_000,
  }
}

type Clearance = Int where -2 <= it <= 2

// Returns how near the outline comes to any part of the axis that's above the floor.
fn room_on_the_axis(drawing: Drawing) -> F64 {
  outside = drawing.outline.points.map(point => Spot { x: F64(point.radius), y: F64(point.height) })
  axis =
    [drawing.floor_top(), drawing.outline.height()].map(height => Spot { x: 0.0, y: F64(height) })
  ruler.distance_between(axis, outside)
}

test "any pot is refused just when its wall reaches the axis" (
  design: Design,
  clearance: Clearance,
) {
  drawn = design.drawing()
  room = room_on_the_axis(drawn)

  // Few walls come close by chance, so this one is within a few tenths of a millimeter.
  wall = 100 * ((room / 100.0).round().to_int_clamped(0, 20_000) - clearance).clamp(5, 20_000)
  is_refused = {
    _ = of(Drawing { ..drawn, wall })
    false
  } catch _ {
    true
  }

  // A hollow of under a micrometer may go either way.
  if F64(wall) >= room { expect is_refused }
  if F64(wall) < room - 1.0 { expect not is_refused }
}
