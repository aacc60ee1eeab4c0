import ./plan
import ./samples { Sample }

test "in a pull, the fingertips are on the two sides of the wall" {
  tube = plan.make(Sample.tube.drawing())
  animation = Animation { ..Animation.of(tube), zoom: 0.002 }
  for frame in animation.frames.filter(frame => animation.step(frame) is :pull(_)) {
    view = animation.view(frame)
    inner = pose(animation, frame, view, :inner_finger) else panic("a pull takes two fingers")
    outer = pose(animation, frame, view, :outer_finger) else panic("a pull takes two fingers")
    (within, beyond) = (view.inside[frame.place.level], view.outside[frame.place.level])
    expect inner.tip.x < within.x and beyond.x < outer.tip.x
    expect (outer.tip.x - beyond.x).hypot(outer.tip.y - beyond.y) < 2.0 * tip_radius

    // The thick wall just above can hold the inner finger off, by as much as it juts out.
    jut = within.x - view.inside[view.inside.size - 1].x
    expect max(within.x - inner.tip.x - jut, 0.0).hypot(inner.tip.y - within.y) < 2.0 * tip_radius
  }
}

test "fingers throw, the tool trims, and nothing touches the pot in the kiln" {
  planned = plan.make(each(Sample.all).drawing())
  animation = Animation { ..Animation.of(planned), zoom: 0.001 }
  for frame in animation.frames {
    view = animation.view(frame)
    step = planned.stages[frame.stage].step
    expected: List<Hand> = if step is :fire {
      []
    } else if step.is_trimming() {
      [:tool]
    } else {
      [:inner_finger, :outer_finger]
    }

    expect Hand.all.filter(hand => pose(animation, frame, view, hand) is not none) == expected
  }
}
