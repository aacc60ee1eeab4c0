import ./drawing { Drawing }
import ./reader
import ./ruler { Sides }
import ./samples { Design, Everyday, Sample }

test "a tube holds what a hand calculation gives, whatever its foot and its shrinkage" {
  // It's 45 mm in radius inside, and 100 mm deep. That's 636.2 ml, or 556.7 ml at 87.5 mm.
  settings = each("shrink 0\nfoot 0\nfloor 15", "shrink 30\nfoot 10\nfloor 5")
  tube = plan.make(reader.read("wall 5\nheadroom 12.5\n{settings}\n0 50\n115 50"))
  expect to_the_rim(tube) == 636 and below_headroom(tube) == 556
}

test "a headroom that reaches the floor leaves nothing, however wide the pot" {
  tray = "wall 0.5\nshrink {each(0..20)}\n0 2000\n11 2000\n"
  expect below_headroom(plan.make(reader.read(tray + "headroom {each("10", "10.5", "2000")}"))) == 0
}

test "with no headroom, a pot is filled to the rim" {
  planned = plan.make(each(Sample.all).drawing())
  expect below_headroom(planned) == to_the_rim(planned)
}

// Two ways of adding up floats agree to about twelve digits.
fn is_rounded_down(told: Int, measured: F64) -> Bool {
  F64(told) <= measured * (1.0 + 1e-11) and measured * (1.0 - 1e-11) < F64(told + 1)
}

// The headroom is some thousandths of the pot's depth. The ruler is in centimeters.
fn expect_true_capacity(drawing: Drawing, unfilled: Thousandths) {
  headroom = (drawing.outline.height() - drawing.floor_top()) * unfilled / 1000
  planned = plan.make(Drawing { ..drawing, headroom }) catch _ { return }
  fired = Sides.of(planned.pot(), scale: F64(1000 - drawing.shrinkage) / 1e7)
  rim = fired.inside[fired.inside.size - 1].y
  expect is_rounded_down(to_the_rim(planned), fired.volume_below(rim))
  expect is_rounded_down(below_headroom(planned), fired.volume_below(rim - F64(headroom) / 1e4))
}

type Thousandths = Int where 0 <= it < 1000

test "any fired pot holds what the plan says, and less than 1 ml more" (
  design: Design,
  unfilled: Thousandths,
) {
  expect_true_capacity(design.drawing(), unfilled)
}

test "any everyday pot holds what the plan says, and less than 1 ml more" (
  pot: Everyday,
  unfilled: Thousandths,
) {
  expect_true_capacity(pot.drawing(), unfilled)
}
