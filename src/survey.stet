// Measures the chosen pot once, for both the printed plan and the picture.
import ./overhang { Overhang }
import ./plan { Plan }
import ./sizing { Sized }

pub data Survey { sized: Sized, overhangs: List<Overhang> }

pub fn Survey.of(take sized: Sized) -> Survey {
  overhangs = overhang.find(sized.plan.drawing)
  Survey { sized, overhangs }
}

pub fn Survey.plan(self) -> read Plan { @sized.plan }
