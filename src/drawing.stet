// What the teacher asks for. Lengths are the fired pot's, in micrometers.
import ./curve { Knot }
import ./outline { Outline }

// The share of each length that's lost from wet to fired, in thousandths.
pub type Shrinkage = Int where 0 <= it <= 500

// The share of its thickness that the wall may lose in one pull, in percent.
pub type Share = Int where 1 <= it <= 90

// The share of the weighed clay that's washed away, in percent.
pub type Slurry = Int where 0 <= it <= 50

// From half a millimeter to two meters.
pub type Wall = Int where 500 <= it <= 2_000_000

pub data Drawing {
  name: Text,
  knots: List<Knot>,  // The points that were drawn, which the outline goes through.
  outline: Outline,
  wall: Wall,
  floor: Int,
  foot: Int,  // The height of the hollow under the floor.
  shrinkage: Shrinkage,
  thinning: Share,
  overhang: Int,  // The most that the wall may lean, in degrees from upright.
  tolerance: Int,
  headroom: Int,  // How far below the rim the pot is filled to.
  ball: Int?,     // The grams of clay to size the pot to.
  holds: Int?,    // The milliliters to size it to, below the headroom.
  slurry: Slurry,
}

// Returns how long something has to be while it's wet, to have this length once it's fired.
pub fn Drawing.wet(self, fired: Int) -> Int { (fired * 1000).ceil_div(1000 - @shrinkage) }

// Returns what every wet length is multiplied by as the pot dries and is fired.
pub fn Drawing.fired_scale(self) -> F64 { F64(1000 - @shrinkage) / 1000.0 }

// Returns the height of the floor's upper side.
pub fn Drawing.floor_top(self) -> Int { @foot + @floor }

// Returns how thick the floor has to be left while it's wet. The foot is cut out of it later.
pub fn Drawing.floor_to_leave(self) -> F64 {
  // It shrinks to the floor plus the foot, to well within a micrometer. No pot is over 2 m tall.
  claim if @floor >= 0 and @foot >= 0 and @floor + @foot <= 2_000_000 {
    (result * F64(1000 - @shrinkage) / 1000.0 - F64(@floor + @foot)).abs() <= 0.001
  }

  F64(1000 * @floor_top()) / F64(1000 - @shrinkage)
}

// Writes micrometers as millimeters, to the nearest tenth.
pub fn millimeters(length: F64) -> Text { (length / 1000.0).to_fixed(1) }
