// Turns units of clay into whole grams.
import ./drawing { Slurry }

// A typical throwing clay is 1.9 g/cm³, so this is what 10,000 units weigh.
const density = 19

pub fn nearest_grams(clay: Int) -> Int {
  claim -5000 < 10_000 * result - 19 * clay <= 5000

  (clay * density + 5000).floor_div(10_000)
}

// Whether these grams, less their slurry, are no lighter than a lump at 1.9 g/cm³.
pub spec fn is_enough(grams: Int, slurry: Int, lump: Int) -> Bool {
  100 * (100 * grams - slurry * grams) >= 19 * lump
}

// Returns the lightest ball that still has this much clay in it once its slurry is lost.
pub fn ball_for(clay: Int, slurry: Slurry) -> Int {
  claim is_enough(result, slurry, clay), not is_enough(result - 1, slurry, clay)

  (clay * density).ceil_div(100 * (100 - slurry))
}

expect [4999, 5000, 10_000, 10_001].map(nearest_grams) == [9, 10, 19, 19]
expect [4999, 5000, 10_000, 10_001].map(clay => ball_for(clay, slurry: 0)) == [10, 10, 19, 20]

// 537 g less 5% is exactly 268,500 units.
expect [268_499, 268_500, 268_501].map(clay => ball_for(clay, slurry: 5)) == [537, 537, 538]
