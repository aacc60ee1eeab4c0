// Turns units of clay into whole grams.

// A typical throwing clay is 1.9 g/cm³, so this is what 10,000 units weigh.
const density = 19

pub fn nearest_grams(clay: Int) -> Int {
  claim -5000 < 10_000 * result - 19 * clay <= 5000

  (clay * density + 5000).floor_div(10_000)
}

// Returns the lightest ball that has this much clay in it.
pub fn ball_for(clay: Int) -> Int {
  claim 10_000 * (result - 1) < 19 * clay <= 10_000 * result

  (clay * density).ceil_div(10_000)
}

expect [4999, 5000, 10_000, 10_001].map(nearest_grams) == [9, 10, 19, 19]
expect [4999, 5000, 10_000, 10_001].map(ball_for) == [10, 10, 19, 20]
