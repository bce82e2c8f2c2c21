import random
import ./samples { sample_proposal }

fn power_of_ten(edit rng: random.Rng, low: F64, high: F64) -> F64 {
  F64(10.0).pow(low + (high - low) * rng.float())
}

fn expect_no_day_is_worse(ground: Ground, pumping: Steady, distance_m: F64) {
  found_m = largest_drawdown_m(ground, pumping, Offset { x: 0.0, y: distance_m })

  // Rounding goes by the size of the terms, but is no finer for subnormal ones.
  rounding_m =
    1e-13 * max(pumping.rate_m3_per_day / ground.transmissivity_m2_per_day, F64.smallest_normal())
  squared_m2 = max(distance_m, 0.1).powi(2)
  for day in 1..=3650 {
    expect drawdown_m(day, ground, pumping, squared_m2) <= found_m + rounding_m
  }
}

test "wherever the worst day falls, no day is worse than the one that's found" (seed: u64) {
  var rng = random.new(seed)
  ground = Ground { ..sample_proposal().ground(), transmissivity_m2_per_day: 0.25, storage: 1.0 }
  pumping = Steady { rate_m3_per_day: 1000.0, duration_days: power_of_ten(edit rng, -6.0, 6.0) }

  // In this ground, u is 1 after as many days as the distance squared.
  expect_no_day_is_worse(ground, pumping, power_of_ten(edit rng, -1.0, 3.0))
}

test "whatever the numbers, no day is worse than the one that's found" (
  ground: Ground,
  pumping: Steady,
) {
  expect_no_day_is_worse(ground, pumping, each(0.0, 100.0, 1e6))
}
