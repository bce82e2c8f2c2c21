import random
import ./aquifer { Aquifer, Kind }
import ./model
import ./samples { box, sample_proposal }

// The two add the same terms in the same order, so not even their last bits differ.
fn expect_as_steady(ground: Ground, days: Size, at: Offset) {
  falls = Growth(ground, days, 1000.0, 1).falls_at(at, :day_by_day)
  expect falls.size == days + 1
  for day, fall in falls {
    steady = Cone(ground, Steady { rate_m3_per_day: 7.0, duration_days: F64(day) }, 1000.0, 1)
    expect steady.scale_m * fall == steady.drawdown_m(at)
  }
}

type FewDays = Int where 0 <= it <= 50

test "at any site, each day has the steady drawdown for that long" (seed: u64, days: FewDays) {
  model.Site { proposal, wells, .. } = model.site_from(seed)

  // After 50 days, u is 1 at 1000 m.
  ground = Ground { ..proposal.ground(), transmissivity_m2_per_day: 50.0, storage: 0.01 }
  area = Aquifer.around(ground.well, ground.boundaries)
  places = wells.map(well => well.location().offset_from(ground.well))
  expect_as_steady(ground, days, places.first_where(at => area.contains(at)) else return)
}

test "a closed basin isn't summed again once it has settled, and still has the steady drawdown" {
  boundaries = box([each(Kind.all), :barrier, :barrier, :barrier])
  ground = Ground { ..sample_proposal().ground(), boundaries }
  expect Growth(ground, 40_150, 1000.0, 1).spreads_m2.size == 11
  expect_as_steady(ground, 20, Offset { x: each(0.0, 90.0), y: 0.0 })
}

// Rounding goes by the size of the terms, which rivers don't lessen, and not by their sum.
fn expect_same_in_stretches(ground: Ground, days: Size, at: Offset) {
  cones = Growth(ground, days, 1000.0, 1)
  (expected, found) = (cones.falls_at(at, :day_by_day), cones.falls_at(at, :in_stretches))
  walls = ground.boundaries.map(line => aquifer.Boundary { ..line, kind: :barrier })
  sizes = Growth(Ground { ..ground, boundaries: walls }, days, 1000.0, 1).falls_at(at, :day_by_day)
  expect found.size == days + 1
  for day, fall in found {
    expect (fall - expected[day]).abs() <= 1e-13 * (1.0 + sizes[day])
  }
}

test "at any site, summing in stretches only changes each day's rounding" (seed: u64) {
  model.Site { proposal, wells, .. } = model.site_from(seed)
  var rng = random.new(~seed)
  days = [rng.below(80), rng.below(1000), rng.below(40_151)][rng.below(3)]

  // On the last day, u is 1 at anywhere from 30 m to 1000 m.
  spread_m2 = F64(10.0).pow(3.0 + 3.0 * rng.float())
  transmissivity_m2_per_day = spread_m2 * 0.01 / (4.0 * F64(days + 1))
  ground = Ground { ..proposal.ground(), transmissivity_m2_per_day, storage: 0.01 }
  area = Aquifer.around(ground.well, ground.boundaries)
  places = wells.map(well => well.location().offset_from(ground.well))
  expect_same_in_stretches(ground, days, places.first_where(at => area.contains(at)) else return)
}

test "stretches also hold for thousands of images, and in a basin that settles partway through one" {
  boundaries = box(List.filled(each(2, 4), each(Kind.all)))
  ground = Ground { ..sample_proposal().ground(), storage: each(0.003, 0.0048, 0.02), boundaries }
  expect_same_in_stretches(ground, 3651, Offset { x: 90.0, y: 0.0 })
}
