// How a cone grows from day to day, once a pump starts at a steady rate.
import ./aquifer
import ./cone { Cone, Finite }
import ./images
import ./plane { Offset }
import ./proposal { Ground, Steady, Transmissivity }
import ./stretches
import ./theis { lanes }

// The last day's cone has every image that an earlier day needs. Both lists start at day 0. A
// closed basin's spread stops growing, so `spreads_m2` ends there, and its last serves from then
// on.
pub type Growth {
  pub readonly last_cone: Cone,
  pub readonly transmissivity: Transmissivity,
  pub readonly spreads_m2: List<F64>,
  even_falls: List<F64>,
}
  claim @spreads_m2.size > 0

// How the wells' W(u) are added up for every day. Stretches are far less work, and only change the
// rounding.
pub type Summing = day_by_day | in_stretches

// Whether this sums the well and its images in this ground, with Theis's spread on each of these
// days. It doesn't say that every image is there, or what the numbers of a closed basin are.
pub spec fn Growth.is_made_for(self, ground: Ground, days: Size) -> Bool {
  opaque
  @last_cone.area.is_around(ground.well, ground.boundaries)
    and identical(@transmissivity, ground.transmissivity_m2_per_day)
    and (days == 0 or images.are_of(@last_cone.area, @last_cone.wells))
    and @even_falls.size == days + 1
    and (@last_cone.area.basin() is not none or every day in 0..days + 1 {
      @spread_on(day) == 4.0 * ground.transmissivity_m2_per_day * F64(day) / ground.storage
        and @even_falls[day] == 0.0
    })
}

spec fn Growth.spread_on(self, day: Size) -> F64 { @spreads_m2[min(day, @spreads_m2.size - 1)] }

// The sum of ±W(u) over the wells at the end of this day, or zero if that's less. That a sum in
// stretches comes to the same is only tested.
pub spec fn Growth.fall_on(self, day: Int, at: Offset, summing: Summing) -> F64 {
  if not 0 <= day < @even_falls.size { return 0.0 }
  sum = match summing {
    :day_by_day => cone.sum_over(@last_cone.wells, at, @spread_on(day))
    :in_stretches => @known_sum_in_stretches(min(day, @spreads_m2.size - 1), at) else 0.0
  }

  total = sum + @even_falls[day]
  if total < 0.0 { 0.0 } else { total }
}

// It may be asked about the same places as a cone with this `radius_m` and `place_count`.
pub fn Growth.new(ground: Ground, days: Size, radius_m: F64, place_count: Size) -> Growth {
  claim if succeeds {
    result.last_cone.area.is_around(ground.well, ground.boundaries)
  }

  claim if succeeds and place_count > 0 { result.is_made_for(ground, days) }
  claim if succeeds and days == 0 { result.spreads_m2.size == 1 }
  claim (fails aquifer.BadLayout) == not aquifer.can_model(ground.well, ground.boundaries)
  claim if days == 0 or place_count == 0 or ground.boundaries.is_empty() {
    succeeds or fails aquifer.BadLayout
  }

  unit = Steady { rate_m3_per_day: if days == 0 { 0.0 } else { 1.0 }, duration_days: F64(days) }
  last_cone = Cone(ground, unit, radius_m, place_count)
  transmissivity = ground.transmissivity_m2_per_day
  stages = List.filled_by(days + 1, day => {
    spread_m2 = theis.spread_m2(transmissivity, ground.storage, F64(day))
    cone.until_settled(last_cone.area, spread_m2)
  })

  var spreads_m2 = stages.map(stage => stage.0)
  while spreads_m2.size > 1 and spreads_m2[spreads_m2.size - 1] == spreads_m2[spreads_m2.size - 2] {
    invariant 0 < spreads_m2.size <= stages.size
    invariant every day in 0..spreads_m2.size { identical(spreads_m2[day], stages[day].0) }
    invariant every day in spreads_m2.size..stages.size {
      stages[day].0 == spreads_m2[spreads_m2.size - 1]
    }

    spreads_m2.truncate(spreads_m2.size - 1)
  }

  Growth { last_cone, transmissivity, spreads_m2, even_falls: stages.map(stage => stage.1) }
}

// The drawdown at the end of each day from day 0, in units of Q / 4πT, at a place in the aquifer.
pub fn Growth.falls_at(self, at: Offset, summing: Summing) -> List<Finite> {
  claim every day, fall in result { identical(fall, @fall_on(day, at, summing)) }

  sums = match summing {
    :day_by_day => @sums_at(at, @spreads_m2)
    :in_stretches => @sums_in_stretches(at)
  }

  List.filled_by(@even_falls.size, day => {
    total = sums[min(day, @spreads_m2.size - 1)] + @even_falls[day]
    Finite(if total < 0.0 { 0.0 } else { total })
  })
}

fn Growth.sums_in_stretches(self, at: Offset) -> List<F64> {
  stretches.fill_in(@spreads_m2, @sums_at(at, stretches.samples_of(@spreads_m2)))
}

// For claims: one of those sums, or none where working it out would panic.
fn Growth.known_sum_in_stretches(self, day: Int, at: Offset) -> F64? { @sums_in_stretches(at)[day] }

// The sum of ±W(u) over the wells, for each of these spreads.
fn Growth.sums_at(self, at: Offset, spreads_m2: [F64]) -> List<F64> {
  claim result.size == spreads_m2.size
  claim every i, sum in result {
    identical(sum, cone.sum_over(@last_cone.wells, at, spreads_m2[i]))
  }

  var sums = List.filled(spreads_m2.size, 0.0)
  for done, well in @last_cone.wells {
    invariant sums.size == spreads_m2.size
    invariant every i, sum in sums {
      identical(sum, cone.sum_over(@last_cone.wells[..done], at, spreads_m2[i]))
    }

    squared_m2 = theis.squared_distance_m2(at.minus(well.at))
    add_well(edit sums, F64(well.sign), squared_m2, spreads_m2)
  }

  sums
}

// Adds one well's ±W(u) to each day's sum.
simd fn add_well(edit sums: [F64], sign: F64, squared_m2: F64, spreads_m2: [F64]) {
  require sums.size == spreads_m2.size
  claim every d, sum in sums {
    identical(sum, (old sums)[d] + term(sign, squared_m2, spreads_m2[d]))
  }

  var day = 0
  while day + lanes <= sums.size {
    invariant every d in day..sums.size { identical(sums[d], (old sums)[d]) }

    var us = [0.0; lanes]
    for i in 0..lanes { us[i] = squared_m2 / spreads_m2[day + i] }
    values = theis.well_functions(us)
    for i in 0..lanes { sums[day + i] += sign * values[i] }

    day += lanes
  }

  for rest in day..sums.size {
    invariant every d in 0..rest {
      identical(sums[d], (old sums)[d] + term(sign, squared_m2, spreads_m2[d]))
    }

    sums[rest] += sign * theis.well_function(squared_m2 / spreads_m2[rest])
  }
}

spec fn term(sign: F64, squared_m2: F64, spread_m2: F64) -> F64 {
  sign * (theis.known_value(squared_m2 / spread_m2) else 0.0)
}
