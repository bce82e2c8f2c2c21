// How a cone grows from day to day, once a pump starts at a steady rate.
import ./aquifer { well_radius_m }
import ./cone { Cone, Finite }
import ./plane { Offset }
import ./proposal { Ground, Steady, Transmissivity }
import ./theis { lanes }

// The last day's cone has every image that an earlier day needs. Both lists start at day 0. A
// closed basin's spread stops growing, so `spreads_m2` ends there, and its last serves from then
// on.
pub type Growth {
  pub readonly last_cone: Cone,
  pub readonly transmissivity: Transmissivity,
  spreads_m2: List<F64>,
  even_falls: List<F64>,
}

// It may be asked about the same places as a cone with this `radius_m` and `place_count`.
pub fn Growth.new(ground: Ground, days: Size, radius_m: F64, place_count: Size) -> Growth {
  unit = Steady { rate_m3_per_day: if days == 0 { 0.0 } else { 1.0 }, duration_days: F64(days) }
  last_cone = Cone(ground, unit, radius_m, place_count)
  transmissivity = ground.transmissivity_m2_per_day
  stages = List.filled_by(days + 1, day => {
    spread_m2 = 4.0 * transmissivity * F64(day) / ground.storage
    cone.until_settled(last_cone.area, spread_m2)
  })

  var spreads_m2 = stages.map(stage => stage.0)
  while spreads_m2.size > 1 and spreads_m2[spreads_m2.size - 1] == spreads_m2[spreads_m2.size - 2] {
    spreads_m2.truncate(spreads_m2.size - 1)
  }

  Growth { last_cone, transmissivity, spreads_m2, even_falls: stages.map(stage => stage.1) }
}

// How many values of the well function `falls_at` works out, after day 0.
pub fn Growth.term_count(self) -> Size { @last_cone.wells.size * (@spreads_m2.size - 1) }

// The drawdown at the end of each day from day 0, in units of Q / 4πT, at a place in the aquifer.
pub fn Growth.falls_at(self, at: Offset) -> List<Finite> {
  var sums = List.filled(@spreads_m2.size, 0.0)
  for well in @last_cone.wells {
    gap = at.minus(well.at)
    squared_m2 = max(gap.dot(gap), well_radius_m * well_radius_m)
    add_well(edit sums, F64(well.sign), squared_m2, @spreads_m2)
  }

  List.filled_by(@even_falls.size, day => {
    total = sums[min(day, sums.size - 1)] + @even_falls[day]
    Finite(if total < 0.0 { 0.0 } else { total })
  })
}

// Adds one well's ±W(u) to each day's sum.
simd fn add_well(edit sums: [F64], sign: F64, squared_m2: F64, spreads_m2: [F64]) {
  require sums.size == spreads_m2.size

  var day = 0
  while day + lanes <= sums.size {
    var us = [0.0; lanes]
    for i in 0..lanes { us[i] = squared_m2 / spreads_m2[day + i] }
    values = theis.well_functions(us)
    for i in 0..lanes { sums[day + i] += sign * values[i] }
    day += lanes
  }

  for rest in day..sums.size {
    sums[rest] += sign * theis.well_function(squared_m2 / spreads_m2[rest])
  }
}
