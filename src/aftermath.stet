// The drawdown with no boundaries after a steady pump stops. The cone goes on spreading, so away
// from the well the water may fall for years before it recovers.
import math { pi }
import ./cone { w_at }
import ./plane { Offset }
import ./policy { days_after_pumping }
import ./proposal { Ground, Steady }
import ./theis { NotNegative }

type Day = Int where 1 <= it <= days_after_pumping

// The largest drawdown at the end of any judged day after the pump stops.
pub fn largest_drawdown_m(ground: Ground, pumping: Steady, at: Offset) -> NotNegative {
  claim any day in 1..3651 { result == drawdown_on(day, ground, pumping, at) }
  claim if pumping.rate_m3_per_day == 0.0 { result == 0.0 }

  // The water falls and then rises, so the worst day is one of the two around the turn.
  squared_m2 = theis.squared_distance_m2(at)
  lag_days = theis.lag_days(ground.transmissivity_m2_per_day, ground.storage, squared_m2)
  var early: Day = 1, late: Day = days_after_pumping
  while late - early > 1 {
    middle = (early + late) / 2
    if is_falling(lag_days, pumping.duration_days, F64(middle)) {
      early = middle
    } else {
      late = middle
    }
  }

  early_m = drawdown_m(early, ground, pumping, squared_m2)
  late_m = drawdown_m(late, ground, pumping, squared_m2)
  if late_m > early_m { late_m } else { early_m }
}

// W(lag / t) grows at the rate exp(-lag / t) / t. This compares the logarithms of that rate for the
// time since the pump started and the time since it stopped. Comparing two days' drawdowns wouldn't
// do, since both may be zero long before the water has begun to fall.
fn is_falling(lag_days: F64, pumped_days: F64, idle_days: F64) -> Bool {
  ratio = pumped_days / idle_days
  lag_days / (pumped_days + idle_days) * ratio > ratio.log1p()
}

// Stopping the pump acts as a second well that puts the same water back.
fn drawdown_m(day: Day, ground: Ground, pumping: Steady, squared_m2: F64) -> NotNegative {
  (transmissivity, storage) = (ground.transmissivity_m2_per_day, ground.storage)
  started_m2 = theis.spread_m2(transmissivity, storage, pumping.duration_days + F64(day))
  stopped_m2 = theis.spread_m2(transmissivity, storage, F64(day))
  scale_m = theis.scale_m(pumping.rate_m3_per_day, transmissivity)
  total_m = scale_m * theis.well_function(squared_m2 / started_m2)
    - scale_m * theis.well_function(squared_m2 / stopped_m2)

  // Once the water has recovered the terms cancel, and rounding can leave a little less than
  // nothing.
  NotNegative(if total_m < 0.0 { 0.0 } else { total_m })
}

// Theis's drawdown for the time since the pump started, less that for the time since it stopped.
pub spec fn drawdown_on(day: Int, ground: Ground, pumping: Steady, at: Offset) -> F64 {
  transmissivity = ground.transmissivity_m2_per_day
  scale_m = pumping.rate_m3_per_day / (4.0 * pi * transmissivity)
  taken = w_at(at, 4.0 * transmissivity * (pumping.duration_days + F64(day)) / ground.storage)
  put_back = w_at(at, 4.0 * transmissivity * F64(day) / ground.storage)
  total_m = scale_m * taken - scale_m * put_back
  if total_m < 0.0 { 0.0 } else { total_m }
}
