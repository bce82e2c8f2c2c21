// The drawdown at one place on each judged day, and the figures that are reported of it.
import math { pi }
import ./cone { Finite }
import ./growth { Growth, Summing }
import ./plane { Offset }
import ./schedule { Change, Timeline }
import ./theis { NotNegative }

// On a plateau, rounding alone would pick the worst day, so a day this near the peak ties with it.
const tie_m = 0.000001

pub spec fn daily_m(timeline: Timeline, cones: Growth, summing: Summing, at: Offset) -> [F64] {
  range_list(0, timeline.last_day + 1).map(day => drawdown_on(day, timeline, cones, summing, at))
}

// The sum of each earlier change of rate, times the drawdown per unit for the time since.
spec fn drawdown_on(
  day: Int,
  timeline: Timeline,
  cones: Growth,
  summing: Summing,
  at: Offset,
) -> F64 {
  if not cones.last_cone.area.contains(at) { return 0.0 }
  total_m = sum_of(timeline.changes, day, cones, summing, at)
  if total_m < 0.0 { 0.0 } else { total_m }
}

spec fn sum_of(changes: [Change], day: Int, cones: Growth, summing: Summing, at: Offset) -> F64 {
  last = changes.last() else return 0.0
  earlier_m = sum_of(changes[..changes.size - 1], day, cones, summing, at)
  if day < last.day { return earlier_m }
  earlier_m
    + last.by_m3_per_day / (4.0 * pi * cones.transmissivity)
      * cones.fall_on(day - last.day, at, summing)
}

// The drawdown at the end of each judged day, from day 0. Each change of rate acts as a new well,
// which starts on that day and never stops. `cones` has to cover the timeline's span.
pub fn drawdowns_m(
  timeline: Timeline,
  cones: Growth,
  summing: Summing,
  at: Offset,
) -> List<NotNegative> {
  claim identical(result, daily_m(timeline, cones, summing, at))
  claim if timeline.changes.is_empty() or not cones.last_cone.area.contains(at) {
    every day_m in result { day_m == 0.0 }
  }

  var totals_m = List.filled(timeline.last_day + 1, 0.0)
  if cones.last_cone.area.contains(at) {
    falls = cones.falls_at(at, summing)
    for done, change in timeline.changes {
      invariant every day, total_m in totals_m {
        identical(total_m, sum_of(timeline.changes[..done], day, cones, summing, at))
      }

      scale_m = theis.scale_m(change.by_m3_per_day, cones.transmissivity)
      add_scaled(edit totals_m[change.day..], scale_m, falls[..totals_m.size - change.day])
    }
  }

  // Once the water has recovered the terms cancel, and rounding can leave a little less than
  // nothing.
  totals_m.map(total_m => NotNegative(if total_m < 0.0 { 0.0 } else { total_m }))
}

simd fn add_scaled(edit totals_m: [F64], scale_m: F64, falls: [Finite]) {
  require falls.size == totals_m.size
  claim every day, total_m in totals_m {
    identical(total_m, (old totals_m)[day] + scale_m * falls[day])
  }

  for day in 0..totals_m.size { totals_m[day] += scale_m * falls[day] }
}

pub data Figures {
  peak_m: NotNegative,
  worst_day: Size,
  days_over_limit: Size,
  first_day_over_limit: Size?,
}

pub spec fn is_largest(peak_m: F64, days_m: [F64]) -> Bool {
  (every day_m in days_m { day_m <= peak_m }) and any day_m in days_m { day_m == peak_m }
}

pub fn Figures.of(days_m: [NotNegative], limit_m: F64) -> Figures {
  require not days_m.is_empty()
  claim is_largest(result.peak_m, days_m)
  claim result.worst_day == days_m.find_where(day_m => day_m >= result.peak_m - 0.000001)
  claim result.days_over_limit == days_m.count(day_m => day_m > limit_m)
  claim result.first_day_over_limit == days_m.find_where(day_m => day_m > limit_m)
  claim (result.peak_m > limit_m) == (result.days_over_limit > 0)
  claim if limit_m >= 0.0 and every day_m in days_m { day_m == 0.0 } {
    result == Figures { peak_m: 0.0, worst_day: 0, days_over_limit: 0, first_day_over_limit: none }
  }

  var peak_m = days_m[0]
  for drawdown_m in days_m {
    if drawdown_m > peak_m { peak_m = drawdown_m }
  }

  worst_day = days_m.find_where(drawdown_m => drawdown_m >= peak_m - tie_m)
    else panic("the peak is on one of the days")
  Figures {
    peak_m,
    worst_day,
    days_over_limit: days_m.count(drawdown_m => drawdown_m > limit_m),
    first_day_over_limit: days_m.find_where(drawdown_m => drawdown_m > limit_m),
  }
}
