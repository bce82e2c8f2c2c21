// A pumping schedule, and the changes of rate that it comes to.
import json { Json }
import ./proposal { Rate }

pub const max_days = 36_500

// The water may go on falling after the pump stops, so this many more days are judged.
const days_after_pumping = 3650

pub type PeriodDays = Int where 1 <= it <= max_days
pub data Period is Json { days: PeriodDays, rate_m3_per_day: Rate }

pub type Periods = List<Period> where 1 <= it.size <= 600, "must have 1 to 600 periods"
pub type Cycles = Int where 1 <= it <= 100

// At the end of `day`, the rate goes up by this much, or down if that's negative.
pub data Change { day: Size, by_m3_per_day: F64 }

// All that a prediction knows of a schedule. It's made from the daily rates alone, so it can't show
// how they were cut into periods and cycles. `last_day` is the last that's judged.
pub type Timeline { pub readonly changes: List<Change>, pub readonly last_day: Size }
  claim every change in @changes { change.day <= @last_day }
  claim (@last_day == 0) == @changes.is_empty()

// Returns none if all of the cycles together last too long.
pub fn Timeline.of(periods: Periods, cycles: Cycles) -> Timeline? {
  if periods.sum(period => Int(period.days)) * cycles > max_days { return none }
  rates = periods.flat_map(period => List.filled(period.days, period.rate_m3_per_day))
  Timeline.of_daily(List.filled_by(rates.size * cycles, day => rates[day % rates.size]))
}

// `rates[0]` is pumped from the end of day 0 to the end of day 1. After the last, the pump is off.
fn Timeline.of_daily(rates: [Rate]) -> Timeline {
  var changes = List<Change>(), before = 0.0
  for day in 0..rates.size + 1 {
    rate: F64 = rates.get(day) else 0.0
    if rate != before { changes.push(Change { day, by_m3_per_day: rate - before }) }
    before = rate
  }

  last_day = if changes.last() is some(stop) { stop.day + days_after_pumping } else { 0 }
  Timeline { changes, last_day }
}

// The days from the first pumping to the last day that's judged.
pub fn Timeline.span_days(self) -> Size {
  if @changes.first() is some(start) { @last_day - start.day } else { 0 }
}
