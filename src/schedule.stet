// A pumping schedule, and the changes of rate that it comes to.
import json { Json }
import ./policy { days_after_pumping }
import ./proposal { Rate }

pub const max_days = 36_500

pub type PeriodDays = Int where 1 <= it <= max_days
pub data Period is Json { days: PeriodDays, rate_m3_per_day: Rate }

pub type Periods = List<Period> where 1 <= it.size <= 600, "must have 1 to 600 periods"
pub type Cycles = Int where 1 <= it <= 100

// At the end of `day`, the rate goes up by this much, or down if that's negative.
pub data Change { day: Size, by_m3_per_day: F64 }

// All that a prediction knows of a schedule. It's made from the daily rates alone, so it can't show
// how they were split into periods and cycles. `last_day` is the last that's judged.
pub type Timeline { pub readonly changes: List<Change>, pub readonly last_day: Size }
  claim every change in @changes { change.day <= @last_day }
  claim @last_day == if @changes.last() is some(stop) { stop.day + 3650 } else { 0 }

// Returns none if all of the cycles together last too long.
pub fn Timeline.of(periods: Periods, cycles: Cycles) -> Timeline? {
  claim (result is none) == (length_of(periods) * cycles > 36_500)
  claim if result is some(made) {
    identical(made.changes, changes_before(periods, cycles, max_days + 1))
  }

  if periods.sum(period => Int(period.days)) * cycles > max_days { return none }
  rates = daily_rates(periods)
  var changes = List<Change>(), before = 0.0
  for day in 0..max_days + 1 {
    invariant identical(before, rate_after(periods, cycles, day - 1))
    invariant identical(changes, changes_before(periods, cycles, day))
    invariant every change in changes { change.day < day }

    rate: F64 = if day < rates.size * cycles { rates[day % rates.size] } else { 0.0 }
    if rate != before { changes.push(Change { day, by_m3_per_day: rate - before }) }
    before = rate
  }

  last_day = if changes.last() is some(stop) { stop.day + days_after_pumping } else { 0 }
  Timeline { changes, last_day }
}

// The rate on each day of one cycle.
fn daily_rates(periods: [Period]) -> List<Rate> {
  claim result.size == length_of(periods)
  claim every day, rate in result { identical(rate, rate_in(periods, day)) }

  var rates = List<Rate>()
  for done, period in periods {
    invariant rates.size == length_of(periods[..done])
    invariant every day, rate in rates { identical(rate, rate_in(periods[..done], day)) }

    rates.grow_by(period.days, period.rate_m3_per_day)
  }

  rates
}

spec fn length_of(periods: [Period]) -> Int { periods.sum(period => Int(period.days)) }

// The rate of the period that this day of a cycle falls in.
spec fn rate_in(periods: [Period], day: Int) -> F64 {
  last = periods.last() else return 0.0
  earlier = periods[..periods.size - 1]
  if day < length_of(earlier) { rate_in(earlier, day) } else { last.rate_m3_per_day }
}

// The rate from the end of this day to the end of the next.
pub spec fn rate_after(periods: [Period], cycles: Int, day: Int) -> F64 {
  length = length_of(periods)
  if length > 0 and 0 <= day < length * cycles { rate_in(periods, day % length) } else { 0.0 }
}

// Each change of rate that comes before this day, in order.
pub spec fn changes_before(periods: [Period], cycles: Int, end: Int) -> [Change] {
  if not 0 < end <= max_days + 1 { return [] }
  (before, rate) = (rate_after(periods, cycles, end - 2), rate_after(periods, cycles, end - 1))
  earlier = changes_before(periods, cycles, end - 1)
  if rate == before {
    earlier
  } else {
    earlier + [Change { day: end - 1, by_m3_per_day: rate - before }]
  }
}

pub spec fn have_same_rates(a: Periods, a_cycles: Cycles, b: Periods, b_cycles: Cycles) -> Bool {
  every day: Int {
    identical(rate_after(a, a_cycles, day), rate_after(b, b_cycles, day))
  }
}

pub proof fn same_timeline(a: Periods, a_cycles: Cycles, b: Periods, b_cycles: Cycles) {
  require have_same_rates(a, a_cycles, b, b_cycles)

  claim if Timeline.of(a, a_cycles) is some(first) and Timeline.of(b, b_cycles) is some(second) {
    identical(first, second)
  }

  same_changes(a, a_cycles, b, b_cycles, max_days + 1)
}

proof fn same_changes(a: Periods, a_cycles: Cycles, b: Periods, b_cycles: Cycles, end: Int) {
  require have_same_rates(a, a_cycles, b, b_cycles)

  claim identical(changes_before(a, a_cycles, end), changes_before(b, b_cycles, end))

  if end > 0 { same_changes(a, a_cycles, b, b_cycles, end - 1) }
}

// The days from the first pumping to the last day that's judged.
pub fn Timeline.span_days(self) -> Size {
  if @changes.first() is some(start) { @last_day - start.day } else { 0 }
}
