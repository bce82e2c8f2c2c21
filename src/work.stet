// The bound on a schedule's work. NOTES.md gives the same count in words.
import ./growth { Growth, Summing }
import ./schedule { Timeline }
import ./stretches

// At their slowest, these take about as long as the largest steady check does.
const max_steps = 25_000_000_000

// A step adds one change of rate to one day's drawdown, in `hydrograph.add_scaled`. The other
// weights were measured against that, each at its slowest.
const steps_per_well_function = 200
const steps_per_filled_day = 100  // `stretches.fill_in`
const steps_per_judged_day = 20   // `Figures.of`

// The products of a change that's smaller than this may be subnormal, which takes a processor far
// longer.
const tiny_change_m3_per_day = 1e-200
const steps_per_tiny_change = 50

// Leaving out days, images or neighbors could understate the drawdown, so it's refused instead.
pub data ScheduleTooLarge {}

// The work of one place's drawdowns and figures.
pub fn steps_for(timeline: Timeline, cones: Growth, summing: Summing) -> Size {
  claim if timeline.changes.is_empty() and cones.spreads_m2.size == 1 and summing is :day_by_day {
    result == 0
  }

  // None of these counts day 0.
  growing_days = cones.spreads_m2.size - 1
  (samples, filled_days) = match summing {
    :day_by_day => (growing_days, 0)
    :in_stretches => (stretches.samples_of(cones.spreads_m2).size - 1, growing_days)
  }

  change_steps = timeline.changes.sum(change => {
    is_tiny = change.by_m3_per_day.abs() < tiny_change_m3_per_day
    (if is_tiny { steps_per_tiny_change } else { 1 }) * (timeline.last_day - change.day)
  })

  steps_per_well_function * cones.last_cone.wells.size * samples
    + steps_per_filled_day * filled_days
    + change_steps
    + steps_per_judged_day * timeline.last_day
}

// Every neighbor needs its drawdowns with no boundaries. This returns the steps that those leave.
pub fn steps_left_after(timeline: Timeline, unbounded: Growth, neighbor_count: Size) -> Size {
  steps = neighbor_count * steps_for(timeline, unbounded, :day_by_day)
  if steps > max_steps { fail ScheduleTooLarge {} }
  max_steps - steps
}

// Summing each day by itself is what's proved, and gives a steady check's figures to the last bit.
// So the cones are only summed in stretches if that would take more than these steps.
pub fn summing_within(
  steps: Size,
  timeline: Timeline,
  cones: Growth,
  place_count: Size,
) -> Summing {
  claim if succeeds { place_count * steps_for(timeline, cones, result) <= steps }
  claim if place_count * steps_for(timeline, cones, :day_by_day) <= steps {
    succeeds and result is :day_by_day
  } else {
    fails or result is :in_stretches
  }

  if place_count * steps_for(timeline, cones, :day_by_day) <= steps { return :day_by_day }
  if place_count * steps_for(timeline, cones, :in_stretches) <= steps { return :in_stretches }
  fail ScheduleTooLarge {}
}
