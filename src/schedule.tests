import ./samples { periods_of, timeline_of }

fn changes_in(timeline: Timeline) -> List<(Int, F64)> {
  timeline.changes.map(change => (Int(change.day), change.by_m3_per_day))
}

test "each cycle repeats the changes, and then the pump stops" {
  timeline = timeline_of([(2, 0.0), (3, 50.0), (1, 20.0)], 2)
  expect changes_in(timeline)
    == [(2, 50.0), (5, -30.0), (6, -20.0), (8, 50.0), (11, -30.0), (12, -20.0)]
  expect timeline.last_day == 3662 and timeline.span_days() == 3660
}

test "rests at the end add no judged days" {
  expect timeline_of([(120, 1400.0), (245, 0.0)], 10).last_day == 9 * 365 + 120 + 3650
}

test "with no pumping, only day 0 is judged" {
  timeline = timeline_of([(365, each(0.0, -0.0))], 100)
  expect timeline.changes.is_empty() and timeline.last_day == 0 and timeline.span_days() == 0
}

test "all cycles together last at most 36,500 days, rests and all" {
  expect timeline_of([(365, 1.0)], 100).last_day == 40_150
  expect Timeline.of(periods_of([(366, 1.0)]), 100) is none
  expect Timeline.of(periods_of([(36_500, 1.0), (1, 0.0)]), 1) is none
}

type FewDays = Int where 1 <= it <= 5
type Level = Int where 0 <= it <= 2
type FewPeriods = List<(FewDays, Level)> where 1 <= it.size <= 8
type FewCycles = Int where 1 <= it <= 10

test "however the daily rates are split, the timeline is the same" (
  drawn: FewPeriods,
  cycles: FewCycles,
  final_rest: FewDays,
) {
  periods = drawn.map(((days, level)) => (Int(days), 0.1 * F64(level)))
  var day_by_day = List<(Int, F64)>()
  for _ in 0..cycles {
    for (days, rate) in periods { day_by_day.append(List.filled(days, (1, rate))) }
  }

  day_by_day.push((final_rest, 0.0))
  expect timeline_of(periods, cycles) == timeline_of(day_by_day)
}
