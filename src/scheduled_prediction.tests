import random
import ./aquifer { Boundary, Kind }
import ./cone { Cone }
import ./proposal { Steady }
import ./samples { line, sample_proposal, sample_terms, timeline_of, well_at }
import ./work { ScheduleTooLarge }

// A valley that's 900 m to 4 km wide, which may be closed at one end or both.
fn ordinary_ground(edit rng: random.Rng) -> Ground {
  boundaries = List.filled_by(2 + rng.below(3), i => {
    kind = [Kind.barrier, :barrier, :recharge][rng.below(3)]
    meters = (450.0 + 1550.0 * rng.float()) * if i % 2 == 0 { 1.0 } else { -1.0 }
    if i < 2 { line(kind, meters, 0.0, 0.0) } else { line(kind, 0.0, meters, 90.0) }
  })

  Ground {
    well: samples.origin,
    transmissivity_m2_per_day: 100.0 + 900.0 * rng.float(),
    storage: F64(10.0).pow(-1.0 - 3.0 * rng.float()),
    boundaries,
  }
}

// Adds up a steady check's drawdown for each change of rate.
fn drawdown_from_steady_cones(day: Size, ground: Ground, timeline: Timeline, at: Offset) -> F64 {
  var total_m = 0.0
  for change in timeline.changes.filter(change => change.day < day) {
    unit = Steady { rate_m3_per_day: 1.0, duration_days: F64(day - change.day) }
    total_m += change.by_m3_per_day * Cone(ground, unit, 1000.0, 1).drawdown_m(at)
  }

  total_m
}

fn predict_for_crowd(timeline: Timeline, boundaries: [Boundary], count: Size) -> List<Neighbor> {
  ground = Ground { ..sample_proposal().ground(), boundaries }
  predict_scheduled(ground, timeline, sample_terms, List.filled(count, well_at(0.0, 50.0)))
}

fn strip_of_width(width_m: F64) -> List<Boundary> {
  [line(:barrier, width_m / 2.0, 0.0, 0.0), line(:barrier, -width_m / 2.0, 0.0, 0.0)]
}

// The rate changes on each of 36,500 days.
fn busiest_timeline() -> Timeline {
  timeline_of(List.filled_by(500, i => (1, F64(1 + i % 2))), 73)
}

// Each of these is as much work as a large check, so there are only a few.
test "up to thirty seasons in an ordinary valley or basin are answered for 20 neighbors" {
  set_time_limit(3m)
  var rng = random.new(u64(each(0..12)))
  ground = ordinary_ground(edit rng)
  timeline = timeline_of([(120, 1000.0), (245, 0.0)], 1 + rng.below(30))
  wells = List.filled_by(20, _ => well_at(800.0 * rng.float() - 400.0, 800.0 * rng.float() - 400.0))
  neighbor = predict_scheduled(ground, timeline, sample_terms, wells)[19]

  day = neighbor.worst_day else panic("a schedule has one")
  at = neighbor.well.location().offset_from(ground.well)
  expected_m = drawdown_from_steady_cones(day, ground, timeline, at)
  expect -1e-8 < neighbor.drawdown_m - expected_m < 1e-6 + 1e-8
}

test "too many days, changes, images or neighbors make a schedule too large" {
  season = timeline_of([(100, 1000.0)])
  expect predict_for_crowd(timeline_of([(36_500, 1.0)]), [], 4000) fails ScheduleTooLarge {}
  expect predict_for_crowd(busiest_timeline(), [], 40) fails ScheduleTooLarge {}
  expect predict_for_crowd(season, strip_of_width(1.0), 1) fails ScheduleTooLarge {}
  expect predict_for_crowd(season, strip_of_width(10.0), 10) fails ScheduleTooLarge {}

  // A neighbor that's beyond a boundary still needs its drawdown without one.
  wall = [line(:barrier, 0.0, 10.0, 90.0)]
  expect predict_for_crowd(busiest_timeline(), wall, 40) fails ScheduleTooLarge {}
}

test "a schedule that fits day by day has the day-by-day figures, to the last bit" {
  (timeline, boundaries) = (timeline_of([(100, 1e9)]), strip_of_width(900.0))
  ground = Ground { ..sample_proposal().ground(), boundaries }
  cones = Growth(ground, timeline.span_days(), 1000.0, 1)
  at = Offset { x: 0.0, y: 50.0 }
  found_m = predict_for_crowd(timeline, boundaries, 1)[0].drawdown_m
  expect found_m == figures_at(at, timeline, cones, :day_by_day, sample_terms).peak_m
  expect found_m != figures_at(at, timeline, cones, :in_stretches, sample_terms).peak_m
}

test "the limits on images come first, and count the days after the pump stops" {
  one_day = timeline_of([(1, 1000.0)])
  expect predict_for_crowd(one_day, strip_of_width(0.5), 1) fails cone.TooManyImages {}
  expect predict_for_crowd(one_day, strip_of_width(10.0), 10_000) fails cone.TooManyImages {}
}

test "a schedule that never pumps, or has no neighbors, is never too much work" {
  expect predict_for_crowd(busiest_timeline(), strip_of_width(0.5), 0).is_empty()
  idle = predict_for_crowd(timeline_of([(365, 0.0)], 100), strip_of_width(0.5), 10_000)
  expect idle.size == 10_000 and idle.all(neighbor => neighbor.drawdown_m == 0.0)
}
