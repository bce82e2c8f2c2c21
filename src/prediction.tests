import random
import ./aquifer { Boundary, Kind }
import ./model
import ./samples { is_close, line, periods_of, sample_proposal, sample_terms, timeline_of }

fn well_at(x: F64, y: F64) -> Well { Well { id: "{x},{y}", x, y } }

fn neighbor_at(proposed: Proposal, x: F64, y: F64) -> Neighbor {
  predict(proposed, sample_terms, [well_at(x, y)])[0]
}

// The expected values were worked out in 120-digit decimals.
test "with no boundaries, the drawdown is Theis's" {
  expect is_close(neighbor_at(sample_proposal(), 100.0, 0.0).drawdown_m, 2.748040773112264)
  expect is_close(neighbor_at(sample_proposal(), -300.0, 400.0).drawdown_m, 1.7242042230982944)
  expect is_close(neighbor_at(sample_proposal(), 0.0, -1000.0).drawdown_m, 1.2853129039260092)
}

test "a neighbor at the proposed well itself gets the drawdown at 0.1 m" {
  expect is_close(neighbor_at(sample_proposal(), 0.0, 0.0).drawdown_m, 7.145622536227801)
}

test "the neighbors are the wells on or inside the circle, in the registry's order" {
  wells = [well_at(600.0, 800.0), well_at(900.0, 900.0), well_at(1.0, 0.0), well_at(1000.001, 0.0)]
  found = predict(sample_proposal(), sample_terms, wells)
  expect found.map(neighbor => copy neighbor.well.id) == ["600,800", "1,0"]
  expect found.map(neighbor => neighbor.distance_m) == [1000.0, 1.0]
}

test "rounding doesn't drop a well that's exactly on the circle" {
  proposed = Proposal { ..sample_proposal(), well: Location { x: 523_288.3, y: 0.0 } }
  expect neighbor_at(proposed, 524_288.3, 0.0).distance_m > 1000.0
}

test "a neighbor beyond a boundary is still listed, and is marked" {
  proposed = Proposal { ..sample_proposal(), boundaries: [line(each(Kind.all), 50.0, 0.0, 0.0)] }
  at_the_image = neighbor_at(proposed, 100.0, 0.0)
  expect at_the_image.is_beyond_boundary and at_the_image.drawdown_m == 0.0
  expect not neighbor_at(proposed, 50.0, 0.0).is_beyond_boundary
}

test "a drawdown that equals the limit isn't over it" {
  at_limit = neighbor_at(sample_proposal(), 100.0, 0.0).drawdown_m
  for (limit_m, is_over) in [(at_limit, false), (at_limit - 1e-12, true)] {
    found = predict(sample_proposal(), Policy { ..sample_terms, limit_m }, [well_at(100.0, 0.0)])
    expect found[0].is_over_limit == is_over
  }
}

test "no pumping, or no time, gives no drawdown" (ground: Ground, pumping: Steady) {
  Ground { well, transmissivity_m2_per_day, storage, boundaries } = ground
  Steady { rate_m3_per_day, duration_days } = pumping
  unpumped = Proposal { well, transmissivity_m2_per_day, storage, boundaries }
  for idle in [
    Proposal { ..unpumped, rate_m3_per_day: 0.0, duration_days },
    Proposal { ..unpumped, rate_m3_per_day, duration_days: 0.0 },
    Proposal { ..unpumped, schedule: periods_of([(365, 0.0)]), cycles: 100 },
  ] {
    found = neighbor_at(idle, idle.well.x, idle.well.y) catch _ {
      expect not idle.boundaries.is_empty()  // Most generated boundaries can't be modeled.
      continue
    }

    expect found.drawdown_m == 0.0
    expect idle.schedule is not none or found.later_drawdown_without_boundaries_m == 0.0
  }
}

test "a well that doesn't pump is never refused for its images" {
  strip = Proposal {
    ..sample_proposal(),
    boundaries: [line(:barrier, 1.0, 0.0, 0.0), line(:barrier, -1.0, 0.0, 0.0)],
    duration_days: 36_500.0,
  }

  expect neighbor_at(strip, 0.0, 50.0) fails cone.TooManyImages {}
  expect neighbor_at(Proposal { ..strip, rate_m3_per_day: 0.0 }, 0.0, 50.0).drawdown_m == 0.0
}

// The site's cone is so wide that a strip has some 50,000 images, which is too many for 10,000
// wells.
test "wells that are shielded or too far away never change the check of the others" (seed: u64) {
  model.Site { proposal, terms, wells } = model.site_from(seed)
  lasting = Proposal {
    ..proposal,
    duration_days: 10_000.0,
    transmissivity_m2_per_day: 1000.0,
    storage: 1e-5,
  }

  exposed = predict(lasting, terms, wells).filter(neighbor => not neighbor.is_beyond_boundary)
  exposed_wells = exposed.map(neighbor => neighbor.well)
  expect predict(lasting, terms, exposed_wells) == exposed

  others = wells.filter(well => not exposed_wells.has(well))
  if others.is_empty() { return }
  crowd = List.filled_by(10_000 - exposed.size, i => Well { ..others[i % others.size], id: "X{i}" })
  crowded = predict(lasting, terms, crowd + exposed_wells)
  expect crowded.filter(neighbor => not neighbor.is_beyond_boundary) == exposed
}

test "at any site, the prediction is the plain model's" (seed: u64) {
  site = model.site_from(seed)
  model.expect_as_modeled(predict(site.proposal, site.terms, site.wells), site)
}

test "at any site, a schedule's prediction is the plain model's" (seed: u64) {
  site = model.scheduled_site_from(seed)
  model.expect_schedule_as_modeled(predict(site.proposal, site.terms, site.wells), site)
}

type Season = Int where 1 <= it <= 400

// Otherwise an applicant could get a steady proposal through by sending it as a schedule.
test "a schedule of one period never looks better than the steady proposal" (
  seed: u64,
  days: Season,
) {
  site = model.scheduled_site_from(seed)
  ground = site.proposal.ground()
  pumping = Steady { rate_m3_per_day: 100.0, duration_days: F64(days) }
  scheduled = predict_scheduled(ground, timeline_of([(days, 100.0)]), site.terms, site.wells)
  for i, steady in predict_steady(ground, pumping, site.terms, site.wells) {
    expect scheduled[i].drawdown_m >= steady.drawdown_m
    expect scheduled[i].drawdown_without_boundaries_m is some(peak_m)
      and steady.drawdown_without_boundaries_m is some(last_m)
      and steady.later_drawdown_without_boundaries_m is some(later_m)
      and peak_m >= last_m
      and is_close(peak_m, max(last_m, later_m))
  }
}

// A valley that's 900 m to 4 km wide, which may be closed at one end or both.
fn ordinary_ground(edit rng: random.Rng) -> Ground {
  boundaries = List.filled_by(2 + rng.below(3), i => {
    kind = [Kind.barrier, :barrier, :recharge][rng.below(3)]
    meters = (450.0 + 1550.0 * rng.float()) * if i % 2 == 0 { 1.0 } else { -1.0 }
    if i < 2 { line(kind, meters, 0.0, 0.0) } else { line(kind, 0.0, meters, 90.0) }
  })

  Ground {
    well: samples.origin,
    transmissivity_m2_per_day: 100.0 + 900.0 * rng.float(),
    storage: F64(10.0).pow(-1.0 - 3.0 * rng.float()),
    boundaries,
  }
}

// Adds up a steady check's drawdown for each change of rate.
fn drawdown_from_steady_cones(day: Size, ground: Ground, timeline: Timeline, at: Offset) -> F64 {
  var total_m = 0.0
  for change in timeline.changes.filter(change => change.day < day) {
    unit = Steady { rate_m3_per_day: 1.0, duration_days: F64(day - change.day) }
    total_m += change.by_m3_per_day * Cone(ground, unit, 1000.0, 1).drawdown_m(at)
  }

  total_m
}

// Each of these is as much work as a large check, so there are only a few.
test "up to thirty seasons in an ordinary valley or basin are answered for 20 neighbors" {
  set_time_limit(3m)
  var rng = random.new(u64(each(0..12)))
  ground = ordinary_ground(edit rng)
  timeline = timeline_of([(120, 1000.0), (245, 0.0)], 1 + rng.below(30))
  wells = List.filled_by(20, _ => well_at(800.0 * rng.float() - 400.0, 800.0 * rng.float() - 400.0))
  neighbor = predict_scheduled(ground, timeline, sample_terms, wells)[19]

  day = neighbor.worst_day else panic("a schedule has one")
  at = neighbor.well.location().offset_from(ground.well)
  expected_m = drawdown_from_steady_cones(day, ground, timeline, at)
  expect -1e-8 < neighbor.drawdown_m - expected_m < 1e-6 + 1e-8
}

fn predict_for_crowd(timeline: Timeline, boundaries: [Boundary], count: Size) -> List<Neighbor> {
  ground = Ground { ..sample_proposal().ground(), boundaries }
  predict_scheduled(ground, timeline, sample_terms, List.filled(count, well_at(0.0, 50.0)))
}

fn strip_of_width(width_m: F64) -> List<Boundary> {
  [line(:barrier, width_m / 2.0, 0.0, 0.0), line(:barrier, -width_m / 2.0, 0.0, 0.0)]
}

// The rate changes on each of 36,500 days.
fn busiest_timeline() -> Timeline {
  timeline_of(List.filled_by(500, i => (1, F64(1 + i % 2))), 73)
}

test "too many days, changes, images or neighbors make a schedule too large" {
  season = timeline_of([(100, 1000.0)])
  expect predict_for_crowd(timeline_of([(36_500, 1.0)]), [], 4000) fails ScheduleTooLarge {}
  expect predict_for_crowd(busiest_timeline(), [], 40) fails ScheduleTooLarge {}
  expect predict_for_crowd(season, strip_of_width(1.0), 1) fails ScheduleTooLarge {}
  expect predict_for_crowd(season, strip_of_width(10.0), 10) fails ScheduleTooLarge {}

  // A neighbor that's beyond a boundary still needs its drawdown without one.
  wall = [line(:barrier, 0.0, 10.0, 90.0)]
  expect predict_for_crowd(busiest_timeline(), wall, 40) fails ScheduleTooLarge {}
}

test "a schedule that fits day by day has the day-by-day figures, to the last bit" {
  (timeline, boundaries) = (timeline_of([(100, 1e9)]), strip_of_width(900.0))
  ground = Ground { ..sample_proposal().ground(), boundaries }
  daily = Growth(ground, timeline.span_days(), 1000.0, 1)
  at = Offset { x: 0.0, y: 50.0 }
  found_m = predict_for_crowd(timeline, boundaries, 1)[0].drawdown_m
  expect found_m == figures_at(at, timeline, daily, sample_terms).peak_m
  expect found_m != figures_at(at, timeline, daily.in_stretches(), sample_terms).peak_m
}

test "the limits on images come first, and count the days after the pump stops" {
  one_day = timeline_of([(1, 1000.0)])
  expect predict_for_crowd(one_day, strip_of_width(0.5), 1) fails cone.TooManyImages {}
  expect predict_for_crowd(one_day, strip_of_width(10.0), 10_000) fails cone.TooManyImages {}
}

test "a schedule that never pumps, or has no neighbors, is never too much work" {
  expect predict_for_crowd(busiest_timeline(), strip_of_width(0.5), 0).is_empty()
  idle = predict_for_crowd(timeline_of([(365, 0.0)], 100), strip_of_width(0.5), 10_000)
  expect idle.size == 10_000 and idle.all(neighbor => neighbor.drawdown_m == 0.0)
}
