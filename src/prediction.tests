import ./aquifer { Kind }
import ./cone
import ./model
import ./plane { Location }
import ./proposal { Ground, Steady }
import ./samples { is_close, line, periods_of, sample_proposal, sample_terms, timeline_of, well_at }

fn neighbor_at(proposed: Proposal, x: F64, y: F64) -> Neighbor {
  predict(proposed, sample_terms, [well_at(x, y)])[0]
}

// The expected values were worked out in 120-digit decimals.
test "with no boundaries, the drawdown is Theis's" {
  expect is_close(neighbor_at(sample_proposal(), 100.0, 0.0).drawdown_m, 2.748040773112264)
  expect is_close(neighbor_at(sample_proposal(), -300.0, 400.0).drawdown_m, 1.7242042230982944)
  expect is_close(neighbor_at(sample_proposal(), 0.0, -1000.0).drawdown_m, 1.2853129039260092)
}

test "a neighbor at the proposed well itself gets the drawdown at 0.1 m" {
  expect is_close(neighbor_at(sample_proposal(), 0.0, 0.0).drawdown_m, 7.145622536227801)
}

test "the neighbors are the wells on or inside the circle, in the registry's order" {
  wells = [well_at(600.0, 800.0), well_at(900.0, 900.0), well_at(1.0, 0.0), well_at(1000.001, 0.0)]
  found = predict(sample_proposal(), sample_terms, wells)
  expect found.map(neighbor => copy neighbor.well.id) == ["600,800", "1,0"]
  expect found.map(neighbor => neighbor.distance_m) == [1000.0, 1.0]
}

test "rounding doesn't drop a well that's exactly on the circle" {
  proposed = Proposal { ..sample_proposal(), well: Location { x: 523_288.3, y: 0.0 } }
  expect neighbor_at(proposed, 524_288.3, 0.0).distance_m > 1000.0
}

test "a neighbor beyond a boundary is still listed, and is marked" {
  proposed = Proposal { ..sample_proposal(), boundaries: [line(each(Kind.all), 50.0, 0.0, 0.0)] }
  at_the_image = neighbor_at(proposed, 100.0, 0.0)
  expect at_the_image.is_beyond_boundary and at_the_image.drawdown_m == 0.0
  expect not neighbor_at(proposed, 50.0, 0.0).is_beyond_boundary
}

test "a drawdown that equals the limit isn't over it" {
  at_limit = neighbor_at(sample_proposal(), 100.0, 0.0).drawdown_m
  for (limit_m, is_over) in [(at_limit, false), (at_limit - 1e-12, true)] {
    found = predict(sample_proposal(), Policy { ..sample_terms, limit_m }, [well_at(100.0, 0.0)])
    expect found[0].is_over_limit == is_over
  }
}

test "no pumping, or no time, gives no drawdown" (ground: Ground, pumping: Steady) {
  Ground { well, transmissivity_m2_per_day, storage, boundaries } = ground
  Steady { rate_m3_per_day, duration_days } = pumping
  unpumped = Proposal { well, transmissivity_m2_per_day, storage, boundaries }
  for idle in [
    Proposal { ..unpumped, rate_m3_per_day: 0.0, duration_days },
    Proposal { ..unpumped, rate_m3_per_day, duration_days: 0.0 },
    Proposal { ..unpumped, schedule: periods_of([(365, 0.0)]), cycles: 100 },
  ] {
    found = neighbor_at(idle, idle.well.x, idle.well.y) catch _ {
      expect not idle.boundaries.is_empty()  // Most generated boundaries can't be modeled.
      continue
    }

    expect found.drawdown_m == 0.0
    expect idle.schedule is not none or found.later_drawdown_without_boundaries_m == 0.0
  }
}

test "a well that doesn't pump is never refused for its images" {
  strip = Proposal {
    ..sample_proposal(),
    boundaries: [line(:barrier, 1.0, 0.0, 0.0), line(:barrier, -1.0, 0.0, 0.0)],
    duration_days: 36_500.0,
  }

  expect neighbor_at(strip, 0.0, 50.0) fails cone.TooManyImages {}
  expect neighbor_at(Proposal { ..strip, rate_m3_per_day: 0.0 }, 0.0, 50.0).drawdown_m == 0.0
}

// The site's cone is so wide that a strip has some 50,000 images, which is too many for 10,000
// wells.
test "wells that are shielded or too far away never change the check of the others" (seed: u64) {
  model.Site { proposal, terms, wells } = model.site_from(seed)
  lasting = Proposal {
    ..proposal,
    duration_days: 10_000.0,
    transmissivity_m2_per_day: 1000.0,
    storage: 1e-5,
  }

  exposed = predict(lasting, terms, wells).filter(neighbor => not neighbor.is_beyond_boundary)
  exposed_wells = exposed.map(neighbor => neighbor.well)
  expect predict(lasting, terms, exposed_wells) == exposed

  others = wells.filter(well => not exposed_wells.has(well))
  if others.is_empty() { return }
  crowd = List.filled_by(10_000 - exposed.size, i => Well { ..others[i % others.size], id: "X{i}" })
  crowded = predict(lasting, terms, crowd + exposed_wells)
  expect crowded.filter(neighbor => not neighbor.is_beyond_boundary) == exposed
}

test "at any site, the prediction is the plain model's" (seed: u64) {
  site = model.site_from(seed)
  model.expect_as_modeled(predict(site.proposal, site.terms, site.wells), site)
}

test "at any site, a schedule's prediction is the plain model's" (seed: u64) {
  site = model.scheduled_site_from(seed)
  model.expect_schedule_as_modeled(predict(site.proposal, site.terms, site.wells), site)
}

type Season = Int where 1 <= it <= 400

// Otherwise an applicant could get a steady proposal through by sending it as a schedule.
test "a schedule of one period never looks better than the steady proposal" (
  seed: u64,
  days: Season,
) {
  site = model.scheduled_site_from(seed)
  ground = site.proposal.ground()
  pumping = Steady { rate_m3_per_day: 100.0, duration_days: F64(days) }
  scheduled = predict_scheduled(ground, timeline_of([(days, 100.0)]), site.terms, site.wells)
  for i, steady in predict_steady(ground, pumping, site.terms, site.wells) {
    expect scheduled[i].drawdown_m >= steady.drawdown_m
    expect scheduled[i].drawdown_without_boundaries_m is some(peak_m)
      and steady.drawdown_without_boundaries_m is some(last_m)
      and steady.later_drawdown_without_boundaries_m is some(later_m)
      and peak_m >= last_m
      and is_close(peak_m, max(last_m, later_m))
  }
}
