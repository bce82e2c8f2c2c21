import ./cone
import ./model
import ./samples { line, sample_terms, scheduled, steady_at }
import ./work

fn two_wells() -> List<Well> {
  [Well { id: "W-23", x: -300.0, y: 400.0 }, Well { id: "W-17", x: 100.0, y: 0.0 }]
}

fn rate_under(limit_m: F64, sent: Proposal) -> F64 {
  cut_to_fit(sent, Policy { ..sample_terms, limit_m }, two_wells()).proposal.highest_rate()
}

fn expect_as_modeled(site: model.Site) {
  found = cut_to_fit(site.proposal, site.terms, site.wells)
  model.expect_cut_as_modeled(found.proposal, found.cut_from_m3_per_day, site)
  expect found.neighbors == prediction.predict(found.proposal, site.terms, site.wells)
  expect found.neighbors.all(neighbor => not neighbor.is_over_limit)
}

test "at any site, a steady proposal's cut is the plain model's" (seed: u64) {
  expect_as_modeled(model.site_from(seed))
}

test "at any site, a schedule's cut is the plain model's" (seed: u64) {
  expect_as_modeled(model.scheduled_site_from(seed))
}

// Only rounding tells these two limits apart, so an estimate alone would get some of them wrong.
fn expect_exact_at(whole: WholeRate, sent: Proposal) {
  at_limit = prediction.predict(sent.cut_to(whole), sample_terms, two_wells())[1].drawdown_m
  expect rate_under(at_limit, sent) == F64(whole)
  expect rate_under(at_limit.nextafter(0.0), sent) == F64(whole - 1)
}

type MiddleRate = Int where 1 <= it < 999_999_999

test "a rate whose drawdown equals the limit is kept, and one that's a hair over isn't" (
  whole: MiddleRate,
) {
  highest = 999_999_999.9
  for sent in [
    Proposal { ..steady_at(highest), transmissivity_m2_per_day: 1e4 },
    Proposal { ..scheduled([(3, highest / 3.0), (1, highest)], 5), transmissivity_m2_per_day: 1e4 },
  ] {
    expect_exact_at(whole, sent)
  }
}

// At the far end of a sealed basin, W-17 falls most after the pump stops, and never recovers. Long
// after a short run, each day's sum is a small difference of large terms, so rounding sets the
// peak.
test "the rate is exact even where a schedule's terms nearly cancel" {
  sent = Proposal {
    ..scheduled([(1, 1e9), (1, 1e9 / 7.0), (36_497, 0.0), (1, 0.001)]),
    storage: 1.0,
    transmissivity_m2_per_day: 1e6,
    boundaries: [
      line(:barrier, 101.0, 0.0, 0.0),
      line(:barrier, -10.0, 0.0, 0.0),
      line(:barrier, 0.0, 50.0, 90.0),
      line(:barrier, 0.0, -50.0, 90.0),
    ],
  }

  expect_exact_at(each(1, 727, 123_456_789, 999_999_999), sent)
}

test "a rate under 1, or a limit of 0, is cut to 0" {
  expect rate_under(0.001, steady_at(0.9)) == 0.0
  expect rate_under(0.0, each(steady_at(1e9), scheduled([(100, 1e9), (1, 5.0)]))) == 0.0
}

test "the same daily rates get the same cut, however they're split into periods" {
  whole = cut_to_fit(scheduled([(10, 700.0), (40, 2500.0)], 2), sample_terms, two_wells())
  periods = [(10, 700.0), (40, 2500.0), (3, 700.0), (7, 700.0), (40, 2500.0), (9, 0.0)]
  split = cut_to_fit(scheduled(periods), sample_terms, two_wells())
  expect whole.cut_from_m3_per_day == 2500.0 and split.cut_from_m3_per_day == 2500.0
  expect split.proposal.highest_rate() == whole.proposal.highest_rate()
  expect split.neighbors == whole.neighbors
}

test "a proposal that's refused as sent is refused, though it would be accepted at a rate of 0" {
  strip = [line(:barrier, 0.0, 0.25, 90.0), line(:barrier, 0.0, -0.25, 90.0)]
  sent = Proposal { ..scheduled([(100, 2500.0)]), boundaries: strip }
  expect cut_to_fit(sent, sample_terms, two_wells()) fails cone.TooManyImages {}
}

test "a schedule is refused if its cut is too much work" {
  // The small changes are over 1e-200 as sent, and under it once they're cut.
  sent = scheduled([(1, 1e6)] + List.filled_by(499, i => (1, F64(i % 2) * 2e-200)), 73)
  wells = [Well { id: "W-17", x: 100.0, y: 0.0 }]
  expect Outcome.as_sent(sent, sample_terms, wells).neighbors[0].is_over_limit
  expect cut_to_fit(sent, sample_terms, wells) fails work.ScheduleTooLarge {}
}
