// A slow, plain model of a check, and sites to try it on. It shares no arithmetic with the service:
// it reflects by brute force, and works out the well function from its integral.
import math { pi }
import random
import ./aquifer { Boundary, Kind }
import ./plane { Location }
import ./policy { Policy }
import ./prediction { Neighbor }
import ./proposal { Proposal }
import ./registry { Well }
import ./schedule { Period }

// Each shape of aquifer that can be modeled. A side is its distance from the well, the bearing from
// the well to it, and which of a site's kinds it has. Sides at 180°/n, for an odd n, share a kind.
table Shape     | sides: List<(F64, F64, Int)> {
  open          | []
  one_side      | [(120.0, 0.0, 0)]
  strip         | [(120.0, 0.0, 0), (300.0, 180.0, 1)]
  square_corner | [(120.0, 0.0, 0), (45.0, 90.0, 1)]
  corner_60     | [(120.0, 0.0, 0), (45.0, 120.0, 0)]
  corner_15     | [(120.0, 0.0, 0), (45.0, 165.0, 1)]
  closed_strip  | [(120.0, 0.0, 0), (300.0, 180.0, 1), (45.0, 90.0, 2)]
  rectangle     | [(120.0, 0.0, 0), (300.0, 180.0, 1), (45.0, 90.0, 2), (500.0, 270.0, 3)]
  equilateral   | [(120.0, 0.0, 0), (300.0, 120.0, 0), (200.0, 240.0, 0)]
  half_square   | [(120.0, 0.0, 0), (300.0, 90.0, 1), (200.0, 225.0, 2)]
  half_triangle | [(120.0, 0.0, 0), (300.0, 90.0, 1), (200.0, 240.0, 0)]
}

pub data Site { proposal: Proposal, terms: Policy, wells: List<Well> }

fn between(edit rng: random.Rng, low: F64, high: F64) -> F64 { low + (high - low) * rng.float() }

// Returns a site of any shape, anywhere on the map and turned any way, with its boundaries in any
// order. Some of its wells are outside the radius, and some are beyond a boundary.
pub fn site_from(seed: u64) -> Site {
  var rng = random.new(seed)
  well = Location { x: between(edit rng, -9e7, 9e7), y: between(edit rng, -9e7, 9e7) }
  transmissivity = F64(10.0).pow(between(edit rng, -1.0, 4.0))
  storage = F64(10.0).pow(between(edit rng, -6.0, -0.5))
  cone_radius_m = between(edit rng, 50.0, 700.0)  // This is where u is 1.
  proposal = Proposal {
    well,
    rate_m3_per_day: transmissivity * between(edit rng, 1.0, 50.0),
    duration_days: cone_radius_m * cone_radius_m * storage / (4.0 * transmissivity),
    transmissivity_m2_per_day: transmissivity,
    storage,
    boundaries: boundaries_around(edit rng, well),
  }

  var wells = List<Well>()
  for i in 0..rng.below(30) {
    Location { x, y } = moved(well, between(edit rng, 0.0, 360.0), 900.0 * rng.float().powi(2))
    wells.push(Well { id: "W{i}", x, y })
  }

  terms = Policy { radius_m: between(edit rng, 100.0, 800.0), limit_m: between(edit rng, 0.0, 8.0) }
  Site { proposal, terms, wells }
}

fn boundaries_around(edit rng: random.Rng, well: Location) -> List<Boundary> {
  shape = Shape.all[rng.below(Shape.all.size)]
  kinds = List.filled_by(4, _ => Kind.all[rng.below(2)])
  turn_deg = between(edit rng, 0.0, 360.0)
  var boundaries = List<Boundary>()
  for (distance_m, toward_deg, which) in shape.sides {
    along_deg = turn_deg + toward_deg + if rng.below(2) == 0 { 90.0 } else { 270.0 }
    nearest = moved(well, turn_deg + toward_deg, distance_m)
    boundaries.push(Boundary {
      kind: kinds[which],
      through: moved(nearest, along_deg, between(edit rng, -5000.0, 5000.0)),
      bearing_deg: along_deg - 360.0 * (along_deg / 360.0).floor(),
    })
  }

  rng.shuffle(edit boundaries)
  boundaries
}

fn moved(from: Location, bearing_deg: F64, meters: F64) -> Location {
  angle = bearing_deg * pi / 180.0
  Location { x: from.x + meters * angle.sin(), y: from.y + meters * angle.cos() }
}

pub fn expect_as_modeled(neighbors: [Neighbor], site: Site) {
  Site { proposal, terms, wells } = site
  nearby = wells.filter(well => apart(place_of(well), proposal.well) <= terms.radius_m)
  expect neighbors.map(neighbor => neighbor.well) == nearby

  sources = sources_of(proposal, steady(proposal.duration_days), terms.radius_m)
  for neighbor in neighbors {
    at = place_of(neighbor.well)
    is_beyond = is_shielded(at, proposal)
    drawdown_m = if is_beyond { 0.0 } else { drawdown_at(at, sources, proposal) }
    expect (neighbor.distance_m - apart(at, proposal.well)).abs() < 1e-9
    expect neighbor.is_beyond_boundary == is_beyond

    // The model's images are on the map, where rounding moves them by up to about 1e-7 m.
    expect (neighbor.drawdown_m - drawdown_m).abs() < 1e-6
    expect neighbor.is_over_limit == (drawdown_m > terms.limit_m)
    expect neighbor.drawdown_without_boundaries_m is some(unbounded_m)
      and (unbounded_m - drawdown_from_well_alone(at, proposal)).abs() < 1e-6
    expect neighbor.later_drawdown_without_boundaries_m is some(later_m)
      and (later_m - later_drawdown(at, proposal)).abs() < 1e-6
  }
}

// With no boundaries, the largest drawdown at this well when a steady pump stops, or at the end of
// any of the 3,650 days after.
pub fn worst_unbounded_drawdown(well: Well, proposal: Proposal) -> F64 {
  max(drawdown_from_well_alone(place_of(well), proposal), later_drawdown(place_of(well), proposal))
}

// Goes through every one of those days. The pump never stops, but another starts to put the water
// back.
fn later_drawdown(at: Location, proposal: Proposal) -> F64 {
  (rate, days) = (steady(proposal.rate_m3_per_day), steady(proposal.duration_days))
  u_on_day_1 = u_at(max(apart(at, proposal.well), 0.1), proposal, 1.0)
  var taken = 0.0, put_back = 0.0, most = 0.0
  for day in 1..=3650 {
    t = F64(day)
    if day <= 30 {
      (taken, put_back) = (well_integral(u_on_day_1 / (days + t)), well_integral(u_on_day_1 / t))
    } else {
      taken += growth_of_w(u_on_day_1, days + t)
      put_back += growth_of_w(u_on_day_1, t)
    }

    most = max(most, taken - put_back)
  }

  most * rate / (4.0 * pi * proposal.transmissivity_m2_per_day)
}

// Returns a site with a schedule. The cone takes until the last judged day to grow about as
// wide as the site's steady one, and there are only a few wells, so that the model is quick enough.
pub fn scheduled_site_from(seed: u64) -> Site {
  Site { proposal, terms, wells } = site_from(seed)
  var rng = random.new(~seed)
  transmissivity = between(edit rng, 0.1, 10.0)
  periods = List.filled_by(1 + rng.below(4), _ => Period {
    days: 1 + rng.below([3, 400][rng.below(2)]),
    rate_m3_per_day: transmissivity * [0.0, 30.0, between(edit rng, 0.0, 90.0)][rng.below(3)],
  })

  storage = 4.0 * transmissivity * 5000.0 / between(edit rng, 500.0, 900.0).powi(2)
  slowed = Proposal {
    well: proposal.well,
    schedule: periods,
    cycles: 1 + rng.below(3),
    transmissivity_m2_per_day: transmissivity,
    storage,
    boundaries: proposal.boundaries,
  }

  strict = Policy { ..terms, limit_m: terms.limit_m / 4.0 }
  Site { proposal: slowed, terms: strict, wells: copy wells.first_items(3) }
}

pub fn expect_schedule_as_modeled(neighbors: [Neighbor], site: Site) {
  Site { proposal, terms, wells } = site
  nearby = wells.filter(well => apart(place_of(well), proposal.well) <= terms.radius_m)
  expect neighbors.map(neighbor => neighbor.well) == nearby

  runs = runs_of(proposal.schedule else panic("it has no schedule"), proposal.cycles else 1)
  last_day = if runs.last() is some(run) { run.until + 3650 } else { 0 }
  sources = sources_of(proposal, F64(max(last_day, 1)), terms.radius_m)
  for neighbor in neighbors {
    at = place_of(neighbor.well)
    is_beyond = is_shielded(at, proposal)
    expect (neighbor.distance_m - apart(at, proposal.well)).abs() < 1e-9
    expect neighbor.is_beyond_boundary == is_beyond
    felt = sources[..if is_beyond { 0 } else { sources.size }]
    expect_figures_of(daily_drawdowns(at, felt, proposal, runs, last_day), neighbor, terms.limit_m)

    alone_m = daily_drawdowns(at, sources[..1], proposal, runs, last_day)
    expect neighbor.drawdown_without_boundaries_m is some(unbounded_m)
      and (unbounded_m - largest(alone_m)).abs() < 1e-6
    expect neighbor.later_drawdown_without_boundaries_m is none
  }
}

// The model is right to within `slack_m`, so a day that near a threshold may fall on either side.
fn expect_figures_of(daily_m: [F64], neighbor: Neighbor, limit_m: F64) {
  (peak_m, slack_m) = (largest(daily_m), 1e-6)
  expect (neighbor.drawdown_m - peak_m).abs() < slack_m
  expect neighbor.is_over_limit == (peak_m > limit_m)
  expect neighbor.worst_day is some(worst)
    and daily_m[worst] >= peak_m - 1e-6 - slack_m / 10.0
    and daily_m[..worst].all(drawdown_m => drawdown_m < peak_m - 1e-6 + slack_m / 10.0)

  (low_m, high_m) = (limit_m - slack_m, limit_m + slack_m)
  expect neighbor.days_over_limit is some(days)
    and daily_m.count(it => it > high_m) <= days <= daily_m.count(it => it > low_m)
  first = neighbor.first_day_over_limit else daily_m.size
  expect daily_m[..first].all(it => it <= high_m)
    and daily_m[first..].first_items(1).all(it => it > low_m)
}

fn largest(daily_m: [F64]) -> F64 {
  var most_m = 0.0
  for drawdown_m in daily_m { most_m = max(most_m, drawdown_m) }
  most_m
}

// The pump runs at one rate from the end of one day until the end of another.
data Run { from: Int, until: Int, rate: F64 }

fn runs_of(periods: [Period], cycles: Int) -> List<Run> {
  var runs = List<Run>(), from = 0
  for _ in 0..cycles {
    for period in periods {
      runs.push(Run { from, until: from + period.days, rate: period.rate_m3_per_day })
      from += period.days
    }
  }

  runs.filter(run => run.rate > 0.0)
}

// Each run is a pump that starts and never stops, less another that starts as the run ends.
fn daily_drawdowns(
  at: Location,
  sources: [Source],
  proposal: Proposal,
  runs: [Run],
  last_day: Int,
) -> List<F64> {
  var unit = List.filled(last_day + 1, 0.0)
  for source in sources {
    u_on_day_1 = u_at(max(apart(at, source.at), 0.1), proposal, 1.0)
    var w = 0.0
    for day in 1..=last_day {
      t = F64(day)
      w = if day <= 30 { well_integral(u_on_day_1 / t) } else { w + growth_of_w(u_on_day_1, t) }
      unit[day] += source.sign * w / (4.0 * pi * proposal.transmissivity_m2_per_day)
    }
  }

  List.filled_by(last_day + 1, day => {
    var total = 0.0
    for run in runs {
      total += run.rate * (unit[max(day - run.from, 0)] - unit[max(day - run.until, 0)])
    }

    max(total, 0.0)
  })
}

// W(a / t) grows at the rate exp(-a / t) / t. This is Simpson's rule over the day that ends at t.
fn growth_of_w(a: F64, t: F64) -> F64 {
  if a / t >= 40.0 { return 0.0 }
  (start, middle) = (t - 1.0, t - 0.5)
  ((-a / start).exp() / start + 4.0 * (-a / middle).exp() / middle + (-a / t).exp() / t) / 6.0
}

pub fn verdict_at(site: Site) -> Text {
  Site { proposal, terms, wells } = site
  places = wells.map(place_of).filter(at => apart(at, proposal.well) <= terms.radius_m)
  sources = sources_of(proposal, steady(proposal.duration_days), terms.radius_m)
  exposed = places.filter(at => not is_shielded(at, proposal))
  if exposed.any(at => drawdown_at(at, sources, proposal) > terms.limit_m) { return "over_limit" }
  if places.any(at => drawdown_from_well_alone(at, proposal) > terms.limit_m)
      or places.any(at => later_drawdown(at, proposal) > terms.limit_m) {
    return "needs_review"
  }

  "within_limit"
}

// `shown` is the site's proposal if that flags nobody. Otherwise it's cut to a whole rate that
// flags nobody, and the next whole rate would flag someone or be no cut.
pub fn expect_cut_as_modeled(shown: Proposal, cut_from: F64?, site: Site) {
  (limit_m, slack_m) = (site.terms.limit_m, 1e-6)
  expect worst_drawdown_at(Site { ..site, proposal: shown }) <= limit_m + slack_m
  if cut_from is none {
    expect shown == site.proposal
    return
  }

  (sent_rate, rate) = (largest(rates_of(site.proposal)), largest(rates_of(shown)))
  expect cut_from == sent_rate and rate == rate.floor() and rate < sent_rate
  expect scaled(shown, 0.0) == scaled(site.proposal, 0.0)
  for i, wanted in rates_of(scaled(site.proposal, rate / sent_rate)) {
    expect (rates_of(shown)[i] - wanted).abs() <= 1e-15 * wanted
  }

  higher = scaled(site.proposal, min((rate + 1.0) / sent_rate, 1.0))
  expect worst_drawdown_at(Site { ..site, proposal: higher }) > limit_m - slack_m
}

fn rates_of(proposal: Proposal) -> List<F64> {
  periods = proposal.schedule else return [steady(proposal.rate_m3_per_day)]
  periods.map(period => F64(period.rate_m3_per_day))
}

fn scaled(proposal: Proposal, factor: F64) -> Proposal {
  var changed = copy proposal
  if edit changed.rate_m3_per_day is some(rate) { rate *= factor }
  if edit changed.schedule is some(periods) {
    for edit period in periods { period.rate_m3_per_day *= factor }
  }

  changed
}

// The largest drawdown at any neighbor, on any day that's judged.
fn worst_drawdown_at(site: Site) -> F64 {
  Site { proposal, terms, wells } = site
  places = wells.map(place_of).filter(at => apart(at, proposal.well) <= terms.radius_m)
  exposed = places.filter(at => not is_shielded(at, proposal))
  periods = proposal.schedule else {
    sources = sources_of(proposal, steady(proposal.duration_days), terms.radius_m)
    return largest(exposed.map(at => drawdown_at(at, sources, proposal)))
  }

  runs = runs_of(periods, proposal.cycles else 1)
  last_day = if runs.last() is some(run) { run.until + 3650 } else { 0 }
  sources = sources_of(proposal, F64(max(last_day, 1)), terms.radius_m)
  largest(exposed.map(at => largest(daily_drawdowns(at, sources, proposal, runs, last_day))))
}

fn steady(field: F64?) -> F64 { field else panic("the proposal isn't a steady one") }

fn is_shielded(at: Location, proposal: Proposal) -> Bool {
  proposal.boundaries.any(line => right_of(line, at) * right_of(line, proposal.well) < 0.0)
}

fn drawdown_from_well_alone(at: Location, proposal: Proposal) -> F64 {
  drawdown_at(at, [Source { at: proposal.well, sign: 1.0 }], proposal)
}

fn place_of(well: Well) -> Location { Location { x: well.x, y: well.y } }

fn apart(a: Location, b: Location) -> F64 { (a.x - b.x).hypot(a.y - b.y) }

// How many meters a place is to the right of a line, looking along its bearing.
fn right_of(line: Boundary, at: Location) -> F64 {
  angle = line.bearing_deg * pi / 180.0
  (at.x - line.through.x) * angle.cos() - (at.y - line.through.y) * angle.sin()
}

fn u_at(distance_m: F64, proposal: Proposal, days: F64) -> F64 {
  distance_m * distance_m * proposal.storage / (4.0 * proposal.transmissivity_m2_per_day * days)
}

data Source { at: Location, sign: F64 }

// The real well and its images, as far out as u = 40 from any neighbor.
fn sources_of(proposal: Proposal, days: F64, radius_m: F64) -> List<Source> {
  var sources: List<Source> = [Source { at: proposal.well, sign: 1.0 }], next = 0
  while next < sources.size {
    source = sources[next]
    next += 1
    for line in proposal.boundaries {
      at = moved(source.at, line.bearing_deg - 90.0, 2.0 * right_of(line, source.at))
      if u_at(max(apart(at, proposal.well) - radius_m, 0.0), proposal, days) > 40.0 { continue }
      sign = if line.kind is :recharge { -source.sign } else { source.sign }
      match sources.first_where(other => apart(other.at, at) < 1.0) {
        some(same) => expect same.sign == sign
        none => sources.push(Source { at, sign })
      }
    }
  }

  sources
}

fn drawdown_at(at: Location, sources: [Source], proposal: Proposal) -> F64 {
  (rate, days) = (steady(proposal.rate_m3_per_day), steady(proposal.duration_days))
  var total = 0.0
  for source in sources {
    total += source.sign * well_integral(u_at(max(apart(at, source.at), 0.1), proposal, days))
  }

  total * rate / (4.0 * pi * proposal.transmissivity_m2_per_day)
}

// W(u) is the integral of exp(-u eˢ) for s from 0 on. This is Simpson's rule, up to u eˢ = 40.
fn well_integral(u: F64) -> F64 {
  if u >= 40.0 { return 0.0 }
  steps = 200
  width = (40.0 / u).ln() / F64(steps)
  var total = 0.0
  for i in 0..=steps {
    weight = if i == 0 or i == steps { 1.0 } else if i % 2 == 1 { 4.0 } else { 2.0 }
    total += weight * (-u * (F64(i) * width).exp()).exp()
  }

  total * width / 3.0
}
