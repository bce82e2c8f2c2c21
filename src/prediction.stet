// Picks out a proposed well's neighbors, and predicts the drawdown at each.
import json { Json }
import math { pi }
import ./aftermath
import ./aquifer { Aquifer, BadLayout, can_model, is_beyond }
import ./cone { Cone }
import ./growth { Growth }
import ./hydrograph { Figures, daily_m, is_largest }
import ./plane { Location, Offset, rounding_slack_m }
import ./policy { Policy }
import ./proposal { Ground, Proposal, Steady }
import ./registry { Well }
import ./schedule { Timeline }

// At their slowest, these take about as long as the largest steady check does.
const max_schedule_steps = 25_000_000_000

// A schedule is too much work. Leaving out days, images or neighbors could understate the drawdown.
pub data ScheduleTooLarge {}

pub data Neighbor is Json {
  well: Well,
  distance_m: F64,
  drawdown_m: F64,
  drawdown_without_boundaries_m: F64? = none,  // Only checks from an earlier version lack this.

  // Only a steady proposal has this, and not one from an earlier version. It's the largest drawdown
  // on any judged day after the pump stops.
  later_drawdown_without_boundaries_m: F64? = none,
  is_over_limit: Bool,
  is_beyond_boundary: Bool,

  // Only a schedule has these. Each of its two drawdowns is the largest on any judged day.
  worst_day: Size? = none,
  days_over_limit: Size? = none,
  first_day_over_limit: Size? = none,
}

// The neighbors are in the registry's order.
pub fn predict(proposed: Proposal, terms: Policy, wells: [Well]) -> List<Neighbor> {
  claim if succeeds {
    identical(
      result.map(neighbor => neighbor.well),
      wells.filter(well => is_in_radius(well.location(), proposed.well, terms.radius_m)),
    )
  }

  claim if succeeds {
    every neighbor in result {
      neighbor.is_over_limit == (neighbor.drawdown_m > terms.limit_m)
    }
  }

  claim if succeeds {
    every neighbor in result { neighbor.drawdown_m >= 0.0 }
  }

  // A neighbor's distance and its mark are those of its own place.
  claim if succeeds {
    every neighbor in result {
      identical(neighbor.distance_m, offset_of(neighbor.well, proposed.ground()).length())
    }
  }

  claim if succeeds {
    every neighbor in result {
      neighbor.is_beyond_boundary == is_beyond(
        proposed.well,
        proposed.boundaries,
        offset_of(neighbor.well, proposed.ground()),
      )
    }
  }

  // The rest is claimed of the function for each kind of pumping, whose outcome is this one's.
  claim if proposed.pumping() returns kind {
    match kind {
      :steady(pumping) => {
        succeeds == (predict_steady(proposed.ground(), pumping, terms, wells) succeeds)
          and (fails or identical(result, predict_steady(proposed.ground(), pumping, terms, wells)))
      }
      :scheduled(timeline) => {
        succeeds == (predict_scheduled(proposed.ground(), timeline, terms, wells) succeeds)
          and (fails
            or identical(result, predict_scheduled(proposed.ground(), timeline, terms, wells)))
      }
    }
  }

  claim if proposed.pumping() returns _ {
    (fails BadLayout) == not can_model(proposed.well, proposed.boundaries)
  }

  match proposed.pumping() {
    :steady(pumping) => predict_steady(proposed.ground(), pumping, terms, wells)
    :scheduled(timeline) => predict_scheduled(proposed.ground(), timeline, terms, wells)
  }
}

fn predict_steady(ground: Ground, pumping: Steady, terms: Policy, wells: [Well]) -> List<Neighbor> {
  // Unless it's beyond a boundary, its drawdown is the sum for this proposal, at that place.
  claim if succeeds {
    any Cone.new(_, _, radius_m, _) returned made {
      identical(radius_m, terms.radius_m) and every neighbor in result {
        neighbor.is_beyond_boundary
          or (made.is_made_for(ground, pumping)
            and identical(
              neighbor.drawdown_m,
              made.theis_drawdown_m(offset_of(neighbor.well, ground)),
            ))
      }
    }
  }

  // With no boundaries that's Theis's drawdown, and one or two barriers never make it any less.
  claim if succeeds and pumping.rate_m3_per_day > 0.0 and ground.boundaries.is_empty() {
    every neighbor in result {
      neighbor.drawdown_m == lone_drawdown_m(ground, pumping, neighbor.well)
    }
  }

  claim if succeeds and pumping.rate_m3_per_day > 0.0 and cone.is_open_with_no_river(ground) {
    every neighbor in result {
      neighbor.is_beyond_boundary
        or neighbor.drawdown_m >= lone_drawdown_m(ground, pumping, neighbor.well)
    }
  }

  // Beyond a boundary or not, each also has the drawdown that it would have with none.
  claim if succeeds {
    every neighbor in result {
      neighbor.drawdown_without_boundaries_m is some(unbounded_m)
        and unbounded_m
          == if pumping.rate_m3_per_day == 0.0 {
            0.0
          } else {
            lone_drawdown_m(ground, pumping, neighbor.well)
          }
    }
  }

  claim if succeeds {
    every neighbor in result {
      neighbor.later_drawdown_without_boundaries_m is some(later_m)
        and identical(
          later_m,
          aftermath.largest_drawdown_m(ground, pumping, offset_of(neighbor.well, ground)),
        )
    }
  }

  // Only a layout that can't be modeled is refused as one. Any other refusal is for too many
  // images, which takes pumping, boundaries and a neighbor on the well's side of them.
  claim (fails BadLayout) == not can_model(ground.well, ground.boundaries)
  claim if ground.boundaries.is_empty() { succeeds }
  claim if pumping.rate_m3_per_day == 0.0 { succeeds or fails BadLayout }
  claim if not wells.any(well => is_exposed(well, ground, terms)) { succeeds or fails BadLayout }

  claim if succeeds and pumping.rate_m3_per_day == 0.0 {
    every neighbor in result { neighbor.drawdown_m == 0.0 and not neighbor.is_over_limit }
  }

  nearby = wells.filter(well => is_in_radius(well.location(), ground.well, terms.radius_m))
  depression = Cone(ground, pumping, terms.radius_m, count_inside(nearby, ground))
  unbounded = Cone(ground.without_boundaries(), pumping, terms.radius_m, nearby.size)
  nearby.map(well => {
    at = well.location().offset_from(ground.well)
    proof aquifer.outside_is_beyond(depression.area, ground.well, ground.boundaries, at)
    drawdown_m = depression.drawdown_m(at)

    // An open aquifer never settles, so its cone has Theis's own spread.
    prove if ground.boundaries.size < 3 { depression.area.basin() is none }
    prove if pumping.rate_m3_per_day > 0.0 and cone.is_open_with_no_river(ground) {
      not depression.area.contains(at) or drawdown_m >= lone_drawdown_m(ground, pumping, well)
    }

    Neighbor {
      well,
      distance_m: at.length(),
      drawdown_m,
      drawdown_without_boundaries_m: unbounded.drawdown_m(at),
      later_drawdown_without_boundaries_m: aftermath.largest_drawdown_m(ground, pumping, at),
      is_over_limit: drawdown_m > terms.limit_m,
      is_beyond_boundary: not depression.area.contains(at),
    }
  })
}

fn predict_scheduled(
  ground: Ground,
  timeline: Timeline,
  terms: Policy,
  wells: [Well],
) -> List<Neighbor> {
  claim if succeeds {
    every neighbor in result { neighbor.drawdown_m >= 0.0 }
  }

  claim if succeeds {
    every neighbor in result {
      neighbor.days_over_limit is some(days) and neighbor.is_over_limit == (days > 0)
    }
  }

  // Unless it's beyond a boundary, its figures are those of every judged day, at its own place.
  claim if succeeds and not ground.boundaries.is_empty() {
    any Growth.new(_, _, radius_m, _) returned made {
      any within_steps(_, offered, _, _) returned chosen {
        identical(radius_m, terms.radius_m)
          and identical(offered, made)
          and every neighbor in result {
            neighbor.is_beyond_boundary
              or (made.is_made_for(ground, timeline.span_days())
                and neighbor.is_judged_by(chosen, ground, timeline, terms))
          }
      }
    }
  }

  claim if succeeds {
    every neighbor in result {
      if neighbor.is_beyond_boundary or timeline.changes.is_empty() { neighbor.never_falls() }
    }
  }

  // Beyond a boundary or not, each also has the largest drawdown that it would have with none.
  claim if succeeds {
    any Growth.new(_, _, _, _) returned made {
      every neighbor in result {
        made.is_made_for(ground.without_boundaries(), timeline.span_days())
          and neighbor.has_unbounded_peak_of(made, ground, timeline)
          and (not ground.boundaries.is_empty()
            or neighbor.is_judged_by(made, ground, timeline, terms))
      }
    }
  }

  // Only a layout that can't be modeled is refused as one. Any other refusal takes pumping and a
  // neighbor.
  claim (fails BadLayout) == not can_model(ground.well, ground.boundaries)
  claim if timeline.changes.is_empty() { succeeds or fails BadLayout }
  claim if not wells.any(well => is_in_radius(well.location(), ground.well, terms.radius_m)) {
    succeeds or fails BadLayout
  }

  nearby = wells.filter(well => is_in_radius(well.location(), ground.well, terms.radius_m))
  inside_count = count_inside(nearby, ground)
  daily = Growth(ground, timeline.span_days(), terms.radius_m, inside_count)
  unbounded = Growth(ground.without_boundaries(), timeline.span_days(), terms.radius_m, nearby.size)
  prove nearby.is_empty()
    or wells.any(well => is_in_radius(well.location(), ground.well, terms.radius_m))
  steps_left = max_schedule_steps - nearby.size * hydrograph.steps_for(timeline, unbounded)
  bounded_count = if ground.boundaries.is_empty() { 0 } else { inside_count }
  cones = within_steps(steps_left, daily, timeline, bounded_count)
  nearby.map(well => judge(well, ground, timeline, terms, cones, unbounded))
}

// Summing each day by itself is what's proved, and gives a steady check's figures to the last bit.
// So the cones are only summed in stretches if that would be too much work.
fn within_steps(steps: Int, daily: Growth, timeline: Timeline, place_count: Size) -> Growth {
  claim if succeeds {
    place_count * hydrograph.steps_for(timeline, result) <= steps
  }

  claim if place_count * hydrograph.steps_for(timeline, daily) <= steps {
    succeeds and identical(result, daily)
  } else {
    fails or identical(result, daily.in_stretches())
  }

  if place_count * hydrograph.steps_for(timeline, daily) <= steps { return daily }
  quicker = daily.in_stretches()
  if place_count * hydrograph.steps_for(timeline, quicker) > steps { fail ScheduleTooLarge {} }
  quicker
}

fn judge(
  well: Well,
  ground: Ground,
  timeline: Timeline,
  terms: Policy,
  cones: Growth,
  unbounded: Growth,
) -> Neighbor {
  claim identical(result.well, well) and result.has_unbounded_peak_of(unbounded, ground, timeline)
  claim if ground.boundaries.is_empty() {
    result.is_judged_by(unbounded, ground, timeline, terms)
  } else {
    result.is_judged_by(cones, ground, timeline, terms)
  }

  claim if cones.last_cone.area.is_around(ground.well, ground.boundaries) {
    result.is_beyond_boundary == is_beyond(ground.well, ground.boundaries, offset_of(well, ground))
      and (not result.is_beyond_boundary or result.never_falls())
  }

  claim if timeline.changes.is_empty() { result.never_falls() }
  claim result.drawdown_without_boundaries_m is some(unbounded_m)
    and identical(
      unbounded_m,
      figures_at(offset_of(well, ground), timeline, unbounded, terms).peak_m,
    )
    and (not ground.boundaries.is_empty() or identical(result.drawdown_m, unbounded_m))

  at = well.location().offset_from(ground.well)
  proof aquifer.outside_is_beyond(cones.last_cone.area, ground.well, ground.boundaries, at)
  alone = figures_at(at, timeline, unbounded, terms)
  figures = if ground.boundaries.is_empty() {
    alone
  } else {
    figures_at(at, timeline, cones, terms)
  }

  Neighbor {
    well,
    distance_m: at.length(),
    drawdown_m: figures.peak_m,
    drawdown_without_boundaries_m: alone.peak_m,
    is_over_limit: figures.peak_m > terms.limit_m,
    is_beyond_boundary: not cones.last_cone.area.contains(at),
    worst_day: figures.worst_day,
    days_over_limit: figures.days_over_limit,
    first_day_over_limit: figures.first_day_over_limit,
  }
}

fn figures_at(at: Offset, timeline: Timeline, cones: Growth, terms: Policy) -> Figures {
  Figures.of(hydrograph.drawdowns_m(timeline, cones, at), terms.limit_m)
}

// Whether its figures are those of every judged day that these cones give at its own place.
spec fn Neighbor.is_judged_by(
  self,
  cones: Growth,
  ground: Ground,
  timeline: Timeline,
  terms: Policy,
) -> Bool {
  opaque
  days_m = daily_m(timeline, cones, offset_of(@well, ground))
  is_largest(@drawdown_m, days_m)
    and @worst_day == days_m.find_where(day_m => day_m >= @drawdown_m - 0.000001)
    and @days_over_limit == days_m.count(day_m => day_m > terms.limit_m)
    and @first_day_over_limit == days_m.find_where(day_m => day_m > terms.limit_m)
}

spec fn Neighbor.has_unbounded_peak_of(
  self,
  cones: Growth,
  ground: Ground,
  timeline: Timeline,
) -> Bool {
  opaque
  @drawdown_without_boundaries_m is some(unbounded_m)
    and is_largest(unbounded_m, daily_m(timeline, cones, offset_of(@well, ground)))
}

spec fn Neighbor.never_falls(self) -> Bool {
  @drawdown_m == 0.0 and @worst_day == 0 and @days_over_limit == 0 and @first_day_over_limit is none
}

// How many of these wells are on the proposed well's side of every boundary.
fn count_inside(wells: [Well], ground: Ground) -> Size {
  claim succeeds == can_model(ground.well, ground.boundaries)
  claim if succeeds {
    (result == 0) == every well in wells {
      is_beyond(ground.well, ground.boundaries, offset_of(well, ground))
    }
  }

  area = Aquifer.around(ground.well, ground.boundaries)
  wells.count(well => area.contains(well.location().offset_from(ground.well)))
}

// For claims: the prediction, or none if it's refused.
pub fn predicted(proposed: Proposal, terms: Policy, wells: [Well]) -> List<Neighbor>? {
  predict(proposed, terms, wells) catch _ { return none }
}

// The same proposal with no boundaries is accepted too, and gets each neighbor's other drawdown.
pub proof fn unbounded_as_shown(proposed: Proposal, terms: Policy, wells: [Well]) {
  claim if predicted(proposed, terms, wells) is some(shown)
      and predicted(proposed.without_boundaries(), terms, wells) returns outcome {
    outcome is some(unbounded) and unbounded.size == shown.size and every i, neighbor in unbounded {
      shown[i].drawdown_without_boundaries_m == neighbor.drawdown_m
    }
  }
}

// The same daily rates get the same neighbors, or are both refused, however they're cut.
pub proof fn cutting_changes_nothing(a: Proposal, b: Proposal, terms: Policy, wells: [Well]) {
  require identical(a.ground(), b.ground())

  claim if a.schedule is some(a_periods)
      and b.schedule is some(b_periods)
      and schedule.have_same_rates(a_periods, a.cycles else 1, b_periods, b.cycles else 1)
      and a.pumping() returns _
      and b.pumping() returns _ {
    identical(predicted(a, terms, wells), predicted(b, terms, wells))
  }

  if a.schedule is some(a_periods)
      and b.schedule is some(b_periods)
      and schedule.have_same_rates(a_periods, a.cycles else 1, b_periods, b.cycles else 1) {
    schedule.same_timeline(a_periods, a.cycles else 1, b_periods, b.cycles else 1)
  }
}

fn is_in_radius(place: Location, center: Location, radius_m: policy.Meters) -> Bool {
  // No well inside the circle is left out, and none that's a millimeter outside it is let in.
  claim if squared_distance(place, center) <= radius_m * radius_m { result }
  claim if result {
    squared_distance(place, center) <= (radius_m + 0.001) * (radius_m + 0.001)
  }

  place.offset_from(center).length() <= radius_m + rounding_slack_m
}

// Whether a well is in the radius, and no boundary shields it.
spec fn is_exposed(well: Well, ground: Ground, terms: Policy) -> Bool {
  is_in_radius(well.location(), ground.well, terms.radius_m)
    and not is_beyond(ground.well, ground.boundaries, offset_of(well, ground))
}

spec fn squared_distance(a: Location, b: Location) -> F64 {
  (a.x - b.x) * (a.x - b.x) + (a.y - b.y) * (a.y - b.y)
}

spec fn offset_of(well: Well, ground: Ground) -> Offset {
  Offset { x: well.x - ground.well.x, y: well.y - ground.well.y }
}

// Theis's drawdown in an aquifer with no boundaries.
spec fn lone_drawdown_m(ground: Ground, pumping: Steady, well: Well) -> F64 {
  transmissivity = ground.transmissivity_m2_per_day
  spread_m2 = 4.0 * transmissivity * pumping.duration_days / ground.storage
  w = cone.w_at(offset_of(well, ground), spread_m2)
  pumping.rate_m3_per_day / (4.0 * pi * transmissivity) * w
}
