// Predicts each neighbor's figures for a schedule, from its drawdown on every judged day.
import ./aquifer { BadLayout, can_model, is_beyond }
import ./growth { Growth, Summing }
import ./hydrograph { Figures, daily_m, is_largest }
import ./neighborhood { count_inside, is_in_radius, offset_of }
import ./plane { Offset }
import ./policy { Policy }
import ./prediction { Neighbor }
import ./proposal { Ground }
import ./registry { Well }
import ./schedule { Timeline }
import ./work

pub fn predict_scheduled(
  ground: Ground,
  timeline: Timeline,
  terms: Policy,
  wells: [Well],
) -> List<Neighbor> {
  claim if succeeds {
    every neighbor in result { neighbor.drawdown_m >= 0.0 }
  }

  claim if succeeds {
    every neighbor in result {
      neighbor.days_over_limit is some(days) and neighbor.is_over_limit == (days > 0)
    }
  }

  // Unless it's beyond a boundary, its figures are those of every judged day, at its own place.
  claim if succeeds and not ground.boundaries.is_empty() {
    any Growth.new(_, _, radius_m, _) returned made {
      any work.summing_within(_, _, offered, _) returned chosen {
        identical(radius_m, terms.radius_m)
          and identical(offered, made)
          and every neighbor in result {
            neighbor.is_beyond_boundary
              or (made.is_made_for(ground, timeline.span_days())
                and is_judged_by(neighbor, made, chosen, ground, timeline, terms))
          }
      }
    }
  }

  claim if succeeds {
    every neighbor in result {
      if neighbor.is_beyond_boundary or timeline.changes.is_empty() { never_falls(neighbor) }
    }
  }

  // Beyond a boundary or not, each also has the largest drawdown that it would have with none.
  claim if succeeds {
    any Growth.new(_, _, _, _) returned made {
      every neighbor in result {
        made.is_made_for(ground.without_boundaries(), timeline.span_days())
          and has_unbounded_peak_of(neighbor, made, ground, timeline)
          and (not ground.boundaries.is_empty()
            or is_judged_by(neighbor, made, :day_by_day, ground, timeline, terms))
      }
    }
  }

  // Only a layout that can't be modeled is refused as one. Any other refusal takes pumping and a
  // neighbor.
  claim (fails BadLayout) == not can_model(ground.well, ground.boundaries)
  claim if timeline.changes.is_empty() { succeeds or fails BadLayout }
  claim if not wells.any(well => is_in_radius(well.location(), ground.well, terms.radius_m)) {
    succeeds or fails BadLayout
  }

  nearby = wells.filter(well => is_in_radius(well.location(), ground.well, terms.radius_m))
  prove nearby.is_empty()
    or wells.any(well => is_in_radius(well.location(), ground.well, terms.radius_m))
  unbounded = Growth(ground.without_boundaries(), timeline.span_days(), terms.radius_m, nearby.size)
  if ground.boundaries.is_empty() {
    _ = work.steps_left_after(timeline, unbounded, nearby.size)
    return nearby.map(well => judge_unbounded(well, ground, timeline, terms, unbounded))
  }

  // Too many images are refused before too much work is.
  inside_count = count_inside(nearby, ground)
  cones = Growth(ground, timeline.span_days(), terms.radius_m, inside_count)
  steps_left = work.steps_left_after(timeline, unbounded, nearby.size)
  summing = work.summing_within(steps_left, timeline, cones, inside_count)
  nearby.map(well => judge_bounded(well, ground, timeline, terms, cones, summing, unbounded))
}

// With no boundaries, one series of days gives both of a neighbor's drawdowns.
fn judge_unbounded(
  well: Well,
  ground: Ground,
  timeline: Timeline,
  terms: Policy,
  unbounded: Growth,
) -> Neighbor {
  claim identical(result.well, well) and has_unbounded_peak_of(result, unbounded, ground, timeline)
  claim is_judged_by(result, unbounded, :day_by_day, ground, timeline, terms)
  claim not result.is_beyond_boundary
  claim if timeline.changes.is_empty() { never_falls(result) }
  claim result.drawdown_without_boundaries_m is some(unbounded_m)
    and identical(
      unbounded_m,
      figures_at(offset_of(well, ground), timeline, unbounded, :day_by_day, terms).peak_m,
    )
    and identical(result.drawdown_m, unbounded_m)

  at = well.location().offset_from(ground.well)
  figures = figures_at(at, timeline, unbounded, :day_by_day, terms)
  neighbor_with(well, at, terms, figures, unbounded_m: figures.peak_m, is_beyond_boundary: false)
}

fn judge_bounded(
  well: Well,
  ground: Ground,
  timeline: Timeline,
  terms: Policy,
  cones: Growth,
  summing: Summing,
  unbounded: Growth,
) -> Neighbor {
  claim identical(result.well, well) and has_unbounded_peak_of(result, unbounded, ground, timeline)
  claim is_judged_by(result, cones, summing, ground, timeline, terms)
  claim if cones.last_cone.area.is_around(ground.well, ground.boundaries) {
    result.is_beyond_boundary == is_beyond(ground.well, ground.boundaries, offset_of(well, ground))
      and (not result.is_beyond_boundary or never_falls(result))
  }

  claim if timeline.changes.is_empty() { never_falls(result) }
  claim result.drawdown_without_boundaries_m is some(unbounded_m)
    and identical(
      unbounded_m,
      figures_at(offset_of(well, ground), timeline, unbounded, :day_by_day, terms).peak_m,
    )

  at = well.location().offset_from(ground.well)
  proof aquifer.outside_is_beyond(cones.last_cone.area, ground.well, ground.boundaries, at)
  neighbor_with(
    well,
    at,
    terms,
    figures_at(at, timeline, cones, summing, terms),
    unbounded_m: figures_at(at, timeline, unbounded, :day_by_day, terms).peak_m,
    is_beyond_boundary: not cones.last_cone.area.contains(at),
  )
}

fn neighbor_with(
  well: Well,
  at: Offset,
  terms: Policy,
  figures: Figures,
  unbounded_m: F64,
  is_beyond_boundary: Bool,
) -> Neighbor {
  Neighbor {
    well,
    distance_m: at.length(),
    drawdown_m: figures.peak_m,
    drawdown_without_boundaries_m: unbounded_m,
    is_over_limit: figures.peak_m > terms.limit_m,
    is_beyond_boundary,
    worst_day: figures.worst_day,
    days_over_limit: figures.days_over_limit,
    first_day_over_limit: figures.first_day_over_limit,
  }
}

fn figures_at(
  at: Offset,
  timeline: Timeline,
  cones: Growth,
  summing: Summing,
  terms: Policy,
) -> Figures {
  Figures.of(hydrograph.drawdowns_m(timeline, cones, summing, at), terms.limit_m)
}

// Whether its figures are those of every judged day that these cones give at its own place.
spec fn is_judged_by(
  neighbor: Neighbor,
  cones: Growth,
  summing: Summing,
  ground: Ground,
  timeline: Timeline,
  terms: Policy,
) -> Bool {
  opaque
  days_m = daily_m(timeline, cones, summing, offset_of(neighbor.well, ground))
  is_largest(neighbor.drawdown_m, days_m)
    and neighbor.worst_day == days_m.find_where(day_m => day_m >= neighbor.drawdown_m - 0.000001)
    and neighbor.days_over_limit == days_m.count(day_m => day_m > terms.limit_m)
    and neighbor.first_day_over_limit == days_m.find_where(day_m => day_m > terms.limit_m)
}

spec fn has_unbounded_peak_of(
  neighbor: Neighbor,
  cones: Growth,
  ground: Ground,
  timeline: Timeline,
) -> Bool {
  opaque
  neighbor.drawdown_without_boundaries_m is some(unbounded_m)
    and is_largest(
      unbounded_m,
      daily_m(timeline, cones, :day_by_day, offset_of(neighbor.well, ground)),
    )
}

spec fn never_falls(neighbor: Neighbor) -> Bool {
  neighbor.drawdown_m == 0.0
    and neighbor.worst_day == 0
    and neighbor.days_over_limit == 0
    and neighbor.first_day_over_limit is none
}
