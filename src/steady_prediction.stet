// Predicts each neighbor's drawdown for a steady rate: as the pump stops, and in the years after.
import math { pi }
import ./aftermath
import ./aquifer { BadLayout, can_model }
import ./cone { Cone }
import ./neighborhood { count_inside, is_exposed, is_in_radius, offset_of }
import ./policy { Policy }
import ./prediction { Neighbor }
import ./proposal { Ground, Steady }
import ./registry { Well }

pub fn predict_steady(
  ground: Ground,
  pumping: Steady,
  terms: Policy,
  wells: [Well],
) -> List<Neighbor> {
  // Unless it's beyond a boundary, its drawdown is the sum for this proposal, at that place.
  claim if succeeds {
    any Cone.new(_, _, radius_m, _) returned made {
      identical(radius_m, terms.radius_m) and every neighbor in result {
        neighbor.is_beyond_boundary
          or (made.is_made_for(ground, pumping)
            and identical(
              neighbor.drawdown_m,
              made.theis_drawdown_m(offset_of(neighbor.well, ground)),
            ))
      }
    }
  }

  // With no boundaries that's Theis's drawdown, and one or two barriers never make it any less.
  claim if succeeds and pumping.rate_m3_per_day > 0.0 and ground.boundaries.is_empty() {
    every neighbor in result {
      neighbor.drawdown_m == lone_drawdown_m(ground, pumping, neighbor.well)
    }
  }

  claim if succeeds and pumping.rate_m3_per_day > 0.0 and cone.is_open_with_no_river(ground) {
    every neighbor in result {
      neighbor.is_beyond_boundary
        or neighbor.drawdown_m >= lone_drawdown_m(ground, pumping, neighbor.well)
    }
  }

  // Beyond a boundary or not, each also has the drawdown that it would have with none.
  claim if succeeds {
    every neighbor in result {
      neighbor.drawdown_without_boundaries_m is some(unbounded_m)
        and unbounded_m
          == if pumping.rate_m3_per_day == 0.0 {
            0.0
          } else {
            lone_drawdown_m(ground, pumping, neighbor.well)
          }
    }
  }

  claim if succeeds {
    every neighbor in result {
      neighbor.later_drawdown_without_boundaries_m is some(later_m)
        and identical(
          later_m,
          aftermath.largest_drawdown_m(ground, pumping, offset_of(neighbor.well, ground)),
        )
    }
  }

  // Only a layout that can't be modeled is refused as one. Any other refusal is for too many
  // images, which takes pumping, boundaries and a neighbor on the well's side of them.
  claim (fails BadLayout) == not can_model(ground.well, ground.boundaries)
  claim if ground.boundaries.is_empty() { succeeds }
  claim if pumping.rate_m3_per_day == 0.0 { succeeds or fails BadLayout }
  claim if not wells.any(well => is_exposed(well, ground, terms)) { succeeds or fails BadLayout }

  claim if succeeds and pumping.rate_m3_per_day == 0.0 {
    every neighbor in result { neighbor.drawdown_m == 0.0 and not neighbor.is_over_limit }
  }

  nearby = wells.filter(well => is_in_radius(well.location(), ground.well, terms.radius_m))
  depression = Cone(ground, pumping, terms.radius_m, count_inside(nearby, ground))
  unbounded = Cone(ground.without_boundaries(), pumping, terms.radius_m, nearby.size)
  nearby.map(well => {
    at = well.location().offset_from(ground.well)
    proof aquifer.outside_is_beyond(depression.area, ground.well, ground.boundaries, at)
    drawdown_m = depression.drawdown_m(at)

    // An open aquifer never settles, so its cone has Theis's own spread.
    prove if ground.boundaries.size < 3 { depression.area.basin() is none }
    prove if pumping.rate_m3_per_day > 0.0 and cone.is_open_with_no_river(ground) {
      not depression.area.contains(at) or drawdown_m >= lone_drawdown_m(ground, pumping, well)
    }

    Neighbor {
      well,
      distance_m: at.length(),
      drawdown_m,
      drawdown_without_boundaries_m: unbounded.drawdown_m(at),
      later_drawdown_without_boundaries_m: aftermath.largest_drawdown_m(ground, pumping, at),
      is_over_limit: drawdown_m > terms.limit_m,
      is_beyond_boundary: not depression.area.contains(at),
    }
  })
}

// Theis's drawdown in an aquifer with no boundaries.
spec fn lone_drawdown_m(ground: Ground, pumping: Steady, well: Well) -> F64 {
  transmissivity = ground.transmissivity_m2_per_day
  spread_m2 = 4.0 * transmissivity * pumping.duration_days / ground.storage
  w = cone.w_at(offset_of(well, ground), spread_m2)
  pumping.rate_m3_per_day / (4.0 * pi * transmissivity) * w
}
