// What's predicted of each neighbor, and what holds of that for either kind of pumping.
import json { Json }
import ./aquifer { BadLayout, can_model, is_beyond }
import ./neighborhood { is_in_radius, offset_of }
import ./policy { Policy }
import ./proposal { Proposal }
import ./registry { Well }
import ./schedule
import ./scheduled_prediction { predict_scheduled }
import ./steady_prediction { predict_steady }

pub data Neighbor is Json {
  well: Well,
  distance_m: F64,
  drawdown_m: F64,
  drawdown_without_boundaries_m: F64? = none,  // Only checks from an earlier version lack this.

  // Only a steady proposal has this, and not one from an earlier version. It's the largest drawdown
  // on any judged day after the pump stops.
  later_drawdown_without_boundaries_m: F64? = none,
  is_over_limit: Bool,
  is_beyond_boundary: Bool,

  // Only a schedule has these. Each of its two drawdowns is the largest on any judged day.
  worst_day: Size? = none,
  days_over_limit: Size? = none,
  first_day_over_limit: Size? = none,
}

// The neighbors are in the registry's order.
pub fn predict(proposed: Proposal, terms: Policy, wells: [Well]) -> List<Neighbor> {
  claim if succeeds {
    identical(
      result.map(neighbor => neighbor.well),
      wells.filter(well => is_in_radius(well.location(), proposed.well, terms.radius_m)),
    )
  }

  claim if succeeds {
    every neighbor in result {
      neighbor.is_over_limit == (neighbor.drawdown_m > terms.limit_m)
    }
  }

  claim if succeeds {
    every neighbor in result { neighbor.drawdown_m >= 0.0 }
  }

  // A neighbor's distance and its mark are those of its own place.
  claim if succeeds {
    every neighbor in result {
      identical(neighbor.distance_m, offset_of(neighbor.well, proposed.ground()).length())
    }
  }

  claim if succeeds {
    every neighbor in result {
      neighbor.is_beyond_boundary == is_beyond(
        proposed.well,
        proposed.boundaries,
        offset_of(neighbor.well, proposed.ground()),
      )
    }
  }

  // The rest is claimed of the function for each kind of pumping, whose outcome is this one's.
  claim if proposed.pumping() returns kind {
    match kind {
      :steady(pumping) => {
        succeeds == (predict_steady(proposed.ground(), pumping, terms, wells) succeeds)
          and (fails or identical(result, predict_steady(proposed.ground(), pumping, terms, wells)))
      }
      :scheduled(timeline) => {
        succeeds == (predict_scheduled(proposed.ground(), timeline, terms, wells) succeeds)
          and (fails
            or identical(result, predict_scheduled(proposed.ground(), timeline, terms, wells)))
      }
    }
  }

  claim if proposed.pumping() returns _ {
    (fails BadLayout) == not can_model(proposed.well, proposed.boundaries)
  }

  match proposed.pumping() {
    :steady(pumping) => predict_steady(proposed.ground(), pumping, terms, wells)
    :scheduled(timeline) => predict_scheduled(proposed.ground(), timeline, terms, wells)
  }
}

// For claims: the prediction, or none if it's refused.
pub fn predicted(proposed: Proposal, terms: Policy, wells: [Well]) -> List<Neighbor>? {
  predict(proposed, terms, wells) catch _ { return none }
}

// The same proposal with no boundaries is accepted too, and gets each neighbor's other drawdown.
pub proof fn unbounded_as_shown(proposed: Proposal, terms: Policy, wells: [Well]) {
  claim if predicted(proposed, terms, wells) is some(shown)
      and predicted(proposed.without_boundaries(), terms, wells) returns outcome {
    outcome is some(unbounded) and unbounded.size == shown.size and every i, neighbor in unbounded {
      shown[i].drawdown_without_boundaries_m == neighbor.drawdown_m
    }
  }
}

// The same daily rates get the same neighbors, or are both refused, however they're split into
// periods and cycles.
pub proof fn splitting_changes_nothing(a: Proposal, b: Proposal, terms: Policy, wells: [Well]) {
  require identical(a.ground(), b.ground())

  claim if a.schedule is some(a_periods)
      and b.schedule is some(b_periods)
      and schedule.have_same_rates(a_periods, a.cycles else 1, b_periods, b.cycles else 1)
      and a.pumping() returns _
      and b.pumping() returns _ {
    identical(predicted(a, terms, wells), predicted(b, terms, wells))
  }

  if a.schedule is some(a_periods)
      and b.schedule is some(b_periods)
      and schedule.have_same_rates(a_periods, a.cycles else 1, b_periods, b.cycles else 1) {
    schedule.same_timeline(a_periods, a.cycles else 1, b_periods, b.cycles else 1)
  }
}
