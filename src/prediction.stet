// Picks out a proposed well's neighbors, and predicts the drawdown at each.
import json { Json }
import math { pi }
import ./aquifer { well_radius_m }
import ./plane { Location, Offset, rounding_slack_m }
import ./policy { Policy }
import ./proposal { Proposal }
import ./registry { Well }
import ./theis

// This rules out NaN, which is over no limit and so would pass any check.
type Finite = F64 where 0.0 <= it <= 1e30

pub data Neighbor is Json { well: Well, distance_m: F64, drawdown_m: F64, is_over_limit: Bool }

// The neighbors are in the registry's order.
pub fn predict(proposed: Proposal, terms: Policy, wells: [Well]) -> List<Neighbor> {
  claim identical(
    result.map(neighbor => neighbor.well),
    wells.filter(well => is_in_radius(well.location(), proposed.well, terms.radius_m)),
  )
  claim every neighbor in result {
    neighbor.is_over_limit == (neighbor.drawdown_m > terms.limit_m)
  }

  claim if proposed.rate_m3_per_day == 0.0 {
    every neighbor in result { neighbor.drawdown_m == 0.0 and not neighbor.is_over_limit }
  }

  wells.filter(well => is_in_radius(well.location(), proposed.well, terms.radius_m)).map(well => {
    at = well.location().offset_from(proposed.well)
    drawdown_m = drawdown(proposed, at)
    Neighbor {
      well,
      distance_m: at.length(),
      drawdown_m,
      is_over_limit: drawdown_m > terms.limit_m,
    }
  })
}

fn is_in_radius(place: Location, center: Location, radius_m: policy.Meters) -> Bool {
  place.offset_from(center).length() <= radius_m + rounding_slack_m
}

fn drawdown(proposed: Proposal, at: Offset) -> F64 {
  transmissivity = proposed.transmissivity_m2_per_day
  spread_m2 = 4.0 * transmissivity * proposed.duration_days / proposed.storage
  if spread_m2 == 0.0 { return 0.0 }
  total: Finite = theis.well_function(max(at.dot(at), well_radius_m * well_radius_m) / spread_m2)
  proposed.rate_m3_per_day / (4.0 * pi * transmissivity) * total
}
