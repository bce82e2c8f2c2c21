// Sample values that several files' tests share.
import ./plane { Location }
import ./policy { Policy }
import ./proposal { Proposal }

pub const sample_terms = Policy { radius_m: 1000.0, limit_m: 2.0 }

// With these numbers, u is (r / 10 km)², and Q / 4πT is 1 / π meters.
pub fn sample_proposal() -> Proposal {
  Proposal {
    well: Location { x: 0.0, y: 0.0 },
    rate_m3_per_day: 1000.0,
    duration_days: 100.0,
    transmissivity_m2_per_day: 250.0,
    storage: 0.001,
  }
}
