// What a hydrogeologist submits. The ranges are far wider than any real well or aquifer needs. They
// are there to keep the arithmetic finite.
import json { Json }
import ./aquifer { Boundary }
import ./plane { Location }

pub type Rate = F64 where 0.0 <= it <= 1e9
pub type Days = F64 where 0.0 <= it <= 1e6
pub type Transmissivity = F64 where 1e-6 <= it <= 1e8
pub type Storage = F64 where 1e-9 <= it <= 1.0

pub data Proposal is Json {
  well: Location,
  rate_m3_per_day: Rate,
  duration_days: Days,
  transmissivity_m2_per_day: Transmissivity,
  storage: Storage,
  boundaries: List<Boundary> = [],
}

pub fn Proposal.without_boundaries(self) -> Proposal { Proposal { ..self, boundaries: [] } }
