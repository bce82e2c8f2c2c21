// What a hydrogeologist submits. The ranges are far wider than any real well or aquifer needs. They
// are there to keep the arithmetic finite.
import json { Json }
import ./aquifer { Boundary }
import ./plane { Location }

pub type Rate = F64 where 0.0 <= it <= 1e9
pub type Days = F64 where 0.0 <= it <= 1e6
pub type Transmissivity = F64 where 1e-6 <= it <= 1e8
pub type Storage = F64 where 1e-9 <= it <= 1.0

pub data Proposal is Json {
  well: Location,
  rate_m3_per_day: Rate,
  duration_days: Days,
  transmissivity_m2_per_day: Transmissivity,
  storage: Storage,
  boundaries: List<Boundary> = [],
}

pub fn Proposal.without_boundaries(self) -> Proposal { Proposal { ..self, boundaries: [] } }

// Where the well stands, and what it draws from.
pub data Ground {
  well: Location,
  transmissivity_m2_per_day: Transmissivity,
  storage: Storage,
  boundaries: List<Boundary>,
}

pub fn Ground.without_boundaries(self) -> Ground { Ground { ..self, boundaries: [] } }

pub fn Proposal.ground(self) -> Ground {
  Proposal { well, transmissivity_m2_per_day, storage, boundaries, .. } = self
  Ground { well, transmissivity_m2_per_day, storage, boundaries }
}

pub data Steady { rate_m3_per_day: Rate, duration_days: Days }

pub fn Proposal.pumping(self) -> Steady {
  Steady { rate_m3_per_day: @rate_m3_per_day, duration_days: @duration_days }
}
