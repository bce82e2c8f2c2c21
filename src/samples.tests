// Sample values that several files' tests share.
import ./aquifer { Boundary, Kind }
import ./plane { Location }
import ./policy { Policy }
import ./proposal { Proposal }
import ./registry { Well }
import ./schedule { Cycles, Period, Periods, Timeline }

pub const origin = Location { x: 0.0, y: 0.0 }
pub const sample_terms = Policy { radius_m: 1000.0, limit_m: 2.0 }

// With these numbers, u is (r / 10 km)², and Q / 4πT is 1 / π meters.
pub fn sample_proposal() -> Proposal {
  Proposal {
    well: origin,
    rate_m3_per_day: 1000.0,
    duration_days: 100.0,
    transmissivity_m2_per_day: 250.0,
    storage: 0.001,
  }
}

pub fn steady_at(rate_m3_per_day: F64, duration_days: F64 = 100.0) -> Proposal {
  Proposal { ..sample_proposal(), rate_m3_per_day, duration_days }
}

// Here the water goes on falling for days after the pump stops.
pub fn in_silt(proposed: Proposal) -> Proposal {
  Proposal { ..proposed, transmissivity_m2_per_day: 20.0, storage: 0.1 }
}

// Here even 1 m³/day puts a neighbor over the limit.
pub fn in_clay(proposed: Proposal) -> Proposal {
  Proposal { ..proposed, transmissivity_m2_per_day: 0.05, storage: 0.000001 }
}

pub fn well_at(x: F64, y: F64) -> Well { Well { id: "{x},{y}", x, y } }

pub fn line(kind: Kind, x: F64, y: F64, bearing_deg: F64) -> Boundary {
  Boundary { kind, through: Location { x, y }, bearing_deg }
}

// A corner 400 m south of the origin, whose first side is 10° west of north.
pub fn wedge(first: Kind, second: Kind, angle_deg: F64) -> List<Boundary> {
  [line(first, 0.0, -400.0, 350.0), line(second, 0.0, -400.0, angle_deg - 10.0)]
}

// Sides at 300 m east, 100 m west, 150 m north and 50 m south of the origin, in that order. With
// two kinds it's a strip, with three it's closed at one end, and with four it's a rectangle.
pub fn box(kinds: [Kind]) -> List<Boundary> {
  places = [(300.0, 0.0, 0.0), (-100.0, 0.0, 0.0), (0.0, 150.0, 90.0), (0.0, -50.0, 90.0)]
  List.filled_by(kinds.size, i => line(kinds[i], places[i].0, places[i].1, places[i].2))
}

pub fn is_close(actual: F64, expected: F64) -> Bool {
  (actual - expected).abs() <= 1e-9 * (1.0 + expected.abs())
}

// Each pair is a period's days and its rate.
pub fn periods_of(pairs: [(Int, F64)]) -> Periods {
  pairs.map(((days, rate_m3_per_day)) => Period { days, rate_m3_per_day })
}

// The sample proposal, with a schedule in place of its steady rate.
pub fn scheduled(pairs: [(Int, F64)], cycles: Cycles? = none) -> Proposal {
  Proposal {
    ..sample_proposal(),
    rate_m3_per_day: none,
    duration_days: none,
    schedule: periods_of(pairs),
    cycles,
  }
}

pub fn timeline_of(pairs: [(Int, F64)], cycles: Int = 1) -> Timeline {
  Timeline.of(periods_of(pairs), cycles) else panic("it's too long")
}
