// The authority's terms. An applicant can't choose these.
import json { Json }
import settings

// The water may go on falling after the pump stops, so this many more days are judged.
pub const days_after_pumping = 3650

const max_meters = 1e6

pub type Meters = F64 where 0.0 <= it <= max_meters

pub data Policy is Json { radius_m: Meters, limit_m: Meters }

pub fn from_settings() -> Policy {
  radius_m = settings.float("RADIUS_M", 1.0, max_meters)
    else fail settings.invalid("RADIUS_M", "is required")
  limit_m = settings.float("DRAWDOWN_LIMIT_M", 0.0, max_meters)
    else fail settings.invalid("DRAWDOWN_LIMIT_M", "is required")
  Policy { radius_m, limit_m }
}
