// What a caller is told when their proposal can't be checked.
import error
import ./aquifer { BadLayout }
import ./proposal { BadPumping }
import ./schedule
import ./theis

pub fn bad_pumping(fault: BadPumping) -> error.Error {
  reason: error.Sentence = match fault {
    :no_rate | :no_duration => "is needed, unless there's a schedule"
    :rate_beside_schedule | :duration_beside_schedule => "can't be sent with a schedule"
    :cycles_without_schedule => "can only be sent with a schedule"
    :too_many_days => "must last at most {schedule.max_days} days"
    :too_many_cycles => "make the schedule last over {schedule.max_days} days"
  }

  error.with_field(error.bad_request(reason), fault.field)
}

pub fn bad_layout(layout: BadLayout) -> error.Error {
  reason: error.Sentence = match layout {
    :touches_well(a) => "boundaries[{a}] is within {theis.well_radius_m} m of the well."
    :same_side(a, b) => "boundaries[{a}] and [{b}] are parallel and on the same side of the well. Send only the nearer one."
    :bad_angle(a, b, angle) => "boundaries[{a}] and [{b}] meet at {to_nine_decimals(angle)}°. Image wells need 180°/n, such as 90°, 60° or 45°."
    :bad_mixed_angle(a, b, angle) => "boundaries[{a}] and [{b}] meet at {to_nine_decimals(angle)}°. A barrier and a river need 90°/n, such as 90°, 45° or 30°."
  }

  error.new(422, reason, code: "unsupported_boundaries")
}

// This keeps 60.1 from being shown as 60.099999999999994.
fn to_nine_decimals(angle_deg: F64) -> F64 { (angle_deg * 1e9).round() / 1e9 }

pub fn too_many_images() -> error.Error {
  error.new(
    422,
    "The boundaries are so close together, for this duration, that there are too many image wells to sum.",
    code: "too_many_images",
  )
}

pub fn schedule_too_large() -> error.Error {
  error.new(
    422,
    "The schedule has too many days or changes of rate to work out, for these boundaries and this many neighbors.",
    code: "schedule_too_large",
  )
}
