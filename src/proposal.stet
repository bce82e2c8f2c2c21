// What a hydrogeologist submits. The ranges are far wider than any real well or aquifer needs. They
// are there to keep the arithmetic finite.
import json { Json }
import ./aquifer { Boundary }
import ./plane { Location }
import ./schedule { Cycles, Period, Periods, Timeline }

pub type Rate = F64 where 0.0 <= it <= 1e9
pub type WholeRate = Int where 0 <= it <= 1_000_000_000
pub type Days = F64 where 0.0 <= it <= 1e6
pub type Transmissivity = F64 where 1e-6 <= it <= 1e8
pub type Storage = F64 where 1e-9 <= it <= 1.0

// It needs either a steady rate and its duration, or a schedule. `pumping` says which it has.
pub data Proposal {
  well: Location,
  rate_m3_per_day: Rate? = none,
  duration_days: Days? = none,
  schedule: Periods? = none,
  cycles: Cycles? = none,
  transmissivity_m2_per_day: Transmissivity,
  storage: Storage,
  boundaries: List<Boundary> = [],
}

pub Proposal is Json { null_is_none = false }

// A proposal as it's sent, with `cut_to_fit`, which is never stored or shown. A `Flat<Proposal>`
// would be shorter, but would change which of two bad fields a 400 names.
pub data Submission {
  well: Location,
  rate_m3_per_day: Rate? = none,
  duration_days: Days? = none,
  schedule: Periods? = none,
  cycles: Cycles? = none,
  transmissivity_m2_per_day: Transmissivity,
  storage: Storage,
  boundaries: List<Boundary> = [],
  cut_to_fit: Bool = false,
}

pub Submission is Json { null_is_none = false }

pub fn Submission.proposal(self) -> Proposal {
  claim identical(
    (result.well, result.transmissivity_m2_per_day, result.storage, result.boundaries),
    (@well, @transmissivity_m2_per_day, @storage, @boundaries),
  )

  claim identical(
    (result.rate_m3_per_day, result.duration_days, result.schedule, result.cycles),
    (@rate_m3_per_day, @duration_days, @schedule, @cycles),
  )

  Proposal {
    well: @well,
    rate_m3_per_day: @rate_m3_per_day,
    duration_days: @duration_days,
    schedule: @schedule,
    cycles: @cycles,
    transmissivity_m2_per_day: @transmissivity_m2_per_day,
    storage: @storage,
    boundaries: @boundaries,
  }
}

// A schedule runs once unless it says otherwise, and its check shows that.
pub fn Proposal.with_default_cycles(self) -> Proposal {
  claim identical(Proposal { ..result, cycles: @cycles }, self)
  claim result.cycles == @cycles
    or (@schedule is not none and @cycles is none and result.cycles == 1)

  Proposal { ..self, cycles: if @schedule is none { @cycles } else { some(@cycles else 1) } }
}

pub fn Proposal.without_boundaries(self) -> Proposal { Proposal { ..self, boundaries: [] } }

// Where the well stands, and what it draws from.
pub data Ground {
  well: Location,
  transmissivity_m2_per_day: Transmissivity,
  storage: Storage,
  boundaries: List<Boundary>,
}

pub fn Ground.without_boundaries(self) -> Ground { Ground { ..self, boundaries: [] } }

pub fn Proposal.ground(self) -> Ground {
  claim identical(
    (result.well, result.transmissivity_m2_per_day, result.storage, result.boundaries),
    (@well, @transmissivity_m2_per_day, @storage, @boundaries),
  )

  Proposal { well, transmissivity_m2_per_day, storage, boundaries, .. } = self
  Ground { well, transmissivity_m2_per_day, storage, boundaries }
}

pub data Steady { rate_m3_per_day: Rate, duration_days: Days }

pub type Pumping = steady(Steady) | scheduled(Timeline)

pub table BadPumping       | field: Str {
  no_rate                  | "rate_m3_per_day"
  no_duration              | "duration_days"
  rate_beside_schedule     | "rate_m3_per_day"
  duration_beside_schedule | "duration_days"
  cycles_without_schedule  | "cycles"
  too_many_days            | "schedule"
  too_many_cycles          | "cycles"
}

pub fn Proposal.pumping(self) -> Pumping {
  claim succeeds
    == if @schedule is some(sent) {
      @rate_m3_per_day is none
        and @duration_days is none
        and Timeline.of(sent, @cycles else 1) is not none
    } else {
      @rate_m3_per_day is not none and @duration_days is not none and @cycles is none
    }

  claim if succeeds and result is :steady(made) {
    identical(@rate_m3_per_day, some(made.rate_m3_per_day))
      and identical(@duration_days, some(made.duration_days))
  }

  claim if succeeds and result is :scheduled(made) {
    @schedule is some(sent) and identical(Timeline.of(sent, @cycles else 1), some(made))
  }

  periods = @schedule else {
    if @cycles is not none { fail BadPumping.cycles_without_schedule }
    rate_m3_per_day = @rate_m3_per_day else fail BadPumping.no_rate
    duration_days = @duration_days else fail BadPumping.no_duration
    return :steady(Steady { rate_m3_per_day, duration_days })
  }

  if @rate_m3_per_day is not none { fail BadPumping.rate_beside_schedule }
  if @duration_days is not none { fail BadPumping.duration_beside_schedule }
  if Timeline.of(periods, @cycles else 1) is some(timeline) { return :scheduled(timeline) }
  fail if Timeline.of(periods, 1) is none {
    BadPumping.too_many_days
  } else {
    BadPumping.too_many_cycles
  }
}

// The steady rate, or a schedule's highest.
pub fn Proposal.highest_rate(self) -> Rate {
  claim @has_highest_rate(result)

  periods = @schedule else return @rate_m3_per_day else panic("it has no pumping")
  var highest = periods[0].rate_m3_per_day
  for period in periods {
    if period.rate_m3_per_day > highest { highest = period.rate_m3_per_day }
  }

  highest
}

pub spec fn Proposal.has_highest_rate(self, rate: F64) -> Bool {
  periods = @schedule else return @rate_m3_per_day == rate
  (every period in periods { period.rate_m3_per_day <= rate })
    and any period in periods { period.rate_m3_per_day == rate }
}

// The same proposal with this as its highest rate, and every other rate cut in proportion.
pub fn Proposal.cut_to(self, highest: WholeRate) -> Proposal {
  require F64(highest) < @highest_rate()
  claim result.only_lowers(self)
  claim result.has_highest_rate(F64(highest))

  periods = @schedule else return Proposal { ..self, rate_m3_per_day: F64(highest) }
  from = @highest_rate()
  cut_periods = periods.map(period => Period {
    days: period.days,
    rate_m3_per_day: in_proportion(period.rate_m3_per_day, from, highest),
  })

  Proposal { ..self, schedule: Periods(cut_periods) }
}

// Whether it's the same as what was sent, apart from its rates, and none of those is higher.
pub spec fn Proposal.only_lowers(self, sent: Proposal) -> Bool {
  identical(
    Proposal { ..self, rate_m3_per_day: sent.rate_m3_per_day, schedule: sent.schedule },
    sent,
  )
    and match (@rate_m3_per_day, sent.rate_m3_per_day) {
      (some(rate), some(sent_rate)) => rate <= sent_rate
      (none, none) => true
      else => false
    }
    and match (@schedule, sent.schedule) {
      (some(periods), some(sent_periods)) => {
        periods.size == sent_periods.size and every i, period in periods {
          period.days == sent_periods[i].days
            and period.rate_m3_per_day <= sent_periods[i].rate_m3_per_day
        }
      }
      (none, none) => true
      else => false
    }
}

// What a rate becomes when the highest is cut from `from` to `to`.
fn in_proportion(rate: Rate, from: Rate, to: WholeRate) -> Rate {
  require rate <= from, F64(to) < from
  claim result <= rate and result <= F64(to)

  // The formula could miss `to` by a rounding. It multiplies first, which is exact for whole rates.
  if rate == from { return F64(to) }
  cut = rate * F64(to) / from

  // Both bounds are at least one rounding away, which is too close for the prover to follow.
  if not (cut <= rate and cut <= F64(to)) { panic("rounding never raises a rate that's cut") }
  Rate(cut)
}
