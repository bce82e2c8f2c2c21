// Theis's solution. After pumping at the rate Q for the time t, the drawdown at the distance r from
// a well is Q / 4πT × W(u), where u = r²S / 4Tt.
import math { pi }
import ./plane { Offset }

// The drawdown is infinite at a well's center, so nothing is taken to be nearer than this.
pub const well_radius_m = 0.1

// From here on, W(u) is under 4e-15, and counts as zero.
pub const negligible_u = 30.0

const euler_gamma = 0.5772156649015329

pub type NotNegative = F64 where it >= 0.0

// Q / 4πT, so that the drawdown is this times W(u).
pub fn scale_m(rate_m3_per_day: F64, transmissivity: F64) -> F64 {
  rate_m3_per_day / (4.0 * pi * transmissivity)
}

// r², for a place this far from a well.
pub fn squared_distance_m2(gap: Offset) -> F64 { max(gap.dot(gap), well_radius_m * well_radius_m) }

// 4Tt / S, so that u = r² / spread.
pub fn spread_m2(transmissivity: F64, storage: F64, days: F64) -> F64 {
  4.0 * transmissivity * days / storage
}

// r²S / 4T, so that u = lag / t.
pub fn lag_days(transmissivity: F64, storage: F64, squared_m2: F64) -> F64 {
  squared_m2 * storage / (4.0 * transmissivity)
}

// W(u), the exponential integral E₁. `u` is infinite if no time has passed.
pub fn well_function(u: F64) -> NotNegative {
  require u > 0.0

  if u >= negligible_u { 0.0 } else if u > 2.0 { by_continued_fraction(u) } else { by_series(u) }
}

type Levels = Int where 0 <= it <= 55

pub const lanes = 16

// The well function of several values at once. Each level of a continued fraction has to wait for
// the last one's division, so it's far quicker to work on them side by side.
pub simd fn well_functions(us: [F64; lanes]) -> [F64; lanes] {
  claim every i in 0..lanes { identical(known_value(us[i]) else 0.0, result[i]) }

  var levels = [Levels(0); lanes], deepest: Levels = 0
  for i in 0..lanes {
    invariant every j in 0..lanes { 0 <= levels[j] <= deepest }

    if 2.0 < us[i] < negligible_u { levels[i] = levels_for(us[i]) }
    deepest = max(deepest, levels[i])
  }

  var tails = [0.0; lanes]
  for level in reverse 1..deepest + 1 {
    invariant every j in 0..lanes { identical(tails[j], tail_from(us[j], level, levels[j])) }

    k = F64(level)
    for i in 0..lanes {
      // The lanes before this one have reached this level, and the rest are still one deeper.
      invariant every j in 0..i { identical(tails[j], tail_from(us[j], level, levels[j])) }
      invariant every j in i..lanes { identical(tails[j], tail_from(us[j], level + 1, levels[j])) }

      tail = k * k / (us[i] + 2.0 * k + 1.0 - tails[i])
      tails[i] = if level <= levels[i] { tail } else { 0.0 }
    }
  }

  var values = [0.0; lanes]
  for i in 0..lanes {
    u = us[i]
    values[i] = if 2.0 < u < negligible_u {
      NotNegative((-u).exp() / (u + 1.0 - tails[i]))
    } else {
      well_function(u)
    }
  }

  values
}

// W(u) for claims, to which it's none where `well_function` would panic.
pub fn known_value(u: F64) -> NotNegative? { well_function(u) }

// This and the next are inline, since a call for each term would slow a steady check by about 6%.
//
// -γ - ln u + u - u²/(2·2!) + u³/(3·3!) - …, whose terms cancel too much once u is large.
inline fn by_series(u: F64) -> F64 {
  var total = -euler_gamma - u.ln(), term = u, k = 1.0
  while term.abs() > 1e-17 {
    total += term / k
    k += 1.0
    term *= -u / k
  }

  total
}

// e⁻ᵘ / (u + 1 - 1²/(u + 3 - 2²/(u + 5 - …))), which needs more levels the smaller u is.
inline fn by_continued_fraction(u: F64) -> F64 {
  require u > 2.0
  claim never panics
  claim identical(result, (-u).exp() / (u + 1.0 - tail_from(u, 1, levels_for(u))))

  levels = levels_for(u)
  var tail = 0.0
  for level in reverse 1..levels + 1 {
    invariant identical(tail, tail_from(u, level, levels))

    k = F64(level)
    tail = k * k / (u + 2.0 * k + 1.0 - tail)
  }

  (-u).exp() / (u + 1.0 - tail)
}

// The part of the continued fraction from this level down.
spec fn tail_from(u: F64, level: Int, levels: Levels) -> F64 {
  decreases levels + 1 - level

  if not 1 <= level <= levels { return 0.0 }
  k = F64(level)
  k * k / (u + 2.0 * k + 1.0 - tail_from(u, level + 1, levels))
}

fn levels_for(u: F64) -> Levels {
  require u > 2.0
  claim never panics

  5 + ((100.0 / u).to_int() else panic("u is over 2"))
}
