// Sums the well function over many images and days, for far less work than each image on each day.
//
// While a cone's spread grows by half, any well's W(u) is a polynomial in that spread, of degree
// 15, to within rounding. So a sum of them is one too, and its values at 16 spreads give it on
// every day of that stretch. This is Chebyshev interpolation. Each list of spreads here has one for
// each day from day 0.
import math { pi }

const points = 16

// A stretch that began earlier would have fewer days than points.
const first_stretch_day = 32

// Row k has the k-th Chebyshev polynomial at each point. So row 1 has the points, from 1 to -1.
const polynomials: List<List<F64>> = List.filled_by(points, k => {
  List.filled_by(points, i => (pi * F64(k) * (F64(i) + 0.5) / F64(points)).cos())
})

// The days from `start` and before `end`.
data Stretch { start: Size, end: Size }

fn stretches_of(day_count: Size) -> List<Stretch> {
  var found = List<Stretch>(), start = first_stretch_day
  while start < day_count {
    end = min(start + start / 2, day_count)
    found.push(Stretch { start, end })
    start = end
  }

  found
}

// The polynomials take an x from -1 to 1, while a stretch's spread goes from its first day's to one
// and a half times that. So the spread is the first day's times (x + 5) / 4, which is 1 to 1.5.
fn spread_at(x: F64, first_m2: F64) -> F64 { first_m2 * (x + 5.0) / 4.0 }

// The inverse of `spread_at`.
fn x_of(spread_m2: F64, first_m2: F64) -> F64 { 4.0 * spread_m2 / first_m2 - 5.0 }

// The spreads to sum the wells at: those of the first days, and then each stretch's points.
pub fn samples_of(spreads_m2: [F64]) -> List<F64> {
  var samples_m2 = copy spreads_m2.first_items(first_stretch_day)
  for stretch in stretches_of(spreads_m2.size) {
    for x in polynomials[1] { samples_m2.push(spread_at(x, spreads_m2[stretch.start])) }
  }

  samples_m2
}

// Returns each day's sum, given the sums at `samples_of(spreads_m2)`.
pub fn fill_in(spreads_m2: [F64], sampled: [F64]) -> List<F64> {
  var sums = copy sampled.first_items(first_stretch_day)
  for index, Stretch { start, end } in stretches_of(spreads_m2.size) {
    weights = weights_for(sampled[first_stretch_day + index * points..][..points])
    for spread_m2 in spreads_m2[start..end] {
      sums.push(value_at(x_of(spread_m2, spreads_m2[start]), weights))
    }
  }

  sums
}

// How much of each Chebyshev polynomial it takes to have these values at the points.
fn weights_for(values: [F64]) -> [F64; points] {
  var weights = [0.0; points]
  for k, polynomial in polynomials {
    for i, value in values { weights[k] += value * polynomial[i] }
    weights[k] *= (if k == 0 { 1.0 } else { 2.0 }) / F64(points)
  }

  weights
}

// Clenshaw's recurrence, for an x from -1 to 1.
fn value_at(x: F64, weights: [F64; points]) -> F64 {
  var next = 0.0, after_next = 0.0
  for k in reverse 1..points {
    (next, after_next) = (weights[k] - after_next + 2.0 * x * next, next)
  }

  weights[0] - after_next + x * next
}
