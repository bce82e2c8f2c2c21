// The cone of depression: the drawdown that a proposed well causes anywhere in its aquifer.
import math { pi }
import ./aquifer { Aquifer }
import ./images { Image }
import ./plane { Offset }
import ./proposal { Ground, Steady }
import ./theis

const max_images = 1_000_000

// This many values of the well function take a few seconds.
const max_terms = 100_000_000

// The sum has too many terms to work out. Stopping it early would understate the drawdown.
pub data TooManyImages {}

// This rules out NaN, which is over no limit and so would pass any check.
pub type Finite = F64 where 0.0 <= it <= 1e30

pub type Cone {
  pub readonly area: Aquifer,
  pub readonly scale_m: F64,  // Q / 4πT
  spread_m2: F64,             // 4Tt / S, so that u = r² / spread
  even_fall: F64,             // in units of `scale_m`
  pub readonly wells: List<Image>,
}

// Whether the cone has Theis's numbers for this pumping, and sums its well and that well's images.
// It doesn't say that every image is there, or what the numbers of a closed basin are.
pub spec fn Cone.is_made_for(self, ground: Ground, pumping: Steady) -> Bool {
  Ground { transmissivity_m2_per_day, storage, .. } = ground
  Steady { rate_m3_per_day, duration_days } = pumping
  spread_m2 = 4.0 * transmissivity_m2_per_day * duration_days / storage
  @area.is_around(ground.well, ground.boundaries)
    and identical(@scale_m, rate_m3_per_day / (4.0 * pi * transmissivity_m2_per_day))
    and (@area.basin() is not none or identical((@spread_m2, @even_fall), (spread_m2, 0.0)))
    and (rate_m3_per_day == 0.0 or images.are_of(@area, @wells))
}

// It takes three boundaries to close a basin.
pub spec fn is_open_with_no_river(ground: Ground) -> Bool {
  ground.boundaries.size < 3 and every line in ground.boundaries { line.kind is :barrier }
}

spec fn Cone.only_adds_to_its_well(self) -> Bool {
  0.0 <= @scale_m <= 1e14
    and @even_fall == 0.0
    and @wells.size > 0
    and identical(@wells[0].at, Offset { x: 0.0, y: 0.0 })
    and every well in @wells { well.sign == 1 }
}

// The cone may be asked about `place_count` places inside the aquifer, which have to be within
// `radius_m` of the well. Places beyond a boundary need no sum, so they don't count.
pub fn Cone.new(ground: Ground, pumping: Steady, radius_m: F64, place_count: Size) -> Cone {
  claim if succeeds { 0.0 <= result.scale_m <= 1e14 }
  claim if succeeds and pumping.rate_m3_per_day == 0.0 { result.scale_m == 0.0 }
  claim if succeeds { result.area.is_around(ground.well, ground.boundaries) }
  claim if succeeds and place_count > 0 { result.is_made_for(ground, pumping) }
  claim if succeeds and ground.boundaries.is_empty() { result.wells.size <= 1 }
  claim if succeeds and pumping.rate_m3_per_day > 0.0 and is_open_with_no_river(ground) {
    place_count == 0 or result.only_adds_to_its_well()
  }

  area = Aquifer.around(ground.well, ground.boundaries)
  transmissivity = ground.transmissivity_m2_per_day
  (spread_m2, even_fall) =
    until_settled(area, theis.spread_m2(transmissivity, ground.storage, pumping.duration_days))

  // A well has no effect beyond its reach. No image is nearer to a place than the real well is, so
  // only the places within the real well's reach need any.
  reach_m = (theis.negligible_u * spread_m2).sqrt()
  horizon_m = min(radius_m, reach_m) + reach_m
  wells = if pumping.rate_m3_per_day == 0.0 or place_count == 0 {
    List<Image>()  // There's nothing to sum, however many images the boundaries make.
  } else {
    images.within(area, horizon_m, min(max_images, max_terms / place_count))
      else fail TooManyImages {}
  }

  Cone {
    area,
    scale_m: theis.scale_m(pumping.rate_m3_per_day, transmissivity),
    spread_m2,
    even_fall,
    wells,
  }
}

// In a closed basin, years of pumping would take millions of images. But the cone soon stops
// changing shape. After that a river supplies all of the water, or if there's none, the level falls
// evenly by Qt / SA. So this returns the spread to sum the images for, and the even fall to add.
pub fn until_settled(area: Aquifer, spread_m2: F64) -> (F64, F64) {
  basin = area.basin() else return (spread_m2, 0.0)

  // What's left of the change decays at least as fast as exp(-spread × (π / 4 span)²).
  settled_m2 = theis.negligible_u * (4.0 * basin.span_m / pi).powi(2)
  if spread_m2 <= settled_m2 { return (spread_m2, 0.0) }
  has_river = area.sides.any(side => side.kind is :recharge)
  (settled_m2, if has_river { 0.0 } else { pi * (spread_m2 - settled_m2) / basin.area_m2 })
}

pub fn Cone.drawdown_m(self, at: Offset) -> F64 {
  claim if 0.0 <= @scale_m <= 1e14 { result >= 0.0 }
  claim if @scale_m == 0.0 { result == 0.0 }
  claim identical(result, if @area.contains(at) { @theis_drawdown_m(at) } else { 0.0 })
  claim if @area.contains(at) and @only_adds_to_its_well() {
    result >= @scale_m * w_at(at, @spread_m2)
      and (@wells.size > 1 or result == @scale_m * w_at(at, @spread_m2))
  }

  // The images stand out there, so the sum means nothing. The boundary shields such a place.
  if not @area.contains(at) { return 0.0 }
  total = @superpose(at) + @even_fall

  // On a river the terms cancel, and rounding can leave a little less than nothing.
  fall = Finite(if total < 0.0 { 0.0 } else { total })

  // With only barriers, the sum is at least its first term, and scaling it doesn't change that.
  spec alone = w_at(at, @spread_m2)
  prove if @only_adds_to_its_well() { fall >= alone >= 0.0 and (@wells.size > 1 or fall == alone) }
  proof scaling_keeps_order(@scale_m, alone, fall)
  @scale_m * fall
}

proof fn scaling_keeps_order(scale: F64, low: F64, high: Finite) {
  claim if 0.0 <= scale <= 1e14 and 0.0 <= low <= high { scale * low <= scale * high }
  claim if 0.0 <= scale <= 1e14 and low == high { scale * low == scale * high }
}

// Q / 4πT times the sum over the cone's wells, or zero if that's less.
pub spec fn Cone.theis_drawdown_m(self, at: Offset) -> F64 {
  total = (if @spread_m2 == 0.0 { 0.0 } else { sum_over(@wells, at, @spread_m2) }) + @even_fall
  @scale_m * if total < 0.0 { 0.0 } else { total }
}

// The sum of ±W(u) over these wells.
pub spec fn sum_over(wells: [Image], at: Offset, spread_m2: F64) -> F64 {
  last = wells.last() else return 0.0
  term = F64(last.sign) * w_at(Offset { x: at.x - last.at.x, y: at.y - last.at.y }, spread_m2)
  sum_over(wells[..wells.size - 1], at, spread_m2) + term
}

// W(u) this far from a well, where u = r² / spread, and r is at least 0.1 m.
pub spec fn w_at(gap: Offset, spread_m2: F64) -> F64 {
  if spread_m2 == 0.0 { return 0.0 }
  theis.known_value(max(gap.x * gap.x + gap.y * gap.y, 0.1 * 0.1) / spread_m2) else 0.0
}

fn Cone.superpose(self, at: Offset) -> F64 {
  claim identical(result, if @spread_m2 == 0.0 { 0.0 } else { sum_over(@wells, at, @spread_m2) })
  claim if @only_adds_to_its_well() {
    result >= w_at(at, @spread_m2) >= 0.0 and (@wells.size > 1 or result == w_at(at, @spread_m2))
  }

  if @spread_m2 == 0.0 { return 0.0 }
  var total = 0.0
  for done, well in @wells {
    invariant identical(total, sum_over(@wells[..done], at, @spread_m2))
    invariant if @only_adds_to_its_well() and done > 0 {
      total >= w_at(at, @spread_m2) >= 0.0 and (done > 1 or total == w_at(at, @spread_m2))
    }

    gap = at.minus(well.at)
    prove if @only_adds_to_its_well() and done == 0 { identical(gap, at) }
    u = theis.squared_distance_m2(gap) / @spread_m2
    total += F64(well.sign) * theis.well_function(u)
  }

  total
}
