// The cone of depression: the drawdown that a proposed well causes anywhere in its aquifer.
import math { pi }
import ./aquifer { Aquifer, well_radius_m }
import ./images { Image }
import ./plane { Offset }
import ./proposal { Proposal }
import ./theis

const max_images = 1_000_000

// This many values of the well function take a few seconds.
const max_terms = 100_000_000

// The sum has too many terms to work out. Stopping it early would understate the drawdown.
pub data TooManyImages {}

// This rules out NaN, which is over no limit and so would pass any check.
type Finite = F64 where 0.0 <= it <= 1e30

pub type Cone {
  pub readonly area: Aquifer,
  pub readonly scale_m: F64,  // Q / 4πT
  spread_m2: F64,             // 4Tt / S, so that u = r² / spread
  even_fall: F64,             // in units of `scale_m`
  wells: List<Image>,
}

// The cone may be asked about `place_count` places, which have to be within `radius_m` of the well.
pub fn Cone.new(proposed: Proposal, radius_m: F64, place_count: Size) -> Cone {
  claim if succeeds { 0.0 <= result.scale_m <= 1e14 }
  claim if succeeds and proposed.rate_m3_per_day == 0.0 { result.scale_m == 0.0 }

  area = Aquifer.around(proposed.well, proposed.boundaries)
  transmissivity = proposed.transmissivity_m2_per_day
  (spread_m2, even_fall) =
    until_settled(area, 4.0 * transmissivity * proposed.duration_days / proposed.storage)

  // A well has no effect beyond its reach. No image is nearer to a place than the real well is, so
  // only the places within the real well's reach need any.
  reach_m = (theis.negligible_u * spread_m2).sqrt()
  horizon_m = min(radius_m, reach_m) + reach_m
  wells = if proposed.rate_m3_per_day == 0.0 {
    List<Image>()  // There's nothing to sum, however many images the boundaries make.
  } else {
    images.within(area, horizon_m, min(max_images, max_terms / max(place_count, 1)))
      else fail TooManyImages {}
  }

  Cone {
    area,
    scale_m: proposed.rate_m3_per_day / (4.0 * pi * transmissivity),
    spread_m2,
    even_fall,
    wells,
  }
}

// In a closed basin, years of pumping would take millions of images. But the cone soon stops
// changing shape. After that a river supplies all of the water, or if there's none, the level falls
// evenly by Qt / SA. So this returns the spread to sum the images for, and the even fall to add.
fn until_settled(area: Aquifer, spread_m2: F64) -> (F64, F64) {
  basin = area.basin() else return (spread_m2, 0.0)

  // What's left of the change decays at least as fast as exp(-spread × (π / 4 span)²).
  settled_m2 = theis.negligible_u * (4.0 * basin.span_m / pi).powi(2)
  if spread_m2 <= settled_m2 { return (spread_m2, 0.0) }
  has_river = area.sides.any(side => side.kind is :recharge)
  (settled_m2, if has_river { 0.0 } else { pi * (spread_m2 - settled_m2) / basin.area_m2 })
}

pub fn Cone.drawdown_m(self, at: Offset) -> F64 {
  claim if 0.0 <= @scale_m <= 1e14 { result >= 0.0 }
  claim if @scale_m == 0.0 { result == 0.0 }

  // The images stand out there, so the sum means nothing. The boundary shields such a place.
  if not @area.contains(at) { return 0.0 }
  total = @superpose(at) + @even_fall

  // On a river the terms cancel, and rounding can leave a little less than nothing.
  @scale_m * Finite(if total < 0.0 { 0.0 } else { total })
}

fn Cone.superpose(self, at: Offset) -> F64 {
  if @spread_m2 == 0.0 { return 0.0 }
  var total = 0.0
  for well in @wells {
    gap = at.minus(well.at)
    u = max(gap.dot(gap), well_radius_m * well_radius_m) / @spread_m2
    total += F64(well.sign) * theis.well_function(u)
  }

  total
}
