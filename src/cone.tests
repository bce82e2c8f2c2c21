// Most of these test what the water has to do at a boundary, and don't mention images at all.
import ./aquifer { Boundary, Kind }
import ./samples { box, is_close, line, origin, sample_proposal, wedge }

fn cone_with(boundaries: [Boundary], duration_days: F64 = 0.5, place_count: Size = 1) -> Cone {
  ground = Ground { ..sample_proposal().ground(), boundaries }
  Cone(ground, Steady { rate_m3_per_day: 1000.0, duration_days }, 1000.0, place_count)
}

test "a barrier adds its image's drawdown, and a river takes it away" {
  // These are Theis's drawdowns at 100 m and 500 m, worked out in 120-digit decimals.
  (real, image) = (2.748040773112264, 1.7242042230982944)
  at = Offset { x: 100.0, y: 0.0 }
  expect is_close(cone_with([line(:barrier, 300.0, 0.0, 0.0)], 100.0).drawdown_m(at), real + image)
  expect is_close(cone_with([line(:recharge, 300.0, 0.0, 0.0)], 100.0).drawdown_m(at), real - image)
}

// Walks along each side, and expects no drawdown at a river and no slope across a barrier.
fn expect_boundaries_hold(boundaries: [Boundary]) {
  depression = cone_with(boundaries)
  for side in depression.area.sides {
    var tried = 0
    for step in -12..=12 {
      along = F64(step) * 41.0
      (edge, inside) = (beside(side, along, 0.0), beside(side, along, 0.001))
      if not (depression.area.contains(edge) and depression.area.contains(inside)) { continue }
      tried += 1
      expect match side.kind {
        :recharge => depression.drawdown_m(edge) < 1e-10
        :barrier => (depression.drawdown_m(edge) - depression.drawdown_m(inside)).abs() < 1e-9
      }
    }

    expect tried > 0
  }

  expect depression.drawdown_m(Offset { x: 5.0, y: 5.0 }) > 1.0
}

fn beside(side: aquifer.Side, along: F64, inward: F64) -> Offset {
  (out, Offset { x, y }) = (side.distance_m - inward, side.outward)
  Offset { x: out * x - along * y, y: out * y + along * x }
}

test "the boundaries hold in a strip, a closed strip and a rectangle" {
  expect_boundaries_hold(box(List.filled_by(each(1..=4), _ => each(Kind.all))))
}

test "the boundaries hold in a corner" {
  expect_boundaries_hold(wedge(each(Kind.all), each(Kind.all), each(90.0, 45.0, 30.0, 18.0)))
  expect_boundaries_hold(wedge(:recharge, :recharge, 60.0))
  expect_boundaries_hold(wedge(:barrier, :barrier, 36.0))
}

test "the boundaries hold in a triangle" {
  kind = each(Kind.all)
  expect_boundaries_hold(wedge(kind, kind, 60.0) + [line(kind, 0.0, 90.0, 110.0)])
  expect_boundaries_hold(wedge(kind, kind, 60.0) + [line(each(Kind.all), 0.0, 90.0, 80.0)])
  expect_boundaries_hold(
    wedge(kind, each(Kind.all), 45.0) + [line(each(Kind.all), 0.0, 90.0, 80.0)]
  )
}

// The steady state in a strip has a closed form, which sums the whole endless row of images.
test "between two rivers, the drawdown settles at the steady state" {
  (width, well_x, x, y) = (400.0, 100.0, 250.0, 80.0)
  bend = (pi * y / width).cosh()
  ratio = (bend - (pi * (x + well_x) / width).cos()) / (bend - (pi * (x - well_x) / width).cos())
  depression = cone_with(box([:recharge, :recharge]), 3650.0)
  expect is_close(depression.drawdown_m(Offset { x: x - well_x, y }), ratio.ln() / pi)
}

// Compares the cone with the sum of every image, well after the basin has settled.
fn expect_same_as_whole_sum(boundaries: [Boundary]) {
  (settled, spread_m2) = (cone_with(boundaries, 100.0), 1e8)
  expect settled.spread_m2 < spread_m2 / 2.0
  wells = images.within(settled.area, 60_000.0, max_images) else panic("too many")
  whole = Cone { ..settled, spread_m2, even_fall: 0.0, wells }
  for at in [
    Offset { x: 5.0, y: 5.0 },
    Offset { x: -30.0, y: -45.0 },
    Offset { x: 90.0, y: 40.0 },
  ] {
    expect whole.drawdown_m(at) > 0.0 and is_close(settled.drawdown_m(at), whole.drawdown_m(at))
  }
}

test "a basin that has settled has the drawdown that all of its images would give" {
  kind = each(Kind.all)
  expect_same_as_whole_sum(box([kind, :barrier, :barrier, :barrier]))
  expect_same_as_whole_sum(wedge(:barrier, :barrier, 60.0) + [line(kind, 0.0, 90.0, 80.0)])
}

test "in a sealed basin, all of the water comes from storage" {
  sealed = box([:barrier, :barrier, :barrier, :barrier])
  at = Offset { x: 200.0, y: 100.0 }
  fall_m = cone_with(sealed, 36_500.0).drawdown_m(at) - cone_with(sealed, 5.0).drawdown_m(at)
  expect is_close(fall_m * 400.0 * 200.0 * 0.001, 1000.0 * 36_495.0)
}

test "a sum that's too long is refused, and not cut short" {
  strip = box([:barrier, :barrier])
  expect cone_with(strip, 1e6, 100).wells.size > 10_000
  expect cone_with(strip, 1e6, 10_000) fails TooManyImages {}
}

// A corner of 180°/n has 2n - 1 images, and here they're all in reach.
fn corner_cone(n: Int, place_count: Size) -> Cone {
  half_angle_deg = 90.0 / F64(n)
  boundaries = [
    line(:barrier, 0.0, -100_000.0, half_angle_deg),
    line(:barrier, 0.0, -100_000.0, 360.0 - half_angle_deg),
  ]

  cone_with(boundaries, 1e4, place_count)
}

test "a sum may have a million images and 100 million terms, and no more" {
  expect corner_cone(500_000, 100).wells.size == 1_000_000
  expect corner_cone(500_001, 1) fails TooManyImages {}
  expect corner_cone(5000, 10_000).wells.size == 10_000
  expect corner_cone(5001, 10_000) fails TooManyImages {}
}

test "whatever the numbers, barriers raise the drawdown and rivers lower it" (
  numbers: Ground,
  pumping: Steady,
) {
  open_aquifer = Ground { ..numbers, well: origin, boundaries: [] }
  at = Offset { x: each(0.0, 300.0), y: 0.0 }
  unbounded_m = Cone(open_aquifer, pumping, 1000.0, 1).drawdown_m(at)
  kind = each(Kind.all)
  bounded = Ground { ..open_aquifer, boundaries: box(List.filled(each(1, 4), kind)) }
  bounded_m = Cone(bounded, pumping, 1000.0, 1).drawdown_m(at)
  expect 0.0 <= bounded_m < F64.infinity()
  expect match kind {
    :barrier => bounded_m >= unbounded_m
    :recharge => bounded_m <= unbounded_m
  }
}
