import ./aquifer { Boundary, Kind }
import ./samples { box, line, origin, wedge }

// Each image as (x, y, sign), to the nearest meter, sorted.
fn images_of(boundaries: [Boundary], horizon_m: F64 = 1e6) -> List<(Int, Int, Int)> {
  found = within(Aquifer.around(origin, boundaries), horizon_m, 1000) else panic("too many")
  found.map(image => (nearest(image.at.x), nearest(image.at.y), Int(image.sign))).sorted()
}

fn nearest(meters: F64) -> Int { meters.round().to_int() else panic("it isn't finite") }

expect images_of([]) == [(0, 0, 1)]
expect images_of([line(:barrier, 100.0, 30.0, 0.0)]) == [(0, 0, 1), (200, 0, 1)]
expect images_of([line(:recharge, 100.0, 0.0, 135.0)]) == [(0, 0, 1), (100, 100, -1)]

test "the image across a corner has the product of the two signs" {
  for (east, north, signs) in [
    (Kind.barrier, Kind.barrier, (1, 1, 1)),
    (Kind.barrier, Kind.recharge, (1, -1, -1)),
    (Kind.recharge, Kind.barrier, (-1, 1, -1)),
    (Kind.recharge, Kind.recharge, (-1, -1, 1)),
  ] {
    corner = [line(east, 100.0, 0.0, 0.0), line(north, 0.0, 30.0, 90.0)]
    expect images_of(corner) == [(0, 0, 1), (0, 60, signs.1), (200, 0, signs.0), (200, 60, signs.2)]
  }
}

test "a corner of 180°/n has 2n wells, each in its own place" {
  n = each(2..12)
  found = images_of(wedge(:recharge, :recharge, 180.0 / F64(n)))
  expect found.size == 2 * n and Set.of(found).size == 2 * n
  expect found.sum(image => image.2) == 0
}

test "a strip's images go on to the horizon" {
  expect images_of(box([:barrier, :recharge]), 1500.0) == [
    (-1000, 0, 1),
    (-800, 0, -1),
    (-200, 0, -1),
    (0, 0, 1),
    (600, 0, 1),
    (800, 0, -1),
    (1400, 0, -1),
  ]
}

test "a rectangle's images are the grid of its two strips' images" {
  kinds = [each(Kind.all), each(Kind.all), each(Kind.all), each(Kind.all)]
  sides = box(kinds)
  var grid = List<(Int, Int, Int)>()
  for (x, _, across) in images_of(sides[..2], 2950.0) {
    for (_, y, along) in images_of(sides[2..], 2950.0) {
      if x * x + y * y <= 2950 * 2950 { grid.push((x, y, across * along)) }
    }
  }

  expect images_of(sides, 2950.0) == grid
}

test "too many images give none, and not a shorter list" {
  strip = Aquifer.around(origin, box([:barrier, :barrier]))
  expect within(strip, 1500.0, 6)?.size == 7
  expect within(strip, 1500.0, 5) is none
}
