import ./samples { box, is_close, line, origin, wedge }

fn side_count(boundaries: [Boundary]) -> Int { Aquifer.around(origin, boundaries).sides.size }

test "two boundaries of one kind may meet at 180°/n" {
  kind = each(Kind.all)
  expect side_count(wedge(kind, kind, each(90.0, 60.0, 45.0, 36.0, 30.0, 25.714285714))) == 2
}

test "any other angle is refused" {
  angle = each(70.0, 89.5, 120.0, 135.0, 179.0)
  expect side_count(wedge(:barrier, :barrier, angle)) fails BadLayout.bad_angle(0, 1, found)
    and found == angle
}

test "every allowed angle may be off by under a billionth of a degree, and by no more" {
  direction = each(1.0, -1.0)
  (second, whole) = each((Kind.barrier, 180.0), (Kind.recharge, 90.0))
  for n in 2..=7 {
    angle = whole / F64(n)
    expect side_count(wedge(:barrier, second, angle + direction * 0.9e-9)) == 2
    for off in [1.1e-9, 1e-8, 0.005] {
      expect side_count(wedge(:barrier, second, angle + direction * off)) fails :bad_angle(0, 1, _)
    }
  }
}

test "a barrier and a river may only meet at 90°/n" {
  expect side_count(wedge(:barrier, :recharge, each(90.0, 45.0, 30.0, 22.5))) == 2
  expect side_count(wedge(:barrier, :recharge, each(60.0, 36.0))) fails :bad_mixed_angle(0, 1, _)
}

test "it's the angle around the well that counts" {
  in_the_wide_corner = Location { x: -500.0, y: -400.0 }
  expect Aquifer.around(in_the_wide_corner, wedge(:barrier, :barrier, 60.0)) fails :bad_angle(
    0,
    1,
    _,
  )
}

test "parallel boundaries need the well between them, whichever way they point" {
  east = line(:barrier, 100.0, 0.0, each(0.0, 180.0, 360.0))
  bearing = each(0.0, 180.0, 360.0)
  expect side_count([east, line(:recharge, -50.0, 7.0, bearing)]) == 2
  expect side_count([east, line(:recharge, 200.0, 7.0, bearing)]) fails :same_side(0, 1)
  expect side_count([east, east]) fails :same_side(0, 1)
}

test "a boundary can't run through the well" {
  expect side_count([line(:barrier, 50.0, 50.0, 45.0)]) fails :touches_well(0)
  expect side_count([line(:barrier, 0.1, 50.0, 0.0)]) == 1
}

test "the aquifer is the well's side of each boundary, and the boundary itself" {
  area = Aquifer.around(origin, [line(:barrier, 100.0, 0.0, each(45.0, 225.0))])
  expect area.contains(Offset { x: -5000.0, y: 0.0 })
  for i in 0..100 {
    expect area.contains(Offset { x: 100.0 + F64(i), y: F64(i) })
  }

  expect not area.contains(Offset { x: 100.001, y: 0.0 })
}

test "only a rectangle or a triangle is a basin" {
  rectangle = box([:barrier, :recharge, :barrier, :barrier])
  expect Aquifer.around(origin, rectangle[..each(0..4)]).basin() is none
  expect Aquifer.around(origin, rectangle).basin() is some(basin)
    and is_close(basin.area_m2, 400.0 * 200.0)
    and is_close(basin.span_m, F64(400.0).hypot(200.0))

  triangle = [rectangle[1], rectangle[3], line(:barrier, 200.0, -50.0, 135.0)]
  expect Aquifer.around(origin, triangle).basin() is some(half)
    and is_close(half.area_m2, 300.0 * 300.0 / 2.0)
    and is_close(half.span_m, F64(300.0).hypot(300.0))
}
