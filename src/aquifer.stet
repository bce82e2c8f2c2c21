// The part of the map that a well draws from: its own side of each boundary. Places here are
// offsets from that well.
import json { Json }
import ./plane { Location, Offset, rounding_slack_m }
import ./theis { well_radius_m }

// This lets 180°/7 be written as a decimal. It has to be tiny, since the error grows with each of
// thousands of reflections.
const angle_slack_deg = 1e-9

pub table Kind | sign: Int {
  barrier      | 1
  recharge     | -1
}

pub type Bearing = F64 where 0.0 <= it <= 360.0

// An endless straight line. Its bearing is clockwise from north.
pub data Boundary is Json { kind: Kind, through: Location, bearing_deg: Bearing }

// A boundary as it's seen from the well. `outward` is the unit vector that points straight at it,
// and `outward_deg` is that vector's bearing.
pub data Side { kind: Kind, distance_m: F64, outward: Offset, outward_deg: F64 }

// How far a place is past this side. It's negative on the well's side.
pub fn Side.overshoot(self, at: Offset) -> F64 { @outward.dot(at) - @distance_m }

pub fn Side.mirror(self, at: Offset) -> Offset {
  shift = 2.0 * @overshoot(at)
  Offset { x: at.x - shift * @outward.x, y: at.y - shift * @outward.y }
}

// An aquifer that image wells can model. There's no way to make any other kind.
pub type Aquifer { pub readonly sides: List<Side> }

// Why some boundaries can't be modeled. Each Int is a position in their list.
pub type BadLayout =
  | touches_well(Int)
  | same_side(Int, Int)
  | bad_angle(Int, Int, F64)
  | bad_mixed_angle(Int, Int, F64)

// Whether image wells can model these boundaries: none touches the well, and each two fit.
pub spec fn can_model(well: Location, boundaries: [Boundary]) -> Bool {
  every index in 0..boundaries.size { fits_earlier(well, boundaries, index) }
}

spec fn fits_earlier(well: Location, boundaries: [Boundary], index: Int) -> Bool {
  require 0 <= index < boundaries.size

  side = seen_from(well, boundaries[index])
  not side.distance_m < well_radius_m - rounding_slack_m
    and every earlier in 0..index { fit_together(seen_from(well, boundaries[earlier]), side) }
}

// Two sides fit if the well is between them and they're parallel, or they meet at 180°/n. A barrier
// and a river have to meet at 90°/n.
spec fn fit_together(a: Side, b: Side) -> Bool {
  opaque
  angle = angle_deg(a, b)
  is_corner = angle < 180.0 - angle_slack_deg and divides(angle, 180.0)
  angle <= angle_slack_deg or (is_corner and (a.kind == b.kind or divides(angle, 90.0)))
}

// Whether a place is on the far side of any of these boundaries from the well.
pub spec fn is_beyond(well: Location, boundaries: [Boundary], at: Offset) -> Bool {
  any boundary in boundaries {
    not seen_from(well, boundary).overshoot(at) <= rounding_slack_m
  }
}

// Whether the aquifer has one side for each of these boundaries, of that boundary's kind.
pub spec fn Aquifer.is_around(self, well: Location, boundaries: [Boundary]) -> Bool {
  @sides.size == boundaries.size and every i, boundary in boundaries {
    identical(@sides[i], seen_from(well, boundary)) and @sides[i].kind == boundary.kind
  }
}

pub fn Aquifer.around(well: Location, boundaries: [Boundary]) -> Aquifer {
  claim succeeds == can_model(well, boundaries)
  claim if succeeds { result.is_around(well, boundaries) }

  var sides = List<Side>()
  for index, boundary in boundaries {
    invariant sides.size == index
    invariant every i in 0..index { identical(sides[i], seen_from(well, boundaries[i])) }
    invariant every i in 0..index { fits_earlier(well, boundaries, i) }

    side = seen_from(well, boundary)
    prove if can_model(well, boundaries) { fits_earlier(well, boundaries, index) }
    if side.distance_m < well_radius_m - rounding_slack_m { fail BadLayout.touches_well(index) }
    sides.push(side)
    for earlier in 0..index {
      invariant every i in 0..earlier { fit_together(seen_from(well, boundaries[i]), side) }

      check_pair(sides, earlier, index)
    }
  }

  Aquifer { sides }
}

// A place that's on a boundary counts as inside, since a barrier's drawdown is greatest there.
pub fn Aquifer.contains(self, at: Offset) -> Bool {
  @sides.all(side => side.overshoot(at) <= rounding_slack_m)
}

pub proof fn outside_is_beyond(area: Aquifer, well: Location, boundaries: [Boundary], at: Offset) {
  claim if area.is_around(well, boundaries) {
    area.contains(at) == not is_beyond(well, boundaries, at)
  }
}

// An aquifer that's closed all round. `span_m` is the longest distance across it.
pub data Basin { area_m2: F64, span_m: F64 }

// Returns none if the aquifer is open in some direction. The only layouts with over two sides are a
// triangle, a rectangle, and a strip that's closed at one end.
pub fn Aquifer.basin(self) -> Basin? {
  if @sides.size < 3 { return none }
  ring = @sides.sorted_by(side => side.outward.y.atan2(side.outward.x))
  var corners = List<Offset>()
  for i, side in ring { corners.push(try corner_of(side, ring[(i + 1) % ring.size])) }

  var area_m2 = 0.0, span_m = 0.0
  for i, corner in corners {
    area_m2 += corner.cross(corners[(i + 1) % corners.size]) / 2.0
    for other in corners { span_m = max(span_m, corner.minus(other).length()) }
  }

  Basin { area_m2, span_m }
}

fn corner_of(a: Side, b: Side) -> Offset? {
  if angle_deg(a, b) <= angle_slack_deg { return none }
  determinant = a.outward.cross(b.outward)
  Offset {
    x: (a.distance_m * b.outward.y - b.distance_m * a.outward.y) / determinant,
    y: (b.distance_m * a.outward.x - a.distance_m * b.outward.x) / determinant,
  }
}

fn seen_from(well: Location, boundary: Boundary) -> Side {
  toward = boundary.through.offset_from(well)
  is_to_the_right = Offset.at_bearing(boundary.bearing_deg + 90.0).dot(toward) > 0.0
  outward_deg = boundary.bearing_deg + if is_to_the_right { 90.0 } else { -90.0 }
  outward = Offset.at_bearing(outward_deg)
  Side { kind: boundary.kind, distance_m: outward.dot(toward), outward, outward_deg }
}

// The angle of the corner that two sides make around the well. If they're parallel, it's 0 when the
// well is between them, and otherwise 180.
fn angle_deg(a: Side, b: Side) -> F64 {
  turn = (a.outward_deg - b.outward_deg).abs()
  (180.0 - if turn > 360.0 { turn - 360.0 } else { turn }).abs()
}

// Reflections of a corner only fit around it if its angle is 180°/n. At any other, some images
// would land inside the aquifer. If the two kinds differ, n also has to be even, or one image would
// get both signs, depending on the way round that it's reached.
fn check_pair(sides: [Side], first: Int, second: Int) {
  claim succeeds == fit_together(sides[first], sides[second])

  angle = angle_deg(sides[first], sides[second])
  if angle <= angle_slack_deg { return }
  if angle >= 180.0 - angle_slack_deg { fail BadLayout.same_side(first, second) }
  if not divides(angle, 180.0) { fail BadLayout.bad_angle(first, second, angle) }
  if sides[first].kind != sides[second].kind and not divides(angle, 90.0) {
    fail BadLayout.bad_mixed_angle(first, second, angle)
  }
}

fn divides(angle: F64, whole: F64) -> Bool {
  (angle - whole / (whole / angle).round()).abs() <= angle_slack_deg
}
