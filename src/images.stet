// Image wells, which are the real well's reflections in the boundaries, and their reflections in
// turn. Pumping them all in an endless aquifer has the same effect as the boundaries do.
import ./aquifer { Aquifer, Side }
import ./plane { Offset }

pub type Sign = Int where it == 1 or it == -1

// `path` is the sides that the real well was reflected across to get here, in order.
pub type Image { pub readonly at: Offset, pub readonly sign: Sign, path: ProofOnly<List<Side>> }
  claim identical(@at, place_after(@path))
  claim @sign == product_of_signs(@path)

spec fn place_after(path: [Side]) -> Offset {
  last = path.last() else return Offset { x: 0.0, y: 0.0 }
  last.mirror(place_after(path[..path.size - 1]))
}

spec fn product_of_signs(path: [Side]) -> Int {
  last = path.last() else return 1
  product_of_signs(path[..path.size - 1]) * match last.kind {
    :barrier => 1
    :recharge => -1
  }
}

fn Image.reflect(self, side: Side) -> Image {
  Image { at: side.mirror(@at), sign: @sign * side.kind.sign, path: proof_only(@path + [side]) }
}

// Whether these are the real well, and then reflections of it in this aquifer's own sides.
pub spec fn are_of(area: Aquifer, wells: [Image]) -> Bool {
  wells.size > 0
    and identical(wells[0].at, Offset { x: 0.0, y: 0.0 })
    and wells[0].sign == 1
    and every well in wells { is_reflected_in(area, well) }
}

spec fn is_reflected_in(area: Aquifer, image: Image) -> Bool {
  every crossed in image.path {
    any side in area.sides { identical(side, crossed) }
  }
}

// Returns the real well, and then each of its images that's within `horizon_m` of it. Returns none
// if there are over `max_images`.
//
// Reflecting a point from the well's side of a boundary always takes it farther from the well, so
// nothing beyond the horizon leads back inside it. An image that's past two sides can be reached
// across either, so it's only taken across the first, and no image is counted twice.
pub fn within(area: Aquifer, horizon_m: F64, max_images: Size) -> List<Image>? {
  claim if area.sides.is_empty() { result is some(alone) and alone.size == 1 }
  claim if result is some(wells) { are_of(area, wells) }
  claim if result is some(wells) and area.sides.all(side => side.kind is :barrier) {
    every well in wells { well.sign == 1 }
  }

  var found: List<Image> = [Image { at: Offset { x: 0.0, y: 0.0 }, sign: 1, path: proof_only([]) }]
  var next = 0
  while next < found.size {
    for index, side in area.sides {
      image = found[next].reflect(side)
      first_passed = area.sides.find_where(other => other.overshoot(image.at) > 0.0)
      if first_passed == index and image.at.length() <= horizon_m { found.push(image) }
    }

    if found.size - 1 > max_images { return none }
    next += 1
  }

  found
}
