// Whether a carton's or a pallet's center lies within its supports, decided in exact integers.
part proofs/support

import ./geometry { Edge, Rectangle, Region }
import ./layout { Pallet, Pattern, Placement }
import ./stack { Block }

// A point relative to a center of weight, in units so small that it's whole. For a carton they're
// half millimeters, and for a loaded pallet, half millimeters divided by its grams.
data Offset { x: i128, y: i128 }

// A way in which something might fall. Its numbers have no limit, so that it can be square to any
// Offset.
spec data Direction { x: Int, y: Int }

spec fn Offset.is_toward(self, way: Direction) -> Bool { way.x * @x + way.y * @y > 0 }

fn offset_from_center(footprint: Rectangle, x: Edge, y: Edge) -> Offset {
  Offset {
    x: 2 * x - footprint.left - footprint.right,
    y: 2 * y - footprint.front - footprint.back,
  }
}

// Whether the support touches the carton somewhere past its center, in that direction.
spec fn touches_beyond_center(footprint: Rectangle, support: Rectangle, way: Direction) -> Bool {
  x = if way.x > 0 {
    min(footprint.right, support.right)
  } else {
    max(footprint.left, support.left)
  }

  y = if way.y > 0 {
    min(footprint.back, support.back)
  } else {
    max(footprint.front, support.front)
  }

  footprint.overlaps(support)
    and way.x * (2 * x - footprint.left - footprint.right)
        + way.y * (2 * y - footprint.front - footprint.back)
      > 0
}

// Whichever way the carton might fall, a support touches it on that side of its center.
pub spec fn cannot_topple(footprint: Rectangle, supports: [Rectangle]) -> Bool {
  every way: Direction {
    if way.x != 0 or way.y != 0 {
      any support in supports { touches_beyond_center(footprint, support, way) }
    }
  }
}

// The corners of the patches where the supports touch the carton.
fn contact_corners(footprint: Rectangle, supports: [Rectangle]) -> List<Offset> {
  claim every corner in result, way: Direction {
    if corner.is_toward(way) {
      any support in supports { touches_beyond_center(footprint, support, way) }
    }
  }

  claim every support in supports, way: Direction {
    if touches_beyond_center(footprint, support, way) {
      any corner in result { corner.is_toward(way) }
    }
  }

  var corners = List<Offset>()
  for at, support in supports {
    invariant every each in supports[..at], way: Direction {
      if touches_beyond_center(footprint, each, way) {
        any corner in corners { corner.is_toward(way) }
      }
    }

    invariant every corner in corners, way: Direction {
      if corner.is_toward(way) {
        any each in supports { touches_beyond_center(footprint, each, way) }
      }
    }

    patch = footprint.intersection(support) else continue
    corners.push(offset_from_center(footprint, patch.left, patch.front))
    corners.push(offset_from_center(footprint, patch.right, patch.front))
    corners.push(offset_from_center(footprint, patch.right, patch.back))
    corners.push(offset_from_center(footprint, patch.left, patch.back))
  }

  corners
}

// Whether a line between two corners crosses the x axis to the right of the center (if `side` is 1)
// or to its left (if it's -1).
fn crosses_axis(corners: [Offset], side: Int) -> Bool {
  require side == 1 or side == -1
  claim if result {
    every way: Direction {
      if way.x * side > 0 {
        any corner in corners { corner.is_toward(way) }
      }
    }
  }

  claim if not result {
    any way: Direction { is_open(corners, way) }
  }

  for behind in corners {
    for ahead in corners {
      if ahead.y < 0 <= behind.y and side * (ahead.x * behind.y - ahead.y * behind.x) > 0 {
        return true
      }
    }
  }

  // The carton can fall over the line from its center to the outermost corner, or else forward.
  prove if outermost_ahead(corners, side) is some(outermost) {
    is_open(corners, Direction { x: -side * outermost.y, y: side * outermost.x })
  } else {
    is_open(corners, Direction { x: 0, y: -1 })
  }

  false
}

// Whether the center is strictly inside the convex outline around the corners.
fn surround_center(corners: [Offset]) -> Bool {
  claim result == every way: Direction { not is_open(corners, way) }

  prove if not corners.any(corner => corner.y > 0) { is_open(corners, Direction { x: 0, y: 1 }) }
  prove if not corners.any(corner => corner.y < 0) { is_open(corners, Direction { x: 0, y: -1 }) }
  corners.any(corner => corner.y > 0)
    and corners.any(corner => corner.y < 0)
    and crosses_axis(corners, 1)
    and crosses_axis(corners, -1)
}

// Whether the carton's center is strictly inside the convex outline of its contact patches.
pub fn is_supported(footprint: Rectangle, supports: [Rectangle]) -> Bool {
  claim result == cannot_topple(footprint, supports)

  surround_center(contact_corners(footprint, supports))
}

// What the cartons at a level may rest on.
pub fn supports_under(pallet: Pallet, pattern: Pattern, level: Size) -> List<Rectangle> {
  claim result
    == if level == 0 {
      pallet.deck().parts
    } else {
      pattern.tiers[(level - 1) % pattern.tiers.size].placements.map(
        placement => placement.footprint()
      )
    }

  if level == 0 { return pallet.deck().parts }
  pattern.tier_at(level - 1).placements.map(placement => placement.footprint())
}

pub data Unsupported { level: Size, placement: Placement }

pub spec fn is_level_supported(pallet: Pallet, pattern: Pattern, level: Size) -> Bool {
  every placement in pattern.tiers[level % pattern.tiers.size].placements {
    cannot_topple(placement.footprint(), supports_under(pallet, pattern, level))
  }
}

// The carton is in the pattern at that level, it can fall, and none below it can.
pub spec fn is_lowest_unsupported(pallet: Pallet, pattern: Pattern, found: Unsupported) -> Bool {
  pattern.tiers[found.level % pattern.tiers.size].placements.has(found.placement)
    and not cannot_topple(found.placement.footprint(), supports_under(pallet, pattern, found.level))
    and every level in 0..found.level { is_level_supported(pallet, pattern, level) }
}

// The lowest carton whose center is outside its supports, in a stack of that many tiers.
pub fn find_unsupported(pallet: Pallet, pattern: Pattern, tiers: Size) -> Unsupported? {
  claim if result is none {
    every level in 0..tiers { is_level_supported(pallet, pattern, level) }
  }

  claim if result is some(found) {
    found.level < tiers and is_lowest_unsupported(pallet, pattern, found)
  }

  for level in 0..tiers {
    supports = supports_under(pallet, pattern, level)
    for placement in pattern.tier_at(level).placements {
      if not is_supported(placement.footprint(), supports) {
        return Unsupported { level, placement }
      }
    }
  }

  none
}

// Where a pallet's underside touches the top tier of a stack that high.
pub fn supports_of_pallet(pallet: Pallet, pattern: Pattern, tiers: Size) -> List<Rectangle> {
  require tiers > 0
  claim every x: Int, y: Int {
    (any area in result { area.covers(x, y) })
      == (pallet.underside().covers(x, y)
        and any placement in pattern.tiers[(tiers - 1) % pattern.tiers.size].placements {
          placement.occupies(x, y)
        })
  }

  underside = pallet.underside()
  supports_under(pallet, pattern, tiers)
    .flat_map(top => underside.intersection(Region.of(top)).parts)
}

// Whether a pallet that's put on a stack that high has its center strictly inside its supports.
pub fn is_pallet_supported(pallet: Pallet, pattern: Pattern, tiers: Size) -> Bool {
  require tiers > 0
  claim result == cannot_topple(pallet.outline(), supports_of_pallet(pallet, pattern, tiers))

  is_supported(pallet.outline(), supports_of_pallet(pallet, pattern, tiers))
}

// A center of weight is at (x, y) divided by twice the weight.
spec data Center { weight: Int, x: Int, y: Int }

spec fn center_of(pallet: Pallet, load: [Block]) -> Center {
  own = pallet.weight else 0
  Center {
    weight: own + load.sum(block => block.weight()),
    x: own * pallet.length
      + load.sum(block => block.weight() * (block.footprint().left + block.footprint().right)),
    y: own * pallet.width
      + load.sum(block => block.weight() * (block.footprint().front + block.footprint().back)),
  }
}

spec fn reaches_beyond(runner: Rectangle, center: Center, way: Direction) -> Bool {
  x = if way.x > 0 { runner.right } else { runner.left }
  y = if way.y > 0 { runner.back } else { runner.front }
  way.x * (2 * x * center.weight - center.x) + way.y * (2 * y * center.weight - center.y) > 0
}

// Whichever way a pallet on the floor might fall, a runner reaches to that side of the center of
// weight of the pallet and its load.
pub spec fn stays_on_runners(pallet: Pallet, load: [Block]) -> Bool {
  opaque
  every way: Direction {
    if way.x != 0 or way.y != 0 {
      any runner in pallet.underside().parts {
        reaches_beyond(runner, center_of(pallet, load), way)
      }
    }
  }
}

// Whether the center of weight of a pallet and its load is strictly inside the convex outline
// around its runners. A pile has the same center as each of its pallets.
pub fn is_on_runners(pallet: Pallet, load: [Block]) -> Bool {
  claim result == stays_on_runners(pallet, load)

  own = pallet.weight else 0
  var weight: i128 = own, x: i128 = own * pallet.length, y: i128 = own * pallet.width
  for at, block in load {
    invariant Center { weight, x, y } == center_of(pallet, load[..at]) and weight >= 0

    footprint = block.footprint()
    weight += block.weight()
    x += block.weight() * (footprint.left + footprint.right)
    y += block.weight() * (footprint.front + footprint.back)
  }

  surround_center(runner_corners(pallet.underside().parts, weight, x, y))
}

fn runner_corners(runners: [Rectangle], weight: i128, x: i128, y: i128) -> List<Offset> {
  proved require weight >= 0
  claim every way: Direction {
    (any corner in result { corner.is_toward(way) })
      == any runner in runners { reaches_beyond(runner, Center { weight, x, y }, way) }
  }

  var corners = List<Offset>()
  for runner in runners {
    (left, right) = (2 * runner.left * weight - x, 2 * runner.right * weight - x)
    (front, back) = (2 * runner.front * weight - y, 2 * runner.back * weight - y)
    prove left <= right and front <= back
    prove every way: Direction {
      reaches_beyond(runner, Center { weight, x, y }, way)
        == (Offset { x: left, y: front }.is_toward(way)
          or Offset { x: right, y: front }.is_toward(way)
          or Offset { x: right, y: back }.is_toward(way)
          or Offset { x: left, y: back }.is_toward(way))
    }

    corners.push(Offset { x: left, y: front })
    corners.push(Offset { x: right, y: front })
    corners.push(Offset { x: right, y: back })
    corners.push(Offset { x: left, y: back })
  }

  corners
}
