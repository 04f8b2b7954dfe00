// Whether a carton's or a pallet's center lies within its supports, decided in exact integers.
part proofs/support

import ./geometry { Edge, Rectangle, Region }
import ./layout { Pallet, Pattern, Placement }
import ./stack { Block }
import ./units { max_length }

type Reach = Int where -6 * max_length <= it <= 6 * max_length

// A point relative to a carton's center. It's in half millimeters, since a center may fall on one.
data Offset { x: Reach, y: Reach }

fn offset_from_center(footprint: Rectangle, x: Edge, y: Edge) -> Offset {
  Offset {
    x: 2 * x - footprint.left - footprint.right,
    y: 2 * y - footprint.front - footprint.back,
  }
}

// Whether the support touches the carton somewhere past its center, in the direction (a, b).
spec fn touches_beyond_center(footprint: Rectangle, support: Rectangle, a: Int, b: Int) -> Bool {
  x = if a > 0 { min(footprint.right, support.right) } else { max(footprint.left, support.left) }
  y = if b > 0 { min(footprint.back, support.back) } else { max(footprint.front, support.front) }
  footprint.overlaps(support)
    and a * (2 * x - footprint.left - footprint.right)
        + b * (2 * y - footprint.front - footprint.back)
      > 0
}

// Whichever way the carton might fall, a support touches it on that side of its center.
pub spec fn cannot_topple(footprint: Rectangle, supports: [Rectangle]) -> Bool {
  every a: Int, b: Int {
    if a != 0 or b != 0 {
      any support in supports { touches_beyond_center(footprint, support, a, b) }
    }
  }
}

// The corners of the patches where the supports touch the carton.
fn contact_corners(footprint: Rectangle, supports: [Rectangle]) -> List<Offset> {
  claim every corner in result, a: Int, b: Int {
    if a * corner.x + b * corner.y > 0 {
      any support in supports { touches_beyond_center(footprint, support, a, b) }
    }
  }

  claim every support in supports, a: Int, b: Int {
    if touches_beyond_center(footprint, support, a, b) {
      any corner in result { a * corner.x + b * corner.y > 0 }
    }
  }

  var corners = List<Offset>()
  for at, support in supports {
    invariant every each in supports[..at], a: Int, b: Int {
      if touches_beyond_center(footprint, each, a, b) {
        any corner in corners { a * corner.x + b * corner.y > 0 }
      }
    }

    invariant every corner in corners, a: Int, b: Int {
      if a * corner.x + b * corner.y > 0 {
        any each in supports { touches_beyond_center(footprint, each, a, b) }
      }
    }

    patch = footprint.intersection(support) else continue
    corners.push(offset_from_center(footprint, patch.left, patch.front))
    corners.push(offset_from_center(footprint, patch.right, patch.front))
    corners.push(offset_from_center(footprint, patch.right, patch.back))
    corners.push(offset_from_center(footprint, patch.left, patch.back))
  }

  corners
}

// Whether a line between two corners crosses the x axis to the right of the center (if `side` is 1)
// or to its left (if it's -1).
fn crosses_axis(corners: [Offset], side: Int) -> Bool {
  require side == 1 or side == -1
  claim if result {
    every a: Int, b: Int {
      if a * side > 0 {
        any corner in corners { a * corner.x + b * corner.y > 0 }
      }
    }
  }

  claim if not result {
    any a: Int, b: Int { is_open(corners, a, b) }
  }

  for behind in corners {
    for ahead in corners {
      if ahead.y < 0 <= behind.y and side * (ahead.x * behind.y - ahead.y * behind.x) > 0 {
        return true
      }
    }
  }

  // The carton can fall over the line from its center to the outermost corner, or else forward.
  prove if outermost_ahead(corners, side) is some(outermost) {
    is_open(corners, -side * outermost.y, side * outermost.x)
  } else {
    is_open(corners, 0, -1)
  }

  false
}

// Whether the carton's center is strictly inside the convex outline of its contact patches.
pub fn is_supported(footprint: Rectangle, supports: [Rectangle]) -> Bool {
  claim result == cannot_topple(footprint, supports)

  corners = contact_corners(footprint, supports)
  prove every a: Int, b: Int {
    if is_open(corners, a, b) { not cannot_topple(footprint, supports) }
  }

  prove if not corners.any(corner => corner.y > 0) { is_open(corners, 0, 1) }
  prove if not corners.any(corner => corner.y < 0) { is_open(corners, 0, -1) }
  corners.any(corner => corner.y > 0)
    and corners.any(corner => corner.y < 0)
    and crosses_axis(corners, 1)
    and crosses_axis(corners, -1)
}

// What the cartons at a level may rest on.
pub fn supports_under(pallet: Pallet, pattern: Pattern, level: Size) -> List<Rectangle> {
  claim result
    == if level == 0 {
      pallet.deck().parts
    } else {
      pattern.tiers[(level - 1) % pattern.tiers.size].placements.map(
        placement => placement.footprint()
      )
    }

  if level == 0 { return pallet.deck().parts }
  pattern.tier_at(level - 1).placements.map(placement => placement.footprint())
}

pub data Unsupported { level: Size, placement: Placement }

pub spec fn is_level_supported(pallet: Pallet, pattern: Pattern, level: Size) -> Bool {
  every placement in pattern.tiers[level % pattern.tiers.size].placements {
    cannot_topple(placement.footprint(), supports_under(pallet, pattern, level))
  }
}

// The carton is in the pattern at that level, it can fall, and none below it can.
pub spec fn is_lowest_unsupported(pallet: Pallet, pattern: Pattern, found: Unsupported) -> Bool {
  pattern.tiers[found.level % pattern.tiers.size].placements.has(found.placement)
    and not cannot_topple(found.placement.footprint(), supports_under(pallet, pattern, found.level))
    and every level in 0..found.level { is_level_supported(pallet, pattern, level) }
}

// The lowest carton whose center is outside its supports, in a stack of that many tiers.
pub fn find_unsupported(pallet: Pallet, pattern: Pattern, tiers: Size) -> Unsupported? {
  claim if result is none {
    every level in 0..tiers { is_level_supported(pallet, pattern, level) }
  }

  claim if result is some(found) {
    found.level < tiers and is_lowest_unsupported(pallet, pattern, found)
  }

  for level in 0..tiers {
    supports = supports_under(pallet, pattern, level)
    for placement in pattern.tier_at(level).placements {
      if not is_supported(placement.footprint(), supports) {
        return Unsupported { level, placement }
      }
    }
  }

  none
}

// Where a pallet's underside touches the top tier of a stack that high.
pub fn supports_of_pallet(pallet: Pallet, pattern: Pattern, tiers: Size) -> List<Rectangle> {
  require tiers > 0
  claim every x: Int, y: Int {
    (any area in result { area.covers(x, y) })
      == (pallet.underside().covers(x, y)
        and any placement in pattern.tiers[(tiers - 1) % pattern.tiers.size].placements {
          placement.occupies(x, y)
        })
  }

  underside = pallet.underside()
  supports_under(pallet, pattern, tiers)
    .flat_map(top => underside.intersection(Region.of(top)).parts)
}

// Whether a pallet that's put on a stack that high has its center strictly inside its supports.
pub fn is_pallet_supported(pallet: Pallet, pattern: Pattern, tiers: Size) -> Bool {
  require tiers > 0
  claim result == cannot_topple(pallet.outline(), supports_of_pallet(pallet, pattern, tiers))

  is_supported(pallet.outline(), supports_of_pallet(pallet, pattern, tiers))
}

// Whichever way a pallet on the floor might fall, a corner of a runner is on that side of the
// center of weight of the pallet and its load. Both sides are multiplied by twice that weight.
pub spec fn stays_on_runners(pallet: Pallet, load: [Block]) -> Bool {
  own = pallet.weight else 0
  weight = own + load.sum(block => block.weight())
  moment_x = own * pallet.length
    + load.sum(block => block.weight() * (block.footprint().left + block.footprint().right))
  moment_y = own * pallet.width
    + load.sum(block => block.weight() * (block.footprint().front + block.footprint().back))
  every a: Int, b: Int {
    if a != 0 or b != 0 {
      any runner in pallet.underside().parts {
        x = if a > 0 { runner.right } else { runner.left }
        y = if b > 0 { runner.back } else { runner.front }
        a * (2 * x * weight - moment_x) + b * (2 * y * weight - moment_y) > 0
      }
    }
  }
}
