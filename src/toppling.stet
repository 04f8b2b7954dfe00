// Whether a block would topple off its supports by itself. It may be a carton or an upper pallet.
import ./geometry { Edge, Rectangle }
import ./hull { Direction, Offset }

// It's in half millimeters.
fn offset_from_center(footprint: Rectangle, x: Edge, y: Edge) -> Offset {
  Offset {
    x: 2 * x - footprint.left - footprint.right,
    y: 2 * y - footprint.front - footprint.back,
  }
}

// Whether the support touches the block somewhere past its center, in that direction.
spec fn touches_beyond_center(footprint: Rectangle, support: Rectangle, way: Direction) -> Bool {
  x = if way.x > 0 {
    min(footprint.right, support.right)
  } else {
    max(footprint.left, support.left)
  }

  y = if way.y > 0 {
    min(footprint.back, support.back)
  } else {
    max(footprint.front, support.front)
  }

  footprint.overlaps(support)
    and way.x * (2 * x - footprint.left - footprint.right)
        + way.y * (2 * y - footprint.front - footprint.back)
      > 0
}

// Whichever way the block might fall, a support touches it on that side of its center.
pub spec fn cannot_topple(footprint: Rectangle, supports: [Rectangle]) -> Bool {
  every way: Direction {
    if way.x != 0 or way.y != 0 {
      any support in supports { touches_beyond_center(footprint, support, way) }
    }
  }
}

// The corners of the patches where the supports touch the block.
fn contact_corners(footprint: Rectangle, supports: [Rectangle]) -> List<Offset> {
  claim every corner in result, way: Direction {
    if corner.is_toward(way) {
      any support in supports { touches_beyond_center(footprint, support, way) }
    }
  }

  claim every support in supports, way: Direction {
    if touches_beyond_center(footprint, support, way) {
      any corner in result { corner.is_toward(way) }
    }
  }

  var corners = List<Offset>()
  for at, support in supports {
    invariant every each in supports[..at], way: Direction {
      if touches_beyond_center(footprint, each, way) {
        any corner in corners { corner.is_toward(way) }
      }
    }

    invariant every corner in corners, way: Direction {
      if corner.is_toward(way) {
        any each in supports { touches_beyond_center(footprint, each, way) }
      }
    }

    patch = footprint.intersection(support) else continue
    corners.push(offset_from_center(footprint, patch.left, patch.front))
    corners.push(offset_from_center(footprint, patch.right, patch.front))
    corners.push(offset_from_center(footprint, patch.right, patch.back))
    corners.push(offset_from_center(footprint, patch.left, patch.back))
  }

  corners
}

// Whether the block's center is strictly inside the outline around its contact patches.
pub fn is_center_over_supports(footprint: Rectangle, supports: [Rectangle]) -> Bool {
  claim result == cannot_topple(footprint, supports)

  hull.surround_center(contact_corners(footprint, supports))
}
