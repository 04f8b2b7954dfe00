// Whether a center of weight is inside the convex hull of some corners, which is the outline that a
// string would make around them. It's decided in exact integers.
part proofs/hull

// A point relative to the center, in any units so small that it's whole.
pub data Offset { x: i128, y: i128 }

// A way in which something might fall. Its numbers have no limit, so that it can be square to any
// Offset.
pub spec data Direction { x: Int, y: Int }

pub spec fn Offset.is_toward(self, way: Direction) -> Bool { way.x * @x + way.y * @y > 0 }

// Whether it's a direction in which no corner lies past the center.
pub spec fn is_open(corners: [Offset], way: Direction) -> Bool {
  (way.x != 0 or way.y != 0) and every corner in corners { not corner.is_toward(way) }
}

// Whether a line between two corners crosses the x axis to the right of the center (if `side` is 1)
// or to its left (if it's -1).
fn crosses_axis(corners: [Offset], side: Int) -> Bool {
  require side == 1 or side == -1
  claim if result {
    every way: Direction {
      if way.x * side > 0 {
        any corner in corners { corner.is_toward(way) }
      }
    }
  }

  claim if not result {
    any way: Direction { is_open(corners, way) }
  }

  for behind in corners {
    for ahead in corners {
      if ahead.y < 0 <= behind.y and side * (ahead.x * behind.y - ahead.y * behind.x) > 0 {
        return true
      }
    }
  }

  // No corner is past the line from the center to the outermost one, or else none is ahead of it.
  prove if outermost_ahead(corners, side) is some(outermost) {
    is_open(corners, Direction { x: -side * outermost.y, y: side * outermost.x })
  } else {
    is_open(corners, Direction { x: 0, y: -1 })
  }

  false
}

// Whether the center is strictly inside the outline around the corners.
pub fn surround_center(corners: [Offset]) -> Bool {
  claim result == every way: Direction { not is_open(corners, way) }

  prove if not corners.any(corner => corner.y > 0) { is_open(corners, Direction { x: 0, y: 1 }) }
  prove if not corners.any(corner => corner.y < 0) { is_open(corners, Direction { x: 0, y: -1 }) }
  corners.any(corner => corner.y > 0)
    and corners.any(corner => corner.y < 0)
    and crosses_axis(corners, 1)
    and crosses_axis(corners, -1)
}
