// Exact geometry of rectangles, seen from above.
import ./units { Length, Position, max_length }

pub type Edge = Int where -max_length <= it <= 2 * max_length

pub data Rectangle { left: Edge, right: Edge, front: Edge, back: Edge }
  where left < right and front < back

pub fn Rectangle.at(x: Position, y: Position, along_x: Length, along_y: Length) -> Rectangle {
  Rectangle { left: x, right: x + along_x, front: y, back: y + along_y }
}

pub fn Rectangle.area(self) -> Int { (@right - @left) * (@back - @front) }

// Whether the rectangle covers the square millimeter whose front left corner is at (x, y).
pub spec fn Rectangle.covers(self, x: Int, y: Int) -> Bool {
  @left <= x < @right and @front <= y < @back
}

// Rectangles that only touch don't overlap.
pub fn Rectangle.overlaps(self, other: Rectangle) -> Bool {
  claim result == any x: Int, y: Int { @covers(x, y) and other.covers(x, y) }

  left = max(@left, other.left)
  front = max(@front, other.front)
  is_shared = left < min(@right, other.right) and front < min(@back, other.back)
  prove is_shared == (@covers(left, front) and other.covers(left, front))
  is_shared
}

pub fn Rectangle.intersection(self, other: Rectangle) -> Rectangle? {
  claim (result is not none) == @overlaps(other)
  claim if result is some(both) {
    every x: Int, y: Int { both.covers(x, y) == (@covers(x, y) and other.covers(x, y)) }
  }

  if not @overlaps(other) { return none }
  Rectangle {
    left: max(@left, other.left),
    right: min(@right, other.right),
    front: max(@front, other.front),
    back: min(@back, other.back),
  }
}

// Ground that may have gaps in it, such as a deck of boards.
pub type Region { pub readonly parts: List<Rectangle> }
  // No two parts overlap, so no ground counts twice.
  claim are_apart(@parts)

spec fn are_apart(parts: [Rectangle]) -> Bool {
  every i in 0..parts.size, j in 0..i { not parts[i].overlaps(parts[j]) }
}

spec fn is_covered(parts: [Rectangle], x: Int, y: Int) -> Bool {
  any part in parts { part.covers(x, y) }
}

// Why a rectangle can't join a region.
pub data Overlap { other: Rectangle }

pub fn Region.empty() -> Region { Region { parts: [] } }

pub fn Region.of(whole: Rectangle) -> Region {
  claim result.parts == [whole]

  Region { parts: [whole] }
}

pub spec fn Region.covers(self, x: Int, y: Int) -> Bool { is_covered(@parts, x, y) }

pub fn Region.add(edit self, part: Rectangle) {
  claim fails == any other in old @parts { part.overlaps(other) }
  claim @parts == if succeeds { old @parts + [part] } else { old @parts }

  if @parts.first_where(other => part.overlaps(other)) is some(other) { fail Overlap { other } }
  @parts.push(part)
}

pub fn Region.intersection(self, other: Region) -> Region {
  claim every x: Int, y: Int {
    result.covers(x, y) == (@covers(x, y) and other.covers(x, y))
  }

  var parts = List<Rectangle>()
  for at, mine in @parts {
    invariant are_apart(parts)

    for done, theirs in other.parts {
      invariant are_apart(parts)
      invariant every x: Int, y: Int {
        is_covered(parts, x, y)
          == ((is_covered(@parts[..at], x, y) and other.covers(x, y))
            or (mine.covers(x, y) and is_covered(other.parts[..done], x, y)))
      }

      if mine.intersection(theirs) is some(both) { parts.push(both) }
    }
  }

  Region { parts }
}
