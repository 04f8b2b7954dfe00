// Finds the direction in which no corner lies past the center.
part of hull

// Positive if `to` is counterclockwise from `from` (if `side` is 1) or clockwise (if it's -1).
spec fn turn(from: Offset, to: Offset, side: Int) -> Int { side * (from.x * to.y - from.y * to.x) }

// Of the corners in front of the center, the one that's furthest around toward that side.
spec fn outermost_ahead(corners: [Offset], side: Int) -> Offset? {
  require side == 1 or side == -1
  claim (result is none) == every corner in corners { corner.y >= 0 }
  claim if result is some(outermost) {
    outermost.y < 0 and corners.has(outermost) and every corner in corners {
      if corner.y < 0 { turn(outermost, corner, side) <= 0 }
    }
  }

  last = corners.last() else return none
  earlier = outermost_ahead(corners[..corners.size - 1], side)
  if last.y >= 0 { return earlier }
  outermost = earlier else return last
  if turn(outermost, last, side) <= 0 { return outermost }

  prove every corner in corners {
    if corner.y < 0 and turn(outermost, corner, side) <= 0 { turn(last, corner, side) <= 0 }
  } by {
    turns_are_ordered(last, outermost, corner, side)
  }

  last
}

proof fn turns_are_ordered(outer: Offset, middle: Offset, inner: Offset, side: Int) {
  require side == 1 or side == -1
  claim if outer.y < 0
      and middle.y < 0
      and inner.y < 0
      and turn(middle, outer, side) > 0
      and turn(middle, inner, side) <= 0 {
    turn(outer, inner, side) <= 0
  }

  prove middle.y * turn(outer, inner, side)
    == outer.y * turn(middle, inner, side) - inner.y * turn(middle, outer, side)
}
