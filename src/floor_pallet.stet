// Whether a loaded pallet on the floor stays on its runners, or tips over.
import ./geometry { Rectangle }
import ./hull { Direction, Offset }
import ./layout { Pallet }
import ./stack { Block }

// A center of weight is at (x, y) divided by twice the weight.
data Center { weight: i128, x: i128, y: i128 }

// The same for claims, whose sums have no limit.
spec data ExactCenter { weight: Int, x: Int, y: Int }

spec fn Center.exact(self) -> ExactCenter { ExactCenter { weight: @weight, x: @x, y: @y } }

spec fn center_of(pallet: Pallet, load: [Block]) -> ExactCenter {
  own = pallet.weight else 0
  ExactCenter {
    weight: own + load.sum(block => block.weight()),
    x: own * pallet.length
      + load.sum(block => block.weight() * (block.footprint().left + block.footprint().right)),
    y: own * pallet.width
      + load.sum(block => block.weight() * (block.footprint().front + block.footprint().back)),
  }
}

spec fn reaches_beyond(runner: Rectangle, center: ExactCenter, way: Direction) -> Bool {
  x = if way.x > 0 { runner.right } else { runner.left }
  y = if way.y > 0 { runner.back } else { runner.front }
  way.x * (2 * x * center.weight - center.x) + way.y * (2 * y * center.weight - center.y) > 0
}

// Whichever way a pallet on the floor might fall, a runner reaches to that side of the center of
// weight of the pallet and its load.
pub spec fn stays_on_runners(pallet: Pallet, load: [Block]) -> Bool {
  opaque
  every way: Direction {
    if way.x != 0 or way.y != 0 {
      any runner in pallet.underside().parts {
        reaches_beyond(runner, center_of(pallet, load), way)
      }
    }
  }
}

// Whether the center of weight of a pallet and its load is strictly inside the convex outline
// around its runners.
pub fn is_upright(pallet: Pallet, load: [Block]) -> Bool {
  claim result == stays_on_runners(pallet, load)

  hull.surround_center(runner_corners(pallet.underside().parts, find_center(pallet, load)))
}

fn find_center(pallet: Pallet, load: [Block]) -> Center {
  claim result.exact() == center_of(pallet, load) and result.weight >= 0

  own = pallet.weight else 0
  var center = Center { weight: own, x: own * pallet.length, y: own * pallet.width }
  for block in load {
    footprint = block.footprint()
    center.weight += block.weight()
    center.x += block.weight() * (footprint.left + footprint.right)
    center.y += block.weight() * (footprint.front + footprint.back)
  }

  center
}

// They're in half millimeters divided by the center's weight.
fn runner_corners(runners: [Rectangle], center: Center) -> List<Offset> {
  proved require center.weight >= 0
  claim every way: Direction {
    (any corner in result { corner.is_toward(way) })
      == any runner in runners { reaches_beyond(runner, center.exact(), way) }
  }

  var corners = List<Offset>()
  for runner in runners {
    (left, right) =
      (2 * runner.left * center.weight - center.x, 2 * runner.right * center.weight - center.x)
    (front, back) =
      (2 * runner.front * center.weight - center.y, 2 * runner.back * center.weight - center.y)
    prove left <= right and front <= back
    prove every way: Direction {
      reaches_beyond(runner, center.exact(), way)
        == (Offset { x: left, y: front }.is_toward(way)
          or Offset { x: right, y: front }.is_toward(way)
          or Offset { x: right, y: back }.is_toward(way)
          or Offset { x: left, y: back }.is_toward(way))
    }

    corners.push(Offset { x: left, y: front })
    corners.push(Offset { x: right, y: front })
    corners.push(Offset { x: right, y: back })
    corners.push(Offset { x: left, y: back })
  }

  corners
}
