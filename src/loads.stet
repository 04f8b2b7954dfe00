// Turns a settled stack into the load on each block, to the nearest gram.
import ./balance { Collapse }
import ./contact
import ./stack { Block, Stack }

// Weight that a block passes to one below it, or to the lowest deck if `onto` is none.
pub data Share { onto: Block?, grams: Int }

// `carried` is the weight on the block's top. `effective` is the evenly spread load that would
// press as hard as that weight does at its worst point, and is what a carton's strength has to
// meet. A pallet never crushes, so its effective load is 0.
pub data Load { block: Block, carried: Int, effective: Int, shares: List<Share> }

// What presses on the top or the bottom of a carton.
type Face { force: F64 = 0.0, peak_pressure: F64 = 0.0 }

fn Face.press(edit self, force: F64, peak_pressure: F64) {
  claim not (@peak_pressure < peak_pressure) and not (@peak_pressure < old @peak_pressure)

  @force += force
  @peak_pressure = max(@peak_pressure, peak_pressure)
}

// Whether the effective load stands for at least that pressure over the whole carton.
spec fn stands_for(load: Load, pressure: F64) -> Bool {
  any used: F64 {
    not (used < pressure)
      and (used * F64(load.block.footprint().area())).round().to_int() == load.effective
  }
}

// Returns a Load for each of the stack's blocks, in the same order.
pub fn solve(stack: Stack) -> List<Load> {
  claim if succeeds { result.size == stack.blocks.size }
  claim if succeeds {
    every at, load in result { load.block == stack.blocks[at] }
  }

  // It adds no verdict of its own, except on a load that's too large to count.
  claim (fails :tips) == (balance.settle(stack) fails :tips)
  claim if fails :unsettled { balance.settle(stack) fails :unsettled or to_grams failed _ }

  // Nothing presses harder on a lid than that carton's effective load would.
  claim if succeeds and balance.settle(stack) returns settled {
    every at, patch in stack.patches {
      if patch.lower is some(lower) and stack.blocks[lower].body is :carton(_) {
        stands_for(result[lower], contact.peak_pressure(patch.area, settled[at]))
      }
    }
  }

  squeezes = balance.settle(stack)
  var tops = List.filled(stack.blocks.size, Face {})
  var bottoms = List.filled(stack.blocks.size, Face {})
  var passed = List.filled(stack.blocks.size, List<Passed>())
  for at, patch in stack.patches {
    invariant every done in 0..at {
      if stack.patches[done].lower is some(lower) {
        lower < tops.size
          and not (tops[lower].peak_pressure
            < contact.peak_pressure(stack.patches[done].area, squeezes[done]))
      }
    }

    force = contact.push(patch.area, squeezes[at]).z
    peak_pressure = contact.peak_pressure(patch.area, squeezes[at])
    bottoms[patch.upper].press(force, peak_pressure)
    if patch.lower is some(lower) { tops[lower].press(force, peak_pressure) }
    pass_down(edit passed[patch.upper], patch.lower, force)
  }

  var loads = List<Load>()
  for at, block in stack.blocks {
    invariant loads.size == at
    invariant every done in 0..at, p: F64 {
      if stack.blocks[done].body is :carton(_) and not (tops[done].peak_pressure < p) {
        stands_for(loads[done], p)
      }
    }

    effective = match block.body {
      :carton(_) => to_grams(worst_pressure(tops[at], bottoms[at]) * F64(block.footprint().area()))
      :pallet(_, _) => 0
    }

    shares = passed[at].map(it => Share {
      onto: it.lower.map(lower => stack.blocks[lower]),
      grams: to_grams(it.force),
    })

    loads.push(Load { block, carried: to_grams(tops[at].force), effective, shares })
  }

  loads
}

// A Share that isn't rounded yet.
type Passed { lower: Size?, force: F64 }

// The patches on one support come one after another, and make a single share.
fn pass_down(edit passed: List<Passed>, lower: Size?, force: F64) {
  if edit passed.last() is some(latest) and latest.lower == lower {
    latest.force += force
  } else {
    passed.push(Passed { lower, force })
  }
}

// A carton's own books rest on its floor and don't crush its walls, so only the carried part of the
// pressure under it counts.
fn worst_pressure(top: Face, bottom: Face) -> F64 {
  max(top.peak_pressure, bottom.peak_pressure * top.force / bottom.force)
}

// A load too large to count can only come from a stack that's balanced on a point.
fn to_grams(force: F64) -> Int {
  claim if force.abs() <= 1e18 { succeeds }

  force.round().to_int() else fail Collapse.unsettled
}
