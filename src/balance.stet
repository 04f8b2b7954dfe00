// Finds how the whole stack settles. Each carton or upper pallet is a rigid block that can sink and
// tilt, and the stack comes to rest where its energy is lowest. That energy is convex, so Newton's
// method with a line search finds the lowest point, unless there's none because something tips.
import vectors { Vec3, vec3 }
import ./contact { Bed, Plane, Point, Push, Springs }
import ./skyline
import ./stack { Patch, Stack }

// A stack that's `unsettled` wasn't shown either to stand or to tip, which happens when it's
// balanced on an edge.
pub type Collapse = tips | unsettled

// The force that may be left over on a block, as a share of what it passes down.
const tolerance = 1e-9

const max_steps = 200

// Returns how far each patch is squeezed when every block is in balance.
//
// The squeezes are kept in place of the cartons' positions. High in a leaning stack, they're tiny
// differences between large movements, and would be lost to rounding.
pub fn settle(stack: Stack, bed: Bed = :even) -> List<Plane> {
  claim if succeeds {
    result.size == stack.patches.size and is_balanced(stack, bed, result)
  }

  // It only says that a stack tips once it has found a way for it to fall.
  claim if fails :tips {
    last shows_tipping(tried, moves, changes) returned true
      and tried == stack
      and identical(changes, squeezes_from(stack, moves))
  }

  // It only gives up after 200 steps, or when there's no step to take.
  claim if fails :unsettled { step_length.calls.size >= 200 or newton_step returned none }

  var squeezes = List.filled(stack.patches.size, Vec3.zero<F64>())
  for _ in 0..max_steps {
    if is_balanced(stack, bed, squeezes) { return squeezes }

    moves = newton_step(stack, bed, squeezes) else break
    changes = squeezes_from(stack, moves)
    if shows_tipping(stack, moves, changes) { fail Collapse.tips }
    squeezes = advanced(squeezes, changes, step_length(stack, bed, squeezes, moves, changes))
  }

  fail Collapse.unsettled
}

// Whether the forces and moments on every block cancel out.
pub fn is_balanced(stack: Stack, bed: Bed, squeezes: [Plane]) -> Bool {
  var passed_down = List.filled(stack.blocks.size, 0.0)
  for at, patch in stack.patches {
    passed_down[patch.upper] += contact.push(patch.area, squeezes[at], bed).z
  }

  for at, left_over in unbalanced_pushes(stack, bed, squeezes) {
    outline = stack.blocks[at].footprint()
    size = F64(max(outline.right - outline.left, outline.back - outline.front))
    error = left_over.z.abs() + left_over.xy().length() / size
    if error.is_nan() or error > tolerance * passed_down[at] { return false }
  }

  true
}

// The net downward push on each block, around its center.
fn unbalanced_pushes(stack: Stack, bed: Bed, squeezes: [Plane]) -> List<Push> {
  var pushes = stack.blocks.map(block => vec3(0.0, 0.0, F64(block.weight())))
  for at, patch in stack.patches {
    push = contact.push(patch.area, squeezes[at], bed)
    pushes[patch.upper] -= contact.push_from(push, offset(stack, patch.upper, patch))
    if patch.lower is some(lower) {
      pushes[lower] += contact.push_from(push, offset(stack, lower, patch))
    }
  }

  pushes
}

// From a block's center to a patch's.
fn offset(stack: Stack, block: Size, patch: Patch) -> Point {
  contact.center(patch.area) - contact.center(stack.blocks[block].footprint())
}

fn squeezes_from(stack: Stack, moves: [Plane]) -> List<Plane> {
  stack.patches.map(patch => squeeze_from(stack, patch, moves))
}

// How much a patch is squeezed when each block sinks by its plane in `moves`.
fn squeeze_from(stack: Stack, patch: Patch, moves: [Plane]) -> Plane {
  from_above = contact.plane_from(moves[patch.upper], offset(stack, patch.upper, patch))
  lower = patch.lower else return from_above
  from_above - contact.plane_from(moves[lower], offset(stack, lower, patch))
}

fn advanced(squeezes: [Plane], changes: [Plane], length: F64) -> List<Plane> {
  List.filled_by(squeezes.size, at => squeezes[at] + changes[at].scale(length))
}

// The moves that would balance the stack if the same springs stayed in touch.
//
// A carton that has lifted off leaves the equations with no answer, and then parted springs keep a
// trace of their stiffness. That only steers the search, and has no part in the balance. It's a
// last resort, since even a trace of a whole patch can be far stiffer than a sliver that touches.
fn newton_step(stack: Stack, bed: Bed, squeezes: [Plane]) -> List<Plane>? {
  pushes = unbalanced_pushes(stack, bed, squeezes).flat_map(push => [push.x, push.y, push.z])
  for trace in [0.0, 1e-12, 1e-9, 1e-6, 1e-3] {
    moves = stiffness(stack, bed, squeezes, trace).solve(copy pushes) else continue
    return moves.chunks(3).map(move => vec3(move[0], move[1], move[2]))
  }

  none
}

// Each block has three rows and columns, for the three parts of its Plane.
fn stiffness(stack: Stack, bed: Bed, squeezes: [Plane], trace: F64) -> skyline.Matrix {
  var first_touched = List.filled_by(stack.blocks.size, block => Size(block))
  for patch in stack.patches {
    if patch.lower is some(lower) {
      first_touched[patch.upper] = min(first_touched[patch.upper], lower)
    }
  }

  var matrix = skyline.Matrix(first_touched.flat_map(block => [Size(3 * block); 3]))
  for at, patch in stack.patches {
    (touching, whole) = (Springs.touching(patch.area, squeezes[at], bed), Springs.whole(patch.area))
    var sides = [(patch.upper, 1.0)].list()
    if patch.lower is some(lower) { sides.push((lower, -1.0)) }

    for (moved, moved_sign) in sides {
      for part, unit in [vec3(1.0, 0.0, 0.0), vec3(0.0, 1.0, 0.0), vec3(0.0, 0.0, 1.0)] {
        squeeze = contact.plane_from(unit, offset(stack, moved, patch)).scale(moved_sign)
        push = touching.push(squeeze) + whole.push(squeeze).scale(trace)
        for (pushed, pushed_sign) in sides {
          felt = contact.push_from(push, offset(stack, pushed, patch)).scale(pushed_sign)
          for axis in 0..3 {
            (row, column) = (3 * pushed + axis, 3 * moved + part)
            if column <= row { matrix.add(row, column, felt.component(axis)) }
          }
        }
      }
    }
  }

  matrix
}

// How much of a step to take: all of it, or about as far as the energy keeps falling.
fn step_length(stack: Stack, bed: Bed, squeezes: [Plane], moves: [Plane], changes: [Plane]) -> F64 {
  nearly_flat = 0.1 * rate_of_descent(stack, bed, squeezes, moves)
  var short = 0.0, long = 1.0, length = 1.0
  for _ in 0..80 {
    rate = rate_of_descent(stack, bed, advanced(squeezes, changes, length), moves)
    if rate.abs() <= nearly_flat or (rate > 0.0 and length == 1.0) { break }
    if rate > 0.0 { short = length } else { long = length }
    length = (short + long) / 2.0
  }

  length
}

fn rate_of_descent(stack: Stack, bed: Bed, squeezes: [Plane], moves: [Plane]) -> F64 {
  var rate = 0.0
  for at, push in unbalanced_pushes(stack, bed, squeezes) { rate += push.dot(moves[at]) }
  rate
}

// In a balanced stack, the work that gravity does over any moves equals the work done on the
// patches. The patches under a tier carry at most the weight from there up, so they can take no
// more work than that weight times their deepest squeeze. If gravity does more, no balance exists.
fn shows_tipping(stack: Stack, moves: [Plane], changes: [Plane]) -> Bool {
  top = stack.blocks.last() else return false
  var depths = List.filled(stack.layer_of(top) + 1, 0.0)
  for at, patch in stack.patches {
    layer = stack.layer_of(stack.blocks[patch.upper])
    depths[layer] = max(depths[layer], contact.peak_pressure(patch.area, changes[at]))
  }

  for layer in 1..depths.size { depths[layer] += depths[layer - 1] }

  var excess_work = 0.0
  for at, block in stack.blocks {
    rounding = tolerance * moves[at].z.abs()
    excess_work += F64(block.weight()) * (moves[at].z - rounding - depths[stack.layer_of(block)])
  }

  excess_work > 0.0
}

// The position of a block that goes over, in a stack that tips. How far blocks tilt wouldn't tell,
// since a small one that stands can tilt more than a large one that has begun to fall.
pub fn find_falling(stack: Stack) -> Size {
  require stack.blocks.size > 0
  proved require settle(stack) fails :tips
  claim result < stack.blocks.size

  // The stack stands with that block and all before it held still, but not if it's let go.
  claim not is_shown_to_stand(stack.holding(result))
  claim if result + 1 < stack.blocks.size { is_shown_to_stand(stack.holding(result + 1)) }

  var too_few: Size = 0, enough = stack.blocks.size
  while enough - too_few > 1 {
    held = (too_few + enough) / 2
    if is_shown_to_stand(stack.holding(held)) { enough = held } else { too_few = held }
  }

  too_few
}

// An even bed can leave a stack unsettled on either side of an edge, so corners then decide.
fn is_shown_to_stand(stack: Stack) -> Bool {
  claim result
    == (settle(stack) succeeds
      or (settle(stack) fails :unsettled and settle(stack, :corners) succeeds))

  _ = settle(stack) catch collapse {
    if collapse is :tips { return false }
    settle(stack, :corners) catch _ { return false }
  }

  true
}
