// Says whether a stack can stand by statics alone, with no springs and none of the solver's code.
// It can if some pushes at the corners of its patches balance every carton.
import ./layout { Pallet }
import ./samples { pattern_of, place, roomy_pallet }
import ./stack { Block, Stack }

// The corners are first moved in from the patches' edges by `inset` millimeters.
pub fn can_stand(stack: Stack, inset: F64) -> Bool {
  // Each carton has a row for its weight and two for its moments around the pallet's corner.
  var rows = List.filled(3 * stack.blocks.size, List.filled(4 * stack.patches.size, 0.0))
  for at, patch in stack.patches {
    area = patch.area
    for corner in 0..4 {
      x = if corner % 2 == 0 { F64(area.left) + inset } else { F64(area.right) - inset }
      y = if corner < 2 { F64(area.front) + inset } else { F64(area.back) - inset }
      for axis, amount in [1.0, x / 1000.0, y / 1000.0] {
        rows[3 * patch.upper + axis][4 * at + corner] = amount
        if patch.lower is some(lower) { rows[3 * lower + axis][4 * at + corner] = -amount }
      }
    }
  }

  for at, block in stack.blocks {
    outline = block.footprint()
    (x, y) = (F64(outline.left + outline.right) / 2.0, F64(outline.front + outline.back) / 2.0)
    for axis, amount in [1.0, x / 1000.0, y / 1000.0] {
      rows[3 * at + axis].push(amount * F64(block.weight()))
    }
  }

  has_solution(rows)
}

// Whether a pallet on the floor stays upright. It doesn't if there's a line through two corners of
// its runners, with all of them on one side, around which its weights don't turn it back that way.
pub fn is_upright(pallet: Pallet, load: [Block]) -> Bool {
  weights = [(pallet.outline(), pallet.weight else 0)].list()
    + load.map(block => (block.footprint(), Int(block.weight())))
  corners = pallet.underside().parts
    .flat_map(it => [
      (it.left, it.front),
      (it.right, it.front),
      (it.right, it.back),
      (it.left, it.back),
    ])
    .map(((x, y)) => (2 * x, 2 * y))
  for from in corners {
    for to in corners {
      if from == to or corners.any(corner => left_of(from, to, corner) < 0) { continue }
      moment = weights.sum(
        ((it, weight)) => weight * left_of(from, to, (it.left + it.right, it.front + it.back))
      )
      if moment <= 0 { return false }
    }
  }

  true
}

fn left_of(from: (Int, Int), to: (Int, Int), point: (Int, Int)) -> Int {
  (to.0 - from.0) * (point.1 - from.1) - (to.1 - from.1) * (point.0 - from.0)
}

const negligible = 1e-9

// Whether values of zero or more solve the equations, each of which ends with its total. This is
// the first phase of the simplex method.
fn has_solution(take rows: List<List<F64>>) -> Bool {
  total = rows[0].size - 1
  for edit row in rows {
    if row[total] < 0.0 { row = row.map(entry => -entry) }
  }

  var unmet = List.filled_by(total + 1, column => rows.sum(row => row[column]))
  loop {
    column = unmet[..total].find_max_by(gain => gain) else return false
    if unmet[total] < 1e-6 { return true }
    if unmet[column] < negligible { return false }

    tightest = rows.find_min_by(row => if row[column] > negligible {
      row[total] / row[column]
    } else {
      F64.infinity()
    }) else panic("there are equations")

    pivot = rows[tightest].map(entry => entry / rows[tightest][column])
    for edit row in rows { eliminate(edit row, pivot, column) }
    eliminate(edit unmet, pivot, column)
    rows[tightest] = pivot
  }
}

fn eliminate(edit row: [F64], pivot: [F64], column: Size) {
  factor = row[column]
  if factor == 0.0 { return }
  for at, entry in pivot { row[at] -= factor * entry }
}

test "statics lets a column lean until its joint center passes an edge" {
  column = Stack(roomy_pallet, pattern_of([[place(0, 0)], [place(133, 0)], [place(266, 0)]]), 3)
  expect can_stand(column, 0.4) and not can_stand(column, 0.6)
}
