import random
import ./geometry { Rectangle }
import ./layout { Carton, Pallet, Placement }
import ./samples {
  novels, pattern_of, place, placement_of, random_loaded_pallet, random_pattern, region_of,
  roomy_pallet,
}
import ./upper_pallet

// Each carton's carried and effective loads, with each tier of the pattern used once.
fn figures(tiers: [List<Placement>]) -> List<(Int, Int)> {
  solve(Stack(roomy_pallet, pattern_of(tiers), tiers.size))
    .map(load => (load.carried, load.effective))
}

test "in a straight column, the effective load is just the weight above" {
  expect figures([[place(0, 0)], [place(0, 0)], [place(0, 0)]])
    == [(20_000, 20_000), (10_000, 10_000), (0, 0)]
}

test "an overhang presses harder at the pallet's edge" {
  // 360 mm of 400 bear, and the load is 20 mm off their middle: 400 / 360 * (1 + 6 * 20 / 360).
  expect figures([[place(-40, 0)], [place(-40, 0)]])[0] == (10_000, 14_815)
}

test "a large overhang lifts the inner end" {
  // The load is 50 mm from the edge, so a wedge 150 mm long bears it: 2 * 400 / 150.
  expect figures([[place(-150, 0)], [place(-150, 0)]])[0] == (10_000, 53_333)
}

test "a carton across a gap bears its load on less of its floor" {
  post = Carton { ..novels, length: 100 }
  expect figures([[place(0, 0, post), place(300, 0, post)], [place(0, 0)], [place(0, 0)]])
    == [(10_000, 10_000), (10_000, 10_000), (10_000, 20_000), (0, 0)]
}

test "a carton on two boards bears its load on just those, and passes it down as one share" {
  boards = region_of([0, 200].map(y => Rectangle.at(0, y, 1200, 100)))
  bottom = solve(Stack(Pallet { ..roomy_pallet, boards }, pattern_of([[place(0, 0)]]), 2))[0]
  expect bottom.effective == 15_000 and bottom.shares == [Share { onto: none, grams: 20_000 }]
}

test "a share is rounded once, however many boards it's spread over" {
  boards = region_of([0, 100, 200].map(y => Rectangle.at(0, y, 1200, 100)))
  pattern = pattern_of([[place(0, 0, Carton { ..novels, weight: 1 })]])
  expect solve(Stack(Pallet { ..roomy_pallet, boards }, pattern, 1))[0].shares
    == [Share { onto: none, grams: 1 }]
}

test "an upper pallet and its load press on the lid below through the runners alone" {
  runners = region_of([0, 225].map(y => Rectangle.at(0, y, 400, 75)))
  pallet = Pallet { length: 400, width: 300, max_height: 200, weight: 8000, runners }
  found = solve(Stack(pallet, pattern_of([[place(0, 0)]]), 1, 2))
  expect found.map(load => (load.carried, load.effective))
    == [(18_000, 36_000), (10_000, 0), (0, 0)]
  expect found[1].shares == [Share { onto: found[0].block, grams: 18_000 }]
}

const small = Carton { ..novels, length: 100, width: 100 }

test "a small carton on a lid presses as hard as a full load many times its weight" {
  // It covers a twelfth of the lid.
  expect figures([[place(0, 0)], [place(150, 100, small)]])[0] == (10_000, 120_000)
}

test "a lid is judged under the carton that presses hardest, wherever that one is listed" {
  var on_lid = [place(0, 100, small), place(300, 100, small)].list()
  on_lid.insert(each(0..3), place(150, 100, Carton { ..small, weight: 30_000 }))
  expect figures([[place(0, 0)], on_lid])[0] == (50_000, 360_000)
}

test "a floor is judged on the support that presses hardest, wherever that one is listed" {
  // By the lever rule, the nearer ledge takes 66.5% of the load, on 1 mm of 400. The carton's tilt
  // adds a little at the ledge's outer edge.
  ledge = Carton { ..novels, length: 1 }
  var ledges = [place(99, 0, ledge), place(399, 0, ledge)].list()
  if each(false, true) { ledges.reverse() }
  (carried, effective) = figures([ledges, [place(0, 0)], [place(0, 0)]])[2]
  expect carried == 10_000 and 2_660_000 <= effective <= 2_663_000
}

// Slatted pallets on each other, with each upper one's center inside its supports.
fn random_pile(edit rng: random.Rng) -> Stack {
  loop {
    (pallet, pattern) = random_loaded_pallet(edit rng)
    tiers = rng.between(1, 3)
    if upper_pallet.rests_on_top_tier(pallet, pattern, tiers) {
      return Stack(pallet, pattern, tiers, rng.between(1, 4))
    }
  }
}

// README.md's definition, worked out for one carton at a time.
fn effective_load_model(stack: Stack, squeezes: [contact.Plane], block: Size) -> F64 {
  var carried = 0.0, on_top = 0.0, underneath = 0.0
  for at, patch in stack.patches {
    (area, squeeze) = (patch.area, squeezes[at])
    peak = squeeze.z
      + squeeze.x.abs() * F64(area.right - area.left) / 2.0
      + squeeze.y.abs() * F64(area.back - area.front) / 2.0
    if patch.upper == block { underneath = max(underneath, peak) }
    if patch.lower == block {
      on_top = max(on_top, peak)
      carried += contact.push(area, squeeze).z
    }
  }

  carton = placement_of(stack.blocks[block]).carton
  carried_part = carried / (carried + F64(carton.weight))
  max(on_top, underneath * carried_part) * F64(carton.length * carton.width)
}

test "each effective load matches the worst point of its carton's top or bottom" (seed: u32) {
  var rng = random.new(seed)
  stack = if each(false, true) {
    random_pile(edit rng)
  } else {
    Stack(roomy_pallet, random_pattern(edit rng), rng.between(2, 8))
  }

  squeezes = balance.settle(stack) catch :tips { return }
  for at, load in solve(stack) {
    if load.block.body is :pallet(_, _) { continue }

    // It's rounded to a gram, and the forces only balance to a billionth.
    expected = effective_load_model(stack, squeezes, at)
    expect F64(load.effective).is_near(expected, 0.5 + 1e-8 * expected)
  }
}

test "no weight is lost or made on the way down" (seed: u32) {
  var rng = random.new(seed)
  stack = if each(false, true) {
    random_pile(edit rng)
  } else {
    Stack(roomy_pallet, random_pattern(edit rng), rng.between(1, 8))
  }

  found = solve(stack) catch :tips { return }
  shares = found.flat_map(load => load.shares)
  for load in found {
    // Each figure is rounded, by up to half a gram.
    passed_down = load.shares.sum(share => share.grams)
    expect 2 * (passed_down - load.carried - load.block.weight()).abs() <= load.shares.size + 1

    received = shares.filter(share => share.onto == load.block)
    expect 2 * (received.sum(share => share.grams) - load.carried).abs() <= received.size + 1
    expect load.effective >= load.carried or load.block.body is :pallet(_, _)
    expect load.shares.all(share => share.grams >= 0)
    expect load.shares.all(share => load.shares.count(other => other.onto == share.onto) == 1)
  }
}

test "swapping x and y changes no load" (seed: u32) {
  var rng = random.new(seed)
  tiers = random_pattern(edit rng).tiers.map(tier => tier.placements)
  swapped = tiers.map(tier => tier.map(it => Placement { ..it, x: it.y, y: it.x, is_turned: true }))
  pallet = Pallet { ..roomy_pallet, length: roomy_pallet.width, width: roomy_pallet.length }

  found = solve(Stack(roomy_pallet, pattern_of(tiers), 4)) catch :tips { return }
  for at, load in solve(Stack(pallet, pattern_of(swapped), 4)) {
    expect (load.carried - found[at].carried).abs() <= 1
    expect (load.effective - found[at].effective).abs() <= 1
  }
}

test "boards and runners that leave no gaps bear as a solid pallet does" (seed: u32) {
  var rng = random.new(seed)
  (slatted, pattern) = random_loaded_pallet(edit rng)
  (length, width, cut) = (slatted.length, slatted.width, rng.between(1, 299))
  solid = Pallet { ..slatted, boards: region_of([]), runners: region_of([]) }
  closed = Pallet {
    ..slatted,
    boards: region_of([Rectangle.at(0, cut, length, width - cut), Rectangle.at(0, 0, length, cut)]),
    runners: region_of([Rectangle.at(0, 0, cut, width), Rectangle.at(cut, 0, length - cut, width)]),
  }

  found = solve(Stack(solid, pattern, 1, 3)) catch :tips { return }
  for at, load in solve(Stack(closed, pattern, 1, 3)) {
    expect (load.carried - found[at].carried).abs() <= 1
    expect (load.effective - found[at].effective).abs() <= 1
    expect load.shares.map(share => share.onto) == found[at].shares.map(share => share.onto)
  }
}
