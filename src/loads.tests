import random
import ./layout { Carton, Pallet, Placement }
import ./samples { novels, pattern_of, place, random_pattern, roomy_pallet }

// Each carton's carried and effective loads, with each tier of the pattern used once.
fn figures(tiers: [List<Placement>]) -> List<(Int, Int)> {
  solve(Stack(roomy_pallet, pattern_of(tiers), tiers.size))
    .map(load => (load.carried, load.effective))
}

test "in a straight column, the effective load is just the weight above" {
  expect figures([[place(0, 0)], [place(0, 0)], [place(0, 0)]])
    == [(20_000, 20_000), (10_000, 10_000), (0, 0)]
}

test "an overhang presses harder at the pallet's edge" {
  // 360 mm of 400 bear, and the load is 20 mm off their middle: 400 / 360 * (1 + 6 * 20 / 360).
  expect figures([[place(-40, 0)], [place(-40, 0)]])[0] == (10_000, 14_815)
}

test "a large overhang lifts the inner end" {
  // The load is 50 mm from the edge, so a wedge 150 mm long bears it: 2 * 400 / 150.
  expect figures([[place(-150, 0)], [place(-150, 0)]])[0] == (10_000, 53_333)
}

test "a carton across a gap bears its load on less of its floor" {
  post = Carton { ..novels, length: 100 }
  expect figures([[place(0, 0, post), place(300, 0, post)], [place(0, 0)], [place(0, 0)]])
    == [(10_000, 10_000), (10_000, 10_000), (10_000, 20_000), (0, 0)]
}

test "no weight is lost or made on the way down" (seed: u32) {
  var rng = random.new(seed)
  stack = Stack(roomy_pallet, random_pattern(edit rng), rng.between(1, 8))
  found = solve(stack) catch :tips(_) { return }
  shares = found.flat_map(load => load.shares)
  for load in found {
    // Each figure is rounded, by up to half a gram.
    passed_down = load.shares.sum(share => share.grams)
    expect 2 * (passed_down - load.carried - load.block.placement.carton.weight).abs()
      <= load.shares.size + 1

    received = shares.filter(share => share.onto == load.block)
    expect 2 * (received.sum(share => share.grams) - load.carried).abs() <= received.size + 1
    expect load.effective >= load.carried and load.shares.all(share => share.grams >= 0)
  }
}

test "swapping x and y changes no load" (seed: u32) {
  var rng = random.new(seed)
  tiers = random_pattern(edit rng).tiers.map(tier => tier.placements)
  swapped = tiers.map(tier => tier.map(it => Placement { ..it, x: it.y, y: it.x, is_turned: true }))
  pallet = Pallet { ..roomy_pallet, length: roomy_pallet.width, width: roomy_pallet.length }

  found = solve(Stack(roomy_pallet, pattern_of(tiers), 4)) catch :tips(_) { return }
  for at, load in solve(Stack(pallet, pattern_of(swapped), 4)) {
    expect (load.carried - found[at].carried).abs() <= 1
    expect (load.effective - found[at].effective).abs() <= 1
  }
}
