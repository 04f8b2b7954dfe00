import random
import ./geometry { Rectangle }
import ./layout { Carton, Placement }
import ./loads { Load }
import ./safety { Fault }
import ./samples {
  dry, novels, pattern_of, place, placement_of, random_loaded_pallet, random_pattern,
  recommendation, region_of, roomy_pallet,
}
import ./search { Obstacle }
import ./stack { Block, Stack }
import ./statics
import ./storage { Humidity }
import ./totals { PileTotals, Totals }
import ./units { Grams, Pallets, Position }
import ./toppling

fn recommended(
  tiers: [List<Placement>],
  storage: Storage = dry,
  pallet: Pallet = roomy_pallet,
) -> Recommendation {
  recommendation(pallet, storage, pattern_of(tiers))
}

// What stops the stack, which has to be a fault of a single pallet.
fn fault_alone(best: Recommendation) -> Fault {
  expect best.obstacle.pallets == 1
  best.obstacle.fault
}

test "a carton may bear exactly its strength, and not a gram more" {
  best = recommended([[place(0, 0)]])
  expect best.totals == Totals { cartons: 11, books: 264, height: 2200, weight: 110_000 }
  expect fault_alone(best)
    is :crushes(Load { effective: 110_000, block: Block { tier: 1, .. }, .. })
  expect recommended([[place(0, 0, Carton { ..novels, strength: 99_999 })]]).tiers == 10
}

test "damp and overhang each cost tiers" {
  expect recommended([[place(0, 0)]], Storage { humidity: 90 }).tiers == 5
  expect recommended([[place(-40, 0)]]).tiers == 7
}

test "a weak carton higher up can be the one that crushes" {
  best =
    recommended([[place(0, 0)], [place(0, 0, Carton { ..novels, strength: 25_000, books: 7 })]])
  expect best.tiers == 4 and best.totals.books == 62
  expect fault_alone(best) is :crushes(Load { block: Block { tier: 2, .. }, .. })
}

test "the pallet's limits may be reached but not passed" {
  low = recommended([[place(0, 0)]], pallet: Pallet { ..roomy_pallet, max_height: 600 })
  expect low.tiers == 3 and fault_alone(low) == :too_tall(800)
  light = recommended([[place(0, 0)]], pallet: Pallet { ..roomy_pallet, max_load: 20_000 })
  expect light.tiers == 2 and fault_alone(light) == :too_heavy(30_000)
  tiny = recommended([[place(0, 0)]], pallet: Pallet { ..roomy_pallet, max_height: 199 })
  expect tiny.tiers == 0 and tiny.totals == Totals {}
}

test "a stack that tips on the way up isn't saved by a later tier" {
  strong = Carton { ..novels, strength: 100_000_000 }
  heavy = Carton { ..strong, weight: 100_000 }
  tiers: List<List<Placement>> = [
    [place(0, 0, strong)],
    [place(140, 0, strong)],
    [place(280, 0, strong)],
    [place(120, 0, heavy)],
  ]
  best = recommended(tiers)
  expect best.tiers == 2 and fault_alone(best) is :tips(some(Block { tier: 2, .. }))
}

test "a column of small cartons that stands isn't blamed when the column beside it tips" {
  small = Carton { ..novels, length: 150, width: 100, weight: 11_000, strength: 100_000_000 }
  long = Carton { ..small, length: 600, width: 200, weight: 16_000 }
  tiers: List<List<Placement>> = [
    [place(140, 0, small), place(-99, 250, long)],
    [place(205, 0, small), place(97, 250, long)],
    [place(207, 0, small), place(383, 250, long)],
  ]
  best = recommended(tiers, pallet: Pallet { ..roomy_pallet, max_height: 600 })
  expect fault_alone(best)
    == :tips(Block { pallet: 1, tier: 2, body: :carton(place(97, 250, long)) })
}

test "a light sheet is stacked, though it has to tilt far to reach a heavy post" {
  sheet = Carton { ..novels, length: 1000, width: 1000, weight: 1, strength: 100_000_000 }
  base = Carton { ..sheet, length: 377, weight: 10 }
  post = Carton { ..sheet, length: 1, width: 1, weight: 100_000 }
  tiers: List<List<Placement>> = [
    [place(0, 0, base), place(814, 71, post)],
    [place(-123, -20, sheet)],
  ]
  best = recommended(tiers, pallet: Pallet { ..roomy_pallet, max_height: 400 })
  expect best.tiers == 2 and fault_alone(best) == :too_tall(600)
}

test "an unsupported carton fails the pattern, even above the height limit" {
  pallet = Pallet { ..roomy_pallet, max_height: 200 }
  expect advise(pallet, dry, pattern_of([[place(0, 0)], [place(200, 0)]])) is :unsupported(_)
}

test "a pattern only has to stand on itself if there's room to repeat it" {
  bridge = pattern_of([[place(0, 0), place(500, 0)], [place(250, 0)]])
  expect advise(Pallet { ..roomy_pallet, max_height: 599 }, dry, bridge)
    is :stack(Recommendation { tiers: 2, .. })
  expect advise(Pallet { ..roomy_pallet, max_height: 600 }, dry, bridge)
    is :unsupported(Unsupported { tier: 3, .. })
}

test "damper storage never gives more tiers, and the books add up" (
  seed: u32,
  a: Humidity,
  b: Humidity,
) {
  var rng = random.new(seed)
  pattern = random_pattern(edit rng)
  tiers = pattern.tiers.map(tier => tier.placements)
  pallet = Pallet { ..roomy_pallet, max_height: 1500 }
  drier = recommended(tiers, Storage { humidity: min(a, b) }, pallet)
  expect recommended(tiers, Storage { humidity: max(a, b) }, pallet).tiers <= drier.tiers
  expect drier.totals.cartons == drier.loads.size
  expect drier.totals.books == drier.loads.sum(load => Int(placement_of(load.block).carton.books))
}

// Four cartons of one size, each set off to the right of the one below but still supported by it.
fn leaning_column(edit rng: random.Rng, y: Position) -> List<Placement> {
  length = [30, 100, 200, 600][rng.below(4)]
  var column = List<Placement>(), x = rng.between(0, 100)
  for _ in 0..4 {
    weight = rng.between(1000, 25_000)
    column.push(place(x, y, Carton { ..novels, length, weight, strength: 100_000_000 }))
    x += rng.between(0, length / 2 - 1)
  }

  column
}

// Whether the joint center of a carton and all those above it is past the end of the one below.
fn topples_at(column: [Placement], level: Int) -> Bool {
  end = column[level - 1].x + column[level - 1].carton.length
  column[level..].sum(it => it.carton.weight * (2 * it.x + it.carton.length - 2 * end)) > 0
}

test "the carton that's said to tip is one that falls, whatever stands beside it" (seed: u32) {
  var rng = random.new(seed)
  columns = [0, 350, 700].map(y => leaning_column(edit rng, y))
  var tiers = List.filled_by(4, level => columns.map(column => column[level]))

  // The columns may also share a base, through which each one tilts the others.
  base = Carton { ..novels, length: 1200, width: 1000, strength: 100_000_000 }
  bases = each(0, 1)
  if bases == 1 { tiers.insert(0, [place(0, 0, base)]) }

  best = recommended(tiers, pallet: Pallet { ..roomy_pallet, max_height: 200 * (4 + bases) })
  :tips(falling) = best.obstacle.fault else return
  named = falling else panic("a carton is named")
  column = columns[placement_of(named).y / 350][..best.tiers + 1 - bases]
  expect any level in 1..named.tier - bases { topples_at(column, level) }
}

test "strong columns are stacked until the next tier would tip the pallet" (seed: u32) {
  var rng = random.new(seed)
  (pallet, pattern) = samples.random_footed_pallet(edit rng)
  var expected: Size = 0
  while expected < 4 and statics.is_upright(pallet, Stack(pallet, pattern, expected + 1).blocks) {
    expected += 1
  }

  expect advise(pallet, dry, pattern) is :stack(best) and best.tiers == expected
}

// What's wrong with a third tier, on a pallet whose own weight only keeps two on its runner.
fn third_tier_fault(lefts: [Position], max_load: Grams? = none) -> Fault {
  runners = region_of([Rectangle.at(500, 0, 700, 1000)])
  pallet = Pallet { ..roomy_pallet, max_height: 600, max_load, weight: 35_000, runners }
  best = recommended(lefts.map(x => [place(x, 400)].list()), pallet: pallet)
  expect best.tiers == 2
  fault_alone(best)
}

test "a pallet is only said to tip if nothing else is wrong with that tier" {
  expect third_tier_fault([200, 100, 100]) == :tips_pallet
  expect third_tier_fault([200, 100, 100], max_load: 29_999) == :too_heavy(30_000)
  expect third_tier_fault([210, 70, -70]) is :tips(some(Block { tier: 2, .. }))
  expect third_tier_fault([210, 60, -40]) == :unsettled
}

const snug_pallet = Pallet { length: 400, width: 300, max_height: 10_000, weight: 10_000 }

test "a carton in a pile may bear exactly its strength, and not a gram more" {
  storage = Storage { ..dry, pile: 2 }
  best = recommended([[place(0, 0)]], storage, snug_pallet)
  expect best.tiers == 5 and best.loads[0].effective == 100_000
  expect best.pile == PileTotals { books: 240, weight: 120_000 }
  expect recommended([[place(0, 0)]], storage, Pallet { ..snug_pallet, weight: 10_001 }).tiers == 4
}

test "the limits count one pallet's cartons alone, and are named before a pile's faults" {
  pallet = Pallet { ..snug_pallet, max_height: 600, max_load: 20_000 }
  best = recommended([[place(0, 0)]], Storage { ..dry, pile: 3 }, pallet)
  expect best.tiers == 2 and fault_alone(best) == :too_heavy(30_000)
}

test "a pallet whose center is off its supports tips, even if its load would hold it down" {
  pallet = Pallet { ..snug_pallet, length: 800, weight: 1 }
  expect loads.solve(Stack(pallet, pattern_of([[place(0, 0)]]), 1, 2)) succeeds
  best = recommended([[place(0, 0)]], Storage { ..dry, pile: 4 }, pallet)
  expect best.tiers == 0 and best.obstacle == Obstacle { fault: :tips(none), pallets: 2 }
}

test "a pallet whose center is on its supports still tips if its load is beyond them" {
  // The first runner holds the pallet up on the floor, but misses the carton in a pile.
  runners = region_of([Rectangle.at(0, 0, 50, 300), Rectangle.at(300, 0, 200, 300)])
  pallet = Pallet { ..snug_pallet, length: 800, weight: 1000, runners }
  best = recommended([[place(50, 0)]], Storage { ..dry, pile: 2 }, pallet)
  expect best.tiers == 0 and best.obstacle == Obstacle { fault: :tips(none), pallets: 2 }
}

test "a pile is only made of pallets that can be built on their own" {
  strong = Carton { ..novels, strength: 100_000_000 }
  tiers = [0, 140, 280, 100].map(x => [place(x, 0, strong)].list())
  best = recommended(tiers, Storage { ..dry, pile: 2 }, Pallet { ..snug_pallet, length: 600 })
  expect best.tiers == 2 and fault_alone(best) is :tips(some(Block { tier: 2, .. }))
}

// Whether a pile stands and crushes no carton.
fn is_safe_model(
  pallet: Pallet,
  storage: Storage,
  pattern: Pattern,
  tiers: Size,
  pallets: Pallets,
) -> Bool {
  if not statics.is_upright(pallet, Stack(pallet, pattern, tiers).blocks) { return false }
  built = Stack(pallet, pattern, tiers, pallets)
  for at, block in built.blocks {
    under = built.patches.filter(patch => patch.upper == at).map(patch => patch.area)
    if not toppling.is_center_over_supports(block.footprint(), under) { return false }
  }

  found = loads.solve(built) catch _ { return false }
  found.all(
    load => load.block.tier == 0
      or load.effective <= storage.allowed_load(placement_of(load.block).carton.strength)
  )
}

test "the advice for a pile is the best of trying every number of tiers in every pile" (seed: u32) {
  var rng = random.new(seed)
  (pallet, pattern) = random_loaded_pallet(edit rng)
  storage = Storage { humidity: rng.between(50, 80), pile: rng.between(2, 4) }
  var expected = 0
  for tiers in 1..=totals.tiers_that_fit(pallet, pattern) {
    if not is_safe_model(pallet, storage, pattern, tiers, 1) { break }
    if every pallets in 2..=storage.pile {
      is_safe_model(pallet, storage, pattern, tiers, pallets)
    } {
      expected = tiers
    }
  }

  best = recommended(pattern.tiers.map(tier => tier.placements), storage, pallet)
  expect best.tiers == expected
  cartons =
    best.loads.filter(load => load.block.tier > 0).map(load => placement_of(load.block).carton)
  expect cartons.size == storage.pile * best.totals.cartons
  expect (best.pile?.books else 0) == cartons.sum(carton => Int(carton.books))
}
