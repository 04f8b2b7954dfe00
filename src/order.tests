import random
import ./advice
import ./layout { Carton, Placement }
import ./loads
import ./report
import ./samples {
  dry, novels, pattern_of, place, placement_of, random_loaded_pallet, recommendation, roomy_pallet,
}
import ./stack { Stack }
import ./statics
import ./units { Grams }
import ./safety

// Fills an order from pallets of three tiers.
fn shipped(tiers: [List<Placement>], ordered: Quantity) -> Shipment {
  pattern = pattern_of(tiers)
  expect every count in 1..=3 {
    safety.assess(roomy_pallet, dry, pattern, Size(count)) is :safe(_)
  }

  fill(roomy_pallet, dry, pattern, 3, ordered) else panic("the pattern holds books")
}

// The pallets, their books and the cartons on the last.
fn counts(tiers: [List<Placement>], ordered: Quantity) -> (Int, Int, Int) {
  shipment = shipped(tiers, ordered)
  (shipment.pallets, shipment.books, shipment.last.totals.cartons)
}

test "one book more can take another carton, or another pallet" {
  pair = [place(0, 0), place(400, 0)].list()
  expect [1, 24, 25, 144, 145, 288].map(ordered => counts([pair], Quantity(ordered)))
    == [(1, 24, 1), (1, 24, 1), (1, 48, 2), (1, 144, 6), (2, 168, 1), (2, 288, 6)]
}

test "a partly filled tier counts as a tier, but weighs only what's in it" {
  expect shipped([[place(0, 0), place(400, 0)]], 49).last == LastPallet {
    tiers: 2,
    totals: Totals { cartons: 3, books: 72, height: 400, weight: 30_000 },
    needed: 3,
  }
}

const blanks = Carton { ..novels, books: 0 }

test "cartons with no books are laid in their turn, and left off at the end" {
  row = [place(0, 0, blanks), place(400, 0), place(800, 0, blanks)].list()
  expect counts([row], 1) == (1, 24, 2)
  expect counts([row], 144) == (2, 144, 8)
}

test "an order can't be filled if the only books are above the recommended tiers" {
  expect fill(roomy_pallet, dry, pattern_of([[place(0, 0, blanks)], [place(0, 0)]]), 1, 1) is none
}

// A plank lies across one carton, and gets a carton at each end and then one in the middle.
fn seesaw(plank_weight: Grams, base_strength: Grams) -> List<List<Placement>> {
  plank = Carton { ..novels, length: 1200, weight: plank_weight, strength: 100_000_000 }
  [
    [place(400, 0, Carton { ..novels, strength: base_strength })],
    [place(0, 0, plank)],
    [place(0, 0), place(800, 0), place(400, 0)],
  ]
}

test "a last pallet that would tip gets the carton that balances it, and no more" {
  expect counts(seesaw(5000, 100_000_000), 72) == (1, 96, 4)
}

test "so does one that would be too near to tipping for its loads to be worked out" {
  tiers = seesaw(10_000, 100_000_000)
  expect safety.assess(roomy_pallet, dry, pattern_of(tiers).cut_short(3, 1), 3)
    == :unsafe(:unsettled)
  expect counts(tiers, 72) == (1, 96, 4)
}

// One carton puts 60 kg on the base, a sixth of its length off center, which presses like 120 kg.
test "a last pallet may bear exactly its strength, and gets another carton if it's a gram over" {
  expect counts(seesaw(50_000, 120_000), 72) == (1, 72, 3)
  expect counts(seesaw(50_000, 119_999), 72) == (1, 96, 4)
}

// Lays the first cartons of a stack, one at a time.
fn stack_of(pallet: Pallet, laid: [Block]) -> Stack {
  var tiers = List<List<Placement>>()
  for block in laid {
    if block.tier > tiers.size { tiers.push([]) }
    tiers[block.tier - 1].push(placement_of(block))
  }

  Stack(pallet, pattern_of(tiers), tiers.size)
}

fn is_safe_model(pallet: Pallet, storage: Storage, laid: [Block]) -> Bool {
  if not statics.is_upright(pallet, laid) { return false }
  built = stack_of(pallet, laid)
  found = loads.solve(built) catch _ { return false }
  found.all(
    load => load.effective <= storage.allowed_load(placement_of(load.block).carton.strength)
  )
}

fn check_against_model(
  pallet: Pallet,
  storage: Storage,
  pattern: Pattern,
  tiers: Size,
  ordered: Quantity,
) {
  blocks = Stack(pallet, pattern, tiers).blocks
  cartons = blocks.map(block => placement_of(block).carton)
  expect is_safe_model(pallet, storage, blocks)

  var pallets = 1, laid: Size = 0, books = 0, extra = 0
  while books < ordered or not is_safe_model(pallet, storage, blocks[..laid]) {
    if laid == cartons.size { (pallets, laid) = (pallets + 1, 0) }
    if books >= ordered { extra += 1 }
    books += cartons[laid].books
    laid += 1
  }

  shipment = fill(pallet, storage, pattern, tiers, ordered) else panic("the pattern holds books")
  expect shipment.pallets == pallets and shipment.books == books
  expect shipment.last.tiers == blocks[laid - 1].tier
  expect shipment.last.totals.cartons == laid
  expect shipment.last.totals.books == cartons[..laid].sum(carton => Int(carton.books))
  expect shipment.last.totals.weight == cartons[..laid].sum(carton => Int(carton.weight))
  expect statics.can_stand(stack_of(pallet, blocks[..laid]), 0.0)
  expect shipment.last.needed == laid - extra

  found = advice.advise(pallet, storage, pattern)
  lines = report.verdict(pattern, found, storage, 1, Order { books: ordered, shipment })
  expect lines.count(line => line.contains("take any off")) == min(extra, 1)
}

test "an order is filled as if cartons were laid until there are enough, and it's safe" (
  seed: u32,
) {
  var rng = random.new(seed)
  (pallet, pattern) = random_loaded_pallet(edit rng)
  storage = Storage { humidity: rng.between(50, 95), pile: rng.between(1, 2) }
  best = recommendation(pallet, storage, pattern)
  if best.totals.books == 0 {
    expect fill(pallet, storage, pattern, best.tiers, 1) is none
  } else {
    check_against_model(pallet, storage, pattern, best.tiers, rng.between(1, 3 * best.totals.books))
  }
}

test "so is one on a plank, where a partly filled tier is often unsafe" (seed: u32) {
  var rng = random.new(seed)
  var tiers = seesaw(rng.between(1000, 30_000), rng.between(60_000, 120_000))
  tiers[2] =
    List.filled_by(6, at => place(200 * at, 0, Carton { ..novels, length: 200, weight: 5000 }))
  rng.shuffle(edit tiers[2])
  check_against_model(roomy_pallet, dry, pattern_of(tiers), 3, rng.between(1, 400))
}

test "so is one on scattered feet, which a partly filled tier often tips" (seed: u32) {
  var rng = random.new(seed)
  (pallet, pattern) = samples.random_footed_pallet(edit rng)
  best = recommendation(pallet, dry, pattern)
  if best.tiers > 0 {
    check_against_model(pallet, dry, pattern, best.tiers, rng.between(1, 2 * best.totals.books))
  }
}
