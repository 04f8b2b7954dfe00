import random
import ./layout { Carton, Pattern, Placement, Tier }
import ./statics
import ./support
import ./units { Grams, Length, Position }
import ./samples { novels, pattern_of, place, random_loaded_pallet, random_pattern, roomy_pallet }
import ./toppling

// Each tier is used once.
fn stack_of(tiers: [List<Placement>]) -> Stack {
  Stack(roomy_pallet, pattern_of(tiers), tiers.size)
}

// The grams that pass through each patch.
fn forces(tiers: [List<Placement>]) -> List<F64> {
  stack = stack_of(tiers)
  squeezes = settle(stack)
  List.filled_by(squeezes.size, at => contact.push(stack.patches[at].area, squeezes[at]).z.round())
}

// The position of the block that's said to fall, in a stack that has to tip.
fn falling(tiers: [List<Placement>]) -> Size {
  stack = stack_of(tiers)
  expect settle(stack) fails :tips
  find_falling(stack)
}

test "a column passes its weight straight down" {
  expect forces([[place(0, 0)], [place(0, 0)], [place(0, 0)]]) == [30_000.0, 20_000.0, 10_000.0]
}

test "a bridge on two narrow ledges follows the lever rule" {
  // The ledges are 1 mm wide, and 100.5 mm and 199.5 mm from the bridge's center.
  post = Carton { ..novels, length: 1 }
  expect forces([[place(99, 0, post), place(399, 0, post)], [place(0, 0)]])
    == [16_650.0, 13_350.0, 6650.0, 3350.0]
}

test "a support that would have to pull carries nothing" {
  post = Carton { ..novels, length: 10 }
  tiers: List<List<Placement>> = [
    [place(0, 0, post), place(180, 0)],
    [place(0, 0)],
    [place(195, 0)],
  ]
  expect forces(tiers)[2..] == [0.0, 20_000.0, 10_000.0]
}

test "cartons that each stand on the one below can still tip together" {
  expect forces([[place(0, 0)], [place(130, 0)], [place(260, 0)]]) == [30_000.0, 20_000.0, 10_000.0]
  expect falling([[place(0, 0)], [place(134, 0)], [place(268, 0)]]) == 1
}

test "the carton that's named is the lowest that falls, and not a steady one beside or below it" {
  steady_tiers = each(1..4)
  leaning_at = each(0, 1)
  var tiers = List<List<Placement>>()
  for x in List.filled(steady_tiers, 0) + [140, 280] {
    var tier = [place(0, 500)].list()
    tier.insert(leaning_at, place(Position(x), 0))
    tiers.push(tier)
  }

  expect falling(tiers) == 2 * steady_tiers + leaning_at
}

test "of several cartons that would each fall, the last is named" {
  expect falling([0, 140, 280].map(x => [place(x, 0), place(x, 500)].list())) == 3
  expect falling([0, 140, 280, 420].map(x => [place(x, 0)].list())) == 2
}

fn sized(length: Length, width: Length, weight: Grams) -> Carton {
  Carton { ..novels, length, width, weight }
}

// The weights and sizes are so unequal that the least trace of stiffness is lost to rounding.
test "a light column is shown to fall, even beside one that's thousands of times as heavy" {
  tiers: List<List<Placement>> = [
    [place(837, 817, sized(5, 5, 1)), place(10, 974, sized(5, 2, 10))],
    [place(837, 768, sized(5, 100, 10_000)), place(-37, 925, sized(100, 100, 1))],
    [place(-34, 483, sized(100, 1000, 1))],
  ]
  expect falling(tiers) == 3
}

test "two cartons whose joint center is exactly on an edge don't count as standing" {
  expect forces([[place(0, 0)], [place(150, 0)], [place(250, 0)]]) fails :unsettled
}

// Statics alone can't say. The springs above and below each post give by the same total, so
// (10_000 + 2 * outer) / 50 equals (10_000 + 2 * middle) / 100.
test "three posts share a load by how much they give" {
  (narrow, wide) = (Carton { ..novels, length: 50 }, Carton { ..novels, length: 100 })
  posts = [place(0, 0, narrow), place(150, 0, wide), place(350, 0, narrow)].list()
  expect forces([posts, [place(0, 0)]])[3..] == [1250.0, 7500.0, 1250.0]
}

type Shift = Int where -150 <= it <= 150

// A single column needs no springs: it stands if each joint center is over the carton below.
test "a single column tips just when statics says so" (shifts: List<Shift>) {
  var lefts: List<Int> = [400]
  for shift in shifts.first_items(8) { lefts.push(lefts[lefts.size - 1] + shift) }

  var margin = F64.infinity()
  for level in 1..lefts.size {
    center = F64(lefts[level..].sum()) / F64(lefts.size - level) + 200.0
    from = F64(max(lefts[level - 1], lefts[level]))
    to = F64(min(lefts[level - 1], lefts[level]) + 400)
    margin = min(margin, min(center - from, to - center))
  }

  stack = Stack(roomy_pallet, pattern_of(lefts.map(left => [place(Position(left), 0)])), lefts.size)
  stands = (settle(stack).size > 0) catch _ { false }
  center = F64(lefts.sum()) / F64(lefts.size) + 200.0
  expect stands == (margin > 0.0 and 400.0 < center < 800.0)
}

// Scatters cartons of very unequal weights, so that many are near to
// tipping.
fn precarious_pattern(edit rng: random.Rng) -> Pattern {
  var tiers = List<Tier>(), supports = roomy_pallet.deck().parts
  while tiers.size < 7 {
    var tier: Tier? = none
    for _ in 0..12 {
      carton = Carton { ..novels, weight: 10.pow(rng.between(1, 5)) * rng.between(1, 9) }
      placement = place(rng.between(-200, 600), rng.between(-150, 450), carton)
      if not toppling.is_center_over_supports(placement.footprint(), supports) { continue }
      if edit tier is some(started) {
        started.add(placement) catch _ {}
      } else {
        tier = Tier(placement)
      }
    }

    if tier is some(filled) {
      supports = filled.placements.map(placement => placement.footprint())
      tiers.push(filled)
    }
  }

  Pattern { name: "precarious", tiers }
}

// Checks an answer against the laws alone, in the pallet's coordinates. Only one set of pressures
// both comes from rigid cartons and balances them.
fn expect_lawful(stack: Stack, squeezes: [Plane]) {
  var sinks = Map<Size, Plane>()
  var sums = stack.blocks.map(block => {
    outline = block.footprint()
    vec3(F64(outline.left + outline.right) / 2.0, F64(outline.front + outline.back) / 2.0, 1.0)
      .scale(F64(block.weight()))
  })

  for at, patch in stack.patches {
    (x, y) =
      (F64(patch.area.left + patch.area.right) / 2.0, F64(patch.area.front + patch.area.back) / 2.0)
    squeeze = squeezes[at]
    push = contact.push(patch.area, squeeze)
    expect push.z >= 0.0

    around_corner = vec3(push.x + x * push.z, push.y + y * push.z, push.z)
    var sink = vec3(squeeze.x, squeeze.y, squeeze.z - squeeze.x * x - squeeze.y * y)
    sums[patch.upper] -= around_corner
    if patch.lower is some(lower) {
      sums[lower] += around_corner
      sink += sinks.get(lower) else panic("patches are in order from the bottom up")
    }

    // Every patch under a carton has to agree on where that carton is.
    expect (sinks.get_or_insert(patch.upper, sink) - sink).length() <= 1e-6 * sink.length()
  }

  total = F64(stack.blocks.sum(block => block.weight()))
  for sum in sums {
    expect sum.z.abs() < 1e-8 * total and sum.xy().length() < 1e-5 * total
  }
}

test "ragged stacks settle lawfully, or are shown to tip" (seed: u32) {
  var rng = random.new(seed)
  stack = Stack(roomy_pallet, random_pattern(edit rng), rng.between(1, 10))
  expect_lawful(stack, settle(stack) catch :tips { return })
}

// A few of these balance on a strip far thinner than a hair, where the search gives up.
test "precarious stacks nearly always get a verdict" {
  var standing = 0, tipping = 0, unsettled = 0
  for seed in 0..500 {
    var rng = random.new(seed)
    stack = Stack(roomy_pallet, precarious_pattern(edit rng), rng.between(2, 7))
    squeezes = settle(stack) catch collapse {
      if collapse is :unsettled { unsettled += 1 } else { tipping += 1 }
      continue
    }

    expect_lawful(stack, squeezes)
    standing += 1
  }

  expect standing > 100 and tipping > 100 and unsettled <= 2
}

// A stack that would stand on patches half a millimeter smaller all round isn't near to tipping.
fn expect_verdict_of_statics(stack: Stack) {
  _ = settle(stack) catch collapse {
    expect not statics.can_stand(stack, if collapse is :unsettled { 0.5 } else { 0.0 })
    return
  }

  expect statics.can_stand(stack, 0.0)
}

test "a precarious stack stands just when statics says that it can" (seed: u32) {
  var rng = random.new(seed)
  expect_verdict_of_statics(Stack(roomy_pallet, precarious_pattern(edit rng), rng.between(1, 7)))
}

test "a ragged stack stands just when statics says that it can" (seed: u32) {
  var rng = random.new(seed)
  expect_verdict_of_statics(Stack(roomy_pallet, random_pattern(edit rng), rng.between(1, 8)))
}

test "a pile of slatted pallets stands just when statics says that it can, and lawfully" (
  seed: u32,
) {
  var rng = random.new(seed)
  (pallet, pattern) = random_loaded_pallet(edit rng)
  stack = Stack(pallet, pattern, rng.between(1, 3), rng.between(2, 4))
  expect_verdict_of_statics(stack)
  expect_lawful(stack, settle(stack) catch _ { return })
}

test "cartons from a gram to a hundred tonnes get a verdict, unless they're on an edge" (
  seed: u32,
) {
  var rng = random.new(seed)
  tiers = random_pattern(edit rng).tiers
    .map(tier => tier.placements.map(it => place(it.x, it.y, Carton {
      ..it.carton,
      weight: 10.pow(rng.between(0, 8)),
    })))

  stack = Stack(roomy_pallet, pattern_of(tiers), rng.between(1, 7))
  is_settled = (settle(stack).size > 0) catch collapse { collapse is :tips }
  expect is_settled or not statics.can_stand(stack, 0.5)
}

// Precarious tiers that statics lets stand, and the same with a gram's difference that tips them.
fn either_side_of_an_edge(edit rng: random.Rng) -> [List<List<Placement>>; 2] {
  loop {
    tiers = precarious_pattern(edit rng).tiers[..rng.between(3, 4)].map(it => copy it.placements)
    level = rng.between(1, tiers.size - 1)
    at = rng.below(tiers[level].size)
    var standing = copy tiers, tipping = copy tiers
    standing[level][at].carton.weight = 1
    tipping[level][at].carton.weight = 1_000_000
    is_light_standing = statics.can_stand(stack_of(standing), 0.0)
    if is_light_standing == statics.can_stand(stack_of(tipping), 0.0) { continue }
    if not is_light_standing { swap(edit standing, edit tipping) }

    loop {
      (a, b) = (standing[level][at].carton.weight, tipping[level][at].carton.weight)
      if (a - b).abs() == 1 { return [standing, tipping] }
      var between = copy tiers
      between[level][at].carton.weight = (a + b) / 2
      if statics.can_stand(stack_of(between), 0.0) { standing = between } else { tipping = between }
    }
  }
}

// The seeds are fixed, since about 1 in 5,000 of these is too near its edge for floats to tell.
test "within a gram of an edge, the carton that's named is the last that statics says falls" {
  set_time_limit(120s)
  var named = 0
  for seed in 0..100 {
    var rng = random.new(seed)
    for tiers in either_side_of_an_edge(edit rng) {
      // A column at the back plainly tips, and is to be named only if no later carton does.
      var beside_a_column = copy tiers
      for level, x in [0, 140, 280] { beside_a_column[level].insert(0, place(Position(x), 800)) }

      for stack in [stack_of(tiers), stack_of(beside_a_column)] {
        if not (settle(stack) fails :tips) { continue }
        held = find_falling(stack)
        expect not statics.can_stand(stack.holding(held), 0.0)
        expect statics.can_stand(stack.holding(held + 1), 0.0)
        named += 1
      }
    }
  }

  expect named > 200
}

test "a column that's exactly on an edge isn't blamed when the column before it tips" {
  tiers =
    [(0, 0), (140, 150), (280, 250)].map(((x, edgy)) => [place(x, 0), place(edgy, 500)].list())
  expect falling(tiers) == 2
}

// A sheet whose center is near the edge of its base, and whose far side is on a post that has sunk
// under its own weight. The sheet tilts to reach the post, and touches only a sliver of the base.
fn tilted_sheet(edit rng: random.Rng) -> Pattern {
  loop {
    sheet = Carton { ..novels, length: 1000, width: 1000, weight: 10.pow(rng.between(0, 2)) }
    base = Carton { ..sheet, length: rng.between(300, 600) }
    side = 10.pow(rng.between(0, 2))
    post = Carton { ..novels, length: side, width: side, weight: 10.pow(rng.between(3, 8)) }
    pattern = pattern_of([
      [place(0, 0, base), place(rng.between(700, 1000), rng.between(0, 900), post)],
      [place(base.length - 500 + rng.between(-3, 3), rng.between(-300, 300), sheet)],
    ])

    if support.find_unsupported(roomy_pallet, pattern, 2) is none { return pattern }
  }
}

// The seeds are fixed, since about 1 in 300,000 of these is too fine for floats to balance to a
// billionth. That one had 100 tonnes on a square millimeter, and a sliver 0.002 mm wide.
test "a stack that can stand is settled, even if only a sliver of a contact bears" {
  for seed in 0..1000 {
    var rng = random.new(seed)
    expect_verdict_of_statics(Stack(roomy_pallet, tilted_sheet(edit rng), 2))
  }
}

test "the check of the balance refuses a force or a moment that's off by a millionth" {
  stack = Stack(roomy_pallet, pattern_of([[place(0, 0)]]), 2)
  pressure = 10_000.0 / (400.0 * 300.0)
  var squeezes = [vec3(0.0, 0.0, 2.0 * pressure), vec3(0.0, 0.0, pressure)]
  expect is_balanced(stack, :even, squeezes)

  error = each(vec3(0.0, 0.0, 1.0), vec3(0.01, 0.0, 0.0), vec3(0.0, 0.01, 0.0))
  squeezes[each(0, 1)] += error.scale(pressure * each(1e-6, -1e-6, F64.nan()))
  expect not is_balanced(stack, :even, squeezes)
}
