// Decides how many tiers of a pattern a pallet can safely hold, alone and in a pile.
import ./balance
import ./layout { Pallet, Pattern }
import ./loads { Load }
import ./stack { Block, Stack }
import ./storage { Storage }
import ./support { Unsupported }
import ./totals {
  PileTotals, Totals, add_up, add_up_pile, books_in, books_of, height_of, weight_of,
}
import ./units { Pallets }
import ./floor_pallet
import ./upper_pallet
import ./toppling

// What's wrong with a stack on a single pallet, or else with a pile of that many pallets.
pub type Obstacle =
  | too_tall(Int)
  | too_heavy(Int)
  | crushes(Load)
  | tips(Block)
  | unsettled
  | tips_pallet
  | in_pile(Pallets, PileFault)

pub type PileFault = crushes(Load) | tips | unsettled

pub type Assessment = safe(List<Load>) | unsafe(Obstacle)

// `totals` are of one pallet, and `loads` of the whole pile. `obstacle` is what's wrong with one
// more tier.
pub data Recommendation {
  tiers: Size,
  totals: Totals,
  pile: PileTotals? = none,
  loads: List<Load>,
  obstacle: Obstacle,
}

pub type Advice = unsupported(Unsupported) | stack(Recommendation)

// Every tier that staff listed has to be supported, and so do the repeats that there's room for.
spec fn needs_support(pallet: Pallet, pattern: Pattern, level: Int) -> Bool {
  level < pattern.tiers.size or height_of(pattern, level + 1) <= pallet.max_height
}

// How near a loaded carton is to crushing. It's infinite for one that's allowed no load at all.
pub fn share_used(storage: Storage, load: Load) -> F64 {
  F64(load.effective) / F64(allowed_load(storage, load))
}

// A pallet never crushes, so it has no limit.
pub fn allowed_load(storage: Storage, load: Load) -> Int {
  match load.block.body {
    :carton(placement) => storage.allowed_load(placement.carton.strength)
    :pallet(_, _) => Int.max_value()
  }
}

spec fn is_borne(storage: Storage, load: Load) -> Bool {
  if load.block.body is :carton(placement) {
    load.effective <= storage.allowed_load(placement.carton.strength)
  }
}

spec fn is_within_limits(pallet: Pallet, pattern: Pattern, tiers: Int) -> Bool {
  height_of(pattern, tiers) <= pallet.max_height
    and if pallet.max_load is some(limit) { weight_of(pattern, tiers) <= limit }
}

pub fn assess(pallet: Pallet, storage: Storage, pattern: Pattern, tiers: Size) -> Assessment {
  claim (result is not :unsafe(:too_tall(_) | :too_heavy(_)))
    == is_within_limits(pallet, pattern, tiers)
  claim if result is :safe(found) {
    found.map(load => load.block) == stack.cartons_in(pattern, tiers, 1)
      and every load in found { is_borne(storage, load) }
  }

  claim if result is :safe(_) {
    floor_pallet.stays_on_runners(pallet, stack.cartons_in(pattern, tiers, 1))
  }

  claim if result is :unsafe(:crushes(load)) { not is_borne(storage, load) }

  // Each verdict has its grounds, so a stack that stands and bears its loads is never turned down.
  spec whole = Stack(pallet, pattern, tiers)
  claim match result {
    :safe(found) => loads.solve(whole) returns solved and solved == found
    :unsafe(:crushes(load)) => loads.solve(whole) returns solved and solved.has(load)
    :unsafe(:tips(block)) =>
      loads.solve(whole) fails :tips and block == whole.blocks[balance.find_falling(whole)]
    :unsafe(:unsettled) => loads.solve(whole) fails :unsettled
    :unsafe(:tips_pallet) => loads.solve(whole) returns solved
      and (every load in solved { is_borne(storage, load) })
      and not floor_pallet.stays_on_runners(pallet, stack.cartons_in(pattern, tiers, 1))
    :unsafe(:too_tall(height)) => height == height_of(pattern, tiers) and height > pallet.max_height
    :unsafe(:too_heavy(weight)) =>
      weight == weight_of(pattern, tiers) and pallet.max_load is some(limit) and weight > limit
    :unsafe(:in_pile(_, _)) => false
  }

  if limit_passed(pallet, add_up(pattern, tiers)) is some(obstacle) { return :unsafe(obstacle) }

  built = Stack(pallet, pattern, tiers)
  found = loads.solve(built) catch collapse {
    return match collapse {
      :tips => :unsafe(:tips(built.blocks[balance.find_falling(built)]))
      :unsettled => :unsafe(:unsettled)
    }
  }

  if worst_crushed(storage, found) is some(worst) { return :unsafe(:crushes(worst)) }
  if floor_pallet.is_upright(pallet, built.blocks) { :safe(found) } else { :unsafe(:tips_pallet) }
}

// The verdict alone. It's much quicker for a stack that tips, since no carton has to be named.
pub fn is_safe(pallet: Pallet, storage: Storage, pattern: Pattern, tiers: Size) -> Bool {
  claim if result { assess(pallet, storage, pattern, tiers) is :safe(_) }
  claim if result {
    floor_pallet.stays_on_runners(pallet, stack.cartons_in(pattern, tiers, 1))
  }

  claim if assess(pallet, storage, pattern, tiers) returns verdict {
    result == (verdict is :safe(_))
  }

  if limit_passed(pallet, add_up(pattern, tiers)) is not none { return false }
  built = Stack(pallet, pattern, tiers)
  if not floor_pallet.is_upright(pallet, built.blocks) { return false }
  found = loads.solve(built) catch _ { return false }
  worst_crushed(storage, found) is none
}

fn limit_passed(pallet: Pallet, totals: Totals) -> Obstacle? {
  if totals.height > pallet.max_height { return :too_tall(totals.height) }
  if pallet.max_load is some(limit) and totals.weight > limit { return :too_heavy(totals.weight) }
  none
}

fn worst_crushed(storage: Storage, found: [Load]) -> Load? {
  claim if result is some(worst) {
    found.has(worst) and not is_borne(storage, worst)
  } else {
    every load in found { is_borne(storage, load) }
  }

  crushed = found.filter(load => load.effective > allowed_load(storage, load))
  crushed.max_by(load => share_used(storage, load))
}

// Judges one pile of that many finished pallets.
fn assess_pile(
  pallet: Pallet,
  storage: Storage,
  pattern: Pattern,
  tiers: Size,
  pallets: Pallets,
) -> Assessment {
  require tiers > 0 and pallet.weight is not none
  claim if result is :safe(found) {
    found.map(load => load.block) == stack.blocks_in(pallet, pattern, tiers, pallets)
      and every load in found { is_borne(storage, load) }
  }

  // Each verdict has its grounds, so a pile that stands and bears its loads is never turned down.
  spec whole = Stack(pallet, pattern, tiers, pallets)
  spec is_held = toppling.cannot_topple(
    pallet.outline(),
    upper_pallet.supports_on_top_tier(pallet, pattern, tiers),
  )
  claim match result {
    :safe(found) => is_held and loads.solve(whole) returns solved and solved == found
    :unsafe(:in_pile(size, fault)) => size == pallets and match fault {
      :crushes(load) => is_held
        and loads.solve(whole) returns solved
        and solved.has(load)
        and not is_borne(storage, load)
      :tips => not is_held or loads.solve(whole) fails :tips
      :unsettled => is_held and loads.solve(whole) fails :unsettled
    }
    :unsafe(_) => false
  }

  if not upper_pallet.rests_on_top_tier(pallet, pattern, tiers) {
    return :unsafe(:in_pile(pallets, :tips))
  }

  found = loads.solve(Stack(pallet, pattern, tiers, pallets)) catch collapse {
    return match collapse {
      :tips => :unsafe(:in_pile(pallets, :tips))
      :unsettled => :unsafe(:in_pile(pallets, :unsettled))
    }
  }

  if worst_crushed(storage, found) is some(worst) {
    :unsafe(:in_pile(pallets, :crushes(worst)))
  } else {
    :safe(found)
  }
}

// Gives what's wrong with the smallest unsafe pile, or else the loads in the whole one.
fn assess_piles(pallet: Pallet, storage: Storage, pattern: Pattern, tiers: Size) -> Assessment {
  require tiers > 0 and storage.pile > 1 and pallet.weight is not none
  claim match result {
    :safe(_) => result == assess_pile(pallet, storage, pattern, tiers, storage.pile)
      and every pallets in 2..=storage.pile {
        assess_pile(pallet, storage, pattern, tiers, pallets) is :safe(_)
      }
    :unsafe(:in_pile(size, _)) => 2 <= size <= storage.pile
      and result == assess_pile(pallet, storage, pattern, tiers, size)
      and every pallets in 2..size {
        assess_pile(pallet, storage, pattern, tiers, pallets) is :safe(_)
      }
    :unsafe(_) => false
  }

  for pallets in 2..storage.pile {
    invariant every smaller in 2..pallets {
      assess_pile(pallet, storage, pattern, tiers, smaller) is :safe(_)
    }

    if assess_pile(pallet, storage, pattern, tiers, pallets) is :unsafe(obstacle) {
      return :unsafe(obstacle)
    }
  }

  assess_pile(pallet, storage, pattern, tiers, storage.pile)
}

pub fn advise(pallet: Pallet, storage: Storage, pattern: Pattern) -> Advice {
  require storage.pile == 1 or pallet.weight is not none

  // A pattern fails as unsupported if a carton in it can fall, and only then.
  claim match result {
    :unsupported(found) => needs_support(pallet, pattern, found.tier - 1)
      and support.is_lowest_unsupported(pallet, pattern, found)
    :stack(_) => every level: Size {
      if needs_support(pallet, pattern, level) {
        support.is_level_supported(pallet, pattern, level)
      }
    }
  }

  claim if result is :stack(best) {
    every level in 0..max(best.tiers, pattern.tiers.size) {
      support.is_level_supported(pallet, pattern, level)
    }
  }

  claim if result is :stack(best) {
    best.totals.books == books_in(pattern, best.tiers)
      and is_within_limits(pallet, pattern, best.tiers)
  }

  // There's a load for each carton and upper pallet in the pile, and the totals are of one pallet.
  claim if result is :stack(best) {
    best.loads.map(load => load.block)
        == (if best.tiers == 0 {
          []
        } else {
          stack.blocks_in(pallet, pattern, best.tiers, storage.pile)
        })
      and best.totals.cartons == stack.cartons_in(pattern, best.tiers, 1).size
      and best.totals.weight == weight_of(pattern, best.tiers)
      and best.totals.height == height_of(pattern, best.tiers)
  }

  claim if result is :stack(best) {
    (best.pile is not none) == (best.tiers > 0 and storage.pile > 1)
  }

  // A pile's totals are the sums over all that's in it, with the lowest pallet.
  claim if result is :stack(best) and best.tiers > 0 and storage.pile > 1 {
    spec blocks = stack.blocks_in(pallet, pattern, best.tiers, storage.pile)
    best.pile is some(pile)
      and pile.books == blocks.sum(books_of)
      and pallet.weight is some(lowest)
      and pile.weight == lowest + blocks.sum(block => block.weight())
  }

  // It's safe all the way up, and in each pile that's left as its pallets are lifted off.
  claim if result is :stack(best) {
    every tiers in 1..=best.tiers { assess(pallet, storage, pattern, tiers) is :safe(_) }
  }

  claim if result is :stack(best) and best.tiers > 0 {
    every pallets in 2..=storage.pile {
      assess_pile(pallet, storage, pattern, best.tiers, pallets) is :safe(_)
    }
  }

  // Any taller stack can't be built on a single pallet, or is unsafe in one of the piles.
  claim if result is :stack(best) {
    every taller: Size {
      if taller > best.tiers {
        (any tiers in 1..=taller { assess(pallet, storage, pattern, tiers) is :unsafe(_) })
          or any pallets in 2..=storage.pile {
            assess_pile(pallet, storage, pattern, taller, pallets) is :unsafe(_)
          }
      }
    }
  }

  // One more tier's obstacle is a single pallet's, or else the smallest unsafe pile's.
  claim if result is :stack(best) {
    if best.obstacle is :in_pile(size, _) {
      assess(pallet, storage, pattern, best.tiers + 1) is :safe(_)
        and 2 <= size <= storage.pile
        and assess_pile(pallet, storage, pattern, best.tiers + 1, size) == :unsafe(best.obstacle)
        and every pallets in 2..size {
          assess_pile(pallet, storage, pattern, best.tiers + 1, pallets) is :safe(_)
        }
    } else {
      assess(pallet, storage, pattern, best.tiers + 1) == :unsafe(best.obstacle)
    }
  }

  // The loads that are reported are the recommended stack's own, or the whole pile's.
  claim if result is :stack(best) and best.tiers > 0 {
    if storage.pile == 1 {
      assess(pallet, storage, pattern, best.tiers) == :safe(best.loads)
    } else {
      assess_pile(pallet, storage, pattern, best.tiers, storage.pile) == :safe(best.loads)
    }
  }

  // Nobody is told to lay a tier that tips the pallet off its runners.
  claim if result is :stack(best) {
    every tiers in 1..=best.tiers {
      floor_pallet.stays_on_runners(pallet, stack.cartons_in(pattern, tiers, 1))
    }
  }

  // Whatever the storage, nobody is told to load a carton past its rated strength.
  claim if result is :stack(best) {
    every load in best.loads {
      if load.block.body is :carton(placement) { load.effective <= placement.carton.strength }
    }
  }

  room = totals.tiers_that_fit(pallet, pattern)
  if support.find_unsupported(pallet, pattern, max(room, pattern.tiers.size)) is some(carton) {
    return :unsupported(carton)
  }

  alone = tallest_alone(pallet, storage, pattern)
  if storage.pile == 1 { return :stack(alone) }
  piled = tallest_in_pile(pallet, storage, pattern, alone)
  proof totals.pile_adds_up(pallet, pattern, piled.tiers, storage.pile)
  :stack(piled)
}

// A pallet is built a tier at a time, so the search stops at the first stack that's unsafe, even if
// a further tier would have steadied it. The height limit ends the search if nothing else does.
fn tallest_alone(pallet: Pallet, storage: Storage, pattern: Pattern) -> Recommendation {
  claim every tiers in 1..=result.tiers { assess(pallet, storage, pattern, tiers) is :safe(_) }
  claim every tiers in 1..=result.tiers {
    floor_pallet.stays_on_runners(pallet, stack.cartons_in(pattern, tiers, 1))
  }

  claim assess(pallet, storage, pattern, result.tiers + 1) == :unsafe(result.obstacle)
  claim result.totals == add_up(pattern, result.tiers) and result.pile is none
  claim every load in result.loads { is_borne(storage, load) }
  claim if result.tiers == 0 {
    result.loads.is_empty()
  } else {
    assess(pallet, storage, pattern, result.tiers) == :safe(result.loads)
      and result.loads.map(load => load.block) == stack.blocks_in(pallet, pattern, result.tiers, 1)
  }

  var tiers: Size = 0, safe_loads = List<Load>()
  loop {
    match take assess(pallet, storage, pattern, tiers + 1) {
      :safe(found) => safe_loads = found
      :unsafe(obstacle) => {
        return Recommendation { tiers, totals: add_up(pattern, tiers), loads: safe_loads, obstacle }
      }
    }

    tiers += 1
  }
}

// Only finished pallets are piled, and a taller stack may suit the runners better than a shorter
// one. So this search goes down from the tallest that can be built.
fn tallest_in_pile(
  pallet: Pallet,
  storage: Storage,
  pattern: Pattern,
  alone: Recommendation,
) -> Recommendation {
  require storage.pile > 1 and pallet.weight is not none
  claim result.tiers <= alone.tiers and result.totals == add_up(pattern, result.tiers)
  claim every tiers in result.tiers + 1..=alone.tiers {
    assess_piles(pallet, storage, pattern, tiers) is :unsafe(_)
  }

  claim if result.tiers == alone.tiers {
    result.obstacle == alone.obstacle
  } else {
    assess_piles(pallet, storage, pattern, result.tiers + 1) == :unsafe(result.obstacle)
  }

  claim if result.tiers == 0 {
    result.loads.is_empty() and result.pile is none
  } else {
    assess_piles(pallet, storage, pattern, result.tiers) == :safe(result.loads)
      and result.loads.map(load => load.block)
        == stack.blocks_in(pallet, pattern, result.tiers, storage.pile)
      and result.pile == add_up_pile(pallet, result.totals, storage.pile)
  }

  var obstacle = alone.obstacle
  for tiers in reverse 1..alone.tiers + 1 {
    match take assess_piles(pallet, storage, pattern, tiers) {
      :safe(found) => {
        totals = add_up(pattern, tiers)
        pile = add_up_pile(pallet, totals, storage.pile)
        return Recommendation { tiers, totals, pile, loads: found, obstacle }
      }
      :unsafe(fault) => obstacle = fault
    }
  }

  Recommendation { tiers: 0, totals: add_up(pattern, 0), loads: [], obstacle }
}

pub fn Advice.is_usable(self) -> Bool { self is :stack(best) and best.tiers > 0 }
