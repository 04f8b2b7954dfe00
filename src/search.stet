// Searches for the tallest safe stack, first on a single pallet and then in a pile. The claims here
// are steps toward those of `advice.advise`.
import ./floor_pallet { stays_on_runners }
import ./layout { Pallet, Pattern }
import ./loads { Load }
import ./safety { Assessment, Fault, assess, explain, is_borne }
import ./stack
import ./storage { Storage }
import ./totals { PileTotals, Totals, add_up, add_up_pile }
import ./units { Pallets }

// What's wrong with a stack on a single pallet, or in a pile of that many.
pub data Obstacle { fault: Fault, pallets: Pallets = 1 }

// `totals` are of one pallet, and `loads` of the whole pile. `obstacle` is what's wrong with one
// more tier.
pub data Recommendation {
  tiers: Size,
  totals: Totals,
  pile: PileTotals? = none,
  loads: List<Load>,
  obstacle: Obstacle,
}

// A pallet is built a tier at a time, so the search stops at the first stack that's unsafe, even if
// a further tier would have steadied it. The height limit ends the search if nothing else does.
pub fn tallest_alone(pallet: Pallet, storage: Storage, pattern: Pattern) -> Recommendation {
  claim every tiers in 1..=result.tiers { assess(pallet, storage, pattern, tiers) is :safe(_) }
  claim assess(pallet, storage, pattern, result.tiers + 1) is :unsafe(fault)
    and result.obstacle
      == Obstacle { fault: explain(pallet, storage, pattern, result.tiers + 1, fault) }
  claim result.totals == add_up(pattern, result.tiers) and result.pile is none
  claim if result.tiers == 0 {
    result.loads.is_empty()
  } else {
    assess(pallet, storage, pattern, result.tiers) == :safe(result.loads)
  }

  // These repeat what "safe" means. A claim that calls `assess` only covers the calls that return,
  // and it's only here, where they're made, that the prover knows that they do.
  claim every tiers in 1..=result.tiers {
    stays_on_runners(pallet, stack.cartons_in(pattern, tiers, 1))
  }

  claim every load in result.loads { is_borne(storage, load) }
  claim result.loads.map(load => load.block) == stack.cartons_in(pattern, result.tiers, 1)

  var tiers: Size = 0, safe_loads = List<Load>()
  loop {
    match take assess(pallet, storage, pattern, tiers + 1) {
      :safe(found) => safe_loads = found
      :unsafe(fault) => {
        obstacle = Obstacle { fault: explain(pallet, storage, pattern, tiers + 1, fault) }
        return Recommendation { tiers, totals: add_up(pattern, tiers), loads: safe_loads, obstacle }
      }
    }

    tiers += 1
  }
}

// Only finished pallets are piled, and a taller stack may suit the runners better than a shorter
// one. So this search goes down from the tallest that can be built.
pub fn tallest_in_pile(
  pallet: Pallet,
  storage: Storage,
  pattern: Pattern,
  alone: Recommendation,
) -> Recommendation {
  require storage.pile > 1 and pallet.weight is not none
  claim result.tiers <= alone.tiers and result.totals == add_up(pattern, result.tiers)
  claim every tiers in result.tiers + 1..=alone.tiers {
    deciding_pile(pallet, storage, pattern, tiers).1 is :unsafe(_)
  }

  claim if result.tiers == alone.tiers {
    result.obstacle == alone.obstacle
  } else {
    deciding_pile(pallet, storage, pattern, result.tiers + 1)
      == (result.obstacle.pallets, :unsafe(result.obstacle.fault))
  }

  claim if result.tiers == 0 {
    result.loads.is_empty() and result.pile is none
  } else {
    deciding_pile(pallet, storage, pattern, result.tiers).1 == :safe(result.loads)
      and result.loads.map(load => load.block)
        == stack.blocks_in(pallet, pattern, result.tiers, storage.pile)
      and result.pile == add_up_pile(pallet, result.totals, storage.pile)
  }

  var obstacle = alone.obstacle
  for tiers in reverse 1..alone.tiers + 1 {
    match take deciding_pile(pallet, storage, pattern, tiers) {
      (_, :safe(found)) => {
        totals = add_up(pattern, tiers)
        pile = add_up_pile(pallet, totals, storage.pile)
        return Recommendation { tiers, totals, pile, loads: found, obstacle }
      }
      (pallets, :unsafe(fault)) => obstacle = Obstacle { fault, pallets }
    }
  }

  Recommendation { tiers: 0, totals: add_up(pattern, 0), loads: [], obstacle }
}

// The smallest unsafe pile, or else the whole one, with its assessment.
fn deciding_pile(
  pallet: Pallet,
  storage: Storage,
  pattern: Pattern,
  tiers: Size,
) -> (Pallets, Assessment) {
  require tiers > 0 and storage.pile > 1 and pallet.weight is not none
  claim 2 <= result.0 <= storage.pile and (result.0 == storage.pile or result.1 is :unsafe(_))
  claim result.1 == assess(pallet, storage, pattern, tiers, result.0)
  claim every fewer in 2..result.0 { assess(pallet, storage, pattern, tiers, fewer) is :safe(_) }

  var pallets: Pallets = 2
  loop {
    invariant pallets <= storage.pile
    invariant every fewer in 2..pallets {
      assess(pallet, storage, pattern, tiers, fewer) is :safe(_)
    }

    found = assess(pallet, storage, pattern, tiers, pallets)
    if found is :unsafe(_) or pallets == storage.pile { return (pallets, found) }
    pallets += 1
  }
}
