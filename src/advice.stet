// Decides how many tiers of a pattern a pallet can safely hold, alone and in a pile.
import ./floor_pallet { stays_on_runners }
import ./layout { Pallet, Pattern }
import ./safety { assess, explain, is_within_limits }
import ./search { Recommendation }
import ./stack
import ./storage { Storage }
import ./support { Unsupported }
import ./totals { books_in, books_of, height_of, weight_of }

pub type Advice = unsupported(Unsupported) | stack(Recommendation)

// Every tier that staff listed has to be supported, and so do the repeats that there's room for.
spec fn needs_support(pallet: Pallet, pattern: Pattern, level: Int) -> Bool {
  level < pattern.tiers.size or height_of(pattern, level + 1) <= pallet.max_height
}

// The claims here are the promises to users about a pattern. `safety.assess` says what "safe" means
// in them.
pub fn advise(pallet: Pallet, storage: Storage, pattern: Pattern) -> Advice {
  require storage.pile == 1 or pallet.weight is not none

  // A pattern fails as unsupported if a carton in it can fall, and only then.
  claim match result {
    :unsupported(found) => needs_support(pallet, pattern, found.tier - 1)
      and support.is_lowest_unsupported(pallet, pattern, found)
    :stack(_) => every level: Size {
      if needs_support(pallet, pattern, level) {
        support.is_level_supported(pallet, pattern, level)
      }
    }
  }

  // The stack keeps to the pallet's limits, and its totals are the sums over one pallet's cartons.
  claim if result is :stack(best) {
    is_within_limits(pallet, pattern, best.tiers)
      and best.totals.books == books_in(pattern, best.tiers)
      and best.totals.cartons == stack.cartons_in(pattern, best.tiers, 1).size
      and best.totals.weight == weight_of(pattern, best.tiers)
      and best.totals.height == height_of(pattern, best.tiers)
  }

  // A pile's totals are given just when there's a pile to build.
  claim if result is :stack(best) {
    (best.pile is not none) == (best.tiers > 0 and storage.pile > 1)
  }

  // They're the sums over all that's in it, with the lowest pallet.
  claim if result is :stack(best) and best.tiers > 0 and storage.pile > 1 {
    spec blocks = stack.blocks_in(pallet, pattern, best.tiers, storage.pile)
    best.pile is some(pile)
      and pile.books == blocks.sum(books_of)
      and pallet.weight is some(lowest)
      and pile.weight == lowest + blocks.sum(block => block.weight())
  }

  // It's safe after each tier on the way up.
  claim if result is :stack(best) {
    every tiers in 1..=best.tiers { assess(pallet, storage, pattern, tiers) is :safe(_) }
  }

  // It's safe in the whole pile, and in each that's left as its pallets are lifted off.
  claim if result is :stack(best) and best.tiers > 0 {
    every pallets in 2..=storage.pile {
      assess(pallet, storage, pattern, best.tiers, pallets) is :safe(_)
    }
  }

  // Any taller stack can't be built on a single pallet, or is unsafe in one of the piles.
  claim if result is :stack(best) {
    every taller: Size {
      if taller > best.tiers {
        (any tiers in 1..=taller { assess(pallet, storage, pattern, tiers) is :unsafe(_) })
          or any pallets in 2..=storage.pile {
            assess(pallet, storage, pattern, taller, pallets) is :unsafe(_)
          }
      }
    }
  }

  // One more tier's obstacle is a single pallet's, or else the smallest unsafe pile's.
  claim if result is :stack(best) {
    spec size = best.obstacle.pallets
    size <= storage.pile
      and (every fewer in 1..size {
        assess(pallet, storage, pattern, best.tiers + 1, fewer) is :safe(_)
      })
      and assess(pallet, storage, pattern, best.tiers + 1, size) is :unsafe(fault)
      and best.obstacle.fault
        == if size == 1 { explain(pallet, storage, pattern, best.tiers + 1, fault) } else { fault }
  }

  // The loads that are reported are the recommended stack's own, or the whole pile's.
  claim if result is :stack(best) and best.tiers > 0 {
    assess(pallet, storage, pattern, best.tiers, storage.pile) == :safe(best.loads)
  }

  // There's one for each carton and upper pallet.
  claim if result is :stack(best) {
    best.loads.map(load => load.block)
      == if best.tiers == 0 {
        []
      } else {
        stack.blocks_in(pallet, pattern, best.tiers, storage.pile)
      }
  }

  // Nobody is told to lay a tier that tips the pallet off its runners. This and the next are the
  // worst harms, so they're stated without `assess`, and hold whatever "safe" is changed to mean.
  claim if result is :stack(best) {
    every tiers in 1..=best.tiers {
      stays_on_runners(pallet, stack.cartons_in(pattern, tiers, 1))
    }
  }

  // Whatever the storage, nobody is told to load a carton past its rated strength.
  claim if result is :stack(best) {
    every load in best.loads {
      if load.block.body is :carton(placement) { load.effective <= placement.carton.strength }
    }
  }

  room = totals.tiers_that_fit(pallet, pattern)
  if support.find_unsupported(pallet, pattern, max(room, pattern.tiers.size)) is some(carton) {
    return :unsupported(carton)
  }

  alone = search.tallest_alone(pallet, storage, pattern)
  if storage.pile == 1 { return :stack(alone) }
  piled = search.tallest_in_pile(pallet, storage, pattern, alone)
  proof totals.pile_adds_up(pallet, pattern, piled.tiers, storage.pile)
  :stack(piled)
}

pub fn Advice.is_usable(self) -> Bool { self is :stack(best) and best.tiers > 0 }
