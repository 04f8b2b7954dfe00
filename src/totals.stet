// Adds up the cartons, books, height and weight of a stack, or of a pile of them.
part proofs/totals

import ./layout { Pallet, Pattern }
import ./stack { Block }
import ./units { Pallets }

pub data Totals { cartons: Int = 0, books: Int = 0, height: Int = 0, weight: Int = 0 }

// The weight counts every pallet's own.
pub data PileTotals { books: Int, weight: Int }

pub spec fn books_in(pattern: Pattern, tiers: Int) -> Int {
  range_list(0, tiers)
    .sum(level => pattern.tiers[level % pattern.tiers.size].placements.sum(it => it.carton.books))
}

pub spec fn books_of(block: Block) -> Int {
  if block.body is :carton(placement) { placement.carton.books } else { 0 }
}

pub spec fn weight_of(pattern: Pattern, tiers: Int) -> Int {
  range_list(0, tiers)
    .sum(level => pattern.tiers[level % pattern.tiers.size].placements.sum(it => it.carton.weight))
}

pub spec fn height_of(pattern: Pattern, tiers: Int) -> Int {
  range_list(0, tiers)
    .sum(level => pattern.tiers[level % pattern.tiers.size].placements[0].carton.height)
}

pub fn add_up(pattern: Pattern, tiers: Size) -> Totals {
  claim result.cartons == stack.cartons_in(pattern, tiers, 1).size
  claim result.books == books_in(pattern, tiers)
  claim result.weight == weight_of(pattern, tiers)
  claim result.height == height_of(pattern, tiers)

  var totals = Totals {}
  for level in 0..tiers {
    invariant totals.height == height_of(pattern, level)

    tier = pattern.tier_at(level)
    totals.cartons += tier.placements.size
    totals.books += tier.placements.sum(it => Int(it.carton.books))
    totals.weight += tier.placements.sum(it => Int(it.carton.weight))
    totals.height += tier.height()
  }

  totals
}

pub fn add_up_pile(pallet: Pallet, each_load: Totals, pallets: Pallets) -> PileTotals {
  empty = pallet.weight else panic("a pallet that's piled has a weight")
  PileTotals { books: pallets * each_load.books, weight: pallets * (each_load.weight + empty) }
}

pub fn tiers_that_fit(pallet: Pallet, pattern: Pattern) -> Size {
  claim height_of(pattern, result) <= pallet.max_height < height_of(pattern, result + 1)
  claim every count: Size {
    (height_of(pattern, count) <= pallet.max_height) == (count <= result)
  }

  var tiers: Size = 0
  while add_up(pattern, tiers + 1).height <= pallet.max_height { tiers += 1 }
  tiers
}
