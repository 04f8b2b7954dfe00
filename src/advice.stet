// Decides how many tiers of a pattern a pallet can safely hold.
import ./balance
import ./layout { Pallet, Pattern }
import ./loads { Load }
import ./stack { Block, Stack }
import ./storage { Storage }
import ./support { Unsupported }

// What's wrong with a stack.
pub type Obstacle = too_tall(Int) | too_heavy(Int) | crushes(Load) | tips(Block) | unsettled

type Assessment = safe(List<Load>) | unsafe(Obstacle)

pub data Totals { cartons: Int = 0, books: Int = 0, height: Int = 0, weight: Int = 0 }

// `obstacle` is what's wrong with one more tier.
pub data Recommendation { tiers: Size, totals: Totals, loads: List<Load>, obstacle: Obstacle }

pub type Advice = unsupported(Unsupported) | stack(Recommendation)

pub spec fn books_in(pattern: Pattern, tiers: Int) -> Int {
  range_list(0, tiers)
    .sum(level => pattern.tiers[level % pattern.tiers.size].placements.sum(it => it.carton.books))
}

spec fn weight_of(pattern: Pattern, tiers: Int) -> Int {
  range_list(0, tiers)
    .sum(level => pattern.tiers[level % pattern.tiers.size].placements.sum(it => it.carton.weight))
}

spec fn height_of(pattern: Pattern, tiers: Int) -> Int {
  range_list(0, tiers)
    .sum(level => pattern.tiers[level % pattern.tiers.size].placements[0].carton.height)
}

// Every tier that staff listed has to be supported, and so do the repeats that there's room for.
spec fn needs_support(pallet: Pallet, pattern: Pattern, level: Int) -> Bool {
  level < pattern.tiers.size or height_of(pattern, level + 1) <= pallet.max_height
}

fn add_up(pattern: Pattern, tiers: Size) -> Totals {
  claim result.cartons == stack.cartons_in(pattern, tiers, 1).size
  claim result.books == books_in(pattern, tiers)
  claim result.weight == weight_of(pattern, tiers)
  claim result.height == height_of(pattern, tiers)

  var totals = Totals {}
  for level in 0..tiers {
    invariant totals.height == height_of(pattern, level)

    tier = pattern.tier_at(level)
    totals.cartons += tier.placements.size
    totals.books += tier.placements.sum(it => Int(it.carton.books))
    totals.weight += tier.placements.sum(it => Int(it.carton.weight))
    totals.height += tier.height()
  }

  totals
}

fn tiers_that_fit(pallet: Pallet, pattern: Pattern) -> Size {
  claim height_of(pattern, result) <= pallet.max_height < height_of(pattern, result + 1)
  claim every count: Size {
    (height_of(pattern, count) <= pallet.max_height) == (count <= result)
  }

  var tiers: Size = 0
  while add_up(pattern, tiers + 1).height <= pallet.max_height { tiers += 1 }
  tiers
}

// How near a loaded carton is to crushing. It's infinite for one that's allowed no load at all.
pub fn share_used(storage: Storage, load: Load) -> F64 {
  F64(load.effective) / F64(allowed_load(storage, load))
}

// A pallet never crushes, so it has no limit.
pub fn allowed_load(storage: Storage, load: Load) -> Int {
  match load.block.body {
    :carton(placement) => storage.allowed_load(placement.carton.strength)
    :pallet(_, _) => Int.max_value()
  }
}

spec fn is_borne(storage: Storage, load: Load) -> Bool {
  if load.block.body is :carton(placement) {
    load.effective <= storage.allowed_load(placement.carton.strength)
  }
}

spec fn is_within_limits(pallet: Pallet, pattern: Pattern, tiers: Int) -> Bool {
  height_of(pattern, tiers) <= pallet.max_height
    and if pallet.max_load is some(limit) { weight_of(pattern, tiers) <= limit }
}

fn assess(pallet: Pallet, storage: Storage, pattern: Pattern, tiers: Size) -> Assessment {
  claim (result is not :unsafe(:too_tall(_) | :too_heavy(_)))
    == is_within_limits(pallet, pattern, tiers)
  claim if result is :safe(found) {
    found.map(load => load.block) == stack.cartons_in(pattern, tiers, 1)
      and every load in found { is_borne(storage, load) }
  }

  claim if result is :unsafe(:crushes(load)) { not is_borne(storage, load) }

  // Each verdict has its grounds, so a stack that stands and bears its loads is never turned down.
  spec whole = Stack(pallet, pattern, tiers)
  claim match result {
    :safe(found) => loads.solve(whole) returns solved and solved == found
    :unsafe(:crushes(load)) => loads.solve(whole) returns solved and solved.has(load)
    :unsafe(:tips(block)) =>
      loads.solve(whole) fails :tips and block == whole.blocks[balance.find_falling(whole)]
    :unsafe(:unsettled) => loads.solve(whole) fails :unsettled
    :unsafe(:too_tall(height)) => height == height_of(pattern, tiers) and height > pallet.max_height
    :unsafe(:too_heavy(weight)) =>
      weight == weight_of(pattern, tiers) and pallet.max_load is some(limit) and weight > limit
  }

  totals = add_up(pattern, tiers)
  if totals.height > pallet.max_height { return :unsafe(:too_tall(totals.height)) }
  if pallet.max_load is some(limit) and totals.weight > limit {
    return :unsafe(:too_heavy(totals.weight))
  }

  built = Stack(pallet, pattern, tiers)
  found = loads.solve(built) catch collapse {
    return match collapse {
      :tips => :unsafe(:tips(built.blocks[balance.find_falling(built)]))
      :unsettled => :unsafe(:unsettled)
    }
  }

  crushed = found.filter(load => load.effective > allowed_load(storage, load))
  if crushed.max_by(load => share_used(storage, load)) is some(worst) {
    :unsafe(:crushes(worst))
  } else {
    :safe(found)
  }
}

// A pallet is built a tier at a time, so the search stops at the first stack that's unsafe, even if
// a further tier would have steadied it. The height limit ends the search if nothing else does.
pub fn advise(pallet: Pallet, storage: Storage, pattern: Pattern) -> Advice {
  // A pattern fails as unsupported if a carton in it can fall, and only then.
  claim match result {
    :unsupported(found) => needs_support(pallet, pattern, found.level)
      and support.is_lowest_unsupported(pallet, pattern, found)
    :stack(_) => every level: Size {
      if needs_support(pallet, pattern, level) {
        support.is_level_supported(pallet, pattern, level)
      }
    }
  }

  claim if result is :stack(best) {
    every level in 0..max(best.tiers, pattern.tiers.size) {
      support.is_level_supported(pallet, pattern, level)
    }
  }

  claim if result is :stack(best) {
    best.totals.books == books_in(pattern, best.tiers)
      and is_within_limits(pallet, pattern, best.tiers)
  }

  // There's a load for each carton in the stack, and the totals are of those same cartons.
  claim if result is :stack(best) {
    best.loads.map(load => load.block) == stack.cartons_in(pattern, best.tiers, 1)
      and best.totals.cartons == best.loads.size
      and best.totals.weight == weight_of(pattern, best.tiers)
      and best.totals.height == height_of(pattern, best.tiers)
  }

  // It's safe all the way up, and one more tier isn't.
  claim if result is :stack(best) {
    (every tiers in 1..=best.tiers { assess(pallet, storage, pattern, tiers) is :safe(_) })
      and assess(pallet, storage, pattern, best.tiers + 1) == :unsafe(best.obstacle)
  }

  // The loads that are reported are the recommended stack's own.
  claim if result is :stack(best) and best.tiers > 0 {
    assess(pallet, storage, pattern, best.tiers) == :safe(best.loads)
  }

  // Whatever the storage, nobody is told to load a carton past its rated strength.
  claim if result is :stack(best) {
    every load in best.loads {
      if load.block.body is :carton(placement) { load.effective <= placement.carton.strength }
    }
  }

  room = tiers_that_fit(pallet, pattern)
  if support.find_unsupported(pallet, pattern, max(room, pattern.tiers.size)) is some(carton) {
    return :unsupported(carton)
  }

  var tiers: Size = 0, safe_loads = List<Load>()
  loop {
    invariant tiers <= room

    match take assess(pallet, storage, pattern, tiers + 1) {
      :safe(found) => safe_loads = found
      :unsafe(obstacle) => {
        return :stack(Recommendation {
          tiers,
          totals: add_up(pattern, tiers),
          loads: safe_loads,
          obstacle,
        })
      }
    }

    tiers += 1
  }
}

pub fn Advice.is_usable(self) -> Bool { self is :stack(best) and best.tiers > 0 }
