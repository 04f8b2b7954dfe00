// Works out the pallets that an order of books takes, and what goes on the last.
part proofs/order

import ./floor_pallet { stays_on_runners }
import ./layout { Pallet, Pattern }
import ./safety { Assessment }
import ./stack { Block }
import ./storage { Storage }
import ./totals { Totals, add_up, books_of, height_of }

pub type Quantity = Int where 1 <= it <= 100_000_000

// The last pallet has a full one's first `totals.cartons` cartons. The first `needed` of them would
// finish the order, and any others are there for safety.
pub data LastPallet { tiers: Size, totals: Totals, needed: Size }

// `pallets` and `books` count the last pallet too.
pub data Shipment { pallets: Int, books: Int, last: LastPallet }

// An order that can't be filled has no shipment.
pub data Order { books: Quantity, shipment: Shipment? }

// `tiers` is what's recommended for the pattern. Returns none if they hold no books.
//
// The claims here are the promises to users about an order. The others in this module are steps
// toward them.
pub fn fill(
  pallet: Pallet,
  storage: Storage,
  pattern: Pattern,
  tiers: Size,
  ordered: Quantity,
) -> Shipment? {
  proved require every count in 1..=tiers {
    safety.assess(pallet, storage, pattern, count) is :safe(_)
  }

  spec full = Cargo { pattern, tiers }
  spec cartons = stack.cartons_in(pattern, tiers, 1)

  // An order is filled unless the recommended tiers hold no books.
  claim (result is none) == (cartons.sum(books_of) == 0)

  // Nobody gets fewer books than they ordered, and a pallet less couldn't hold them.
  claim if result is some(sent) {
    sent.pallets >= 1 and (sent.pallets - 1) * cartons.sum(books_of) < ordered <= sent.books
  }

  // The last pallet has a full one's first cartons, and every figure is the sum over its cartons.
  claim if result is some(sent) {
    spec stated = sent.last.totals
    1 <= stated.cartons <= cartons.size
      and sent.books == (sent.pallets - 1) * cartons.sum(books_of) + stated.books
      and stated.books == cartons[..stated.cartons].sum(books_of)
      and stated.weight == cartons[..stated.cartons].sum(block => block.weight())
      and sent.last.tiers == cartons[stated.cartons - 1].tier
      and 1 <= sent.last.tiers <= tiers
      and stated.height == height_of(pattern, sent.last.tiers)
  }

  // Just those cartons are safe on a single pallet. That they don't tip it is part of being safe,
  // and is repeated so that it holds whatever "safe" is changed to mean.
  claim if result is some(sent) {
    spec count = sent.last.totals.cartons
    if full.first(count) returns laid and laid.assess(pallet, storage) returns verdict {
      laid.cartons() == cartons[..count]
        and verdict is :safe(_)
        and stays_on_runners(pallet, cartons[..count])
    }
  }

  // Its first `needed` cartons would finish the order, and one less wouldn't.
  claim if result is some(sent) {
    spec rest = ordered - (sent.pallets - 1) * cartons.sum(books_of)
    spec needed = sent.last.needed
    1 <= needed <= sent.last.totals.cartons <= cartons.size
      and cartons[..needed - 1].sum(books_of) < rest <= cartons[..needed].sum(books_of)
  }

  // Any others are in the same tier, and it would be unsafe with fewer of them.
  claim if result is some(sent) {
    cartons[sent.last.needed - 1].tier == sent.last.tiers
      and every fewer in sent.last.needed..sent.last.totals.cartons {
        full.first(fewer).assess(pallet, storage) is :unsafe(_)
      }
  }

  proof totals.cartons_add_up(pattern, tiers, 1)
  on_each = add_up(pattern, tiers).books
  if on_each == 0 { return none }

  full_pallets = (ordered - 1) / on_each
  last = last_pallet(pallet, storage, Cargo { pattern, tiers }, ordered - full_pallets * on_each)
  Shipment { pallets: full_pallets + 1, books: full_pallets * on_each + last.totals.books, last }
}

// A partly filled tier can tip or crush a stack that the whole tier balances, so cartons are added
// until it's safe. A whole tier is known to be, since the recommended stack is safe on the way up.
fn last_pallet(pallet: Pallet, storage: Storage, full: Cargo, books: Int) -> LastPallet {
  proved require 0 < books <= full.cartons().sum(books_of)

  cartons = stack.list_cartons(full.pattern, full.tiers, 1)
  needed = fewest_that_hold(cartons, books)
  var count = needed
  while not ends_a_tier(cartons, count)
      and full.first(count).assess(pallet, storage) is :unsafe(_) {
    invariant needed <= count <= cartons.size
      and cartons[count - 1].tier == cartons[needed - 1].tier
    invariant every fewer in needed..count {
      full.first(fewer).assess(pallet, storage) is :unsafe(_)
    }

    count += 1
  }

  laid = full.first(count)
  proof totals.cartons_add_up(laid.pattern, laid.tiers, 1)
  LastPallet { tiers: laid.tiers, totals: add_up(laid.pattern, laid.tiers), needed }
}

fn fewest_that_hold(cartons: [Block], books: Int) -> Size {
  proved require 0 < books <= cartons.sum(books_of)
  claim 1 <= result <= cartons.size
  claim cartons[..result - 1].sum(books_of) < books <= cartons[..result].sum(books_of)

  var count: Size = 0, held = 0
  while held < books {
    invariant count <= cartons.size and held == cartons[..count].sum(books_of)

    if cartons[count].body is :carton(placement) { held += placement.carton.books }
    count += 1
  }

  count
}

fn ends_a_tier(cartons: [Block], count: Size) -> Bool {
  count == cartons.size or cartons[count].tier != cartons[count - 1].tier
}

// What's on one pallet: that many tiers of a pattern.
data Cargo { pattern: Pattern, tiers: Size }

spec fn Cargo.cartons(self) -> [Block] { stack.cartons_in(@pattern, @tiers, 1) }

fn Cargo.assess(self, pallet: Pallet, storage: Storage) -> Assessment {
  safety.assess(pallet, storage, @pattern, @tiers)
}

// Just its first cartons, from the bottom up and in the plan's order.
fn Cargo.first(self, count: Int) -> Cargo {
  proved require 1 <= count <= @cartons().size
  claim result.cartons() == @cartons()[..count]
  claim 1 <= result.tiers <= @tiers and result.tiers == @cartons()[count - 1].tier
  claim height_of(result.pattern, result.tiers) == height_of(@pattern, result.tiers)

  // Whole tiers keep their pattern, so what's known of their safety carries over.
  claim if count == @cartons().size or @cartons()[count].tier != result.tiers {
    result.pattern == @pattern
  }

  var level: Size = 0, on_top = count
  while on_top > @pattern.tier_at(level).placements.size {
    invariant count == stack.cartons_in(@pattern, level, 1).size + on_top

    on_top -= @pattern.tier_at(level).placements.size
    level += 1
  }

  cut = Cargo { pattern: @pattern.cut_short(level + 1, on_top), tiers: level + 1 }
  proof is_cut_from(self, cut, on_top)
  cut
}
