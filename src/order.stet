// Works out the pallets that an order of books takes, and what goes on the last.
import ./advice { Totals }
import ./layout { Pallet, Pattern }
import ./storage { Storage }

pub type Quantity = Int where 1 <= it <= 100_000_000

// The last pallet's highest tier has just its first `on_top` cartons.
pub data LastPallet { tiers: Size, on_top: Size, totals: Totals }

// `pallets` and `books` count the last pallet too.
pub data Shipment { pallets: Int, books: Int, last: LastPallet }

// An order that can't be filled has no shipment.
pub data Order { books: Quantity, shipment: Shipment? }

// `tiers` is what's recommended for the pattern. Returns none if they hold no books.
pub fn fill(
  pallet: Pallet,
  storage: Storage,
  pattern: Pattern,
  tiers: Size,
  ordered: Quantity,
) -> Shipment? {
  on_each = advice.add_up(pattern, tiers).books
  if on_each == 0 { return none }

  full_pallets = (ordered - 1) / on_each
  last = last_pallet(pallet, storage, pattern, ordered - full_pallets * on_each)
  Shipment { pallets: full_pallets + 1, books: full_pallets * on_each + last.totals.books, last }
}

// A partly filled tier can tip or crush a stack that the whole tier balances, so cartons are added
// until it's safe. A whole tier is known to be, since the recommended stack is safe on the way up.
fn last_pallet(pallet: Pallet, storage: Storage, pattern: Pattern, books: Int) -> LastPallet {
  (tiers, needed) = just_enough(pattern, books)
  var on_top = needed
  while on_top < pattern.tier_at(tiers - 1).placements.size
      and advice.assess(pallet, storage, pattern.cut_short(tiers, on_top), tiers) is :unsafe(_) {
    on_top += 1
  }

  LastPallet { tiers, on_top, totals: advice.add_up(pattern.cut_short(tiers, on_top), tiers) }
}

// The fewest tiers that hold that many books, and the fewest cartons in the highest.
fn just_enough(pattern: Pattern, books: Int) -> (Size, Size) {
  var level: Size = 0, held = 0
  loop {
    for at, placement in pattern.tier_at(level).placements {
      held += placement.carton.books
      if held >= books { return (level + 1, at + 1) }
    }

    level += 1
  }
}
