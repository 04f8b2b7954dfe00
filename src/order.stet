// Works out the pallets that an order of books takes, and what goes on the last.
part proofs/order

import ./advice
import ./layout { Pallet, Pattern }
import ./stack
import ./storage { Storage }
import ./totals { Totals, add_up, books_of, height_of }
import ./floor_pallet
import ./safety

pub type Quantity = Int where 1 <= it <= 100_000_000

// The last pallet's highest tier has just its first `on_top` cartons. `needed` is the fewest
// cartons in all that would finish the order, and any others are there for safety.
pub data LastPallet { tiers: Size, on_top: Size, totals: Totals, needed: Int }

// `pallets` and `books` count the last pallet too.
pub data Shipment { pallets: Int, books: Int, last: LastPallet }

// An order that can't be filled has no shipment.
pub data Order { books: Quantity, shipment: Shipment? }

// The books in a stack of that many tiers, with just the first `on_top` cartons of the highest.
spec fn books_up_to(pattern: Pattern, tiers: Int, on_top: Int) -> Int {
  top = pattern.tiers[(tiers - 1).floor_mod(pattern.tiers.size)].placements
  totals.books_in(pattern, tiers - 1) + top[..on_top.clamp(0, top.size)].sum(it => it.carton.books)
}

// `tiers` is what's recommended for the pattern. Returns none if they hold no books.
pub fn fill(
  pallet: Pallet,
  storage: Storage,
  pattern: Pattern,
  tiers: Size,
  ordered: Quantity,
) -> Shipment? {
  proved require every count in 1..=tiers {
    safety.assess(pallet, storage, pattern, count) is :safe(_)
  }

  proved require every count in 1..=tiers {
    floor_pallet.stays_on_runners(pallet, stack.cartons_in(pattern, count, 1))
  }

  spec full = stack.cartons_in(pattern, tiers, 1)
  claim (result is none) == (full.sum(books_of) == 0)

  // Nobody gets fewer books than they ordered, and a pallet less couldn't hold them.
  claim if result is some(sent) {
    sent.pallets >= 1 and (sent.pallets - 1) * full.sum(books_of) < ordered <= sent.books
  }

  // The last pallet has a full one's first cartons, and every figure is the sum over its cartons.
  claim if result is some(sent) {
    spec totals = sent.last.totals
    1 <= totals.cartons <= full.size
      and sent.books == (sent.pallets - 1) * full.sum(books_of) + totals.books
      and totals.books == full[..totals.cartons].sum(books_of)
      and totals.weight == full[..totals.cartons].sum(block => block.weight())
      and sent.last.tiers == full[totals.cartons - 1].tier
      and totals.height == height_of(pattern, sent.last.tiers)
  }

  // Just those cartons were found to be safe on a single pallet, and so was each tier below.
  claim if result is some(sent) {
    spec last = sent.last
    1 <= last.tiers <= tiers
      and 1 <= last.on_top <= pattern.tier_at(last.tiers - 1).placements.size
      and stack.cartons_in(pattern.cut_short(last.tiers, last.on_top), last.tiers, 1)
        == full[..last.totals.cartons]
      and safety.assess(pallet, storage, pattern.cut_short(last.tiers, last.on_top), last.tiers)
        is :safe(_)
  }

  // They don't tip the pallet off its runners.
  claim if result is some(sent) {
    floor_pallet.stays_on_runners(pallet, full[..sent.last.totals.cartons])
  }

  // With any fewer, the order would be short or the last pallet unsafe.
  claim if result is some(sent) {
    spec rest = ordered - (sent.pallets - 1) * full.sum(books_of)
    totals.books_in(pattern, sent.last.tiers - 1) < rest and every fewer in 1..sent.last.on_top {
      books_up_to(pattern, sent.last.tiers, fewer) < rest
        or safety.assess(
          pallet,
          storage,
          pattern.cut_short(sent.last.tiers, fewer),
          sent.last.tiers,
        ) is :unsafe(_)
    }
  }

  // Its first `needed` cartons would finish the order, and one less wouldn't.
  claim if result is some(sent) {
    spec rest = ordered - (sent.pallets - 1) * full.sum(books_of)
    spec needed = sent.last.needed
    1 <= needed <= sent.last.totals.cartons <= full.size
      and full[..needed - 1].sum(books_of) < rest <= full[..needed].sum(books_of)
  }

  proof totals.cartons_add_up(pattern, tiers, 1)
  on_each = add_up(pattern, tiers).books
  if on_each == 0 { return none }

  full_pallets = (ordered - 1) / on_each
  last = last_pallet(pallet, storage, pattern, ordered - full_pallets * on_each)
  proof whole_tiers_add_up(pattern, tiers, last.tiers - 1)

  // Without this step, the search for the proof is slow.
  prove pattern.tiers.size > 0 and 1 <= last.tiers <= tiers
  proof is_cut_from(
    pattern,
    pattern.cut_short(last.tiers, last.on_top),
    tiers,
    last.tiers,
    last.on_top,
  )
  proof totals.cartons_add_up(pattern.cut_short(last.tiers, last.on_top), last.tiers, 1)
  proof first_cartons_add_up(pattern, tiers, last.tiers, last.needed_on_top())
  proof first_cartons_add_up(pattern, tiers, last.tiers, last.needed_on_top() - 1)
  proof first_cartons_add_up(pattern, tiers, last.tiers, last.on_top)
  Shipment { pallets: full_pallets + 1, books: full_pallets * on_each + last.totals.books, last }
}

// A partly filled tier can tip or crush a stack that the whole tier balances, so cartons are added
// until it's safe. A whole tier is known to be, since the recommended stack is safe on the way up.
fn last_pallet(pallet: Pallet, storage: Storage, pattern: Pattern, books: Int) -> LastPallet {
  require books > 0
  claim result.tiers > 0 and 1 <= result.on_top <= pattern.tier_at(result.tiers - 1).placements.size
  claim totals.books_in(pattern, result.tiers - 1)
    < books
    <= books_up_to(pattern, result.tiers, result.on_top)
  claim result.totals == add_up(pattern.cut_short(result.tiers, result.on_top), result.tiers)
  claim result.on_top == pattern.tier_at(result.tiers - 1).placements.size
    or safety.assess(pallet, storage, pattern.cut_short(result.tiers, result.on_top), result.tiers)
      is :safe(_)
  claim result.on_top == pattern.tier_at(result.tiers - 1).placements.size
    or floor_pallet.stays_on_runners(
      pallet,
      stack.cartons_in(pattern.cut_short(result.tiers, result.on_top), result.tiers, 1),
    )
  claim every fewer in 1..result.on_top {
    books_up_to(pattern, result.tiers, fewer) < books
      or safety.assess(pallet, storage, pattern.cut_short(result.tiers, fewer), result.tiers)
        is :unsafe(_)
  }

  claim 1 <= result.needed_on_top() <= result.on_top
    and books_up_to(pattern, result.tiers, result.needed_on_top() - 1)
      < books
      <= books_up_to(pattern, result.tiers, result.needed_on_top())

  (tiers, fewest) = just_enough(pattern, books)
  var on_top = fewest
  while on_top < pattern.tier_at(tiers - 1).placements.size
      and safety.assess(pallet, storage, pattern.cut_short(tiers, on_top), tiers) is :unsafe(_) {
    on_top += 1
  }

  totals = add_up(pattern.cut_short(tiers, on_top), tiers)
  LastPallet { tiers, on_top, totals, needed: totals.cartons - (on_top - fewest) }
}

// The fewest tiers that hold that many books, and the fewest cartons in the highest.
fn just_enough(pattern: Pattern, books: Int) -> (Size, Size) {
  require books > 0
  claim result.0 > 0 and 1 <= result.1 <= pattern.tier_at(result.0 - 1).placements.size
  claim books_up_to(pattern, result.0, result.1 - 1)
    < books
    <= books_up_to(pattern, result.0, result.1)

  var level: Size = 0, held = 0
  loop {
    for at, placement in pattern.tier_at(level).placements {
      held += placement.carton.books
      if held >= books { return (level + 1, at + 1) }
    }

    level += 1
  }
}
