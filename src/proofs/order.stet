// Relates a stack that's cut short to the whole one.
part of order

proof fn whole_tiers_add_up(pattern: Pattern, tiers: Size, other: Size) {
  claim if other >= tiers {
    totals.books_in(pattern, other) >= totals.books_in(pattern, tiers)
  }

  if other > tiers { whole_tiers_add_up(pattern, tiers, Size(other - 1)) }
}

proof fn fewer_tiers_come_first(pattern: Pattern, tiers: Size, fewer: Size) {
  require fewer <= tiers
  claim stack.cartons_in(pattern, fewer, 1).size <= stack.cartons_in(pattern, tiers, 1).size
  claim stack.cartons_in(pattern, fewer, 1)
    == stack.cartons_in(pattern, tiers, 1)[..stack.cartons_in(pattern, fewer, 1).size]

  if fewer < tiers { fewer_tiers_come_first(pattern, Size(tiers - 1), fewer) }
}

proof fn same_tiers_same_stack(pattern: Pattern, other: Pattern, tiers: Size) {
  require every level in 0..tiers { other.tier_at(Size(level)) == pattern.tier_at(Size(level)) }
  claim stack.cartons_in(other, tiers, 1) == stack.cartons_in(pattern, tiers, 1)
  claim totals.books_in(other, tiers) == totals.books_in(pattern, tiers)
  claim totals.height_of(other, tiers) == totals.height_of(pattern, tiers)

  if tiers > 0 { same_tiers_same_stack(pattern, other, Size(tiers - 1)) }
}

proof fn is_cut_from(pattern: Pattern, cut: Pattern, full_tiers: Size, tiers: Size, on_top: Size) {
  require 1 <= tiers <= full_tiers and 1 <= on_top <= pattern.tier_at(tiers - 1).placements.size
  require every level in 0..tiers - 1 { cut.tier_at(Size(level)) == pattern.tier_at(Size(level)) }
  require cut.tier_at(tiers - 1).placements == pattern.tier_at(tiers - 1).placements[..on_top]

  spec laid = stack.cartons_in(cut, tiers, 1)
  spec full = stack.cartons_in(pattern, full_tiers, 1)
  claim 1 <= laid.size <= full.size
    and laid == full[..laid.size]
    and full[laid.size - 1].tier == tiers
  claim laid.size == stack.cartons_in(pattern, Size(tiers - 1), 1).size + on_top
  claim totals.books_in(cut, tiers) == books_up_to(pattern, tiers, on_top)
  claim totals.height_of(cut, tiers) == totals.height_of(pattern, tiers)

  same_tiers_same_stack(pattern, cut, Size(tiers - 1))
  fewer_tiers_come_first(pattern, full_tiers, tiers)
}

proof fn first_cartons_add_up(pattern: Pattern, full_tiers: Size, tiers: Size, on_top: Int) {
  require 1 <= tiers <= full_tiers and 0 <= on_top <= pattern.tier_at(tiers - 1).placements.size

  spec count = stack.cartons_in(pattern, Size(tiers - 1), 1).size + on_top
  spec full = stack.cartons_in(pattern, full_tiers, 1)
  claim count <= full.size and full[..count].sum(books_of) == books_up_to(pattern, tiers, on_top)

  fewer_tiers_come_first(pattern, full_tiers, tiers)
  totals.cartons_add_up(pattern, Size(tiers - 1), 1)
  spec below = stack.cartons_in(pattern, Size(tiers - 1), 1)
  spec top = pattern.tiers[(tiers - 1) % pattern.tiers.size].placements
  spec laid =
    top[..on_top].map(placement => stack.Block { pallet: 1, tier: tiers, body: :carton(placement) })
  prove full[..count] == below + laid
  prove laid.sum(books_of) == top[..on_top].sum(it => it.carton.books)
}

spec fn LastPallet.needed_on_top(self) -> Int { @on_top - (@totals.cartons - @needed) }
