// Relates the sums over a pile's blocks to the totals of one pallet.
part of totals

pub proof fn cartons_add_up(pattern: Pattern, tiers: Size, number: Pallets) {
  claim stack.cartons_in(pattern, tiers, number).sum(books_of) == books_in(pattern, tiers)
  claim stack.cartons_in(pattern, tiers, number).sum(block => block.weight())
    == weight_of(pattern, tiers)

  if tiers > 0 { cartons_add_up(pattern, Size(tiers - 1), number) }
}

pub proof fn pile_adds_up(pallet: Pallet, pattern: Pattern, tiers: Size, pallets: Pallets) {
  claim if pallet.weight is some(empty) {
    spec blocks = stack.blocks_in(pallet, pattern, tiers, pallets)
    blocks.sum(books_of) == pallets * books_in(pattern, tiers)
      and empty + blocks.sum(block => block.weight())
        == pallets * (weight_of(pattern, tiers) + empty)
  }

  cartons_add_up(pattern, tiers, pallets)
  if pallets > 1 { pile_adds_up(pallet, pattern, tiers, Pallets(pallets - 1)) }
}
