// Relates a plan that's partly read to what its lines have said so far.
part of plan

spec fn DraftTier.spots(self) -> [wording.Spot] {
  if @tier is some(tier) { tier.placements.map(spot_of) } else { [] }
}

spec fn DraftPattern.listing(self) -> Listing {
  Listing { name: @name, tiers: @tiers.map(tier => tier.spots()) }
}

spec fn Draft.listings(self) -> [Listing] { @patterns.map(pattern => pattern.listing()) }

spec fn Draft.agrees_with(self, reading: Reading) -> Bool {
  (if @pallet is some(pallet) {
    reading.pallet is some(words)
      and wording.describes_pallet(words, pallet)
      and wording.describes_slats(reading.boards, pallet.boards, pallet)
      and wording.describes_slats(reading.runners, pallet.runners, pallet)
  } else {
    reading.pallet is none and reading.boards.size == 0 and reading.runners.size == 0
  })
    and (if @storage is some(storage) {
      reading.storage is some(words) and wording.describes_storage(words, storage)
    } else {
      reading.storage is none
    })
    and (every name, carton in @cartons { reading.kind_named(name) == kind_of(carton) })
    and reading.patterns == @listings()
}

proof fn clear_unless_colliding(a: Placement, b: Placement) {
  claim a.collides_with(b) or spot_of(a).is_clear_of(spot_of(b))

  spec x = max(a.x, b.x)
  spec y = max(a.y, b.y)
  prove spot_of(a).is_clear_of(spot_of(b)) or (a.occupies(x, y) and b.occupies(x, y))
}

proof fn tiers_are_clear(pattern: Pattern) {
  claim wording.listing_of(pattern).has_no_overlaps()

  prove every tier in pattern.tiers, i in 0..tier.placements.size, j in 0..i {
    spot_of(tier.placements[i]).is_clear_of(spot_of(tier.placements[j]))
  } by {
    clear_unless_colliding(tier.placements[i], tier.placements[j])
  }
}
