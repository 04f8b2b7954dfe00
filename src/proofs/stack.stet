// Describes a stack whose patches are partly found.
part of stack

spec fn are_rising(blocks: [Block]) -> Bool {
  every i in 0..blocks.size, j in 0..i {
    not blocks[i].is_lower_than(blocks[j].pallet, blocks[j].tier)
  }
}

// Whether one pair of blocks is dealt with before another. The deck is at position -1.
spec fn comes_first(above: Int, below: Size?, upper: Int, lower: Int) -> Bool {
  above < upper or (above == upper and position_of(below) < lower)
}

spec fn are_before(patches: [Patch], upper: Int, lower: Int) -> Bool {
  every patch in patches { comes_first(patch.upper, patch.lower, upper, lower) }
}

// The patches cover just the contacts that come before that pair.
spec fn are_contacts_before(
  pallet: Pallet,
  tiers: Int,
  blocks: [Block],
  patches: [Patch],
  upper: Int,
  lower: Int,
) -> Bool {
  every above: Size, below: Size?, x: Int, y: Int {
    has_patch(patches, above, below, x, y)
      == (comes_first(above, below, upper, lower)
        and touches(pallet, tiers, blocks, above, below, x, y))
  }
}
