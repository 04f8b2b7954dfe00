// Finds a carton whose center of weight isn't inside its supports, which fails its pattern.
import ./geometry { Rectangle }
import ./layout { Pallet, Pattern, Placement }
import ./toppling { cannot_topple, is_center_over_supports }

// What the cartons at a level may rest on.
pub fn supports_under(pallet: Pallet, pattern: Pattern, level: Size) -> List<Rectangle> {
  claim result
    == if level == 0 {
      pallet.deck().parts
    } else {
      pattern.tiers[(level - 1) % pattern.tiers.size].placements.map(
        placement => placement.footprint()
      )
    }

  if level == 0 { return pallet.deck().parts }
  pattern.tier_at(level - 1).placements.map(placement => placement.footprint())
}

pub data Unsupported { level: Size, placement: Placement }

pub spec fn is_level_supported(pallet: Pallet, pattern: Pattern, level: Size) -> Bool {
  every placement in pattern.tiers[level % pattern.tiers.size].placements {
    cannot_topple(placement.footprint(), supports_under(pallet, pattern, level))
  }
}

// The carton is in the pattern at that level, it can fall, and none below it can.
pub spec fn is_lowest_unsupported(pallet: Pallet, pattern: Pattern, found: Unsupported) -> Bool {
  pattern.tiers[found.level % pattern.tiers.size].placements.has(found.placement)
    and not cannot_topple(found.placement.footprint(), supports_under(pallet, pattern, found.level))
    and every level in 0..found.level { is_level_supported(pallet, pattern, level) }
}

// The lowest carton whose center is outside its supports, in a stack of that many tiers.
pub fn find_unsupported(pallet: Pallet, pattern: Pattern, tiers: Size) -> Unsupported? {
  claim if result is none {
    every level in 0..tiers { is_level_supported(pallet, pattern, level) }
  }

  claim if result is some(found) {
    found.level < tiers and is_lowest_unsupported(pallet, pattern, found)
  }

  for level in 0..tiers {
    supports = supports_under(pallet, pattern, level)
    for placement in pattern.tier_at(level).placements {
      if not is_center_over_supports(placement.footprint(), supports) {
        return Unsupported { level, placement }
      }
    }
  }

  none
}
