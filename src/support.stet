// Finds a carton whose center of weight isn't inside its supports, which fails its pattern.
import ./geometry { Rectangle }
import ./layout { Pallet, Pattern, Placement }
import ./toppling { cannot_topple, is_center_over_supports }

// What the cartons at a level may rest on.
pub fn supports_under(pallet: Pallet, pattern: Pattern, level: Size) -> List<Rectangle> {
  claim result
    == if level == 0 {
      pallet.deck().parts
    } else {
      pattern.tiers[(level - 1) % pattern.tiers.size].placements.map(
        placement => placement.footprint()
      )
    }

  if level == 0 { return pallet.deck().parts }
  pattern.tier_at(level - 1).placements.map(placement => placement.footprint())
}

// The lowest tier is 1.
pub data Unsupported { tier: Size, placement: Placement } where tier > 0

pub spec fn is_level_supported(pallet: Pallet, pattern: Pattern, level: Size) -> Bool {
  every placement in pattern.tiers[level % pattern.tiers.size].placements {
    cannot_topple(placement.footprint(), supports_under(pallet, pattern, level))
  }
}

// The carton is in that tier of the pattern, it can fall, and none below it can.
pub spec fn is_lowest_unsupported(pallet: Pallet, pattern: Pattern, found: Unsupported) -> Bool {
  level = Size(found.tier - 1)
  pattern.tiers[level % pattern.tiers.size].placements.has(found.placement)
    and not cannot_topple(found.placement.footprint(), supports_under(pallet, pattern, level))
    and every lower in 0..level { is_level_supported(pallet, pattern, lower) }
}

// The lowest carton whose center is outside its supports, in a stack of that many tiers.
pub fn find_unsupported(pallet: Pallet, pattern: Pattern, tiers: Size) -> Unsupported? {
  claim if result is none {
    every level in 0..tiers { is_level_supported(pallet, pattern, level) }
  }

  claim if result is some(found) {
    found.tier <= tiers and is_lowest_unsupported(pallet, pattern, found)
  }

  for level in 0..tiers {
    supports = supports_under(pallet, pattern, level)
    for placement in pattern.tier_at(level).placements {
      if not is_center_over_supports(placement.footprint(), supports) {
        return Unsupported { tier: level + 1, placement }
      }
    }
  }

  none
}
