// Whether a pallet in a pile has its own center over the cartons that it stands on.
import ./geometry { Rectangle, Region }
import ./layout { Pallet, Pattern }
import ./support
import ./toppling { cannot_topple, is_center_over_supports }

// Where a pallet's underside touches the top tier of a stack that high.
pub fn supports_on_top_tier(pallet: Pallet, pattern: Pattern, tiers: Size) -> List<Rectangle> {
  require tiers > 0
  claim every x: Int, y: Int {
    (any area in result { area.covers(x, y) })
      == (pallet.underside().covers(x, y)
        and any placement in pattern.tiers[(tiers - 1) % pattern.tiers.size].placements {
          placement.occupies(x, y)
        })
  }

  underside = pallet.underside()
  support.supports_under(pallet, pattern, tiers)
    .flat_map(top => underside.intersection(Region.of(top)).parts)
}

// Whether a pallet that's put on a stack that high has its center strictly inside its supports.
pub fn rests_on_top_tier(pallet: Pallet, pattern: Pattern, tiers: Size) -> Bool {
  require tiers > 0
  claim result == cannot_topple(pallet.outline(), supports_on_top_tier(pallet, pattern, tiers))

  is_center_over_supports(pallet.outline(), supports_on_top_tier(pallet, pattern, tiers))
}
