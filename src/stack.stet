// A pattern built up to some number of tiers: its cartons, and the patches where they touch.
import ./geometry { Rectangle }
import ./layout { Pallet, Pattern, Placement }

pub data Block { level: Size, placement: Placement }

// `upper` and `lower` are positions in the stack's blocks. A patch with no `lower` is on the deck.
pub data Patch { upper: Size, lower: Size?, area: Rectangle }

// The blocks are in order from the bottom tier up.
pub type Stack { pub readonly blocks: List<Block>, pub readonly patches: List<Patch> }

// The cartons in that many tiers, from the bottom up and in the plan's order.
pub spec fn cartons_in(pattern: Pattern, tiers: Size) -> [Block] {
  if tiers == 0 { return [] }
  level = Size(tiers - 1)
  cartons_in(pattern, level)
    + pattern.tiers[level % pattern.tiers.size].placements.map(placement => Block {
      level,
      placement,
    })
}

// Where a block touches the deck, or a block in the tier just below.
spec fn contact_area(pallet: Pallet, blocks: [Block], upper: Size, lower: Size?) -> Rectangle? {
  block = try blocks.get(upper)
  if lower is some(at) {
    below = try blocks.get(at)
    if below.level + 1 == block.level {
      block.placement.footprint().intersection(below.placement.footprint())
    } else {
      none
    }
  } else {
    if block.level == 0 { block.placement.footprint().intersection(pallet.deck()) } else { none }
  }
}

// Each patch is a real contact.
spec fn are_contacts(pallet: Pallet, blocks: [Block], patches: [Patch]) -> Bool {
  every patch in patches {
    contact_area(pallet, blocks, patch.upper, patch.lower) == patch.area
  }
}

spec fn has_patch(patches: [Patch], upper: Size, lower: Size?) -> Bool {
  any patch in patches { patch.upper == upper and patch.lower == lower }
}

// Each contact under the first `count` blocks has a patch.
spec fn has_contacts(pallet: Pallet, blocks: [Block], patches: [Patch], count: Int) -> Bool {
  every upper: Size, lower: Size? {
    if upper < count and contact_area(pallet, blocks, upper, lower) is not none {
      has_patch(patches, upper, lower)
    }
  }
}

// The patches are in order of the block above, and then of what's below, so none is there twice.
spec fn are_in_order(patches: [Patch]) -> Bool {
  every i in 0..patches.size, j in 0..i { patches[j].is_before(patches[i].upper, patches[i].lower) }
}

spec fn Patch.is_before(self, upper: Int, lower: Size?) -> Bool {
  @upper < upper or (@upper == upper and position_of(@lower) < position_of(lower))
}

spec fn position_of(lower: Size?) -> Int {
  if lower is some(at) { at } else { -1 }
}

pub fn Stack.new(pallet: Pallet, pattern: Pattern, tiers: Size) -> Stack {
  claim result.blocks == cartons_in(pattern, tiers)

  // No carton leans on anything that isn't there, or is spared a carton that rests on it.
  claim are_contacts(pallet, result.blocks, result.patches)
  claim has_contacts(pallet, result.blocks, result.patches, result.blocks.size)

  // A contact that was there twice would seem to press half as hard.
  claim are_in_order(result.patches)

  var blocks = List<Block>(), patches = List<Patch>()
  var supports: List<(Size?, Rectangle)> = [(none, pallet.deck())]
  for level in 0..tiers {
    invariant every block in blocks { block.level < level }
    invariant are_tops_below(pallet, blocks, level, supports)
    invariant are_contacts(pallet, blocks, patches)
    invariant every i in 0..supports.size, j in 0..i {
      position_of(supports[j].0) < position_of(supports[i].0)
    }

    var tops = List<(Size?, Rectangle)>()
    for at, placement in pattern.tier_at(level).placements {
      invariant blocks
        == cartons_in(pattern, level)
          + pattern.tier_at(level).placements[..at].map(each => Block { level, placement: each })
      invariant has_contacts(pallet, blocks, patches, blocks.size)

      upper = blocks.size
      footprint = placement.footprint()
      blocks.push(Block { level, placement })
      for done, (lower, top) in supports {
        invariant are_contacts(pallet, blocks, patches)
        invariant has_contacts(pallet, blocks, patches, upper)
        invariant every patch in patches, later in done..supports.size {
          patch.is_before(upper, supports[later].0)
        }

        invariant every (each, outline) in supports[..done] {
          if footprint.overlaps(outline) { has_patch(patches, upper, each) }
        }

        if footprint.intersection(top) is some(area) { patches.push(Patch { upper, lower, area }) }
      }

      tops.push((upper, footprint))
    }

    supports = tops
  }

  Stack { blocks, patches }
}

// The rest of the stack, when its first `count` blocks are held as still as the deck.
pub fn Stack.holding(self, count: Size) -> Stack {
  require count <= @blocks.size
  claim result.blocks == @blocks[count..]
  claim if count == 0 { result == self }

  Stack {
    blocks: @blocks[count..],
    patches: @patches.filter_map(patch => Patch {
      upper: try Size.of(patch.upper - count),
      lower: if patch.lower is some(lower) { Size.of(lower - count) } else { none },
      area: patch.area,
    }),
  }
}

// The tops are just those that a carton at this level may rest on.
spec fn are_tops_below(
  pallet: Pallet,
  blocks: [Block],
  level: Int,
  tops: [(Size?, Rectangle)],
) -> Bool {
  if level == 0 { return tops == [(none, pallet.deck())] }
  (every (lower, top) in tops {
    lower is some(at)
      and at < blocks.size
      and blocks[at].level + 1 == level
      and top == blocks[at].placement.footprint()
  })
    and every at, block in blocks {
      if block.level + 1 == level {
        any (lower, _) in tops { lower == at }
      }
    }
}
