// A pattern built up to some number of tiers: its cartons, and the patches where they touch.
import ./geometry { Rectangle, Region }
import ./layout { Pallet, Pattern, Placement }

pub data Block { level: Size, placement: Placement }

// `upper` and `lower` are positions in the stack's blocks. A patch with no `lower` is on the deck.
// A carton has a patch on each board that it touches.
pub data Patch { upper: Size, lower: Size?, area: Rectangle }

// The blocks are in order from the bottom tier up.
pub type Stack { pub readonly blocks: List<Block>, pub readonly patches: List<Patch> }

// The cartons in that many tiers, from the bottom up and in the plan's order.
pub spec fn cartons_in(pattern: Pattern, tiers: Size) -> [Block] {
  if tiers == 0 { return [] }
  level = Size(tiers - 1)
  cartons_in(pattern, level)
    + pattern.tiers[level % pattern.tiers.size].placements.map(placement => Block {
      level,
      placement,
    })
}

// Whether a block touches the deck, or a block in the tier just below, on that square millimeter.
spec fn touches(
  pallet: Pallet,
  blocks: [Block],
  upper: Size,
  lower: Size?,
  x: Int,
  y: Int,
) -> Bool {
  block = blocks.get(upper) else return false
  block.placement.occupies(x, y)
    and if lower is some(at) {
      blocks.get(at) is some(below)
        and below.level + 1 == block.level
        and below.placement.occupies(x, y)
    } else {
      block.level == 0 and pallet.deck().covers(x, y)
    }
}

spec fn has_patch(patches: [Patch], upper: Size, lower: Size?, x: Int, y: Int) -> Bool {
  any patch in patches {
    patch.upper == upper and patch.lower == lower and patch.area.covers(x, y)
  }
}

// The patches cover every contact, and nothing else.
spec fn are_contacts(pallet: Pallet, blocks: [Block], patches: [Patch]) -> Bool {
  every upper: Size, lower: Size?, x: Int, y: Int {
    has_patch(patches, upper, lower, x, y) == touches(pallet, blocks, upper, lower, x, y)
  }
}

// The patches are in order of the block above, and then of what's below. Those between the same two
// don't overlap, so no contact is there twice.
spec fn are_in_order(patches: [Patch]) -> Bool {
  every i in 0..patches.size, j in 0..i {
    patches[j].is_before(patches[i].upper, patches[i].lower)
      or (patches[j].upper == patches[i].upper
        and patches[j].lower == patches[i].lower
        and not patches[i].area.overlaps(patches[j].area))
  }
}

spec fn Patch.is_before(self, upper: Int, lower: Size?) -> Bool {
  @upper < upper or (@upper == upper and position_of(@lower) < position_of(lower))
}

spec fn position_of(lower: Size?) -> Int {
  if lower is some(at) { at } else { -1 }
}

pub fn Stack.new(pallet: Pallet, pattern: Pattern, tiers: Size) -> Stack {
  claim result.blocks == cartons_in(pattern, tiers)

  // No carton leans on anything that isn't there, or is spared a carton that rests on it.
  claim are_contacts(pallet, result.blocks, result.patches)

  // A contact that was there twice would seem to press half as hard.
  claim are_in_order(result.patches)

  var blocks = List<Block>()
  for level in 0..tiers {
    blocks.append(pattern.tier_at(level).placements.map(placement => Block { level, placement }))
  }

  Stack { patches: find_patches(pallet, blocks), blocks }
}

fn find_patches(pallet: Pallet, blocks: [Block]) -> List<Patch> {
  deck = pallet.deck()
  tops = blocks.map(block => Region.of(block.placement.footprint()))
  var patches = List<Patch>()
  for upper, block in blocks {
    bottom = Region.of(block.placement.footprint())
    if block.level == 0 {
      add_patches(edit patches, upper, none, bottom.intersection(deck))
    }

    for lower in first_at(blocks, block.level - 1)..first_at(blocks, block.level) {
      add_patches(edit patches, upper, lower, bottom.intersection(tops[lower]))
    }
  }

  patches
}

// The position of the first block that's at that level or above it.
fn first_at(blocks: [Block], level: Int) -> Size {
  blocks.partition_point(block => block.level < level)
}

fn add_patches(edit patches: List<Patch>, upper: Size, lower: Size?, contact: Region) {
  for area in contact.parts { patches.push(Patch { upper, lower, area }) }
}

// The rest of the stack, when its first `count` blocks are held as still as the deck.
pub fn Stack.holding(self, count: Size) -> Stack {
  require count <= @blocks.size
  claim result.blocks == @blocks[count..]
  claim if count == 0 { result == self }

  Stack {
    blocks: @blocks[count..],
    patches: @patches.filter_map(patch => Patch {
      upper: try Size.of(patch.upper - count),
      lower: if patch.lower is some(lower) { Size.of(lower - count) } else { none },
      area: patch.area,
    }),
  }
}
