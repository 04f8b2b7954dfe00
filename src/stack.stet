// A pattern built up to some number of tiers, on one pallet or on each in a pile: its blocks, and
// the patches where they touch. The lowest pallet doesn't move, so it isn't a block.
part proofs/stack

import ./geometry { Rectangle, Region }
import ./layout { Pallet, Pattern, Placement }
import ./units { Grams, Pallets }

// A pallet has its outline and its empty weight.
pub type Body = carton(Placement) | pallet(Rectangle, Grams)

// Each pallet numbers its tiers from 1, and is itself in tier 0.
pub data Block { pallet: Pallets, tier: Size, body: Body }

pub fn Block.footprint(self) -> Rectangle {
  claim if @body is :carton(placement) {
    every x: Int, y: Int { result.covers(x, y) == placement.occupies(x, y) }
  }

  match @body {
    :carton(placement) => placement.footprint()
    :pallet(outline, _) => outline
  }
}

pub fn Block.weight(self) -> Grams {
  match @body {
    :carton(placement) => placement.carton.weight
    :pallet(_, weight) => weight
  }
}

// `upper` and `lower` are positions in the stack's blocks. A patch with no `lower` is on the lowest
// deck. A carton has a patch for each board or runner that it touches.
pub data Patch { upper: Size, lower: Size?, area: Rectangle }

// The blocks are in order from the bottom up. `tiers` is how many each pallet has.
pub type Stack { tiers: Size, pub readonly blocks: List<Block>, pub readonly patches: List<Patch> }

// The cartons in that many tiers of one pallet, from the bottom up and in the plan's order.
pub spec fn cartons_in(pattern: Pattern, tiers: Size, pallet: Pallets) -> [Block] {
  claim are_rising(result)
  claim every block in result { block.pallet == pallet and 1 <= block.tier <= tiers }

  if tiers == 0 { return [] }
  cartons_in(pattern, Size(tiers - 1), pallet)
    + pattern.tiers[(tiers - 1) % pattern.tiers.size].placements.map(placement => Block {
      pallet,
      tier: tiers,
      body: :carton(placement),
    })
}

// The cartons and upper pallets in a pile, from the bottom up.
pub spec fn blocks_in(pallet: Pallet, pattern: Pattern, tiers: Size, pallets: Pallets) -> [Block] {
  claim are_rising(result)
  claim every block in result { block.pallet <= pallets and block.tier <= tiers }

  cartons = cartons_in(pattern, tiers, pallets)
  if pallets == 1 { return cartons }
  weight = pallet.weight else return []
  blocks_in(pallet, pattern, tiers, Pallets(pallets - 1))
    + [Block { pallet: pallets, tier: 0, body: :pallet(pallet.outline(), weight) }]
    + cartons
}

// Whether the block has any of its top, or of its bottom, on that square millimeter. `slats` is
// that side of a pallet.
spec fn Block.is_solid_at(self, slats: Region, x: Int, y: Int) -> Bool {
  if @body is :carton(placement) { placement.occupies(x, y) } else { slats.covers(x, y) }
}

spec fn Block.is_just_below(self, other: Block, tiers: Int) -> Bool {
  (@pallet == other.pallet and @tier + 1 == other.tier)
    or (@pallet + 1 == other.pallet and @tier == tiers and other.tier == 0)
}

// Whether a block touches the lowest deck, or a block just below, on that square millimeter.
spec fn touches(
  pallet: Pallet,
  tiers: Int,
  blocks: [Block],
  upper: Size,
  lower: Size?,
  x: Int,
  y: Int,
) -> Bool {
  block = blocks.get(upper) else return false
  block.is_solid_at(pallet.underside(), x, y)
    and if lower is some(at) {
      blocks.get(at) is some(below)
        and below.is_just_below(block, tiers)
        and below.is_solid_at(pallet.deck(), x, y)
    } else {
      block.pallet == 1 and block.tier == 1 and pallet.deck().covers(x, y)
    }
}

spec fn has_patch(patches: [Patch], upper: Size, lower: Size?, x: Int, y: Int) -> Bool {
  any patch in patches {
    patch.upper == upper and patch.lower == lower and patch.area.covers(x, y)
  }
}

// The patches cover every contact, and nothing else.
spec fn are_contacts(pallet: Pallet, tiers: Int, blocks: [Block], patches: [Patch]) -> Bool {
  every upper: Size, lower: Size?, x: Int, y: Int {
    has_patch(patches, upper, lower, x, y) == touches(pallet, tiers, blocks, upper, lower, x, y)
  }
}

// The patches are in order of the block above, and then of what's below. Those between the same two
// don't overlap, so no contact is there twice.
spec fn are_in_order(patches: [Patch]) -> Bool {
  every i in 0..patches.size, j in 0..i {
    patches[j].is_before(patches[i].upper, patches[i].lower)
      or (patches[j].upper == patches[i].upper
        and patches[j].lower == patches[i].lower
        and not patches[i].area.overlaps(patches[j].area))
  }
}

spec fn Patch.is_before(self, upper: Int, lower: Size?) -> Bool {
  @upper < upper or (@upper == upper and position_of(@lower) < position_of(lower))
}

spec fn position_of(lower: Size?) -> Int {
  if lower is some(at) { at } else { -1 }
}

pub fn Stack.new(pallet: Pallet, pattern: Pattern, tiers: Size, pallets: Pallets = 1) -> Stack {
  require pallets == 1 or pallet.weight is not none
  claim result.blocks == blocks_in(pallet, pattern, tiers, pallets)

  // Nothing leans on a gap or on anything else that isn't there, or is spared what rests on it.
  claim are_contacts(pallet, tiers, result.blocks, result.patches)

  // A contact that was there twice would seem to press half as hard.
  claim are_in_order(result.patches)

  blocks = list_blocks(pallet, pattern, tiers, pallets)
  Stack { tiers, patches: find_patches(pallet, tiers, blocks), blocks }
}

fn list_blocks(pallet: Pallet, pattern: Pattern, tiers: Size, pallets: Pallets) -> List<Block> {
  require pallets == 1 or pallet.weight is not none
  claim result == blocks_in(pallet, pattern, tiers, pallets)

  var blocks = list_cartons(pattern, tiers, 1)
  for number in 2..pallets + 1 {
    weight = pallet.weight else panic("a pallet that's piled has a weight")
    blocks.push(Block { pallet: number, tier: 0, body: :pallet(pallet.outline(), weight) })
    blocks.append(list_cartons(pattern, tiers, number))
  }

  blocks
}

pub fn list_cartons(pattern: Pattern, tiers: Size, pallet: Pallets) -> List<Block> {
  claim result == cartons_in(pattern, tiers, pallet)

  var blocks = List<Block>()
  for level in 0..tiers {
    placements = pattern.tier_at(level).placements
    blocks.append(placements.map(it => Block { pallet, tier: level + 1, body: :carton(it) }))
  }

  blocks
}

fn find_patches(pallet: Pallet, tiers: Size, blocks: [Block]) -> List<Patch> {
  proved require are_rising(blocks) and every block in blocks { block.tier <= tiers }
  claim are_contacts(pallet, tiers, blocks, result)
  claim are_in_order(result)

  (deck, underside) = (pallet.deck(), pallet.underside())
  tops = blocks.map(block => block.side(deck))
  var patches = List<Patch>()
  for upper, block in blocks {
    invariant are_contacts_before(pallet, tiers, blocks, patches, upper, -1)
    invariant are_in_order(patches) and are_before(patches, upper, -1)

    bottom = block.side(underside)
    if block.pallet == 1 and block.tier == 1 {
      add_patches(edit patches, upper, none, bottom.intersection(deck))
    }

    (first, end) = block.layer_below(tiers, blocks)
    for lower in first..end {
      invariant are_contacts_before(pallet, tiers, blocks, patches, upper, lower)

      add_patches(edit patches, upper, lower, bottom.intersection(tops[lower]))
    }
  }

  patches
}

// The block's top or bottom, where `slats` is that side of a pallet.
fn Block.side(self, slats: Region) -> Region {
  claim every x: Int, y: Int { result.covers(x, y) == @is_solid_at(slats, x, y) }

  if @body is :carton(placement) { Region.of(placement.footprint()) } else { slats }
}

// Where the blocks that this one may rest on start and end.
fn Block.layer_below(self, tiers: Size, blocks: [Block]) -> (Size, Size) {
  proved require are_rising(blocks) and every block in blocks { block.tier <= tiers }
  claim result.0 <= result.1 <= blocks.size
  claim every at, block in blocks {
    block.is_just_below(self, tiers) == (result.0 <= at < result.1)
  }

  (pallet, tier) = if @tier == 0 { (@pallet - 1, tiers) } else { (@pallet, @tier - 1) }
  (first_in(blocks, pallet, tier), first_in(blocks, @pallet, @tier))
}

// The position of the first block that's in that tier of that pallet, or above it.
fn first_in(blocks: [Block], pallet: Int, tier: Int) -> Size {
  proved require are_rising(blocks)
  claim result <= blocks.size
  claim every at, block in blocks { block.is_lower_than(pallet, tier) == (at < result) }

  blocks.partition_point(block => block.is_lower_than(pallet, tier))
}

fn Block.is_lower_than(self, pallet: Int, tier: Int) -> Bool {
  @pallet < pallet or (@pallet == pallet and @tier < tier)
}

fn add_patches(edit patches: List<Patch>, upper: Size, lower: Size?, contact: Region) {
  proved require are_in_order(patches) and are_before(patches, upper, position_of(lower))
  claim are_in_order(patches) and are_before(patches, upper, position_of(lower) + 1)
  claim every above: Size, below: Size?, x: Int, y: Int {
    has_patch(patches, above, below, x, y)
      == (has_patch(old patches, above, below, x, y)
        or (above == upper and below == lower and contact.covers(x, y)))
  }

  patches.append(contact.parts.map(area => Patch { upper, lower, area }))
}

// Which layer of the whole pile a block is in, from 1. Each tier is one, and so is each upper
// pallet.
pub fn Stack.layer_of(self, block: Block) -> Int { (block.pallet - 1) * (@tiers + 1) + block.tier }

// The rest of the stack, when its first `count` blocks are held as still as the deck.
pub fn Stack.holding(self, count: Size) -> Stack {
  require count <= @blocks.size
  claim result.blocks == @blocks[count..]
  claim if count == 0 { result == self }

  Stack {
    tiers: @tiers,
    blocks: @blocks[count..],
    patches: @patches.filter_map(patch => Patch {
      upper: try Size.of(patch.upper - count),
      lower: if patch.lower is some(lower) { Size.of(lower - count) } else { none },
      area: patch.area,
    }),
  }
}
