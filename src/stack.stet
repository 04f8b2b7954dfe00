// A pattern built up to some number of tiers: its cartons, and the patches where they touch.
import ./geometry { Rectangle }
import ./layout { Pallet, Pattern, Placement }

pub data Block { level: Size, placement: Placement }

// `upper` and `lower` are positions in the stack's blocks. A patch with no `lower` is on the deck.
pub data Patch { upper: Size, lower: Size?, area: Rectangle }

// The blocks are in order from the bottom tier up.
pub type Stack { pub readonly blocks: List<Block>, pub readonly patches: List<Patch> }

pub fn Stack.new(pallet: Pallet, pattern: Pattern, tiers: Size) -> Stack {
  var blocks = List<Block>(), patches = List<Patch>()
  var supports: List<(Size?, Rectangle)> = [(none, pallet.deck())]
  for level in 0..tiers {
    var tops = List<(Size?, Rectangle)>()
    for placement in pattern.tier_at(level).placements {
      upper = blocks.size
      footprint = placement.footprint()
      for (lower, top) in supports {
        if footprint.intersection(top) is some(area) { patches.push(Patch { upper, lower, area }) }
      }

      blocks.push(Block { level, placement })
      tops.push((upper, footprint))
    }

    supports = tops
  }

  Stack { blocks, patches }
}
