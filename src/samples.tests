// Cartons and patterns that several modules' tests share.
import ./layout { Carton, Pallet, Pattern, Placement, Tier }
import ./units { Position }

pub const novels = Carton {
  name: "novels",
  length: 400,
  width: 300,
  height: 200,
  weight: 10_000,
  strength: 100_000,
  books: 24,
}

pub const roomy_pallet = Pallet { length: 1200, width: 1000, max_height: 10_000 }

pub fn place(x: Position, y: Position, carton: Carton = novels) -> Placement {
  Placement { carton, x, y }
}

pub fn pattern_of(tiers: [List<Placement>]) -> Pattern {
  Pattern { name: "sample", tiers: tiers.map(placements => tier_of(placements)) }
}

fn tier_of(placements: [Placement]) -> Tier {
  var tier = Tier(placements[0])
  for placement in placements[1..] {
    tier.add(placement) catch _ { panic("a sample's cartons don't clash") }
  }

  tier
}
