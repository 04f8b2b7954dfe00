// Cartons and patterns that several modules' tests share.
import random
import ./advice
import ./geometry { Rectangle, Region }
import ./layout { Carton, Pallet, Pattern, Placement, Tier }
import ./search { Recommendation }
import ./stack { Block }
import ./storage { Storage }
import ./support
import ./units { Grams, Length, Position }
import ./upper_pallet

pub const novels = Carton {
  name: "novels",
  length: 400,
  width: 300,
  height: 200,
  weight: 10_000,
  strength: 100_000,
  books: 24,
}

pub const roomy_pallet = Pallet { length: 1200, width: 1000, max_height: 10_000 }

pub const dry = Storage { humidity: 50 }

// The advice for a pattern that's known to be supported.
pub fn recommendation(pallet: Pallet, storage: Storage, pattern: Pattern) -> Recommendation {
  :stack(best) = advice.advise(pallet, storage, pattern) else panic("the pattern is supported")
  best
}

pub fn place(x: Position, y: Position, carton: Carton = novels) -> Placement {
  Placement { carton, x, y }
}

pub fn placement_of(block: Block) -> Placement {
  :carton(placement) = block.body else panic("the block is a carton")
  placement
}

pub fn region_of(parts: [Rectangle]) -> Region {
  var region = Region.empty()
  for part in parts {
    region.add(part) catch _ { panic("a sample's parts don't overlap") }
  }

  region
}

pub fn pattern_of(tiers: [List<Placement>]) -> Pattern {
  Pattern { name: "sample", tiers: tiers.map(placements => tier_of(placements)) }
}

fn tier_of(placements: [Placement]) -> Tier {
  var tier = Tier(placements[0])
  for placement in placements[1..] {
    tier.add(placement) catch _ { panic("a sample's cartons don't clash") }
  }

  tier
}

// Ragged rows of mixed cartons, with gaps and overhangs, in which every center is supported.
pub fn random_pattern(edit rng: random.Rng) -> Pattern {
  loop {
    var tiers = List<List<Placement>>()
    for _ in 0..rng.between(1, 4) { tiers.push(random_tier(edit rng)) }
    pattern = pattern_of(tiers)
    if support.find_unsupported(roomy_pallet, pattern, tiers.size + 1) is none { return pattern }
  }
}

// A pallet, mostly with boards and runners, and a pattern of which it supports every center.
pub fn random_loaded_pallet(edit rng: random.Rng) -> (Pallet, Pattern) {
  loop {
    (length, width) = (rng.between(300, 1000), rng.between(300, 1000))
    pallet = Pallet {
      length,
      width,
      max_height: 1000,
      weight: rng.between(1, 40_000),
      boards: random_slats(edit rng, length, width),
      runners: random_slats(edit rng, length, width),
    }

    pattern = random_pattern(edit rng)
    if support.find_unsupported(pallet, pattern, 1) is none
        and upper_pallet.rests_on_top_tier(pallet, pattern, 1) {
      return (pallet, pattern)
    }
  }
}

// A pallet that stands on a few scattered feet, and may have no weight. Everything is in steps of
// 100 mm and 10 kg, so that the center of weight is often exactly on the outline around the feet.
pub fn random_footed_pallet(edit rng: random.Rng) -> (Pallet, Pattern) {
  var runners = Region.empty()
  for _ in 0..rng.between(2, 6) {
    runners.add(
      Rectangle.at(100 * rng.between(0, 11), 100 * rng.between(0, 9), 100, 100)
    ) catch _ {}
  }

  var spots = [0, 400, 800].flat_map(x => [0, 300, 700].map(y => (x, y)))
  rng.shuffle(edit spots)
  spots.truncate(rng.between(1, 9))
  var tiers = List<List<Placement>>()
  for _ in 0..rng.between(1, 3) {
    tiers.push(spots.map(((x, y)) => place(x, y, Carton {
      ..novels,
      weight: 10_000 * rng.between(1, 3),
      strength: 1_000_000,
    })))
  }

  weight: Grams? = if rng.below(3) == 0 { none } else { 10_000 * rng.between(1, 9) }
  (Pallet { ..roomy_pallet, max_height: 800, weight, runners }, pattern_of(tiers))
}

// Strips along x or along y, of which some touch. One time in five there are none.
fn random_slats(edit rng: random.Rng, length: Length, width: Length) -> Region {
  if rng.below(5) == 0 { return Region.empty() }
  is_along_x = rng.below(2) == 0
  across = if is_along_x { width } else { length }
  var strips = List<Rectangle>(), from = rng.between(0, 30)
  while from < across {
    size = min(rng.between(20, 150), across - from)
    strips.push(
      if is_along_x {
        Rectangle.at(0, from, length, size)
      } else {
        Rectangle.at(from, 0, size, width)
      }
    )
    from += size + rng.between(0, 2) * rng.between(0, 100)
  }

  region_of(strips)
}

fn random_tier(edit rng: random.Rng) -> List<Placement> {
  var placements = List<Placement>(), y = rng.between(-100, 50)
  height = rng.between(150, 300)
  for _ in 0..rng.between(1, 3) {
    var x = rng.between(-100, 50)
    width = rng.between(200, 400)
    for _ in 0..rng.between(1, 3) {
      carton = Carton {
        ..novels,
        length: rng.between(200, 400),
        width,
        height,
        weight: rng.between(100, 500) * rng.between(1, 60),
        strength: rng.between(100_000, 900_000),
        books: rng.between(0, 60),
      }

      placements.push(place(x, y, carton))
      x += carton.length + rng.between(0, 2) * rng.between(0, 60)
    }

    y += width + rng.between(0, 2) * rng.between(0, 60)
  }

  placements
}
