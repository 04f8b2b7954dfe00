// What staff describe: the pallet, the kinds of carton, and where cartons go in each tier.
import ./geometry { Rectangle, Region }
import ./units { Grams, Length, Position }

pub const max_books = 1_000_000

pub type Books = Int where 0 <= it <= max_books

// `strength` is the load that a dry carton can bear when it's spread evenly over the top.
pub data Carton {
  name: Text,
  length: Length,
  width: Length,
  height: Length,
  weight: Grams,
  strength: Grams,
  books: Books,
}

// A carton whose front left corner is at (x, y). Its length runs along x unless it's turned.
pub data Placement { carton: Carton, x: Position, y: Position, is_turned: Bool = false }

pub Placement is Shown {
  fn text(self) -> Text { "{@carton.name} at ({@x}, {@y})" }
}

// Whether the carton stands on the square millimeter whose front left corner is at (x, y). Claims
// use this, and the code uses `footprint`.
pub spec fn Placement.occupies(self, x: Int, y: Int) -> Bool {
  (along, across) = if @is_turned { (y - @y, x - @x) } else { (x - @x, y - @y) }
  0 <= along < @carton.length and 0 <= across < @carton.width
}

pub spec fn Placement.collides_with(self, other: Placement) -> Bool {
  any x: Int, y: Int { @occupies(x, y) and other.occupies(x, y) }
}

pub fn Placement.footprint(self) -> Rectangle {
  claim every x: Int, y: Int { result.covers(x, y) == @occupies(x, y) }

  if @is_turned {
    Rectangle.at(@x, @y, @carton.width, @carton.length)
  } else {
    Rectangle.at(@x, @y, @carton.length, @carton.width)
  }
}

// One level layer of cartons.
pub type Tier { pub readonly placements: List<Placement> }
  claim @placements.size > 0
  claim every placement in @placements { placement.carton.height == @placements[0].carton.height }
  // No two cartons overlap.
  claim every i in 0..@placements.size, j in 0..i {
    not @placements[i].collides_with(@placements[j])
  }

// Why a carton can't join a tier.
pub type Clash = overlaps(Placement) | other_height(Length)

pub fn Tier.new(take first: Placement) -> Tier {
  claim result.placements == [first]

  Tier { placements: [first] }
}

pub fn Tier.height(self) -> Length { @placements[0].carton.height }

pub fn Tier.add(edit self, placement: Placement) {
  claim fails
    == (placement.carton.height != (old self).height()
      or any other in old @placements { placement.collides_with(other) })
  claim @placements == if succeeds { old @placements + [placement] } else { old @placements }

  footprint = placement.footprint()
  if @placements.first_where(other => footprint.overlaps(other.footprint())) is some(in_the_way) {
    fail Clash.overlaps(in_the_way)
  }

  if placement.carton.height != @height() { fail Clash.other_height(@height()) }
  @placements.push(placement)
}

// Tiers from the bottom up. A taller stack starts again from the first.
pub data Pattern { name: Text, tiers: List<Tier> } where tiers.size > 0

// A level is always the number of tiers below, so tier 1 is at level 0.
pub fn Pattern.tier_at(self, level: Size) -> read Tier { @tiers[level % @tiers.size] }

// A pattern for a stack of that many tiers, with just the first `on_top` cartons of the highest.
pub fn Pattern.cut_short(self, tiers: Size, on_top: Size) -> Pattern {
  require tiers > 0 and 1 <= on_top <= @tier_at(tiers - 1).placements.size
  claim every level in 0..tiers - 1 { result.tier_at(Size(level)) == @tier_at(Size(level)) }
  claim result.tier_at(tiers - 1).placements == @tier_at(tiers - 1).placements[..on_top]
  claim if on_top == @tier_at(tiers - 1).placements.size { result == self }

  top = @tier_at(tiers - 1)
  if on_top == top.placements.size { return self }
  below = List.filled_by(tiers - 1, level => copy @tier_at(Size(level)))
  Pattern { name: @name, tiers: below + [Tier { placements: top.placements[..on_top] }] }
}

// The limits are on the cartons alone, without the pallet's own height and weight.
pub data Pallet {
  length: Length,
  width: Length,
  max_height: Length,
  max_load: Grams? = none,
  weight: Grams? = none,
  boards: Region = Region.empty(),
  runners: Region = Region.empty(),
}

pub fn Pallet.outline(self) -> Rectangle {
  claim every x: Int, y: Int {
    result.covers(x, y) == (0 <= x < @length and 0 <= y < @width)
  }

  Rectangle.at(0, 0, @length, @width)
}

// What the bottom tier can rest on. With no boards, it's solid.
pub fn Pallet.deck(self) -> Region {
  claim result.parts == if @boards.parts.is_empty() { [@outline()] } else { @boards.parts }

  @slats_or_solid(@boards)
}

// What the pallet stands on the floor, or on another, with. With no runners, it's solid.
pub fn Pallet.underside(self) -> Region {
  claim result.parts == if @runners.parts.is_empty() { [@outline()] } else { @runners.parts }

  @slats_or_solid(@runners)
}

fn Pallet.slats_or_solid(self, slats: Region) -> Region {
  if slats.parts.is_empty() { Region.of(@outline()) } else { slats }
}
