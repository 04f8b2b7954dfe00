// Relates a stack that's cut short to the whole one.
part of order

proof fn fewer_tiers_come_first(pattern: Pattern, tiers: Size, fewer: Size) {
  require fewer <= tiers
  claim stack.cartons_in(pattern, fewer, 1).size <= stack.cartons_in(pattern, tiers, 1).size
  claim stack.cartons_in(pattern, fewer, 1)
    == stack.cartons_in(pattern, tiers, 1)[..stack.cartons_in(pattern, fewer, 1).size]

  if fewer < tiers { fewer_tiers_come_first(pattern, Size(tiers - 1), fewer) }
}

proof fn same_tiers_same_stack(pattern: Pattern, other: Pattern, tiers: Size) {
  require every level in 0..tiers { other.tier_at(Size(level)) == pattern.tier_at(Size(level)) }
  claim stack.cartons_in(other, tiers, 1) == stack.cartons_in(pattern, tiers, 1)
  claim height_of(other, tiers) == height_of(pattern, tiers)

  if tiers > 0 { same_tiers_same_stack(pattern, other, Size(tiers - 1)) }
}

proof fn is_cut_from(whole: Cargo, cut: Cargo, on_top: Size) {
  require 1 <= cut.tiers <= whole.tiers
  require 1 <= on_top <= whole.pattern.tier_at(cut.tiers - 1).placements.size
  require every level in 0..cut.tiers - 1 {
    cut.pattern.tier_at(Size(level)) == whole.pattern.tier_at(Size(level))
  }

  require cut.pattern.tier_at(cut.tiers - 1).placements
    == whole.pattern.tier_at(cut.tiers - 1).placements[..on_top]

  spec count = stack.cartons_in(whole.pattern, Size(cut.tiers - 1), 1).size + on_top
  claim count <= whole.cartons().size and cut.cartons() == whole.cartons()[..count]
  claim whole.cartons()[count - 1].tier == cut.tiers
  claim if on_top < whole.pattern.tier_at(cut.tiers - 1).placements.size {
    count < whole.cartons().size and whole.cartons()[count].tier == cut.tiers
  }

  claim height_of(cut.pattern, cut.tiers) == height_of(whole.pattern, cut.tiers)

  same_tiers_same_stack(whole.pattern, cut.pattern, Size(cut.tiers - 1))
  fewer_tiers_come_first(whole.pattern, whole.tiers, cut.tiers)
}
