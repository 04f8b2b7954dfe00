import ./samples { novels, pattern_of, place }

test "a carton that overlaps any earlier one is refused" {
  var tier = Tier(place(0, 0))
  tier.add(place(400, 0))
  tier.add(place(0, 300))
  expect tier.add(place(799, 0)) fails :overlaps(Placement { x: 400, y: 0, .. })
  expect tier.add(place(0, 0)) fails :overlaps(Placement { x: 0, y: 0, .. })
  expect tier.placements.size == 3
}

test "turning a carton swaps its length and width" {
  var tier = Tier(Placement { ..place(0, 0), is_turned: true })
  tier.add(place(300, 0))
  expect tier.add(place(0, 399)) fails :overlaps(_)
}

test "a carton of another height is refused" {
  var tier = Tier(place(0, 0))
  expect tier.add(place(400, 0, Carton { ..novels, height: 201 })) fails :other_height(200)
}

test "a pattern's tiers repeat" {
  pattern = pattern_of([[place(0, 0)], [place(10, 0)]])
  expect [0, 1, 2, 3, 4].map(level => pattern.tier_at(Size(level)).placements[0].x)
    == [0, 10, 0, 10, 0]
}

test "cutting a stack short leaves its lower tiers whole, even where they're the same tier" {
  (pair, single) = ([place(400, 0), place(0, 0)].list(), [place(200, 0)].list())
  pattern = pattern_of([pair, single])
  expect pattern.cut_short(1, 1) == pattern_of([[place(400, 0)]])
  expect pattern.cut_short(3, 1) == pattern_of([pair, single, [place(400, 0)]])
  expect pattern.cut_short(3, 2) == pattern
}
