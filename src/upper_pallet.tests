import ./samples { pattern_of, place, region_of }

test "a pallet needs the top tier on both sides of its center" {
  pallet = Pallet { length: 800, width: 300, max_height: 1000 }
  pattern = pattern_of([[place(1, 0)], [place(0, 0)]])
  expect [1, 2, 3].map(tiers => rests_on_top_tier(pallet, pattern, tiers)) == [true, false, true]
}

test "a pallet is only supported where its runners touch" {
  runners = region_of([0, 700].map(x => Rectangle.at(x, 0, 100, 300)))
  pallet = Pallet { length: 800, width: 300, max_height: 1000, runners }
  expect rests_on_top_tier(pallet, pattern_of([[place(-301, 0), place(799, 0)]]), 1)
  expect not rests_on_top_tier(pallet, pattern_of([[place(each(0, 200, 300), 0)]]), 1)
}
