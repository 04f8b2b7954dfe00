import ./samples { pattern_of, place, region_of, roomy_pallet }

test "the first tier has to stand on the last when the pattern repeats" {
  pattern = pattern_of([[place(0, 0)], [place(150, 0)], [place(300, 0)]])
  expect find_unsupported(roomy_pallet, pattern, 3) is none
  expect find_unsupported(roomy_pallet, pattern, 4)
    == Unsupported { tier: 4, placement: place(0, 0) }
}

test "one carton that's off the pallet fails the pattern" {
  expect find_unsupported(roomy_pallet, pattern_of([[place(0, 0), place(999, 0)]]), 1) is none
  expect find_unsupported(roomy_pallet, pattern_of([[place(0, 0), place(1000, 0)]]), 1)
    == Unsupported { tier: 1, placement: place(1000, 0) }
}

test "a carton may bridge two boards, but not hang from one over a gap" {
  boards = region_of([0, 200, 500].map(y => Rectangle.at(0, y, 1200, 100)))
  pallet = Pallet { ..roomy_pallet, boards }
  expect find_unsupported(pallet, pattern_of([[place(0, 0), place(400, 201)]]), 2) is none
  expect find_unsupported(pallet, pattern_of([[place(0, 0), place(400, 200)]]), 2)
    == Unsupported { tier: 1, placement: place(400, 200) }
}
