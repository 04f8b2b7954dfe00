import ./samples { pattern_of, place, placement_of, region_of, roomy_pallet }

test "each carton touches what's under it in the tier just below" {
  pattern = pattern_of([[place(-50, 0), place(450, 0)], [place(200, 0)]])
  stack = Stack(roomy_pallet, pattern, 3)
  expect stack.blocks.map(block => block.tier) == [1, 1, 2, 3, 3]
  expect stack.patches == [
    Patch { upper: 0, lower: none, area: Rectangle.at(0, 0, 350, 300) },
    Patch { upper: 1, lower: none, area: Rectangle.at(450, 0, 400, 300) },
    Patch { upper: 2, lower: 0, area: Rectangle.at(200, 0, 150, 300) },
    Patch { upper: 2, lower: 1, area: Rectangle.at(450, 0, 150, 300) },
    Patch { upper: 3, lower: 2, area: Rectangle.at(200, 0, 150, 300) },
    Patch { upper: 4, lower: 2, area: Rectangle.at(450, 0, 150, 300) },
  ]
}

test "the bottom tier touches each board under it, and nothing in the gaps" {
  boards = region_of([0, 200, 500].map(y => Rectangle.at(0, y, 1200, 100)))
  pattern = pattern_of([[place(-50, 50), place(450, 300)]])
  expect Stack(Pallet { ..roomy_pallet, boards }, pattern, 1).patches == [
    Patch { upper: 0, lower: none, area: Rectangle.at(0, 50, 350, 50) },
    Patch { upper: 0, lower: none, area: Rectangle.at(0, 200, 350, 100) },
    Patch { upper: 1, lower: none, area: Rectangle.at(450, 500, 400, 100) },
  ]
}

test "an upper pallet stands on its runners and bears on its boards, and nothing passes it by" {
  pallet = Pallet {
    ..roomy_pallet,
    weight: 8000,
    boards: region_of([Rectangle.at(0, 0, 1200, 250)]),
    runners: region_of([0, 300, 1100].map(x => Rectangle.at(x, 0, 100, 1000))),
  }

  stack = Stack(pallet, pattern_of([[place(-50, 0)]]), 1, 2)
  expect stack.blocks == [
    Block { pallet: 1, tier: 1, body: :carton(place(-50, 0)) },
    Block { pallet: 2, tier: 0, body: :pallet(Rectangle.at(0, 0, 1200, 1000), 8000) },
    Block { pallet: 2, tier: 1, body: :carton(place(-50, 0)) },
  ]
  expect stack.patches == [
    Patch { upper: 0, lower: none, area: Rectangle.at(0, 0, 350, 250) },
    Patch { upper: 1, lower: 0, area: Rectangle.at(0, 0, 100, 300) },
    Patch { upper: 1, lower: 0, area: Rectangle.at(300, 0, 50, 300) },
    Patch { upper: 2, lower: 1, area: Rectangle.at(0, 0, 350, 250) },
  ]
}

test "each pallet of a pile starts the pattern afresh" {
  pattern = pattern_of([[place(0, 0)], [place(10, 0)]])
  stack = Stack(Pallet { ..roomy_pallet, weight: 8000 }, pattern, 3, 3)
  expect stack.blocks.map(block => block.footprint().left) == [0, 10, 0, 0, 0, 10, 0, 0, 0, 10, 0]
  expect stack.blocks.map(block => stack.layer_of(block)) == [1, 2, 3, 4, 5, 6, 7, 8, 9, 10, 11]
}

test "a carton that's held still supports others as the deck does" {
  pattern = pattern_of([[place(-50, 0), place(450, 0)], [place(200, 0)]])
  rest = Stack(roomy_pallet, pattern, 2).holding(1)
  expect rest.blocks.map(block => placement_of(block)) == [place(450, 0), place(200, 0)]
  expect rest.patches == [
    Patch { upper: 0, lower: none, area: Rectangle.at(450, 0, 400, 300) },
    Patch { upper: 1, lower: none, area: Rectangle.at(200, 0, 150, 300) },
    Patch { upper: 1, lower: 0, area: Rectangle.at(450, 0, 150, 300) },
  ]
}
