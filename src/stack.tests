import ./samples { pattern_of, place, region_of, roomy_pallet }

test "each carton touches what's under it in the tier just below" {
  pattern = pattern_of([[place(-50, 0), place(450, 0)], [place(200, 0)]])
  stack = Stack(roomy_pallet, pattern, 3)
  expect stack.blocks.map(block => block.level) == [0, 0, 1, 2, 2]
  expect stack.patches == [
    Patch { upper: 0, lower: none, area: Rectangle.at(0, 0, 350, 300) },
    Patch { upper: 1, lower: none, area: Rectangle.at(450, 0, 400, 300) },
    Patch { upper: 2, lower: 0, area: Rectangle.at(200, 0, 150, 300) },
    Patch { upper: 2, lower: 1, area: Rectangle.at(450, 0, 150, 300) },
    Patch { upper: 3, lower: 2, area: Rectangle.at(200, 0, 150, 300) },
    Patch { upper: 4, lower: 2, area: Rectangle.at(450, 0, 150, 300) },
  ]
}

test "the bottom tier touches each board under it, and nothing in the gaps" {
  boards = region_of([0, 200, 500].map(y => Rectangle.at(0, y, 1200, 100)))
  pattern = pattern_of([[place(-50, 50), place(450, 300)]])
  expect Stack(Pallet { ..roomy_pallet, boards }, pattern, 1).patches == [
    Patch { upper: 0, lower: none, area: Rectangle.at(0, 50, 350, 50) },
    Patch { upper: 0, lower: none, area: Rectangle.at(0, 200, 350, 100) },
    Patch { upper: 1, lower: none, area: Rectangle.at(450, 500, 400, 100) },
  ]
}

test "a carton that's held still supports others as the deck does" {
  pattern = pattern_of([[place(-50, 0), place(450, 0)], [place(200, 0)]])
  rest = Stack(roomy_pallet, pattern, 2).holding(1)
  expect rest.blocks.map(block => block.placement) == [place(450, 0), place(200, 0)]
  expect rest.patches == [
    Patch { upper: 0, lower: none, area: Rectangle.at(450, 0, 400, 300) },
    Patch { upper: 1, lower: none, area: Rectangle.at(200, 0, 150, 300) },
    Patch { upper: 1, lower: 0, area: Rectangle.at(450, 0, 150, 300) },
  ]
}
