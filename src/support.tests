import ./layout { Carton }
import ./samples { novels, pattern_of, place, region_of, roomy_pallet }

const carton = Rectangle.at(0, 0, 400, 300)

test "a carton may hang over an edge until its center reaches it" {
  expect is_supported(carton, [Rectangle.at(199, 0, 1000, 1000)])
  expect not is_supported(carton, [Rectangle.at(each(200, 201, 400), 0, 1000, 1000)])
  expect not is_supported(carton, [])
}

test "a carton may bridge a gap" {
  expect is_supported(carton, [Rectangle.at(-399, 0, 400, 300), Rectangle.at(399, 0, 400, 300)])
}

test "supports on two neighboring sides don't hold the center" {
  expect not is_supported(carton, [Rectangle.at(0, 0, 390, 5), Rectangle.at(0, 5, 5, 280)])
}

test "the first tier has to stand on the last when the pattern repeats" {
  pattern = pattern_of([[place(0, 0)], [place(150, 0)], [place(300, 0)]])
  expect find_unsupported(roomy_pallet, pattern, 3) is none
  expect find_unsupported(roomy_pallet, pattern, 4)
    == Unsupported { level: 3, placement: place(0, 0) }
}

test "one carton that's off the pallet fails the pattern" {
  expect find_unsupported(roomy_pallet, pattern_of([[place(0, 0), place(999, 0)]]), 1) is none
  expect find_unsupported(roomy_pallet, pattern_of([[place(0, 0), place(1000, 0)]]), 1)
    == Unsupported { level: 0, placement: place(1000, 0) }
}

test "a carton may bridge two boards, but not hang from one over a gap" {
  boards = region_of([0, 200, 500].map(y => Rectangle.at(0, y, 1200, 100)))
  pallet = Pallet { ..roomy_pallet, boards }
  expect find_unsupported(pallet, pattern_of([[place(0, 0), place(400, 201)]]), 2) is none
  expect find_unsupported(pallet, pattern_of([[place(0, 0), place(400, 200)]]), 2)
    == Unsupported { level: 0, placement: place(400, 200) }
}

test "a pallet needs the top tier on both sides of its center" {
  pallet = Pallet { length: 800, width: 300, max_height: 1000 }
  pattern = pattern_of([[place(1, 0)], [place(0, 0)]])
  expect [1, 2, 3].map(tiers => is_pallet_supported(pallet, pattern, tiers)) == [true, false, true]
}

test "a pallet is only supported where its runners touch" {
  runners = region_of([0, 700].map(x => Rectangle.at(x, 0, 100, 300)))
  pallet = Pallet { length: 800, width: 300, max_height: 1000, runners }
  expect is_pallet_supported(pallet, pattern_of([[place(-301, 0), place(799, 0)]]), 1)
  expect not is_pallet_supported(pallet, pattern_of([[place(each(0, 200, 300), 0)]]), 1)
}

test "one gram keeps a hundred thousand tonnes on the edge of their runner" {
  runners = region_of([Rectangle.at(200, 0, 9800, 10_000)])
  pallet = Pallet { length: 10_000, width: 10_000, max_height: 10_000, runners }
  heavy = place(0, 9700, Carton { ..novels, weight: 100_000_000 })
  load = List.filled_by(1000, at => Block { pallet: 1, tier: at + 1, body: :carton(heavy) })
  expect not is_on_runners(pallet, load)
  expect is_on_runners(Pallet { ..pallet, weight: 1 }, load)
}

// Tries every direction that could be square to a line between two points of a small grid.
fn is_supported_model(length: Int, width: Int, supports: [Rectangle]) -> Bool {
  var touched = List<(Int, Int)>()
  for x in 0..length {
    for y in 0..width {
      if supports.any(it => it.left <= x < it.right and it.front <= y < it.back) {
        touched.extend([(x, y), (x + 1, y), (x, y + 1), (x + 1, y + 1)])
      }
    }
  }

  for a in -6..=6 {
    for b in -6..=6 {
      is_held = touched.any(((x, y)) => a * (2 * x - length) + b * (2 * y - width) > 0)
      if (a != 0 or b != 0) and not is_held { return false }
    }
  }

  true
}

type Small = Int where 1 <= it <= 6
type Near = Int where -1 <= it <= 5
type Thin = Int where 1 <= it <= 3

test "agrees with trying every direction" (
  length: Small,
  width: Small,
  blocks: List<(Near, Near, Thin, Thin)>,
) {
  for count in 0..=min(blocks.size, 6) {
    supports =
      blocks[..count].map(((x, y, along_x, along_y)) => Rectangle.at(x, y, along_x, along_y))
    expect is_supported(Rectangle.at(0, 0, length, width), supports)
      == is_supported_model(length, width, supports)
  }
}
