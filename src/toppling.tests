const carton = Rectangle.at(0, 0, 400, 300)

test "a carton may hang over an edge until its center reaches it" {
  expect is_center_over_supports(carton, [Rectangle.at(199, 0, 1000, 1000)])
  expect not is_center_over_supports(carton, [Rectangle.at(each(200, 201, 400), 0, 1000, 1000)])
  expect not is_center_over_supports(carton, [])
}

test "a carton may bridge a gap" {
  expect is_center_over_supports(carton, [
    Rectangle.at(-399, 0, 400, 300),
    Rectangle.at(399, 0, 400, 300),
  ])
}

test "supports on two neighboring sides don't hold the center" {
  expect not is_center_over_supports(carton, [
    Rectangle.at(0, 0, 390, 5),
    Rectangle.at(0, 5, 5, 280),
  ])
}

// Tries every direction that could be square to a line between two points of a small grid.
fn is_center_over_supports_model(length: Int, width: Int, supports: [Rectangle]) -> Bool {
  var touched = List<(Int, Int)>()
  for x in 0..length {
    for y in 0..width {
      if supports.any(it => it.left <= x < it.right and it.front <= y < it.back) {
        touched.extend([(x, y), (x + 1, y), (x, y + 1), (x + 1, y + 1)])
      }
    }
  }

  for a in -6..=6 {
    for b in -6..=6 {
      is_held = touched.any(((x, y)) => a * (2 * x - length) + b * (2 * y - width) > 0)
      if (a != 0 or b != 0) and not is_held { return false }
    }
  }

  true
}

type Small = Int where 1 <= it <= 6
type Near = Int where -1 <= it <= 5
type Thin = Int where 1 <= it <= 3

test "agrees with trying every direction" (
  length: Small,
  width: Small,
  blocks: List<(Near, Near, Thin, Thin)>,
) {
  for count in 0..=min(blocks.size, 6) {
    supports =
      blocks[..count].map(((x, y, along_x, along_y)) => Rectangle.at(x, y, along_x, along_y))
    expect is_center_over_supports(Rectangle.at(0, 0, length, width), supports)
      == is_center_over_supports_model(length, width, supports)
  }
}
