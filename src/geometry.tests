test "rectangles that only touch don't overlap" {
  middle = Rectangle.at(0, 0, 400, 300)
  expect not middle.overlaps(Rectangle.at(each(-400, 400), each(-300, 0, 300), 400, 300))
  expect not middle.overlaps(Rectangle.at(0, each(-300, 300), 400, 300))
}

test "one shared millimeter is an overlap" {
  shared_part = Rectangle.at(0, 0, 400, 300).intersection(Rectangle.at(399, 299, 400, 300))
  expect shared_part == Rectangle.at(399, 299, 1, 1)
}

test "rectangles can cross with no corner inside each other" {
  shared_part = Rectangle.at(0, 100, 400, 50).intersection(Rectangle.at(100, 0, 60, 300))
  expect shared_part?.area() == 3000
}

test "a region's parts may touch but not overlap" {
  var region = Region.of(Rectangle.at(0, 0, 800, 100))
  region.add(Rectangle.at(0, 100, 800, 100))
  expect region.add(Rectangle.at(799, 199, 50, 50)) fails Overlap { other }
    and other == Rectangle.at(0, 100, 800, 100)
  expect region.parts.size == 2
}

test "two regions share no ground where either has a gap" {
  var along = Region.of(Rectangle.at(0, 0, 800, 100))
  var across = Region.of(Rectangle.at(0, 50, 70, 600))
  along.add(Rectangle.at(0, 200, 800, 100))
  across.add(Rectangle.at(700, 100, 200, 150))
  expect along.intersection(across).parts
    == [Rectangle.at(0, 50, 70, 50), Rectangle.at(0, 200, 70, 100), Rectangle.at(700, 200, 100, 50)]
}
