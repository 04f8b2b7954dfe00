test "rectangles that only touch don't overlap" {
  middle = Rectangle.at(0, 0, 400, 300)
  expect not middle.overlaps(Rectangle.at(each(-400, 400), each(-300, 0, 300), 400, 300))
  expect not middle.overlaps(Rectangle.at(0, each(-300, 300), 400, 300))
}

test "one shared millimeter is an overlap" {
  shared_part = Rectangle.at(0, 0, 400, 300).intersection(Rectangle.at(399, 299, 400, 300))
  expect shared_part == Rectangle.at(399, 299, 1, 1)
}

test "rectangles can cross with no corner inside each other" {
  shared_part = Rectangle.at(0, 100, 400, 50).intersection(Rectangle.at(100, 0, 60, 300))
  expect shared_part?.area() == 3000
}
