fn rect(left: Int, top: Int, right: Int, bottom: Int) -> Rect { Rect { left, top, right, bottom } }

test "rectangles that only touch don't overlap" {
  expect not rect(0, 0, 5, 5).overlaps(each(rect(5, 0, 9, 5), rect(0, 5, 5, 9), rect(5, 5, 9, 9)))
  expect rect(0, 0, 5, 5).overlaps(rect(4, 4, 9, 9))
}

test "a cross overlaps, though neither part has a corner in the other" {
  expect rect(0, 4, 9, 5).overlaps(rect(4, 0, 5, 9))
}

expect rect(0, 0, 5, 5).is_within(rect(0, 0, 5, 5))
expect not rect(0, 0, 6, 5).is_within(rect(0, 0, 5, 5))

test "a field turns clockwise about its anchor" {
  anchor = Point { x: 100, y: 50 }
  expect Rotation.all.map(rotation => rect(0, 0, 30, 10).turned(anchor, rotation)) == [
    rect(100, 50, 130, 60),
    rect(90, 50, 100, 80),
    rect(70, 40, 100, 50),
    rect(100, 20, 110, 50),
  ]
}
