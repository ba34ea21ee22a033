expect Pattern.all.map(pattern => pattern.square_count()) == [84, 46, 22, 12, 9, 14, 8, 6, 4, 2]

test "a garment fits only its own build, but a wrap fits anyone" {
  expect Pattern.cloak.fits(:adult) and not Pattern.cloak.fits(:child)
  expect Pattern.child_cap.fits(:child) and not Pattern.child_cap.fits(:adult)
  expect Pattern.bolt.fits(:child) and Pattern.bolt.fits(:adult)
}

test "a quarter turn points a cap's crown to the right" {
  turned = Pattern.child_cap.shape().turned(1)
  expect (turned.width, turned.height) == (2, 3)
  expect turned.points().map(at => (at.x, at.y)) == [(1, 1), (0, 0), (0, 1), (0, 2)]
}

test "four turns bring a shape back" (pattern: Pattern) {
  expect pattern.shape().turned(4) == pattern.shape()
}

test "every pattern is its own mirror image, so none needs flipping" (pattern: Pattern) {
  shape = pattern.shape()
  for at in shape.points() {
    expect shape.points().has(Point { x: shape.width - 1 - at.x, y: at.y })
  }
}
