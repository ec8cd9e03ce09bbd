fn point(x: Coordinate, y: Coordinate) -> Point { Point { x, y } }

const bush = Thicket { center: point(100, 100), radius: 10 }

test "a light is seen up to its reach, and no farther" {
  expect can_see(point(0, 0), point(30, 40), 50, [])
  expect not can_see(point(0, 0), point(30, 41), 50, [])
}

test "a thicket hides what's behind it, but not what's before it or beside it" {
  expect not can_see(point(70, 100), point(130, 100), 99, [bush])
  expect can_see(point(70, 100), point(89, 100), 99, [bush])
  expect not can_see(point(70, 110), point(130, 110), 99, [bush])
  expect can_see(point(70, 111), point(130, 111), 99, [bush])
}

test "a light inside a thicket is hidden, even from the same spot" {
  expect not can_see(point(70, 100), point(95, 100), 99, [bush])
  expect not can_see(point(95, 100), point(95, 100), 99, [bush])
  expect can_see(point(70, 100), point(70, 100), 0, [bush])
}

test "sight is the same in both directions" (a: Point, b: Point, thicket: Thicket) {
  expect thicket.blocks(a, b) == thicket.blocks(b, a)
}
