test "every outline is within reach, so none of a shadow is cut off" {
  for shape in Shape.all {
    expect shape.outline().all(corner => corner.length() <= reach)
  }
}

test "light passes through the moon's hollow" {
  expect Shape.moon.contains(Vector { x: -50.0 })
  expect not Shape.moon.contains(Vector {}) and not Shape.moon.contains(Vector { x: -75.0 })
}

test "light passes between the star's points" {
  expect Shape.star.contains(Vector {}) and Shape.star.contains(Vector { y: -70.0 })
  expect not Shape.star.contains(Vector { y: 40.0 })
}

test "the swallow has two wings and a forked tail" {
  expect Shape.swallow.contains(Vector { x: each(-50.0, 50.0), y: -10.0 })
  expect not Shape.swallow.contains(Vector { y: 60.0 })
}
