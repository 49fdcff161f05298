test "the focus is on the far side of the ball from the sun, and further off when that's low" {
  expect Sun.at(12.0).focus_of(Vector { x: 10.0 }).distance_to(Vector { x: 10.0, y: 57.0 }) < 0.1
  expect Sun.at(9.0).focus_of(Vector {}).distance_to(Vector { x: 68.3, y: 18.3 }) < 0.1
  expect Sun.at(15.0).focus_of(Vector {}).distance_to(Vector { x: -68.3, y: 18.3 }) < 0.1
}

test "a shadow on either the ball or its focus puts the light out" {
  star = [Ornament { shape: :star, at_noon: Vector {} }]
  expect not noon.shines_through(Vector {}, star)
  expect not noon.is_hidden_from(noon.focus_of(Vector {}), star)

  expect not noon.shines_through(Vector { y: -90.0 }, star)
  expect not noon.is_hidden_from(Vector { y: -90.0 }, star)

  expect noon.shines_through(Vector { y: 50.0 }, star)
}

test "a shadow moves with the sun" {
  bell = Ornament { shape: :bell, at_noon: Vector {} }
  expect Sun.at(9.0).shadow_of(bell).distance_to(Vector { x: 197.6, y: -112.0 }) < 0.1
  expect noon.is_hidden_from(Vector {}, [bell])
  expect not Sun.at(9.0).is_hidden_from(Vector {}, [bell])
}

test "each of several ornaments casts its own shadow" {
  ornaments =
    List.filled_by(4, i => Ornament { shape: :bell, at_noon: Vector { x: 200.0 * F64(i) } })
  for ornament in ornaments {
    expect noon.is_hidden_from(ornament.at_noon, ornaments)
    expect not noon.is_hidden_from(ornament.at_noon + Vector { x: 100.0 }, ornaments)
  }
}
