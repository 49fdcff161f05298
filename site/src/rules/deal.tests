type Count = Int where 5 <= it <= 12

test "the rings lie apart on the paper, and just the chosen ones are marked" (
  seed: u32,
  count: Count,
) {
  reading =
    Deal { chosen: [:storm, :heart], symbol_count: count, ornament_count: 3, seed }.lay_out()
  expect reading.sheet.chosen() == [:storm, :heart] and reading.sheet.rings.size == count
  expect reading.ornaments.size == 3

  centers = reading.sheet.rings.values().map(ring => ring.center)
  for i, center in centers {
    expect center.length() < 330.0
    expect centers[..i].all(other => other.distance_to(center) > 110.0)
  }
}
