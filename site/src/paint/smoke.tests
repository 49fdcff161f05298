import ../rules/sheet { Mark }

test "only new, hot marks smoke, and the air clears" {
  var sheet = Sheet(Map())
  for _ in 0..50 { sheet.scorch(Mark { at: Vector {}, heat: 24, hour: 9 }) }
  var smoke = Smoke(sheet)
  for _ in 0..50 { sheet.scorch(Mark { at: Vector {}, heat: 6, hour: 9 }) }
  smoke.advance(0.1, sheet)
  expect smoke.particles.is_empty()

  for _ in 0..50 { sheet.scorch(Mark { at: Vector {}, heat: 24, hour: 9 }) }
  smoke.advance(0.1, sheet)
  expect not smoke.particles.is_empty()
  for _ in 0..30 { smoke.advance(0.1, sheet) }
  expect smoke.particles.is_empty()
}
