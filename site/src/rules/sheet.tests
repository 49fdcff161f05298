// The Heart is at x = 0, the Key at 100 and the Storm, which isn't chosen, at 200.
fn three_rings() -> Sheet {
  var rings = Map<Symbol, Ring>()
  rings[:heart] = Ring { center: Vector {}, is_chosen: true }
  rings[:key] = Ring { center: Vector { x: 100.0 }, is_chosen: true }
  rings[:storm] = Ring { center: Vector { x: 200.0 }, is_chosen: false }
  Sheet(rings)
}

fn Sheet.warm(edit self, x: F64, degrees: Int) {
  for _ in 0..degrees { @scorch(Mark { at: Vector { x }, heat: 1, hour: 9 }) }
}

test "a symbol is singed when it passes 451, and not when it reaches it" {
  var sheet = three_rings()
  sheet.warm(100.0, 451)
  expect sheet.heat(:key) == 451 and sheet.singed.is_empty()
  sheet.warm(100.0, 1)
  expect sheet.singed == [:key]
}

test "a symbol counts once, however long it goes on burning" {
  var sheet = three_rings()
  sheet.warm(0.0, 1500)
  expect sheet.singed == [:heart]
}

test "the order is that of singeing, and not of printing or of first warming" {
  var sheet = three_rings()
  sheet.warm(0.0, 400)
  sheet.warm(200.0, 452)
  sheet.warm(0.0, 52)
  expect sheet.singed == [:storm, :heart]
  expect sheet.missing() == [:key] and sheet.strays() == [:storm]
  expect sheet.chosen() == [:heart, :key] and sheet.others() == [:storm]
}

test "a mark on a ring's edge heats its symbol, and one just outside doesn't" {
  var sheet = three_rings()
  sheet.warm(42.0, 3)
  sheet.warm(42.5, 5)
  expect sheet.heat(:heart) == 3 and sheet.heat(:key) == 0 and sheet.marks.size == 8
}
