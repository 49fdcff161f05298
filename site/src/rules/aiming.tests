test "pointing at an arrow's tip, or carrying the ball to where it is, changes nothing" (aim: Aim) {
  expect pointed_at(aim, arrow_tip(aim)) == aim and carried_to(aim, aim.start()) == aim
}

test "pointing far behind the ball gives the hardest and widest aim on that side" {
  aim = Aim { place: 180, turn: 0, push: 50 }
  expect pointed_at(aim, Vector { x: -50.0, y: 2000.0 }) == Aim { place: 180, turn: -85, push: 100 }
}

test "a nudge takes the place round the rim, and stops at the other limits" {
  aim = Aim { place: 0, turn: 85, push: 1 }
  expect nudged(aim, place: -1, turn: 1, push: -1) == Aim { ..aim, place: 359 }
}
