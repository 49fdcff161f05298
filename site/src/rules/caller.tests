import ./ball { Aim }

// For each caller, the place, turn and push of some rolls that earn all three seals. A search found
// them.
const solutions: List<List<(Int, Int, Int)>> = [
  [(331, 32, 20), (289, -16, 83)],
  [(123, -16, 71), (306, 38, 67)],
  [(190, -45, 97), (31, -48, 10)],
  [(16, -11, 100), (220, 14, 28), (108, 71, 44)],
  [(179, 47, 97), (243, 10, 62), (283, -38, 93)],
  [(194, -25, 61), (26, 44, 79), (28, -27, 4)],
  [(170, 77, 50), (63, -56, 79), (250, -49, 64)],
]

fn reading_after(caller: Caller, rolls: [(Int, Int, Int)]) -> Reading {
  var reading = caller.deal.lay_out()
  for (place, turn, push) in rolls {
    reading.roll(Aim { place, turn, push })
    while reading.is_rolling() { reading.tick() }
  }

  reading
}

test "every caller's three seals can be won" {
  for i, caller in callers {
    expect caller.judge(reading_after(caller, solutions[i])).seals() == 3
  }
}

test "half a fortune earns no seal, however clean and quick it was" {
  expect callers[0].judge(reading_after(callers[0], solutions[0][..1])).seals() == 0
}

test "one roll over par loses just the third seal" {
  verdict = Caller { ..callers[0], par: 1 }.judge(reading_after(callers[0], solutions[0]))
  expect verdict == Verdict { is_fulfilled: true, is_clean: true, is_swift: false }
}
