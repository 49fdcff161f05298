import ./ball { Aim }

// For each caller, the place, turn and push of some rolls that earn all three seals. A search found
// them.
const solutions: List<List<(Int, Int, Int)>> = [
  [(331, 32, 20), (289, -16, 83)],
  [(123, -16, 71), (306, 38, 67)],
  [(191, -70, 81), (334, 41, 92)],
  [(26, -20, 88), (326, 84, 87), (114, 33, 73)],
  [(179, 47, 97), (243, 10, 62), (283, -38, 93)],
  [(194, -25, 61), (40, 20, 100), (28, -27, 4)],
  [(208, -26, 54), (185, 52, 89), (281, -15, 37)],
]

fn reading_after(caller: Caller, rolls: [(Int, Int, Int)]) -> Reading {
  var reading = caller.deal.lay_out()
  for (place, turn, push) in rolls {
    reading.roll(Aim { place, turn, push })
    while reading.is_rolling() { reading.tick() }
  }

  reading
}

test "every caller's three seals can be won" {
  for i, caller in callers {
    expect caller.judge(reading_after(caller, solutions[i])).seals() == 3
  }
}

test "half a fortune earns no seal, however clean and quick it was" {
  expect callers[0].judge(reading_after(callers[0], solutions[0][..1])).seals() == 0
}

test "one roll over par loses just the third seal" {
  verdict = Caller { ..callers[0], par: 1 }.judge(reading_after(callers[0], solutions[0]))
  expect verdict == Verdict { is_fulfilled: true, is_clean: true, is_swift: false }
}
