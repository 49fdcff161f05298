import ./ball { Aim }
import ./sheet { Mark, Sheet }
import ./visits { first_visits }

// For each first visit, some rolls that earn all three seals. A search found them.
const solutions: List<List<(Int, Int, Int)>> = [
  [(331, 32, 20), (289, -16, 83)],
  [(123, -16, 71), (306, 38, 67)],
  [(191, -70, 81), (334, 41, 92)],
  [(26, -20, 88), (326, 84, 87), (114, 33, 73)],
  [(179, 47, 97), (243, 10, 62), (283, -38, 93)],
  [(194, -25, 61), (40, 20, 100), (28, -27, 4)],
  [(208, -26, 54), (185, 52, 89), (281, -15, 37)],
]

fn reading_after(visit: Visit, rolls: [(Int, Int, Int)]) -> Reading {
  var reading = visit.deal.lay_out()
  for (place, turn, push) in rolls {
    reading.roll(Aim { place, turn, push })
    while reading.is_rolling() { reading.tick() }
  }

  reading
}

test "every first visit's three seals can be won" {
  for i, visit in first_visits {
    expect visit.judge(reading_after(visit, solutions[i])).seals() == 3
  }
}

test "half a fortune earns no seal, however clean and quick it was" {
  expect first_visits[0].judge(reading_after(first_visits[0], solutions[0][..1])).seals() == 0
}

test "one roll over par loses just the third seal" {
  verdict = Visit { ..first_visits[0], par: 1 }.judge(reading_after(first_visits[0], solutions[0]))
  expect verdict == Verdict { is_fulfilled: true, is_clean: true, is_swift: false }
}

test "the same marks earn three seals in the order that's asked for, and none against it" {
  for (chosen, seals) in [([Symbol.letter, :heart], 3), ([Symbol.heart, :letter], 0)] {
    rings = first_visits[0].deal.lay_out().sheet.rings
    var sheet = Sheet(rings, order: chosen)
    for symbol in [Symbol.letter, :heart] {
      at = rings.get(symbol)?.center else panic("that isn't on the sheet")
      for _ in 0..19 { sheet.scorch(Mark { at, heat: 24, hour: 9 }) }
    }

    expect sheet.missing().is_empty() and first_visits[0].judge(Reading(sheet, [])).seals() == seals
  }
}
