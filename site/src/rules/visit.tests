import ../testing/aims { at_the_heart, at_the_letter }
import ../testing/model { reading_after }
import ./sheet { Mark, Sheet }
import ./visits { first_visits }

test "half a fortune earns no seal, however clean and quick it was" {
  expect first_visits[0].judge(reading_after([at_the_letter])).seals() == 0
}

test "one roll over par loses just the third seal" {
  verdict = Visit { ..first_visits[0], par: 1 }.judge(reading_after([at_the_letter, at_the_heart]))
  expect verdict == Verdict { is_fulfilled: true, is_clean: true, is_swift: false }
}

test "the same marks earn three seals in the order that's asked for, and none against it" {
  for (chosen, seals) in [([Symbol.letter, :heart], 3), ([Symbol.heart, :letter], 0)] {
    rings = first_visits[0].deal.lay_out().sheet.rings
    var sheet = Sheet(rings, order: chosen)
    for symbol in [Symbol.letter, :heart] {
      at = rings.get(symbol)?.center else panic("that isn't on the sheet")
      for _ in 0..19 { sheet.scorch(Mark { at, heat: 24, hour: 9 }) }
    }

    expect sheet.missing().is_empty() and first_visits[0].judge(Reading(sheet, [])).seals() == seals
  }
}
