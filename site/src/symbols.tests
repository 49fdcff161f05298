import test_tabs { css }
import ./rules/ball { Aim }
import ./testing/model { reading_after }
import ./testing/player { open_game, roll }

with test_tabs

test "each heat that's shown is the sum of the marks in that symbol's ring" {
  tab = open_game()
  expect tab.texts(css(".symbols h2")) == ["Singe these past 451°", "Spare these"]
  expect tab.texts(css(".chosen li")) == ["Letter 0°", "Heart 0°"]

  aim = Aim { place: 305, turn: 35, push: 45 }
  roll(tab, aim)
  sheet = reading_after([aim]).sheet
  expected = sheet.rings.map((symbol, ring) => {
    inside = sheet.marks.filter(mark => mark.at.distance_to(ring.center) <= 42.0)
    "{symbol.title} {inside.sum(mark => mark.heat)}°"
  })

  expect tab.texts(css(".symbols li")) == expected and expected[0] != "Letter 0°"
}
