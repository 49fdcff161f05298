import test_tabs { becomes_true, css }
import ./paint/glyph { path_of }
import ./testing/aims { at_the_heart, at_the_letter }
import ./testing/player { open_game, roll, roll_all }

with test_tabs

test "the fortune gains a line with each symbol, and its advice at the end" {
  tab = open_game()
  roll(tab, at_the_letter)
  expect tab.texts(css(".chosen li"))[0] == "Letter singed"
  expect tab.texts(css(".fortune li, .advice")) == ["I see a letter in a hand you know."]

  roll(tab, at_the_heart)
  expect tab.texts(css(".fortune li, .advice")) == [
    "I see a letter in a hand you know.",
    "The letter tells of a love that asks for nothing.",
    "Say it first.",
  ]

  for list in [".fortune", ".chosen"] {
    expect tab.attribute(css("{list} li:nth-child(1) path"), "d") == "{path_of(:letter)}"
    expect tab.attribute(css("{list} li:nth-child(2) path"), "d") == "{path_of(:heart)}"
  }
}

test "a finished reading can be saved as a picture, with room for each line" {
  tab = open_game()
  expect not tab.is_visible("Save as a picture")
  roll_all(tab, [at_the_letter, at_the_heart])
  tab.click("Save as a picture")
  expect becomes_true(10s, () => tab.downloads().size == 1)

  // A PNG has its width at byte 16, and its height at byte 20. The reply takes three rows.
  picture = tab.downloads()[0]
  expect picture.name == "fortune.png"
  expect picture.body.be32(16) == 1500 and picture.body.be32(20) == 1500 + 10 * 63
}
