import test_tabs { css, wait }
import ./player { at_the_heart, at_the_letter, clock, open_game, reading_after, roll, set_aim }
import ./rules/ball { Aim }

with test_tabs

test "each heat that's shown is the sum of the marks in that symbol's ring" {
  tab = open_game()
  expect tab.texts(css(".symbols h2")) == ["Singe these past 451°", "Spare these"]
  expect tab.texts(css(".chosen li")) == ["Letter 0°", "Heart 0°"]

  aim = Aim { place: 305, turn: 35, push: 45 }
  roll(tab, aim)
  sheet = reading_after([aim]).sheet
  expected = sheet.rings.map((symbol, ring) => {
    inside = sheet.marks.filter(mark => mark.at.distance_to(ring.center) <= 42.0)
    "{symbol.title} {inside.sum(mark => mark.heat)}°"
  })

  expect tab.texts(css(".symbols li")) == expected and expected[0] != "Letter 0°"
}

test "the fortune gains a line with each symbol, and its advice at the end" {
  tab = open_game()
  roll(tab, at_the_letter)
  expect tab.texts(css(".chosen li"))[0] == "Letter singed"
  expect tab.texts(css(".fortune li, .advice")) == ["I see a letter in a hand you know."]

  roll(tab, at_the_heart)
  expect tab.texts(css(".fortune li, .advice")) == [
    "I see a letter in a hand you know.",
    "The letter tells of a love that asks for nothing.",
    "Say it first.",
  ]
}

test "the page says what a roll will singe, without burning anything" {
  tab = open_game()
  expect tab.texts(css(".foreseen")) == ["The crystal sees the whole roll, with nothing singed."]
  set_aim(tab, at_the_letter)
  wait(20s)
  expect tab.texts(css(".foreseen")) == ["The crystal sees the whole roll, with the Letter singed."]
  expect tab.texts(css(".degrees")).all(text => text == "0°")
}

test "the help gives the threshold and the keys, and closes" {
  tab = open_game()
  tab.click("How to play")
  expect tab.has_text(css("dialog"), "passes 451°") and tab.has_text(css("dialog"), "Roll the ball")
  tab.click("Close")
  expect tab.count(css("dialog")) == 0
}

test "the page and its dialogs fit a phone" {
  tab = open_game()
  tab.resize(360, 740)
  expect not tab.overflows_horizontally(css("html"))
    and tab.bounding_box(css("canvas")).width > 320.0
  for button in ["Callers", "Your own", "How to play"] {
    tab.click(button)
    expect not tab.overflows_horizontally(css("dialog"))
    tab.click("Close")
  }
}

test "clicking about at random breaks nothing" {
  set_time_limit(120s)
  open_game().run_random_steps(40)
}
