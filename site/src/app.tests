import test_tabs { css, wait }
import ./paint/glyph { path_of }
import ./player { at_the_heart, at_the_letter, clock, open_game, reading_after, roll, set_aim }
import ./rules/ball { Aim }

with test_tabs

test "each heat that's shown is the sum of the marks in that symbol's ring" {
  tab = open_game()
  expect tab.texts(css(".symbols h2")) == ["Singe these past 451°", "Spare these"]
  expect tab.texts(css(".chosen li")) == ["Letter 0°", "Heart 0°"]

  aim = Aim { place: 305, turn: 35, push: 45 }
  roll(tab, aim)
  sheet = reading_after([aim]).sheet
  expected = sheet.rings.map((symbol, ring) => {
    inside = sheet.marks.filter(mark => mark.at.distance_to(ring.center) <= 42.0)
    "{symbol.title} {inside.sum(mark => mark.heat)}°"
  })

  expect tab.texts(css(".symbols li")) == expected and expected[0] != "Letter 0°"
}

test "the fortune gains a line with each symbol, and its advice at the end" {
  tab = open_game()
  roll(tab, at_the_letter)
  expect tab.texts(css(".chosen li"))[0] == "Letter singed"
  expect tab.texts(css(".fortune li, .advice")) == ["I see a letter in a hand you know."]

  roll(tab, at_the_heart)
  expect tab.texts(css(".fortune li, .advice")) == [
    "I see a letter in a hand you know.",
    "The letter tells of a love that asks for nothing.",
    "Say it first.",
  ]

  for list in [".fortune", ".chosen"] {
    expect tab.attribute(css("{list} li:nth-child(1) path"), "d") == "{path_of(:letter)}"
    expect tab.attribute(css("{list} li:nth-child(2) path"), "d") == "{path_of(:heart)}"
  }
}

test "the page says what a roll will singe, without burning anything" {
  tab = open_game()
  expect tab.texts(css(".foreseen")) == ["The crystal sees the whole roll, with nothing singed."]
  set_aim(tab, at_the_letter)
  wait(20s)
  expect tab.texts(css(".foreseen")) == ["The crystal sees the whole roll, with the Letter singed."]
  expect tab.texts(css(".degrees")).all(text => text == "0°")
}

// `in_time` singes a symbol in the last tick that the crystal sees, and `too_late` in the next.
data Horizon { caller: Text, seconds: Int, symbol: Text, in_time: Aim, too_late: Aim }

const horizons = [
  Horizon {
    caller: "The Farmer",
    seconds: 5,
    symbol: "Acorn",
    in_time: Aim { place: 206, turn: 13, push: 66 },
    too_late: Aim { place: 313, turn: 47, push: 72 },
  },
  Horizon {
    caller: "The Inspector",
    seconds: 4,
    symbol: "Eye",
    in_time: Aim { place: 347, turn: 36, push: 30 },
    too_late: Aim { place: 330, turn: -31, push: 19 },
  },
  Horizon {
    caller: "The Fortune Teller",
    seconds: 3,
    symbol: "Dagger",
    in_time: Aim { place: 100, turn: -14, push: 66 },
    too_late: Aim { place: 206, turn: 64, push: 44 },
  },
]

test "the crystal sees as far ahead as the page says, to the tick" {
  tab = open_game()
  for horizon in horizons {
    tab.click("Callers")
    tab.click("{horizon.caller}, 0 of 3 seals")
    opening = "The crystal sees {horizon.seconds} seconds ahead"
    set_aim(tab, horizon.in_time)
    expect tab.texts(css(".foreseen")) == ["{opening}, with the {horizon.symbol} singed."]
    set_aim(tab, horizon.too_late)
    expect tab.texts(css(".foreseen")) == ["{opening}, with nothing singed."]
  }
}

test "the help gives the threshold and the keys, and closes" {
  tab = open_game()
  tab.click("How to play")
  expect tab.has_text(css("dialog"), "passes 451°") and tab.has_text(css("dialog"), "Roll the ball")
  tab.click("Close")
  expect tab.count(css("dialog")) == 0
}

test "the page and its dialogs fit a phone" {
  tab = open_game()
  tab.resize(360, 740)
  expect not tab.overflows_horizontally(css("html"))
    and tab.bounding_box(css("canvas")).width > 320.0
  for button in ["Callers", "Your own", "How to play"] {
    tab.click(button)
    expect not tab.overflows_horizontally(css("dialog"))
    tab.click("Close")
  }
}

test "clicking about at random breaks nothing" {
  set_time_limit(120s)
  open_game().run_random_steps(40)
}
