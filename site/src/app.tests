import random
import test_tabs { BrowserTab, css, wait }
import ./paint/glyph { path_of }
import ./rules/ball { Aim }
import ./rules/visit { yourself }
import ./rules/visits { first_visits, second_visits, visits }
import ./testing/aims { at_the_heart, at_the_letter }
import ./testing/model { reading_after }
import ./testing/player { drag_to_roll, let_in, open_game, roll, set_aim }
import ./testing/saves { give_seals, load_sheet }
import ./testing/screen { clock }
import ./testing/windows { is_in_sight, promised_windows }

with test_tabs

test "each heat that's shown is the sum of the marks in that symbol's ring" {
  tab = open_game()
  expect tab.texts(css(".symbols h2")) == ["Singe these past 451°", "Spare these"]
  expect tab.texts(css(".chosen li")) == ["Letter 0°", "Heart 0°"]

  aim = Aim { place: 305, turn: 35, push: 45 }
  roll(tab, aim)
  sheet = reading_after([aim]).sheet
  expected = sheet.rings.map((symbol, ring) => {
    inside = sheet.marks.filter(mark => mark.at.distance_to(ring.center) <= 42.0)
    "{symbol.title} {inside.sum(mark => mark.heat)}°"
  })

  expect tab.texts(css(".symbols li")) == expected and expected[0] != "Letter 0°"
}

test "the fortune gains a line with each symbol, and its advice at the end" {
  tab = open_game()
  roll(tab, at_the_letter)
  expect tab.texts(css(".chosen li"))[0] == "Letter singed"
  expect tab.texts(css(".fortune li, .advice")) == ["I see a letter in a hand you know."]

  roll(tab, at_the_heart)
  expect tab.texts(css(".fortune li, .advice")) == [
    "I see a letter in a hand you know.",
    "The letter tells of a love that asks for nothing.",
    "Say it first.",
  ]

  for list in [".fortune", ".chosen"] {
    expect tab.attribute(css("{list} li:nth-child(1) path"), "d") == "{path_of(:letter)}"
    expect tab.attribute(css("{list} li:nth-child(2) path"), "d") == "{path_of(:heart)}"
  }
}

test "the page says what a roll will singe, without burning anything" {
  tab = open_game()
  expect tab.texts(css(".foreseen")) == ["The crystal sees the whole roll, with nothing singed."]
  set_aim(tab, at_the_letter)
  wait(20s)
  expect tab.texts(css(".foreseen")) == ["The crystal sees the whole roll, with the Letter singed."]
  expect tab.texts(css(".degrees")).all(text => text == "0°")
}

// `in_time` singes a symbol in the last tick that the crystal sees, and `too_late` in the next.
data Horizon { caller: Text, seconds: Int, symbol: Text, in_time: Aim, too_late: Aim }

const horizons = [
  Horizon {
    caller: "The Farmer",
    seconds: 5,
    symbol: "Acorn",
    in_time: Aim { place: 206, turn: 13, push: 66 },
    too_late: Aim { place: 313, turn: 47, push: 72 },
  },
  Horizon {
    caller: "The Inspector",
    seconds: 4,
    symbol: "Eye",
    in_time: Aim { place: 347, turn: 36, push: 30 },
    too_late: Aim { place: 330, turn: -31, push: 19 },
  },
  Horizon {
    caller: "The Fortune Teller",
    seconds: 3,
    symbol: "Dagger",
    in_time: Aim { place: 100, turn: -14, push: 66 },
    too_late: Aim { place: 206, turn: 64, push: 44 },
  },
]

test "the crystal sees as far ahead as the page says, to the tick" {
  tab = open_game()
  for horizon in horizons {
    tab.click("Callers")
    tab.click("{horizon.caller}, 0 of 3 seals")
    opening = "The crystal sees {horizon.seconds} seconds ahead"
    set_aim(tab, horizon.in_time)
    expect tab.texts(css(".foreseen")) == ["{opening}, with the {horizon.symbol} singed."]
    set_aim(tab, horizon.too_late)
    expect tab.texts(css(".foreseen")) == ["{opening}, with nothing singed."]
  }
}

test "the help gives the threshold, the order, catching and the keys, and closes" {
  tab = open_game()
  tab.click("How to play")
  expect tab.has_text(css("dialog"), "passes 451°") and tab.has_text(css("dialog"), "Roll the ball")
  expect ["comes back", "In this order", "out of turn", "catching costs no seal"].all(
    words => tab.has_text(css("dialog"), words)
  )
  expect tab.has_text(css("dialog"), "for most callers it sees only the start of a roll")
  row = tab.texts(css("dialog dt")).find("Catch the ball") else panic("catching has no key")
  expect tab.texts(css("dialog dd"))[row] == "C"
  tab.click("Close")
  expect tab.count(css("dialog")) == 0
}

test "the page and its dialogs fit a phone" {
  tab = open_game()
  tab.resize(360, 740)
  expect not tab.overflows_horizontally(css("html"))
    and tab.bounding_box(css("canvas")).width > 320.0
  for button in ["Callers", "Your own", "How to play"] {
    tab.click(button)
    expect not tab.overflows_horizontally(css("dialog"))
    tab.click("Close")
  }
}

test "clicking about at random breaks nothing" {
  set_time_limit(120s)
  open_game().run_random_steps(40)
}

const long_names = yourself([:hourglass, :serpent, :dagger, :letter, :storm], 5, true)

test "a phone shows the table, the order, the heats, the threshold and both buttons, either way up" {
  set_time_limit(4m)
  tab = open_game()
  (width, height) = each((390, 800), (844, 390))
  tab.resize(width, height)
  for visit in visits + [long_names] {
    load_sheet(tab, visit, [])

    // On the Fortune Teller's second visit, this brings a warning, which has to be in sight too.
    set_aim(tab, Aim { place: 69, turn: 32, push: 18 })
    for is_rolling in [false, true] {
      if is_rolling {
        tab.click("Roll")
        wait(3s)
      }

      expect tab.is_enabled("Catch") == is_rolling
      expect tab.bounding_box(css("main")).y == 0.0 and not tab.overflows_horizontally(css("html"))
      boxes = tab.bounding_boxes(
        css("h1, canvas, .chosen li, .symbols h2 small, .controls button, .foreseen")
      )
      expect boxes.size == visit.deal.chosen.size + 6
      for i, box in boxes {
        expect is_in_sight(box, width, height) and not boxes[..i].any(other => other.overlaps(box))
      }

      expect tab.bounding_box(css("canvas")).width >= 360.0
    }
  }
}

// The table, the chosen symbols, the threshold, Roll and Catch are whole, and none covers another.
fn expect_game_in_sight(tab: BrowserTab, width: Int, height: Int) {
  expect tab.bounding_box(css("main")).y == 0.0 and not tab.overflows_horizontally(css("html"))
  boxes = tab.bounding_boxes(css("h1, canvas, .chosen li, .symbols h2 small, .controls button"))
  expect boxes.size == tab.count(css(".chosen li")) + 5
  for i, box in boxes {
    expect is_in_sight(box, width, height) and not boxes[..i].any(other => other.overlaps(box))
  }

  expect tab.bounding_box(css("canvas")).width >= 280.0
  expect not tab.overflows_horizontally(css(".chosen li, .symbols h2, .controls button"))
}

test "on a short phone or a tablet, a roll that's made by dragging can be seen and caught" {
  set_time_limit(120s)
  tab = open_game()
  (width, height) = each((390, 664), (360, 640), (768, 1024), (640, 360))
  tab.resize(width, height)
  give_seals(tab, [second_visits[6]])
  let_in(tab, "The Fortune Teller, second visit, 0 of 3 seals")
  expect tab.count(css(".chosen .tag")) == 5
  expect_game_in_sight(tab, width, height)
  drag_to_roll(tab)
  wait(500ms)
  expect_game_in_sight(tab, width, height)
  tab.tap("Catch")
  expect clock(tab) == "10 a.m. 6 rolls left"
}

test "every visit is in sight in each promised window, before a roll and during one" {
  set_time_limit(4m)
  tab = open_game()
  (width, height) = each(promised_windows)
  tab.resize(width, height)
  for visit in visits + [long_names] {
    load_sheet(tab, visit, [])
    expect_game_in_sight(tab, width, height)
    drag_to_roll(tab)
    wait(1s)
    expect tab.is_enabled("Catch")
    expect_game_in_sight(tab, width, height)
  }
}

// Each side of each of the style sheet's breakpoints, and some sizes at random.
fn any_windows() -> List<(Int, Int)> {
  var rng = random.new(1)
  edges = [360, 640, 641, 831, 832, 992, 993].flat_map(width => {
    [360, 383, 384, 480, 481, 640, 799, 800].map(height => (width, height))
  })

  drawn = List.filled_by(40, _ => (360 + rng.below(900), 360 + rng.below(900)))
  (edges + drawn).filter(((width, height)) => max(width, height) >= 640)
}

test "the game is in sight in any window that's at least 360 by 640, either way up" {
  set_time_limit(4m)
  tab = open_game()

  // These have the most symbols, and a roll has given some of them heat.
  (visit, aim) =
    each((second_visits[6], Aim { place: 65, turn: 84, push: 56 }), (first_visits[5], at_the_heart))
  load_sheet(tab, visit, [aim])
  for (width, height) in any_windows() {
    tab.resize(width, height)
    expect_game_in_sight(tab, width, height)
  }
}

test "a new sheet is in sight, however far a phone was scrolled to ask for it" {
  set_time_limit(120s)
  tab = open_game()
  (width, height) = each(promised_windows)
  tab.resize(width, height)
  ways: List<List<Text>> = [
    ["Callers", "The Fortune Teller, 0 of 3 seals"],
    ["Fresh sheet"],
    ["Your own", "Ship", "Deal the sheet"],
  ]
  for buttons in ways {
    tab.hover("Sound on")
    expect tab.bounding_box(css("main")).y < 0.0
    place = tab.bounding_box("Fresh sheet")
    for button in buttons { tab.click(button) }
    wait(1s)
    expect tab.bounding_box(css("main")).y == 0.0

    // A second press on Fresh sheet mustn't land on Roll, which would end the offer.
    expect place.x + place.width <= tab.bounding_box("Roll").x + 1.0
  }
}
