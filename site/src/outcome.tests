import test_tabs { BoundingBox, BrowserTab, css, wait }
import ./rules/ball { Aim }
import ./rules/fortune { vision_of }
import ./rules/visit { Visit }
import ./rules/visits { first_visits, second_visits }
import ./testing/aims { at_the_heart, at_the_letter, out_of_turn, straight_across }
import ./testing/player { click_at, let_in, open_game, roll, set_aim }
import ./testing/saves { load_sheet }
import ./testing/screen { clock, outcome }
import ./testing/windows { promised_windows, usual_windows }

with test_tabs

fn win(tab: BrowserTab) {
  roll(tab, at_the_letter)
  roll(tab, at_the_heart)
}

test "a perfect reading earns three seals, and leads to the next caller" {
  tab = open_game()
  win(tab)
  expect outcome(tab) == [
    "A perfect reading 3 of 3 seals",
    "Singed every chosen symbol",
    "Spared all the rest",
    "Took 2 rolls, and par is 2",
    "Next caller",
  ]
  tab.press("tab")
  tab.press("enter")
  expect tab.texts(css(".caller h2")) == ["The Deckhand par 3"]
    and clock(tab) == "9 a.m. 7 rolls left"
  expect tab.texts(css(".chosen li")) == ["Ship 0°", "Coin 0°", "House 0°"]
  expect tab.count(css(".fortune li")) == 0 and tab.has_text(css(".foreseen"), "6 seconds ahead")
}

test "a stray symbol enters the fortune, and a worse reading doesn't take away saved seals" {
  set_time_limit(120s)
  tab = open_game()
  win(tab)
  tab.click("Fresh sheet")
  roll(tab, Aim { place: 253, turn: 3, push: 58 })
  roll(tab, Aim { place: 328, turn: -45, push: 51 })
  roll(tab, Aim { place: 173, turn: -83, push: 46 })
  expect outcome(tab) == [
    "A mixed blessing 1 of 3 seals",
    "Singed every chosen symbol",
    "Didn't spare the Crown",
    "Took 3 rolls, and par is 2",
    "Next caller",
  ]
  expect tab.count(css(".outcome .earned")) == 1
  expect tab.texts(css(".stray b")) == ["an honor long overdue"]
  expect tab.texts(css(".fortune li, .advice")) == [
    "I see a love that asks for nothing.",
    "That love walks with you toward an honor long overdue.",
    "With the honor comes a letter in a hand you know.",
    "Answer by return of post.",
  ]

  later = open_game()
  expect later.texts(css(".caller h2")) == ["The Deckhand par 3"]
  later.click("Callers")
  expect later.is_visible("The Postmistress, 3 of 3 seals") and later.count(css(".earned")) == 3
}

test "a symbol that's singed after the last chosen one still costs its seal, saved and shown" {
  set_time_limit(120s)
  tab = open_game()
  roll(tab, Aim { place: 253, turn: 3, push: 58 })
  roll(tab, Aim { place: 203, turn: -48, push: 56 })
  expect outcome(tab)[0] == "A mixed blessing 2 of 3 seals"
  expect tab.texts(css(".fortune li")).last() == "The letter tells of an honor long overdue."
  later = open_game()
  later.click("Callers")
  expect later.is_visible("The Postmistress, 2 of 3 seals")
}

test "a clean reading that's over par earns two seals, and leads on from a later caller too" {
  set_time_limit(120s)
  tab = open_game()
  let_in(tab, "The Farmer, 0 of 3 seals")
  roll(tab, Aim { place: 191, turn: -70, push: 81 })
  roll(tab, Aim { place: 16, turn: -75, push: 47 })
  roll(tab, Aim { place: 178, turn: 19, push: 35 })
  expect outcome(tab) == [
    "A true reading 2 of 3 seals",
    "Singed every chosen symbol",
    "Spared all the rest",
    "Took 3 rolls, and par is 2",
    "Next caller",
  ]
  expect tab.texts(css(".outcome li:has(.earned)")) == outcome(tab)[1..3]
  tab.click("Next caller")
  expect tab.texts(css(".caller h2")) == ["The Inspector par 3"]
}

test "the sun goes after seven rolls, and the sheet can be tried again" {
  set_time_limit(120s)
  tab = open_game()
  for _ in 0..7 { roll(tab, Aim { place: 60, turn: -61, push: 61 }) }
  expect outcome(tab) == [
    "The sun has gone 0 of 3 seals",
    "The day ended with the Letter and the Heart still to singe.",
    "Try again",
  ]
  tab.click("Try again")
  expect clock(tab) == "9 a.m. 7 rolls left"
}

// Makes each roll by Enter, and then goes on pressing as if there were another to make.
fn overshoot(tab: BrowserTab, aims: [Aim]) {
  tab.focus("Roll")
  roll_was_at = tab.bounding_box("Roll")
  for aim in aims {
    set_aim(tab, aim)
    tab.press_in("Roll", "enter")
    wait(11s)
  }

  tab.press("enter")
  tab.press("space")
  click_at(tab, roll_was_at)
}

test "stray presses after the winning roll leave the fortune where it is" {
  set_time_limit(120s)
  tab = open_game()
  tab.resize(each(1280, 390), 800)
  overshoot(tab, [at_the_letter, at_the_heart])
  expect outcome(tab).first() == "A perfect reading 3 of 3 seals"
}

test "stray presses after the day's last roll leave the fortune where it is" {
  set_time_limit(4m)
  tab = open_game()
  tab.resize(each(1280, 390), 800)
  overshoot(tab, List.filled(7, straight_across))
  expect outcome(tab).first() == "The sun has gone 0 of 3 seals"
  expect tab.texts(css(".fortune b")) == [vision_of(:heart), vision_of(:coin)]
}

data Ending { visit: Visit, rolls: List<Aim>, button: Text }

const endings = [
  Ending { visit: first_visits[0], rolls: [at_the_letter, at_the_heart], button: "Next caller" },
  Ending { visit: first_visits[0], rolls: List.filled(7, straight_across), button: "Try again" },
  Ending {
    visit: second_visits[6],
    rolls: [
      Aim { place: 65, turn: 84, push: 56 },
      Aim { place: 165, turn: -51, push: 46 },
      Aim { place: 110, turn: -42, push: 78 },
      Aim { place: 70, turn: 75, push: 38 },
      Aim { place: 80, turn: 49, push: 17 },
    ],
    button: "Make a wish of your own",
  },
  Ending { visit: second_visits[0], rolls: out_of_turn, button: "Try again" },
]

fn aim_last_roll(tab: BrowserTab, ending: Ending) {
  last = ending.rolls.size - 1
  load_sheet(tab, ending.visit, ending.rolls[..last])
  set_aim(tab, ending.rolls[last])
}

test "however a reading ends, its heading takes the focus, where no key but Tab does anything" {
  set_time_limit(120s)
  tab = open_game()
  tab.resize(390, 800)
  control = each("Roll", "Fresh sheet")
  for ending in endings {
    aim_last_roll(tab, ending)
    tab.press_in(control, "g")
    wait(11s)
    (words, place) = (tab.screen(), tab.bounding_box(ending.button))
    for key in ["enter", "space", "shift+space", "g", "escape"] {
      expect tab.is_focused(css(".outcome h2"))
      tab.press(key)
    }

    wait(1s)
    expect tab.screen() == words and tab.bounding_box(ending.button) == place
    tab.press("tab")
    expect tab.is_focused(ending.button)
  }
}

test "a reading that ends behind a dialog leaves the focus in the dialog" {
  tab = open_game()
  aim_last_roll(tab, endings[0])
  tab.click("Roll")
  tab.click("How to play")
  wait(11s)
  expect tab.count(css("dialog :focus")) == 1
  tab.press("escape")
  expect outcome(tab).first() == "A perfect reading 3 of 3 seals" and tab.is_focused("How to play")
}

// A new sheet has a shorter card, so the page may scroll. Being lower than Roll isn't enough.
fn is_beside(one: BoundingBox, other: BoundingBox) -> Bool {
  one.x + one.width < other.x or other.x + other.width < one.x
}

test "no outcome's button lies where Roll or Catch was or will be, in any window, however scrolled" {
  set_time_limit(4m)
  tab = open_game()
  for ending in endings {
    aim_last_roll(tab, ending)
    (rolls, catches) = (places_of(tab, "Roll"), places_of(tab, "Catch"))
    load_sheet(tab, ending.visit, ending.rolls)
    for i, button in places_of(tab, ending.button) {
      expect is_beside(button, rolls[i]) and is_beside(button, catches[i])
      expect not catches[i].overlaps(rolls[i])
    }
  }
}

test "however a reading ends, a late press on Catch meets no button in any promised window" {
  set_time_limit(4m)
  tab = open_game()
  (width, height) = each(promised_windows)
  tab.resize(width, height)
  for ending in endings {
    aim_last_roll(tab, ending)
    tab.scroll_by(css("h1"), 0.0, -2000.0)
    tab.press("g")
    place = tab.bounding_box("Catch")
    wait(11s)
    expect tab.is_visible(ending.button)
    expect not tab.bounding_boxes(css("button")).any(button => button.overlaps(place))
  }
}

fn places_of(tab: BrowserTab, button: Str) -> List<BoundingBox> {
  usual_windows.map(((width, height)) => {
    tab.resize(width, height)
    expect not tab.overflows_horizontally(button) and not tab.overflows_horizontally(css("html"))
    tab.bounding_box(button)
  })
}
