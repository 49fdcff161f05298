import test_tabs { becomes_true, css, wait }
import ./rules/ball { Aim }
import ./testing/aims { at_the_letter, in_order }
import ./testing/player { click_at, open_game, point, roll, set_aim }
import ./testing/screen { aim_shown, clock, warmed }

with test_tabs

test "Enter on Roll rolls again once the ball has settled" {
  tab = open_game()
  tab.press_in("Roll", "enter")
  wait(11s)
  tab.press("enter")
  wait(11s)
  expect clock(tab) == "11 a.m. 5 rolls left" and warmed(tab) == ["Letter 187°", "Ship 45°"]
}

test "Enter on Roll rolls once however long it's held" {
  set_time_limit(120s)
  tab = open_game()
  tab.focus("Roll")
  tab.key_down("enter")
  for _ in 0..22 {
    wait(1s)
    tab.key_repeat("enter")
  }

  tab.key_up("enter")
  expect clock(tab) == "10 a.m. 6 rolls left" and warmed(tab) == ["Letter 24°"]
  expect tab.is_enabled("Roll")
}

test "an arrow moves a slider after a roll that began there, and not during it" {
  tab = open_game()
  tab.press_in("Turn", "g")
  wait(1s)
  tab.press("right")
  expect aim_shown(tab) == "305 35 45"
  wait(10s)
  tab.press("right")
  expect aim_shown(tab) == "305 36 45"
}

test "a dialog that's opened during a roll keeps the focus when the ball settles" {
  tab = open_game()
  tab.press_in("Turn", "g")
  tab.click("How to play")
  wait(11s)
  expect tab.count(css("dialog :focus")) == 1
  tab.click("Close")
  expect clock(tab) == "10 a.m. 6 rolls left"
}

const tab_order = ["Place", "Turn", "Push", "Roll", "Catch", "Fresh sheet", "Callers"]

test "a roll leaves the focus on whichever control had it, or has been given it since" {
  set_time_limit(120s)
  tab = open_game()
  steps = each(0, 1)
  for i in 0..tab_order.size - 1 {
    tab.press_in(tab_order[i], "g")
    wait(1s)
    for _ in 0..steps { tab.press("tab") }
    expect tab.is_disabled("Roll") and becomes_true(10s, () => tab.is_enabled("Roll"))
    expect tab.is_focused(tab_order[i + steps])
    tab.click("Fresh sheet")
  }
}

test "during a roll, no key or click works the sliders or Roll" {
  tab = open_game()
  tab.press_in("Place", "g")
  for control in tab_order[..4] {
    expect tab.is_focused(control) and tab.is_disabled(control)
    for key in ["enter", "space", "end", "left", "tab"] { tab.press(key) }
    expect aim_shown(tab) == "305 35 45"
  }

  for control in tab_order[..4] { click_at(tab, tab.bounding_box(control)) }
  expect aim_shown(tab) == "305 35 45"
  wait(11s)
  expect clock(tab) == "10 a.m. 6 rolls left" and aim_shown(tab) == "305 35 45"
  expect tab_order.all(control => tab.is_enabled(control) == (control != "Catch"))
}

test "Catch keeps the focus and its place, so a second press on it spends no roll" {
  tab = open_game()
  tab.resize(each(1280, 390), 800)
  place = tab.bounding_box("Catch")
  click_at(tab, place)
  expect clock(tab) == "9 a.m. 7 rolls left" and tab.is_disabled("Catch")

  tab.double_click("Roll")
  expect tab.bounding_box("Catch") == place and tab.is_enabled("Catch")
  for key in ["tab", "enter", "enter", "space"] { tab.press(key) }
  wait(1s)
  click_at(tab, place)
  expect clock(tab) == "10 a.m. 6 rolls left" and tab.is_enabled("Roll") and tab.is_focused("Catch")
}

test "each slider shows its number, however the ball was aimed" {
  tab = open_game()
  expect tab.texts(css(".figure")) == ["305", "35", "45"]
  roll(tab, in_order[1])
  expect tab.texts(css(".figure")) == ["55", "-38", "41"]
  tab.press("w")
  expect tab.texts(css(".figure")) == ["55", "-38", "42"]
  point(tab, 0.0, 440.0)
  tab.pointer_down()
  expect tab.texts(css(".figure")) == ["180", "-38", "42"]
}

test "the page says what a roll will singe, without burning anything" {
  tab = open_game()
  expect tab.texts(css(".foreseen")) == ["The crystal sees the whole roll, with nothing singed."]
  set_aim(tab, at_the_letter)
  wait(20s)
  expect tab.texts(css(".foreseen")) == ["The crystal sees the whole roll, with the Letter singed."]
  expect tab.texts(css(".degrees")).all(text => text == "0°")
}

// `in_time` singes a symbol in the last tick that the crystal sees, and `too_late` in the next.
data Horizon { caller: Text, seconds: Int, symbol: Text, in_time: Aim, too_late: Aim }

const horizons = [
  Horizon {
    caller: "The Farmer",
    seconds: 5,
    symbol: "Acorn",
    in_time: Aim { place: 206, turn: 13, push: 66 },
    too_late: Aim { place: 313, turn: 47, push: 72 },
  },
  Horizon {
    caller: "The Inspector",
    seconds: 4,
    symbol: "Eye",
    in_time: Aim { place: 347, turn: 36, push: 30 },
    too_late: Aim { place: 330, turn: -31, push: 19 },
  },
  Horizon {
    caller: "The Fortune Teller",
    seconds: 3,
    symbol: "Dagger",
    in_time: Aim { place: 100, turn: -14, push: 66 },
    too_late: Aim { place: 206, turn: 64, push: 44 },
  },
]

test "the crystal sees as far ahead as the page says, to the tick" {
  tab = open_game()
  for horizon in horizons {
    tab.click("Callers")
    tab.click("{horizon.caller}, 0 of 3 seals")
    opening = "The crystal sees {horizon.seconds} seconds ahead"
    set_aim(tab, horizon.in_time)
    expect tab.texts(css(".foreseen")) == ["{opening}, with the {horizon.symbol} singed."]
    set_aim(tab, horizon.too_late)
    expect tab.texts(css(".foreseen")) == ["{opening}, with nothing singed."]
  }
}
