// The second in which Roll takes no tap or click, after a dialog has laid a sheet.
import test_tabs { BrowserTab, css, wait }
import ./rules/visits { first_visits }
import ./testing/aims { at_the_heart, at_the_letter }
import ./testing/player { drag_to_roll, open_game, roll_all }
import ./testing/saves { give_seals, load_sheet }
import ./testing/screen { clock, offer }

with test_tabs

test "a double click on a caller who's listed over Roll doesn't spend the first roll" {
  tab = open_game()
  tab.resize(390, 800)
  give_seals(tab, first_visits)
  tab.click("Callers")
  list = css(".caller-list")
  (over, under) = (tab.bounding_box(list), tab.bounding_box(css(".controls .primary")))
  tab.point_at(list, under.x + under.width / 2.0 - over.x, under.y + under.height / 2.0 - over.y)
  tab.double_click(list)
  expect tab.texts(css(".caller h2")) != ["The Postmistress par 2"] and tab.is_enabled("Roll")
}

// Leaves a rolled sheet for a visit that's listed just over Roll, on a phone.
fn tap_her_second_visit() -> BrowserTab {
  tab = open_game()
  tab.resize(390, 800)
  give_seals(tab, first_visits[6..])
  load_sheet(tab, first_visits[0], [at_the_letter])
  tab.tap("Callers")
  tab.tap("The Fortune Teller, second visit, 0 of 3 seals")
  tab
}

test "a slow second tap in Callers doesn't roll the ball or end the offer, and a later tap does" {
  set_time_limit(120s)
  tab = tap_her_second_visit()
  pause = each(450ms, 700ms)
  wait(pause)
  tab.tap("Roll")
  expect tab.is_disabled("Catch") and clock(tab) == "9 a.m. 7 rolls left" and tab.is_visible(offer)
  wait(1500ms - pause)
  tab.tap("Roll")
  expect tab.is_enabled("Catch") and not tab.is_visible(offer)
}

const dialog_ways: List<List<Text>> = [
  ["Callers", "The Farmer, 0 of 3 seals"],
  ["Your own", "Ship", "Deal the sheet"],
]

const other_ways: List<List<Text>> = [["Fresh sheet"], ["Callers", "Close"]]

type Press = tap | click | enter | space | g | drag

fn try_to_roll(tab: BrowserTab, press: Press) {
  match press {
    :tap => tab.tap("Roll")
    :click => tab.click("Roll")
    :enter | :space => tab.press_in("Roll", press.name)
    :g => tab.press("g")
    :drag => drag_to_roll(tab)
  }
}

test "a dialog's new sheet holds up just a tap or a click on Roll, and for just one second" {
  set_time_limit(4m)
  tab = open_game()
  press = each(Press.all)
  for buttons in dialog_ways + other_ways {
    for pause in [0ms, 900ms, 1050ms] {
      for button in buttons { tab.press_in(button, "enter") }
      wait(pause)
      try_to_roll(tab, press)
      is_held_up = dialog_ways.has(buttons) and press is (:tap | :click) and pause < 1s
      expect tab.is_enabled("Catch") != is_held_up
      tab.press_in("Fresh sheet", "enter")
    }
  }
}

test "Roll takes a click straight after Next caller, since no dialog laid that sheet" {
  tab = open_game()
  roll_all(tab, [at_the_letter, at_the_heart])
  tab.click("Next caller")
  expect tab.is_visible(offer)
  tab.click("Roll")
  expect tab.texts(css(".caller h2")) == ["The Deckhand par 3"]
  expect tab.is_enabled("Catch") and not tab.is_visible(offer)
}
