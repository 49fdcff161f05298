import test_tabs { BrowserTab, css, wait }
import ./rules/ball { Aim }
import ./rules/visits { first_visits, second_visits }
import ./testing/aims { at_the_heart, at_the_letter, with_the_crown }
import ./testing/player { drag_to_roll, let_in, open_game, roll, roll_all, start_rolling }
import ./testing/saves { give_seals, load_sheet }
import ./testing/screen { clock, offer, open_visits, reply }

with test_tabs

test "a first seal opens that caller's second visit alone, and the first visits go on" {
  set_time_limit(120s)
  tab = open_game()
  expect open_visits(tab) == first_visits.map(visit => "{visit.caller}, 0 of 3 seals")
  tab.click("Callers")
  expect tab.texts(css(".caller-list :disabled small"))
    == List.filled(7, "Opens with a seal from the first visit")
  tab.click("Close")

  roll_all(tab, [Aim { place: 68, turn: 60, push: 98 }, Aim { place: 147, turn: -63, push: 23 }])
  expect tab.texts(css(".outcome h2, .fortune li")) == [
    "A perfect reading 3 of 3 seals",
    "I see a love that asks for nothing.",
    "That love walks with you toward a letter in a hand you know.",
  ]
  expect reply(tab)
    == "“For me? With my own name on the front? Oh, I shall have to sit down.” The Postmistress"
  visits = open_visits(tab)
  expect visits[0] == "The Postmistress, 3 of 3 seals"
  expect visits[7..] == ["The Postmistress, second visit, 0 of 3 seals"]
  tab.click("Next caller")
  expect tab.texts(css(".caller h2")) == ["The Deckhand par 3"]
}

test "seals that were saved before there were second visits open them, for Next caller too" {
  set_time_limit(120s)
  give_seals(open_game(), [first_visits[2]])
  tab = open_game()
  expect tab.texts(css(".caller h2")) == ["The Postmistress par 2"]
  expect open_visits(tab)[7..] == ["The Farmer, second visit, 0 of 3 seals"]

  let_in(tab, "The Fortune Teller, 0 of 3 seals")
  roll_all(tab, [
    Aim { place: 208, turn: -26, push: 54 },
    Aim { place: 185, turn: 52, push: 89 },
    Aim { place: 281, turn: -15, push: 37 },
  ])
  tab.click("Next caller")
  expect tab.texts(css(".caller h2")) == ["The Farmer second visit, par 5"]

  give_seals(tab, first_visits)
  expect open_game().texts(css(".caller h2")) == ["The Postmistress second visit, par 4"]
}

test "two tabs that finish one caller's two visits together each keep their own seals" {
  set_time_limit(120s)
  (first, second) = (open_game(), open_game())
  give_seals(first, first_visits[..1])
  load_sheet(first, first_visits[0], [at_the_letter])
  load_sheet(second, second_visits[0], with_the_crown[..3])
  start_rolling(first, at_the_heart)
  roll(second, with_the_crown[3])
  visits = open_visits(first)
  expect visits[0] == "The Postmistress, 3 of 3 seals"
  expect visits[7..] == ["The Postmistress, second visit, 2 of 3 seals"]
  expect second.is_visible("Make a wish of your own")
}

// Leaves a rolled sheet for a visit that's listed just over Roll, on a phone.
fn tap_her_second_visit() -> BrowserTab {
  tab = open_game()
  tab.resize(390, 800)
  give_seals(tab, first_visits[6..])
  load_sheet(tab, first_visits[0], [at_the_letter])
  tab.tap("Callers")
  tab.tap("The Fortune Teller, second visit, 0 of 3 seals")
  tab
}

test "a slow second tap in Callers doesn't roll the ball or end the offer, and a later tap does" {
  set_time_limit(120s)
  tab = tap_her_second_visit()
  pause = each(450ms, 700ms)
  wait(pause)
  tab.tap("Roll")
  expect tab.is_disabled("Catch") and clock(tab) == "9 a.m. 7 rolls left" and tab.is_visible(offer)
  wait(1500ms - pause)
  tab.tap("Roll")
  expect tab.is_enabled("Catch") and not tab.is_visible(offer)
}

const dialog_ways: List<List<Text>> = [
  ["Callers", "The Farmer, 0 of 3 seals"],
  ["Your own", "Ship", "Deal the sheet"],
]

const other_ways: List<List<Text>> = [["Fresh sheet"], ["Callers", "Close"]]

type Press = tap | click | enter | space | g | drag

fn try_to_roll(tab: BrowserTab, press: Press) {
  match press {
    :tap => tab.tap("Roll")
    :click => tab.click("Roll")
    :enter | :space => tab.press_in("Roll", press.name)
    :g => tab.press("g")
    :drag => drag_to_roll(tab)
  }
}

test "a dialog's new sheet holds up just a tap or a click on Roll, and for just one second" {
  set_time_limit(4m)
  tab = open_game()
  press = each(Press.all)
  for buttons in dialog_ways + other_ways {
    for pause in [0ms, 900ms, 1050ms] {
      for button in buttons { tab.press_in(button, "enter") }
      wait(pause)
      try_to_roll(tab, press)
      is_held_up = dialog_ways.has(buttons) and press is (:tap | :click) and pause < 1s
      expect tab.is_enabled("Catch") != is_held_up
      tab.press_in("Fresh sheet", "enter")
    }
  }
}

test "Roll takes a click straight after Next caller, since no dialog laid that sheet" {
  tab = open_game()
  roll_all(tab, [at_the_letter, at_the_heart])
  tab.click("Next caller")
  expect tab.is_visible(offer)
  tab.click("Roll")
  expect tab.texts(css(".caller h2")) == ["The Deckhand par 3"]
  expect tab.is_enabled("Catch") and not tab.is_visible(offer)
}
