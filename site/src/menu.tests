import test_tabs { css }
import ./rules/ball { Aim }
import ./rules/visits { first_visits }
import ./testing/player { let_in, open_game, roll_all }
import ./testing/saves { give_seals }
import ./testing/screen { open_visits, reply }

with test_tabs

test "any caller can be let in from the list" {
  tab = open_game()
  tab.click("Callers")
  tab.click("The Farmer, 0 of 3 seals")
  expect tab.texts(css(".caller h2")) == ["The Farmer par 2"] and tab.count(css("dialog")) == 0
}

test "a first seal opens that caller's second visit alone, and the first visits go on" {
  set_time_limit(120s)
  tab = open_game()
  expect open_visits(tab) == first_visits.map(visit => "{visit.caller}, 0 of 3 seals")
  tab.click("Callers")
  expect tab.texts(css(".caller-list :disabled small"))
    == List.filled(7, "Opens with a seal from the first visit")
  tab.click("Close")

  roll_all(tab, [Aim { place: 68, turn: 60, push: 98 }, Aim { place: 147, turn: -63, push: 23 }])
  expect tab.texts(css(".outcome h2, .fortune li")) == [
    "A perfect reading 3 of 3 seals",
    "I see a love that asks for nothing.",
    "That love walks with you toward a letter in a hand you know.",
  ]
  expect reply(tab)
    == "“For me? With my own name on the front? Oh, I shall have to sit down.” The Postmistress"
  visits = open_visits(tab)
  expect visits[0] == "The Postmistress, 3 of 3 seals"
  expect visits[7..] == ["The Postmistress, second visit, 0 of 3 seals"]
  tab.click("Next caller")
  expect tab.texts(css(".caller h2")) == ["The Deckhand par 3"]
}

test "seals that were saved before there were second visits open them, for Next caller too" {
  set_time_limit(120s)
  give_seals(open_game(), [first_visits[2]])
  tab = open_game()
  expect tab.texts(css(".caller h2")) == ["The Postmistress par 2"]
  expect open_visits(tab)[7..] == ["The Farmer, second visit, 0 of 3 seals"]

  let_in(tab, "The Fortune Teller, 0 of 3 seals")
  roll_all(tab, [
    Aim { place: 208, turn: -26, push: 54 },
    Aim { place: 185, turn: 52, push: 89 },
    Aim { place: 281, turn: -15, push: 37 },
  ])
  tab.click("Next caller")
  expect tab.texts(css(".caller h2")) == ["The Farmer second visit, par 5"]

  give_seals(tab, first_visits)
  expect open_game().texts(css(".caller h2")) == ["The Postmistress second visit, par 4"]
}
