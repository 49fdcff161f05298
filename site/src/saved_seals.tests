import test_tabs
import ./rules/ball { Aim }
import ./rules/visits { first_visits, second_visits }
import ./testing/aims { at_the_heart, at_the_letter, with_the_crown }
import ./testing/player { let_in, open_game, roll, start_rolling }
import ./testing/saves { give_seals, load_sheet }
import ./testing/screen { open_visits }

with test_tabs

test "two tabs that finish together each keep their seals" {
  set_time_limit(120s)
  (first, second) = (open_game(), open_game())
  let_in(second, "The Farmer, 0 of 3 seals")
  for (one, other) in [
    (at_the_letter, Aim { place: 191, turn: -70, push: 81 }),
    (at_the_heart, Aim { place: 334, turn: 41, push: 92 }),
  ] {
    start_rolling(first, one)
    roll(second, other)
  }

  first.click("Callers")
  expect first.is_visible("The Postmistress, 3 of 3 seals")
    and first.is_visible("The Farmer, 3 of 3 seals")
}

test "two tabs that finish one caller's two visits together each keep their own seals" {
  set_time_limit(120s)
  (first, second) = (open_game(), open_game())
  give_seals(first, first_visits[..1])
  load_sheet(first, first_visits[0], [at_the_letter])
  load_sheet(second, second_visits[0], with_the_crown[..3])
  start_rolling(first, at_the_heart)
  roll(second, with_the_crown[3])
  visits = open_visits(first)
  expect visits[0] == "The Postmistress, 3 of 3 seals"
  expect visits[7..] == ["The Postmistress, second visit, 2 of 3 seals"]
  expect second.is_visible("Make a wish of your own")
}
