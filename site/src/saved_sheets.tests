// Reloads, old and damaged saves, and full storage. Back and Forward are in returning.tests.
import random
import test_tabs { css }
import ./rules/visits { first_visits }
import ./testing/aims { at_the_heart, at_the_letter, straight_across }
import ./testing/player { Move, make_move, open_game, roll, set_aim, start_rolling }
import ./testing/saves { load_sheet, reload_with, seals_key, sheets_key }
import ./testing/screen { aim_shown, charred_points, clock, offer, warmed }

with test_tabs

test "a sheet keeps its heat and its fortune through a reload" {
  tab = open_game()
  roll(tab, at_the_letter)
  tab.reload()
  expect warmed(tab) == ["Letter singed", "Heart 119°", "Crown 93°"]
  expect tab.texts(css(".fortune li")) == ["I see a letter in a hand you know."]
  expect clock(tab) == "10 a.m. 6 rolls left"
}

test "after any moves, a reload changes nothing that the page shows" {
  set_time_limit(4m)
  tab = open_game()
  var rng = random.new(each(1, 2))
  var moves = Move.all + List.filled(5, Move.roll)
  rng.shuffle(edit moves)
  for move in moves {
    make_move(tab, move, edit rng)
    (words, marks) = (tab.screen(), charred_points(tab))
    tab.reload()
    expect tab.screen() == words and charred_points(tab) == marks
  }
}

test "a reload during the last roll neither takes it back nor loses its seals" {
  tab = open_game()
  roll(tab, at_the_letter)
  start_rolling(tab, at_the_heart)
  tab.reload()
  expect tab.texts(css(".outcome h2")) == ["A perfect reading 3 of 3 seals"]
  tab.click("Callers")
  expect tab.is_visible("The Postmistress, 3 of 3 seals")
}

test "two tabs that roll together each get their own sheet back, with no roll that was refused" {
  set_time_limit(120s)
  (first, second) = (open_game(), open_game())
  start_rolling(first, at_the_letter)
  first.press("g")
  roll(second, straight_across)
  for tab in [first, second] {
    words = tab.screen()
    tab.reload()
    expect tab.screen() == words
  }
}

const saved_sheet =
  `{"caller_name":"Yourself","wishes":["key"],"seed":7,"rolls":[{"place":9,"turn":0,"push":50}]}`

test "a saved sheet is read, and one that's damaged or for an unknown visit is left" {
  tab = open_game()
  reload_with(tab, saved_sheet)
  expect tab.texts(css(".caller h2, .controls h2")) == ["Yourself par 2", "10 a.m. 6 rolls left"]

  for (good, bad) in [("Yourself", "The Bishop"), (`"key"`, ""), ("50", "500"), ("]}", "")] {
    reload_with(tab, saved_sheet.replace(good, bad))
    expect tab.texts(css(".caller h2, .controls h2"))
      == ["The Postmistress par 2", "9 a.m. 7 rolls left"]
  }
}

test "a sheet and seals that were saved before there was a Pile open, and can be played on" {
  tab = open_game()
  tab.store(:session, sheets_key, saved_sheet)
  tab.store(:local, seals_key, `{"best_seals":{"The Farmer":2}}`)
  tab.reload()
  expect aim_shown(tab) == "9 0 50"
  tab.click("Roll")
  tab.reload()
  expect tab.texts(css(".chosen li")) == ["Key singed"]
  expect tab.is_visible("Took 2 rolls, and par is 2")
  tab.click("Callers")
  expect tab.is_visible("The Farmer, 2 of 3 seals")
}

test "a held sheet isn't offered if its visit is unknown, or if it would replace a rolled one" {
  tab = open_game()
  unrolled = `{"caller_name":"Yourself","wishes":["cup"],"seed":1,"rolls":[]}`
  for (on_table, held, is_offered) in [
    (unrolled, saved_sheet, true),
    (unrolled, saved_sheet.replace("Yourself", "The Bishop"), false),
    (saved_sheet, saved_sheet, false),
  ] {
    saved = `{"stet_version":2,"on_table":` + on_table + `,"held":` + held + `}`
    reload_with(tab, saved)
    expect tab.is_visible(offer) == is_offered and tab.is_enabled("Roll")
  }
}

test "a sheet that can't be saved still comes back with every roll" {
  tab = open_game()
  load_sheet(tab, first_visits[0], [at_the_letter])
  tab.set_storage_full(true)
  set_aim(tab, at_the_heart)
  for button in ["Roll", "Fresh sheet", offer] { tab.press_in(button, "enter") }
  expect warmed(tab) == ["Letter singed", "Heart singed", "Crown 93°"]
}

test "a roll that can't be saved still plays, and is saved with the next" {
  tab = open_game()
  tab.set_storage_full(true)
  roll(tab, at_the_letter)
  expect tab.is_visible("Your changes couldn't be saved on this device.")
  tab.set_storage_full(false)
  roll(tab, at_the_heart)
  tab.reload()
  expect warmed(tab) == ["Letter singed", "Heart singed", "Crown 93°"]
}
