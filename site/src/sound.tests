import test_tabs
import ./testing/aims { at_the_letter }
import ./testing/player { open_game, roll }
import ./testing/screen { clock }

with test_tabs

test "the game plays with the sound off, and it stays off after a reload" {
  tab = open_game()
  tab.click("Sound on")
  roll(tab, at_the_letter)
  expect clock(tab) == "10 a.m. 6 rolls left"
  tab.reload()
  expect tab.is_visible("Sound off")
}

test "turning the sound off in one tab turns it off in the others, and in a later one" {
  (first, second) = (open_game(), open_game())
  expect first.is_visible("Sound on")
  second.click("Sound on")
  expect first.is_visible("Sound off") and open_game().is_visible("Sound off")
}
