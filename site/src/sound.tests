import test_tabs
import ./player { at_the_letter, clock, open_game, roll }

with test_tabs

test "the game plays with the sound off, and it stays off after a reload" {
  tab = open_game()
  tab.click("Sound on")
  roll(tab, at_the_letter)
  expect clock(tab) == "10 a.m. 6 rolls left"
  tab.reload()
  expect tab.is_visible("Sound off")
}
