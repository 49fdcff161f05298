import test_tabs { css, wait }
import ./rules/vector { Vector }
import ./testing/aims { at_the_heart, at_the_letter }
import ./testing/model { ring_of }
import ./testing/player { open_game, start_rolling }
import ./testing/screen { clock, color_of, warmed }

with test_tabs

// This roll crosses the Crown in its first half second, and singes the Letter in its third.
test "a roll burns the same, and as soon, at 4 frames a second and at 144" {
  set_time_limit(120s)
  tab = open_game()
  tab.set_frame_rate(each(4, 144))
  start_rolling(tab, at_the_letter)
  wait(750ms)
  expect warmed(tab) == ["Crown 93°"]
  wait(1s)
  expect warmed(tab) == ["Letter singed", "Crown 93°"]
}

test "a roll waits while its tab is hidden, and then goes on from where it was" {
  tab = open_game()
  start_rolling(tab, at_the_letter)
  wait(500ms)
  tab.hide()
  wait(1m)
  tab.show()
  expect warmed(tab) == ["Crown 93°"]
  wait(1s)
  expect warmed(tab) == ["Letter singed", "Crown 93°"]
}

test "resizing the window during a roll doesn't change what it burns" {
  set_time_limit(120s)
  tab = open_game()
  player.roll(tab, at_the_letter)
  start_rolling(tab, at_the_heart)
  for (width, height) in [(640, 360), (360, 640)] {
    wait(1s)
    tab.resize(width, height)
  }

  wait(9s)
  expect tab.texts(css(".outcome h2")) == ["A perfect reading 3 of 3 seals"]
  expect warmed(tab) == ["Letter singed", "Heart singed", "Crown 93°"]
  expect tab.texts(css(".fortune li, .advice")) == [
    "I see a letter in a hand you know.",
    "The letter tells of a love that asks for nothing.",
    "Say it first.",
  ]
}

test "a fresh sheet in the middle of a roll stops the ball, and has no marks" {
  tab = open_game()
  inside_ring = ring_of(:letter) + Vector { x: 8.0, y: 32.0 }
  clean = color_of(tab, inside_ring)
  player.roll(tab, at_the_letter)
  tab.click("Roll")
  wait(1s)
  tab.click("Fresh sheet")
  wait(11s)
  expect clock(tab) == "9 a.m. 7 rolls left" and color_of(tab, inside_ring) == clean
  expect tab.texts(css(".degrees")).all(text => text == "0°")
}
