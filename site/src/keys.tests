import test_tabs { wait }
import ./rules/ball { Aim }
import ./testing/player { open_game, set_aim }
import ./testing/screen { aim_shown, clock }

with test_tabs

test "the keys aim the ball, and repeat while they're held" {
  tab = open_game()
  for letter in ["e", "d", "w"] { tab.press(letter) }
  expect aim_shown(tab) == "307 36 46"
  for letter in ["q", "a", "s"] {
    tab.key_down(letter)
    tab.key_repeat(letter)
    tab.key_up(letter)
  }

  expect aim_shown(tab) == "303 34 44"
}

test "the key that rolls works after the button has, and rolls once however long it's held" {
  tab = open_game()
  tab.click("Roll")
  wait(11s)
  tab.key_down("g")
  wait(11s)
  tab.key_repeat("g")
  expect clock(tab) == "11 a.m. 5 rolls left" and tab.is_enabled("Roll")
}

test "the keys take the ball on round the rim, and stop at the ends of the other two sliders" {
  tab = open_game()
  set_aim(tab, Aim { place: 359, turn: 85, push: 100 })
  for letter in ["e", "d", "w"] { tab.press(letter) }
  expect aim_shown(tab) == "1 85 100"
  set_aim(tab, Aim { place: 0, turn: -85, push: 1 })
  for letter in ["q", "a", "s"] { tab.press(letter) }
  expect aim_shown(tab) == "358 -85 1"
}
