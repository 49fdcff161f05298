import test_tabs { css, wait }
import ./player { aim_shown, clock, open_game, warmed }

with test_tabs

test "Enter on Roll rolls again once the ball has settled" {
  tab = open_game()
  tab.press_in("Roll", "enter")
  wait(11s)
  tab.press("enter")
  wait(11s)
  expect clock(tab) == "11 a.m. 5 rolls left" and warmed(tab) == ["Letter 187°", "Ship 45°"]
}

test "Enter on Roll rolls once however long it's held" {
  tab = open_game()
  tab.focus("Roll")
  tab.key_down("enter")
  for _ in 0..22 {
    wait(1s)
    tab.key_repeat("enter")
  }

  tab.key_up("enter")
  expect clock(tab) == "10 a.m. 6 rolls left" and warmed(tab) == ["Letter 24°"]
  expect tab.is_enabled("Roll")
}

test "an arrow moves a slider after a roll that began there, and not during it" {
  tab = open_game()
  tab.press_in("Turn", "g")
  wait(1s)
  tab.press("right")
  expect aim_shown(tab) == "305 35 45"
  wait(10s)
  tab.press("right")
  expect aim_shown(tab) == "305 36 45"
}

test "a dialog that's opened during a roll keeps the focus when the ball settles" {
  tab = open_game()
  tab.press_in("Turn", "g")
  tab.click("How to play")
  wait(11s)
  expect tab.count(css("dialog :focus")) == 1
  tab.click("Close")
  expect clock(tab) == "10 a.m. 6 rolls left"
}
