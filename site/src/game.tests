import test_tabs { BrowserTab, css, wait }
import ./player { at_the_letter, open_game }

with test_tabs

// This roll crosses the Crown in its first half second, and singes the Letter in its third.
fn start_rolling(tab: BrowserTab) {
  player.set_aim(tab, at_the_letter)
  tab.click("Roll")
}

fn warmed(tab: BrowserTab) -> List<Text> {
  tab.texts(css(".symbols li")).filter(row => not row.ends_with(" 0°"))
}

test "a roll burns the same, and as soon, at 4 frames a second and at 144" {
  set_time_limit(120s)
  tab = open_game()
  tab.set_frame_rate(each(4, 144))
  start_rolling(tab)
  wait(750ms)
  expect warmed(tab) == ["Crown 93°"]
  wait(1s)
  expect warmed(tab) == ["Letter singed", "Crown 93°"]
}

test "a roll waits while its tab is hidden, and then goes on from where it was" {
  tab = open_game()
  start_rolling(tab)
  wait(500ms)
  tab.hide()
  wait(1m)
  tab.show()
  expect warmed(tab) == ["Crown 93°"]
  wait(1s)
  expect warmed(tab) == ["Letter singed", "Crown 93°"]
}

test "a sheet keeps its heat and its fortune through a reload" {
  tab = open_game()
  player.roll(tab, at_the_letter)
  tab.reload()
  expect warmed(tab) == ["Letter singed", "Crown 93°"]
  expect tab.texts(css(".fortune li")) == ["I see a letter in a hand you know."]
  expect player.clock(tab) == "10 a.m. 6 rolls left"
}
