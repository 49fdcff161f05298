// Back and Forward, which bring up a page that the browser has kept just as it was left.
import test_tabs { BrowserTab, css, wait }
import ./player { at_the_heart, at_the_letter, clock, offer, open_game, roll, warmed }

with test_tabs

// A test's tab has the game at every address. So the page in between is one too, but isn't played.
fn open_again(tab: BrowserTab) {
  tab.visit("/elsewhere")
  tab.visit("/")
}

fn back_twice(tab: BrowserTab) {
  tab.back()
  tab.back()
}

fn forward_twice(tab: BrowserTab) {
  tab.forward()
  tab.forward()
}

fn win_on_a_second_page() -> BrowserTab {
  tab = open_game()
  roll(tab, at_the_letter)
  open_again(tab)
  roll(tab, at_the_heart)
  tab
}

fn shows_the_win(tab: BrowserTab) -> Bool {
  tab.texts(css(".caller h2, .outcome h2"))
      == ["The Postmistress par 2", "A perfect reading 3 of 3 seals"]
    and warmed(tab) == ["Letter singed", "Heart singed", "Crown 93°"]
}

test "Back shows the sheet that a later page finished, and playing on doesn't lose it" {
  set_time_limit(120s)
  tab = win_on_a_second_page()
  back_twice(tab)
  expect shows_the_win(tab)
  tab.click("Fresh sheet")
  tab.reload()
  tab.click(offer)
  expect shows_the_win(tab)
}

test "Back shows the offer that a later page made, and Forward shows that it was taken" {
  set_time_limit(120s)
  tab = win_on_a_second_page()
  tab.click("Next caller")
  back_twice(tab)
  expect tab.texts(css(".caller h2")) == ["The Deckhand par 3"]
  expect clock(tab) == "9 a.m. 7 rolls left"
  tab.click(offer)
  forward_twice(tab)
  expect shows_the_win(tab) and not tab.is_visible(offer)
}

test "Back finishes a roll that was under way, and leaves nothing to catch" {
  tab = open_game()
  player.set_aim(tab, at_the_letter)
  tab.click("Roll")
  wait(500ms)
  open_again(tab)
  back_twice(tab)
  expect clock(tab) == "10 a.m. 6 rolls left" and tab.is_disabled("Catch")
  expect warmed(tab) == ["Letter singed", "Heart 119°", "Crown 93°"]
  words = tab.screen()
  tab.press("c")
  expect tab.screen() == words
}
