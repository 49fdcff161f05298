// Stet's own notice that a save has failed, which floats over the page.
import test_tabs { css, wait }
import ./player { at_the_letter, clock, open_game, warmed }

with test_tabs

const notice = css("#notices")
const warning = "Your changes couldn't be saved on this device."

test "the notice leaves Catch free, and Back keeps the catch that couldn't be saved" {
  tab = open_game()
  tab.resize(390, 800)
  tab.set_storage_full(true)
  player.set_aim(tab, at_the_letter)
  tab.tap("Roll")
  wait(750ms)
  expect tab.is_visible(warning)

  // A test's tap would scroll a covered button clear, as nobody has time to.
  expect not tab.bounding_box(notice).overlaps(tab.bounding_box("Catch"))
  tab.tap("Catch")
  expect clock(tab) == "10 a.m. 6 rolls left" and warmed(tab) == ["Crown 93°"]
  tab.visit("/elsewhere")
  tab.back()
  expect clock(tab) == "10 a.m. 6 rolls left" and warmed(tab) == ["Crown 93°"]
}
