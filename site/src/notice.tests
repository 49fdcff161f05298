// Stet's own notice that a save has failed, which floats over the page.
import test_tabs { BrowserTab, css, wait }
import ./rules/visits { visits }
import ./testing/aims { at_the_letter }
import ./testing/player { open_game, set_aim }
import ./testing/saves { load_sheet }
import ./testing/screen { clock, warmed }
import ./testing/windows { is_in_sight, promised_windows }

with test_tabs

const notice = css("#notices")
const warning = "Your changes couldn't be saved on this device."

test "the notice leaves Catch free, and Back keeps the catch that couldn't be saved" {
  tab = open_game()
  tab.resize(390, 800)
  tab.set_storage_full(true)
  set_aim(tab, at_the_letter)
  tab.tap("Roll")
  wait(750ms)
  expect tab.is_visible(warning)

  // A test's tap would scroll a covered button clear, as nobody has time to.
  expect not tab.bounding_box(notice).overlaps(tab.bounding_box("Catch"))
  tab.tap("Catch")
  expect clock(tab) == "10 a.m. 6 rolls left" and warmed(tab) == ["Crown 93°"]
  tab.visit("/elsewhere")
  tab.back()
  expect clock(tab) == "10 a.m. 6 rolls left" and warmed(tab) == ["Crown 93°"]
}

fn covers(tab: BrowserTab, selector: Str) -> Bool {
  box = tab.bounding_box(notice)
  tab.bounding_boxes(css(selector)).any(other => other.overlaps(box))
}

test "the notice is in sight, and covers none of the game, on any visit in any promised window" {
  set_time_limit(4m)
  tab = open_game()
  for visit in visits {
    tab.set_storage_full(false)
    load_sheet(tab, visit, [])
    tab.set_storage_full(true)
    tab.press("g")
    for (width, height) in promised_windows {
      tab.resize(width, height)
      expect tab.is_visible(warning) and not tab.overflows_horizontally(notice)
      expect is_in_sight(tab.bounding_box(notice), width, height)
      expect not covers(tab, ".controls button, canvas, .masthead, .chosen, .symbols h2 small")
    }
  }
}

test "no scrolling brings Roll or Catch under the notice, which can be dismissed" {
  set_time_limit(120s)
  tab = open_game()
  (width, height) = each(promised_windows)
  tab.resize(width, height)
  tab.set_storage_full(true)
  tab.press("g")
  for _ in 0..8 {
    expect not covers(tab, ".controls button")
    tab.scroll_by(notice, 0.0, 40.0)
  }

  expect tab.bounding_box(css("main")).y < 0.0
  tab.click("Dismiss")
  expect not tab.is_visible(warning)
}
