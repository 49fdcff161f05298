import test_tabs { css }
import ./testing/player { open_game }

with test_tabs

test "the help gives the threshold, the order, catching and the keys, and closes" {
  tab = open_game()
  tab.click("How to play")
  expect tab.has_text(css("dialog"), "passes 451°") and tab.has_text(css("dialog"), "Roll the ball")
  expect ["comes back", "In this order", "out of turn", "catching costs no seal"].all(
    words => tab.has_text(css("dialog"), words)
  )
  expect tab.has_text(css("dialog"), "for most callers it sees only the start of a roll")
  row = tab.texts(css("dialog dt")).find("Catch the ball") else panic("catching has no key")
  expect tab.texts(css("dialog dd"))[row] == "C"
  tab.click("Close")
  expect tab.count(css("dialog")) == 0
}
