import test_tabs { css }
import ./player { open_game }

with test_tabs

test "from one to five wishes become the chosen symbols of a new sheet" {
  tab = open_game()
  tab.click("Your own")
  expect tab.is_disabled("Deal the sheet")
  for title in ["Storm", "Key", "Cup", "Eye", "Dagger"] { tab.click(title) }
  expect tab.is_disabled("Serpent")
  tab.click("Key")
  expect tab.is_enabled("Serpent")

  tab.click("Deal the sheet")
  expect tab.texts(css(".chosen li")) == ["Storm 0°", "Cup 0°", "Eye 0°", "Dagger 0°"]
  expect tab.count(css(".others li")) == 6 and tab.texts(css(".caller h2")) == ["Yourself par 5"]
}

test "a form that's left half filled changes nothing, and its keys don't roll the ball" {
  tab = open_game()
  tab.click("Your own")
  tab.click("Storm")
  tab.press("g")
  tab.press("escape")
  expect tab.texts(css(".chosen li")) == ["Letter 0°", "Heart 0°"] and tab.is_enabled("Roll")
  tab.click("Your own")
  expect tab.is_disabled("Deal the sheet")
}
