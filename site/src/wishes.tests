import test_tabs { BrowserTab, css }
import ./rules/ball { Aim }
import ./rules/symbol { Symbol }
import ./testing/player { open_game, roll }
import ./testing/saves { reload_with }
import ./testing/screen { outcome, reply }

with test_tabs

test "from one to five wishes become the chosen symbols of a new sheet" {
  tab = open_game()
  tab.click("Your own")
  expect tab.is_disabled("Deal the sheet")
  for title in ["Storm", "Key", "Cup", "Eye", "Dagger"] { tab.click(title) }
  expect tab.is_disabled("Serpent")
  tab.click("Key")
  expect tab.is_enabled("Serpent")

  tab.click("Deal the sheet")
  expect tab.texts(css(".chosen li")) == ["Storm 0°", "Cup 0°", "Eye 0°", "Dagger 0°"]
  expect tab.count(css(".others li")) == 6 and tab.texts(css(".caller h2")) == ["Yourself par 5"]
}

test "a form that's left half filled changes nothing, and its keys don't roll the ball" {
  tab = open_game()
  tab.click("Your own")
  tab.click("Storm")
  tab.press("g")
  tab.press("escape")
  expect tab.texts(css(".chosen li")) == ["Letter 0°", "Heart 0°"] and tab.is_enabled("Roll")
  tab.click("Your own")
  expect tab.is_disabled("Deal the sheet")
}

test "an ordered wish asks for the order of picking, and keeps it through a reload and a fresh sheet" {
  tab = open_game()
  for control in ["Your own", "In this order", "Key", "Cup", "Ship"] { tab.click(control) }
  expect tags_picked(tab) == ["Key 1st", "Ship 3rd", "Cup 2nd"]
  tab.click("Key")
  expect tags_picked(tab) == ["Ship 2nd", "Cup 1st"]
  tab.click("Key")
  expect tags_picked(tab) == ["Key 3rd", "Ship 2nd", "Cup 1st"]
  expect tab.is_visible("Cup, then Ship, then Key")

  tab.click("Deal the sheet")
  expect tab.texts(css(".chosen li")) == ["1st, due Cup 0°", "2nd Ship 0°", "3rd Key 0°"]
  expect tab.texts(css(".caller h2")) == ["Yourself par 4"]
  words = tab.screen()
  tab.reload()
  expect tab.screen() == words
  tab.click("Fresh sheet")
  expect tab.screen() == words

  tab.click("Your own")
  expect not tab.is_checked("In this order")
}

test "a single wish can be in order too, among nine symbols to spare" {
  tab = open_game()
  for control in ["Your own", "In this order", "Key", "Deal the sheet"] { tab.click(control) }
  expect tab.texts(css(".caller h2")) == ["Yourself par 2"]
  expect tab.texts(css(".symbols h2"))[0] == "Singe in order past 451°"
  expect tab.texts(css(".chosen li")) == ["1st, due Key 0°"] and tab.count(css(".others li")) == 9
  expect tab.has_text(css(".foreseen"), "The crystal sees 5 seconds ahead")
}

fn tags_picked(tab: BrowserTab) -> List<Text> {
  Symbol.all.flat_map(symbol => {
    tab.texts(css("[aria-label={symbol.title}] .tag")).map(tag => "{symbol.title} {tag}")
  })
}

test "picking in order moves no button from under the finger" {
  tab = open_game()
  tab.resize(each(1280, 390), 800)
  for control in ["Your own", "In this order"] { tab.click(control) }
  places = tab.bounding_boxes(css(".choices button"))
  for title in ["Key", "Cup", "Ship"] { tab.click(title) }
  expect tab.bounding_boxes(css(".choices button")) == places
}

test "the same picks show no order, and have nothing due, while “In this order” is off" {
  tab = open_game()
  for control in ["Your own", "Key", "Cup", "Ship", "Key", "Key"] { tab.click(control) }
  expect tab.count(css(".tag")) == 0
  tab.click("In this order")
  expect tags_picked(tab) == ["Key 3rd", "Ship 2nd", "Cup 1st"]
  tab.click("In this order")
  tab.click("Deal the sheet")
  expect tab.texts(css(".chosen li")) == ["Cup 0°", "Ship 0°", "Key 0°"]
  expect tab.count(css(".tag, .due")) == 0
    and tab.texts(css(".symbols h2"))[0] == "Singe these past 451°"
}

const saved_wish =
  `{"caller_name":"Yourself","wishes":["cup","key"],"seed":7,"is_ordered":true,"rolls":[]}`

test "a slip ends a wish of your own too, and nobody replies" {
  tab = open_game()
  reload_with(tab, saved_wish)
  roll(tab, Aim { place: 51, turn: 40, push: 40 })
  expect outcome(tab)
    == ["Told out of turn 0 of 3 seals", "The Key came before the Cup.", "Try again"]
  expect reply(tab) == ""
}

test "a saved order that names a symbol twice is left" {
  tab = open_game()
  reload_with(tab, saved_wish.replace("cup", "key"))
  expect tab.texts(css(".caller h2")) == ["The Postmistress par 2"]
}
