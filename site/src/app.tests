import test_tabs { css, open_tab }
import ./player { color_of, ring_of }
import ./rules/vector { Vector }

with test_tabs

test "chosen symbols are printed on gold, and the rest on gray" {
  tab = open_tab("/")
  expect tab.texts(css("h1")) == ["The Rolling Burning Glass"]
  for symbol in player.first_sheet().rings.keys() {
    color = color_of(tab, ring_of(symbol) + Vector { y: 33.0 })
    expect (color.r - color.b > 70) == (symbol is :letter | :heart)
  }
}
