import test_tabs { BrowserTab, TestColor, wait }
import ../rules/aiming { arrow_tip, pointed_at }
import ../rules/ball { Aim }
import ../rules/visits { first_visits, second_visits }
import ../testing/aims { at_the_heart, at_the_letter, in_order, out_of_turn, straight_across }
import ../testing/model { ring_of }
import ../testing/player { open_second_visit, roll, set_aim }
import ../testing/saves { load_sheet }
import ../testing/screen { color_of }

with test_tabs

const on_the_sheet: List<Symbol> = [:letter, :ship, :heart, :coin, :crown, :acorn]

// The colors along the top of where a ring's tag would be.
fn tag_of(tab: BrowserTab, symbol: Symbol) -> List<TestColor> {
  List.filled_by(24, i => color_of(tab, ring_of(symbol) + Vector { x: F64(i - 18), y: -60.0 }))
}

fn tagged(tab: BrowserTab, ground: TestColor) -> List<Symbol> {
  wait(1s)
  on_the_sheet.filter(symbol => tag_of(tab, symbol).count(color => color == ground) > 8)
}

const cream_ground = TestColor { r: 255, g: 246, b: 223, a: 255 }
const red_ground = TestColor { r: 168, g: 35, b: 24, a: 255 }
const warning_ground = TestColor { r: 176, g: 0, b: 90, a: 255 }

test "the chosen symbols have tags, which outlast singeing, and only the one that's due is solid" {
  set_time_limit(120s)
  tab = open_second_visit()
  expect tagged(tab, red_ground) == [:letter] and tagged(tab, cream_ground) == [:ship, :heart]
  roll(tab, in_order[0])
  set_aim(tab, Aim { place: 60, turn: -61, push: 61 })
  expect tagged(tab, red_ground) == [:ship] and tagged(tab, cream_ground) == [:letter, :heart]

  load_sheet(tab, first_visits[0], [])
  expect tagged(tab, red_ground).is_empty() and tagged(tab, cream_ground).is_empty()
}

fn crossed_out(tab: BrowserTab) -> List<Symbol> {
  wait(1s)
  on_the_sheet.filter(symbol => color_of(tab, ring_of(symbol) + 20.0) == warning_ground)
}

test "the paper warns of just the symbol that the crystal sees out of turn" {
  set_time_limit(120s)
  tab = open_second_visit()
  set_aim(tab, at_the_letter)
  expect crossed_out(tab).is_empty()
  set_aim(tab, at_the_heart)
  expect crossed_out(tab) == [:heart]

  // This roll singes the Heart and then the Ship.
  load_sheet(tab, second_visits[0], in_order[..2])
  set_aim(tab, out_of_turn[2])
  expect crossed_out(tab) == [:heart]

  load_sheet(tab, first_visits[0], [])
  set_aim(tab, at_the_heart)
  expect crossed_out(tab).is_empty()
}

test "the arrow's tip shows over a tag" {
  tab = open_second_visit()
  aim = pointed_at(straight_across, ring_of(:ship) + Vector { y: -53.0 })
  set_aim(tab, aim)
  wait(1s)
  expect color_of(tab, arrow_tip(aim)) == TestColor { r: 74, g: 52, b: 140, a: 255 }
}
