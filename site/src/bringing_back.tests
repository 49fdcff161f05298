// Bringing back the last sheet that was replaced after a roll.
import random
import test_tabs { BrowserTab, TestColor, becomes_true, css, wait }
import ./rules/ball { Aim }
import ./rules/fortune { vision_of }
import ./rules/vector { Vector }
import ./testing/aims { at_the_heart, at_the_letter, straight_across }
import ./testing/model { reading_after }
import ./testing/player { Move, make_move, open_game, roll, set_aim, start_rolling }
import ./testing/screen { aim_shown, charred_points, clock, color_of, offer, warmed }

with test_tabs

test "a finished sheet comes back after two other callers and a reload, and can be saved" {
  set_time_limit(120s)
  tab = open_game()
  roll(tab, at_the_letter)
  roll(tab, at_the_heart)
  for button in ["Next caller", "Callers", "The Farmer, 0 of 3 seals"] { tab.click(button) }
  tab.reload()
  expect tab.texts(css(".caller h2")) == ["The Farmer par 2"]

  tab.click(offer)
  expect tab.texts(css(".caller h2, .outcome h2"))
    == ["The Postmistress par 2", "A perfect reading 3 of 3 seals"]
  expect tab.texts(css(".fortune b")) == [vision_of(:letter), vision_of(:heart)]
  expect warmed(tab) == ["Letter singed", "Heart singed", "Crown 93°"]
  expect not tab.is_visible(offer) and tab.is_focused(css(".outcome h2"))
  tab.click("Save as a picture")
  expect becomes_true(10s, () => tab.downloads().size == 1)
}

fn cut_short(tab: BrowserTab, aim: Aim) {
  start_rolling(tab, aim)
  wait(1s)
  tab.click("Fresh sheet")
}

fn seals_listed(tab: BrowserTab) -> Int {
  tab.click("Callers")
  seals = tab.count(css(".caller-list .earned"))
  tab.click("Close")
  seals
}

test "a roll that was cut short comes back finished, and its seals are saved then" {
  set_time_limit(120s)
  tab = open_game()
  marks = reading_after([at_the_letter]).sheet.marks
  end_of_line = marks[marks.size - 1].at
  cut_short(tab, at_the_letter)
  wait(1s)
  expect color_of(tab, end_of_line).r > 140
  tab.click(offer)
  expect clock(tab) == "10 a.m. 6 rolls left" and aim_shown(tab) == "331 32 20"
  expect warmed(tab) == ["Letter singed", "Heart 119°", "Crown 93°"]
  wait(1s)
  expect color_of(tab, end_of_line).r < 40

  cut_short(tab, at_the_heart)
  wait(11s)
  expect seals_listed(tab) == 0
  tab.click(offer)
  expect seals_listed(tab) == 3
}

test "each tab has its own offer, from the replacing of a rolled sheet to the next roll" {
  tab = open_game()
  expect not tab.is_visible(offer)
  cut_short(tab, at_the_letter)
  expect tab.is_visible(offer)

  other = open_game()
  expect not other.is_visible(offer)
  other.click("Fresh sheet")
  expect not other.is_visible(offer)
  other.click("Roll")
  expect tab.is_visible(offer)

  tab.click("Roll")
  expect not tab.is_visible(offer)
  tab.reload()
  expect not tab.is_visible(offer)
}

// These points are close enough for one to fall in every ring.
fn picture(tab: BrowserTab) -> List<TestColor> {
  wait(3s)
  List.filled_by(169, i => color_of(tab, Vector { x: F64(i % 13 - 6), y: F64(i / 13 - 6) } * 56.0))
}

test "a sheet of your own comes back with the same deal" {
  set_time_limit(120s)
  tab = open_game()
  tab.set_reduced_motion(true)
  for button in ["Your own", "Key", "Cup", "Deal the sheet"] { tab.click(button) }
  wait(1s)
  roll(tab, straight_across)
  (words, colors) = (tab.screen(), picture(tab))

  for button in ["Your own", "Ship", "Deal the sheet"] { tab.click(button) }
  expect tab.texts(css(".chosen li")) == ["Ship 0°"]
  wait(1s)
  tab.click(offer)
  expect tab.texts(css(".chosen .sign + span")) == ["Key", "Cup"]
  expect tab.screen() == words and picture(tab) == colors
}

test "however a rolled sheet is replaced, and however often, it comes back as it was" {
  set_time_limit(4m)
  tab = open_game()
  var rng = random.new(each(1, 2))
  ways: List<Move> = [:fresh_sheet, :let_in_a_caller, :wish]
  make_move(tab, :let_in_a_caller, edit rng)
  for way in ways {
    make_move(tab, :roll, edit rng)
    (words, marks) = (tab.screen(), charred_points(tab))
    make_move(tab, way, edit rng)
    count = rng.below(3)
    for again in rng.sample(ways, count) { make_move(tab, again, edit rng) }
    if rng.below(2) == 0 { tab.reload() }
    tab.click(offer)
    expect tab.screen() == words and charred_points(tab) == marks
    tab.reload()
    expect tab.screen() == words
  }
}

test "a sheet comes back with its last roll's aim, and a fresh one has the opening aim" {
  tab = open_game()
  roll(tab, at_the_letter)
  set_aim(tab, Aim { place: 10, turn: 10, push: 10 })
  tab.reload()
  expect aim_shown(tab) == "331 32 20"
  tab.click("Fresh sheet")
  expect aim_shown(tab) == "305 35 45"
  tab.click(offer)
  expect aim_shown(tab) == "331 32 20"
}
