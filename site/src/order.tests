// The Postmistress's second visit, played in and out of its order.
import test_tabs { BrowserTab, becomes_true, css, wait }
import ./rules/ball { Aim }
import ./rules/visits { second_visits }
import ./testing/aims { at_the_heart, in_order, out_of_turn, with_the_crown }
import ./testing/player {
  open_game, open_second_visit, point, roll, roll_all, set_aim, start_rolling,
}
import ./testing/saves { load_sheet, stored_sheets }
import ./testing/screen { offer, open_visits, outcome, reply, tells, warmed }

with test_tabs

fn chosen(tab: BrowserTab) -> List<Text> { tab.texts(css(".chosen li")) }

// Makes the rolls, and returns the crystal's warning before each, or "" where it had none.
fn warnings_before(tab: BrowserTab, aims: [Aim]) -> List<Text> {
  aims.map(aim => {
    set_aim(tab, aim)
    warning = tab.texts(css(".foreseen strong")).join("")
    roll(tab, aim)
    warning
  })
}

test "the symbols fall due one by one, and one that's warmed to exactly 451° breaks nothing" {
  set_time_limit(120s)
  tab = open_second_visit()
  expect tab.texts(css(".symbols h2"))[0] == "Singe in order past 451°"
  expect chosen(tab) == ["1st, due Letter 0°", "2nd Ship 0°", "3rd Heart 0°"]
  roll_all(tab, in_order[..2])
  expect chosen(tab)[0] == "1st Letter singed" and chosen(tab)[2] == "3rd Heart 451°"
  expect tab.texts(css(".due .name")) == ["2nd, due Ship"]
  expect tab.texts(css(".figure")) == ["55", "-38", "41"]
  roll(tab, in_order[2])
  expect tab.texts(css(".due .name")) == ["3rd, due Heart"]

  roll(tab, in_order[3])
  expect outcome(tab)[0] == "A perfect reading 3 of 3 seals"
    and tells(tab, [:letter, :ship, :heart])
  expect warmed(tab)
    == ["1st Letter singed", "2nd Ship singed", "3rd Heart singed", "Coin 90°", "Crown 93°"]
  expect reply(tab).starts_with("“The letter, the ship, and then him.")
}

test "a slip within one roll earns no seal, though every symbol is singed, and stays so" {
  set_time_limit(120s)
  tab = open_second_visit()
  expect warnings_before(tab, out_of_turn)
    == ["", "", "Out of turn: the Heart would come before the Ship."]
  expect outcome(tab)
    == ["Told out of turn 0 of 3 seals", "The Heart came before the Ship.", "Try again"]
  expect tells(tab, [:letter, :heart, :ship]) and tab.texts(css(".advice")) == ["Pack light."]
  expect reply(tab).starts_with("“Oh dear, that's been badly sorted.")

  words = tab.screen()
  tab.reload()
  expect tab.screen() == words
  tab.click("Try again")
  expect chosen(tab) == ["1st, due Letter 0°", "2nd Ship 0°", "3rd Heart 0°"]
  tab.click(offer)
  expect tab.screen() == words

  visits = open_visits(tab)
  expect visits[0] == "The Postmistress, 2 of 3 seals"
  expect visits[7..] == ["The Postmistress, second visit, 0 of 3 seals"]
}

test "another symbol in the midst of the order costs only the second seal" {
  set_time_limit(120s)
  tab = open_second_visit()
  expect warnings_before(tab, with_the_crown) == ["", "", "", ""]
  expect outcome(tab)[0] == "A mixed blessing 2 of 3 seals"
  expect tells(tab, [:letter, :crown, :ship, :heart])
  expect reply(tab).starts_with("“A few more stops than I'd have liked,")
}

test "the crystal warns just before the roll that slips, and then nothing rolls the ball" {
  set_time_limit(120s)
  tab = open_second_visit()
  expect warnings_before(tab, List.filled(3, Aim { place: 305, turn: 35, push: 45 }))
    == ["", "", "Out of turn: the Ship would come before the Letter."]
  expect outcome(tab)[1] == "The Ship came before the Letter."
  expect chosen(tab) == ["1st Letter 392°", "2nd Ship singed", "3rd Heart 72°"]

  (words, saved) = (tab.screen(), stored_sheets(tab))
  tab.press("g")
  point(tab, 0.0, 440.0)
  tab.pointer_down()
  point(tab, 0.0, 107.0)
  tab.pointer_up()
  wait(11s)
  expect tab.screen() == words and stored_sheets(tab) == saved
}

test "a slip can end the reading on the first roll, once that has played out" {
  tab = open_second_visit()
  start_rolling(tab, at_the_heart)
  expect becomes_true(10s, () => chosen(tab)[2] == "3rd Heart singed")
  expect tab.is_disabled("Roll") and tab.count(css(".due, .outcome")) == 0
  wait(11s)
  expect outcome(tab)
    == ["Told out of turn 0 of 3 seals", "The Heart came before the Letter.", "Try again"]
}

test "a slip on the seventh roll is told out of turn, and seven rolls without one aren't" {
  tab = open_second_visit()
  load_sheet(tab, second_visits[0], List.filled(7, Aim { place: 346, turn: 14, push: 92 }))
  expect outcome(tab)[..2] == ["Told out of turn 0 of 3 seals", "The Ship came before the Letter."]
  load_sheet(tab, second_visits[0], List.filled(7, Aim { place: 25, turn: -20, push: 87 }))
  expect outcome(tab)[..2] == [
    "The sun has gone 0 of 3 seals",
    "The day ended with the Ship and the Heart still to singe.",
  ]
  expect reply(tab).starts_with("“Oh dear, that's been badly sorted.")
}

test "the crystal warns of a slip in the last tick that it sees, and not of one in the next" {
  tab = open_game()
  load_sheet(tab, second_visits[6], [])
  set_aim(tab, Aim { place: 69, turn: 32, push: 18 })
  expect tab.texts(css(".foreseen strong"))
    == ["Out of turn: the Ship would come before the Hourglass."]
  expect warnings_before(tab, [Aim { place: 65, turn: 19, push: 18 }]) == [""]
  expect outcome(tab)[1] == "The Ship came before the Hourglass."
}
