// Catching the ball, and what becomes of the roll and the reading.
import test_tabs { css, wait }
import ./rules/ball { Aim }
import ./rules/visits { first_visits }
import ./testing/aims { at_the_heart, at_the_letter, out_of_turn }
import ./testing/model { reading_after }
import ./testing/player {
  click_at, open_game, open_second_visit, roll, roll_all, roll_and_catch, set_aim, start_rolling,
}
import ./testing/saves { load_sheet, stored_sheets }
import ./testing/screen {
  aim_shown, clock, color_of, offer, open_visits, outcome, reply, tells, warmed,
}

with test_tabs

test "a caught roll is spent at once, keeps what it has burned, and can be followed by another" {
  tab = open_game()
  start_rolling(tab, at_the_letter)
  wait(3s)
  tab.click("Catch")
  expect clock(tab) == "10 a.m. 6 rolls left" and aim_shown(tab) == "331 32 20"
  expect warmed(tab) == ["Letter singed", "Heart 119°", "Crown 93°"]
  tab.click("Roll")
  expect tab.is_disabled("Roll")
}

test "a roll that's caught early burns nothing more, however often C is pressed" {
  set_time_limit(120s)
  tab = open_game()
  tab.set_frame_rate(20)
  wait(1s)
  roll_and_catch(tab, at_the_letter, each(500ms, 700ms, 900ms))
  expect warmed(tab) == ["Crown 93°"]
  tab.press("c")
  tab.press("c")
  tab.set_frame_rate(4)
  wait(10s)
  expect warmed(tab) == ["Crown 93°"] and clock(tab) == "10 a.m. 6 rolls left"
}

test "the line stops where the focus was, and the ball goes back to the rim" {
  set_time_limit(120s)
  (caught, clean) = (open_game(), open_game())
  roll_and_catch(caught, at_the_letter, 500ms)
  roll_and_catch(clean, at_the_letter, 0s)
  wait(3s)
  later = reading_after([at_the_letter])
  expect color_of(caught, later.sun().focus_of(at_the_letter.start())).b > 235

  // Both tabs have the same light and dots. The catch came after 60 ticks, all in sunlight.
  marks = later.sheet.marks
  for i in [52, 58] {
    expect color_of(caught, marks[i].at).r + 8 < color_of(clean, marks[i].at).r
  }

  for i in 64..200 by 8 {
    expect color_of(caught, marks[i].at) == color_of(clean, marks[i].at)
  }
}

const past_the_crown = Aim { place: 68, turn: 60, push: 98 }
const on_to_the_crown = Aim { place: 211, turn: -42, push: 63 }

// How those two rolls end if the second is caught in time, and if it isn't.
const crown_spared: List<Text> = [
  "A perfect reading 3 of 3 seals",
  "Singed every chosen symbol",
  "Spared all the rest",
  "Took 2 rolls, and par is 2",
  "Next caller",
]

const crown_singed: List<Text> = [
  "A mixed blessing 2 of 3 seals",
  "Singed every chosen symbol",
  "Didn't spare the Crown",
  "Took 2 rolls, and par is 2",
  "Next caller",
]

test "a catch after the last chosen symbol spares the Crown, and its three seals are saved" {
  set_time_limit(120s)
  tab = open_game()
  roll(tab, past_the_crown)
  roll_and_catch(tab, on_to_the_crown, 3s)
  expect outcome(tab) == crown_spared and tells(tab, [:heart, :letter])
  expect warmed(tab) == ["Letter singed", "Heart singed", "Ship 119°", "Crown 133°"]
  expect tab.is_focused(css(".outcome h2"))
  expect open_visits(tab)[0] == "The Postmistress, 3 of 3 seals"

  words = tab.screen()
  tab.reload()
  expect tab.screen() == words
  tab.click("Next caller")
  tab.reload()
  tab.click(offer)
  expect tab.screen() == words
}

test "stray presses on Catch leave the fortune where it is, whether or not they came in time" {
  set_time_limit(120s)
  tab = open_game()
  (width, height) = each((1280, 800), (390, 800), (844, 390))
  tab.resize(width, height)
  for (time, ending) in [(3s, crown_spared), (11s, crown_singed)] {
    load_sheet(tab, first_visits[0], [past_the_crown])
    start_rolling(tab, on_to_the_crown)
    place = tab.bounding_box("Catch")
    wait(time)
    for _ in 0..2 {
      click_at(tab, place)
      wait(1s)
    }

    expect outcome(tab) == ending and tab.downloads().is_empty()
  }
}

test "left alone, that roll singes the Crown, as the crystal says it will" {
  set_time_limit(120s)
  tab = open_game()
  roll(tab, past_the_crown)
  set_aim(tab, on_to_the_crown)
  expect tab.has_text(css(".foreseen"), "with the Letter and the Crown singed.")
  roll(tab, on_to_the_crown)
  expect outcome(tab) == crown_singed and tells(tab, [:heart, :letter, :crown])
}

test "a catch heads off a slip that the crystal warned of" {
  tab = open_second_visit()
  set_aim(tab, at_the_heart)
  expect tab.texts(css(".foreseen strong"))
    == ["Out of turn: the Heart would come before the Letter."]
  roll_and_catch(tab, at_the_heart, 3s)
  expect warmed(tab).has("3rd Heart 173°") and tells(tab, [])
  expect tab.texts(css(".due .name")) == ["1st, due Letter"]
    and clock(tab) == "10 a.m. 6 rolls left"
}

test "a catch after a slip ends the reading at once, and doesn't take the slip back" {
  set_time_limit(120s)
  tab = open_second_visit()
  roll_all(tab, out_of_turn[..2])
  roll_and_catch(tab, out_of_turn[2], 3s)
  expect outcome(tab)
    == ["Told out of turn 0 of 3 seals", "The Heart came before the Ship.", "Try again"]
  expect tells(tab, [:letter, :heart]) and tab.texts(css(".advice")) == ["Say it first."]
  expect tab.texts(css(".chosen li"))[1] == "2nd Ship 0°"
}

test "seven caught rolls use up the day" {
  set_time_limit(120s)
  tab = open_game()
  aim = Aim { place: 305, turn: 35, push: 45 }
  for _ in 0..6 { roll_and_catch(tab, aim, 500ms) }
  expect clock(tab) == "3 p.m. 1 roll left"
  roll_and_catch(tab, aim, 500ms)
  expect outcome(tab)[0] == "The sun has gone 0 of 3 seals" and tells(tab, [])
}

test "each roll has its hour, and a day of rolls that are caught at once tells nothing" {
  tab = open_game()
  for hour in ["9 a.m.", "10 a.m.", "11 a.m.", "Noon", "1 p.m.", "2 p.m.", "3 p.m."] {
    expect clock(tab).starts_with("{hour} ")
    roll_and_catch(tab, Aim { place: 305, turn: 35, push: 45 }, 0s)
  }

  expect outcome(tab) == [
    "The sun has gone 0 of 3 seals",
    "The day ended with the Letter and the Heart still to singe.",
    "Try again",
  ]
  expect tab.texts(css(".fortune li, .fortune p")) == ["The paper keeps its secrets today."]
  expect reply(tab)
    == "“Nothing for me, then. Never mind, dear. There's always the second post.” The Postmistress"
}

test "C does nothing before a roll, after one has settled, or to a sheet that's held" {
  tab = open_game()
  tab.press("c")
  expect clock(tab) == "9 a.m. 7 rolls left"
  roll(tab, at_the_letter)
  saved = stored_sheets(tab)
  tab.press("c")
  expect clock(tab) == "10 a.m. 6 rolls left"
  expect stored_sheets(tab) == saved

  tab.click("Roll")
  tab.click("Fresh sheet")
  tab.press("c")
  expect clock(tab) == "9 a.m. 7 rolls left" and tab.is_visible(offer)
}

test "C does nothing while a dialog is open, wherever the focus has got to" {
  set_time_limit(120s)
  tab = open_game()
  start_rolling(tab, at_the_letter)
  tab.click(each("How to play", "Callers", "Your own"))
  tab.press("c")
  for key in ["shift+tab", "c", "tab", "c", "tab", "c"] { tab.press(key) }
  tab.click(css("dialog h2"))
  tab.press("c")
  tab.click("Close")
  expect clock(tab) == "9 a.m. 7 rolls left" and tab.is_disabled("Roll")
  wait(11s)
  expect clock(tab) == "10 a.m. 6 rolls left"
  expect warmed(tab) == ["Letter singed", "Heart 119°", "Crown 93°"]
}

test "a C that's still held doesn't catch the next roll" {
  tab = open_game()
  tab.click("Roll")
  tab.key_down("c")
  tab.click("Roll")
  tab.key_repeat("c")
  expect clock(tab) == "10 a.m. 6 rolls left" and tab.is_disabled("Roll")
}

test "a reload keeps a catch to the tick, and plays out a later roll that was under way" {
  set_time_limit(120s)
  tab = open_game()
  tab.set_frame_rate(144)

  // The focus is in the Letter's ring, so a tick more or less would change its heat.
  roll_and_catch(tab, at_the_letter, 1200ms)
  heats = warmed(tab)
  expect heats.size == 2 and heats[0].starts_with("Letter") and heats[0].ends_with("°")
  tab.reload()
  expect warmed(tab) == heats

  tab.set_frame_rate(4)
  start_rolling(tab, at_the_heart)
  tab.reload()
  expect clock(tab) == "11 a.m. 5 rolls left" and tells(tab, [:heart])
}
