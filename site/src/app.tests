import test_tabs { css, wait }
import ./rules/ball { Aim }
import ./testing/player { open_game, roll, set_aim }
import ./testing/screen { outcome }

with test_tabs

test "the example in README.md goes as it says" {
  tab = open_game()
  expect tab.texts(css(".caller h2, .chosen .name"))
    == ["The Postmistress par 2", "Letter", "Heart"]
  set_aim(tab, Aim { place: 331, turn: 32, push: 20 })
  expect tab.is_visible("The crystal sees the whole roll, with the Letter singed.")
  tab.click("Roll")
  wait(11s)
  expect tab.texts(css(".chosen li")) == ["Letter singed", "Heart 119°"]
  roll(tab, Aim { place: 289, turn: -16, push: 83 })
  expect outcome(tab)[0] == "A perfect reading 3 of 3 seals"
  expect tab.texts(css(".fortune li, .advice")).join(" ")
    == "I see a letter in a hand you know. The letter tells of a love that asks for nothing. Say it first."
}

test "clicking about at random breaks nothing" {
  set_time_limit(120s)
  open_game().run_random_steps(40)
}
