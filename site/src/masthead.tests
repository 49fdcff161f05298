import test_tabs { BoundingBox, BrowserTab, TestColor, becomes_true, css, wait }
import ./rules/ball { Aim }
import ./rules/fortune { vision_of }
import ./rules/vector { Vector }
import ./rules/visits { first_visits }
import ./testing/aims { at_the_heart, at_the_letter, straight_across }
import ./testing/model { reading_after }
import ./testing/player { click_at, open_game, roll, set_aim }
import ./testing/saves { load_sheet }
import ./testing/screen { aim_shown, clock, color_of, offer, warmed }
import ./testing/windows { usual_windows }

with test_tabs

test "a finished sheet comes back after two other callers and a reload, and can be saved" {
  set_time_limit(120s)
  tab = open_game()
  roll(tab, at_the_letter)
  roll(tab, at_the_heart)
  for button in ["Next caller", "Callers", "The Farmer, 0 of 3 seals"] { tab.click(button) }
  tab.reload()
  expect tab.texts(css(".caller h2")) == ["The Farmer par 2"]

  tab.click(offer)
  expect tab.texts(css(".caller h2, .outcome h2"))
    == ["The Postmistress par 2", "A perfect reading 3 of 3 seals"]
  expect tab.texts(css(".fortune b")) == [vision_of(:letter), vision_of(:heart)]
  expect warmed(tab) == ["Letter singed", "Heart singed", "Crown 93°"]
  expect not tab.is_visible(offer) and tab.is_focused(css(".outcome h2"))
  tab.click("Save as a picture")
  expect becomes_true(10s, () => tab.downloads().size == 1)
}

fn cut_short(tab: BrowserTab, aim: Aim) {
  set_aim(tab, aim)
  tab.click("Roll")
  wait(1s)
  tab.click("Fresh sheet")
}

fn seals_listed(tab: BrowserTab) -> Int {
  tab.click("Callers")
  seals = tab.count(css(".caller-list .earned"))
  tab.click("Close")
  seals
}

test "a roll that was cut short comes back finished, and its seals are saved then" {
  set_time_limit(120s)
  tab = open_game()
  marks = reading_after([at_the_letter]).sheet.marks
  end_of_line = marks[marks.size - 1].at
  cut_short(tab, at_the_letter)
  wait(1s)
  expect color_of(tab, end_of_line).r > 140
  tab.click(offer)
  expect clock(tab) == "10 a.m. 6 rolls left" and aim_shown(tab) == "331 32 20"
  expect warmed(tab) == ["Letter singed", "Heart 119°", "Crown 93°"]
  wait(1s)
  expect color_of(tab, end_of_line).r < 40

  cut_short(tab, at_the_heart)
  wait(11s)
  expect seals_listed(tab) == 0
  tab.click(offer)
  expect seals_listed(tab) == 3
}

test "each tab has its own offer, from the replacing of a rolled sheet to the next roll" {
  tab = open_game()
  expect not tab.is_visible(offer)
  cut_short(tab, at_the_letter)
  expect tab.is_visible(offer)

  other = open_game()
  expect not other.is_visible(offer)
  other.click("Fresh sheet")
  expect not other.is_visible(offer)
  other.click("Roll")
  expect tab.is_visible(offer)

  tab.click("Roll")
  expect not tab.is_visible(offer)
  tab.reload()
  expect not tab.is_visible(offer)
}

// These points are close enough for one to fall in every ring.
fn picture(tab: BrowserTab) -> List<TestColor> {
  wait(3s)
  List.filled_by(169, i => color_of(tab, Vector { x: F64(i % 13 - 6), y: F64(i / 13 - 6) } * 56.0))
}

test "a sheet of your own comes back with the same deal" {
  set_time_limit(120s)
  tab = open_game()
  tab.set_reduced_motion(true)
  for button in ["Your own", "Key", "Cup", "Deal the sheet"] { tab.click(button) }
  wait(1s)
  roll(tab, straight_across)
  (words, colors) = (tab.screen(), picture(tab))

  for button in ["Your own", "Ship", "Deal the sheet"] { tab.click(button) }
  expect tab.texts(css(".chosen li")) == ["Ship 0°"]
  wait(1s)
  tab.click(offer)
  expect tab.texts(css(".chosen .sign + span")) == ["Key", "Cup"]
  expect tab.screen() == words and picture(tab) == colors
}

const ways_to_replace: List<List<Text>> = [
  ["Fresh sheet"],
  ["Next caller"],
  ["Callers", "The Postmistress, 3 of 3 seals"],
  ["Your own", "Ship", "Deal the sheet"],
]

test "in any window, the offer is in sight, and clear of Roll and of the button just pressed" {
  set_time_limit(4m)
  tab = open_game()
  load_sheet(tab, first_visits[0], [at_the_letter, at_the_heart])
  for (width, height) in usual_windows {
    tab.resize(width, height)
    for buttons in ways_to_replace {
      places = buttons.map(button => {
        tab.hover(button)
        place = tab.bounding_box(button)
        tab.click(button)
        place
      })

      box = tab.bounding_box(offer)
      expect box.y >= 0.0 and box.y + box.height <= F64(height)
      expect not places.any(place => place.overlaps(box))

      // Roll has no place while it's scrolled out of sight, under the title.
      (roll_at, title) = (tab.bounding_box("Roll"), tab.bounding_box(css(".masthead")))
      expect not roll_at.overlaps(box) or roll_at.y + roll_at.height <= title.y + title.height
      click_at(tab, box)
      expect tab.is_visible("Next caller")
    }
  }
}

test "neither the page nor a dialog can scroll a button into the offer's place" {
  set_time_limit(4m)
  tab = open_game()
  load_sheet(tab, first_visits[0], List.filled(7, straight_across))
  for (width, height) in [(1000, 400), (320, 480), (800, 360)] {
    tab.resize(width, height)
    tab.click("Try again")
    box = tab.bounding_box(offer)
    tab.click(offer)

    // Each button is brought level with the offer's place, as far as the page will scroll.
    for button in ["Try again", "Fresh sheet"] {
      place = tab.bounding_box(button)
      tab.hover(button)
      tab.scroll_by(button, 0.0, tab.bounding_box(button).y - box.y)
      click_at(tab, BoundingBox { ..box, width: min(box.width, place.width) })
      expect tab.texts(css(".outcome h2")) == ["The sun has gone 0 of 3 seals"]
    }

    tab.click("Callers")
    (dialog, list) = (tab.bounding_box(css("dialog")), tab.bounding_box(css(".caller-list")))
    expect not box.overlaps(BoundingBox { ..list, y: dialog.y, height: dialog.height })
    tab.click("Close")
  }
}
