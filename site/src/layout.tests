// What's in sight, in windows of each size.
import random
import test_tabs { BrowserTab, css, wait }
import ./rules/ball { Aim }
import ./rules/visit { yourself }
import ./rules/visits { first_visits, second_visits, visits }
import ./testing/aims { at_the_heart }
import ./testing/player { drag_to_roll, open_game, set_aim }
import ./testing/saves { give_seals, load_sheet }
import ./testing/screen { clock }
import ./testing/windows { is_in_sight, promised_windows }

with test_tabs

const long_names = yourself([:hourglass, :serpent, :dagger, :letter, :storm], 5, true)

// The title, the table, the chosen symbols, the threshold, Roll and Catch.
const game_parts = "h1, canvas, .chosen li, .symbols h2 small, .controls button"

// There are `count` of these parts, each is whole, and none covers another.
fn expect_in_sight(tab: BrowserTab, parts: Str, count: Int, width: Int, height: Int) {
  boxes = tab.bounding_boxes(css(parts))
  expect boxes.size == count
  for i, box in boxes {
    expect is_in_sight(box, width, height) and not boxes[..i].any(other => other.overlaps(box))
  }
}

fn expect_game_in_sight(tab: BrowserTab, width: Int, height: Int) {
  expect tab.bounding_box(css("main")).y == 0.0 and not tab.overflows_horizontally(css("html"))
  expect_in_sight(tab, game_parts, tab.count(css(".chosen li")) + 5, width, height)
  expect tab.bounding_box(css("canvas")).width >= 280.0
  expect not tab.overflows_horizontally(css(".chosen li, .symbols h2, .controls button"))
}

test "the page and its dialogs fit a phone" {
  tab = open_game()
  tab.resize(360, 740)
  expect not tab.overflows_horizontally(css("html"))
    and tab.bounding_box(css("canvas")).width > 320.0
  for button in ["Callers", "Your own", "How to play"] {
    tab.click(button)
    expect not tab.overflows_horizontally(css("dialog"))
    tab.click("Close")
  }
}

test "in each promised window, every visit is in sight, and a dragged roll can be seen and caught" {
  set_time_limit(4m)
  tab = open_game()
  (width, height) = each(promised_windows)
  tab.resize(width, height)
  for visit in visits + [long_names] {
    load_sheet(tab, visit, [])
    expect tab.count(css(".chosen .tag")) == visit.deal.lay_out().sheet.order.size
    expect_game_in_sight(tab, width, height)
    drag_to_roll(tab)
    for _ in 0..2 {
      wait(500ms)
      expect tab.is_enabled("Catch")
      expect_game_in_sight(tab, width, height)
    }

    tab.tap("Catch")
    expect clock(tab) == "10 a.m. 6 rolls left"
  }
}

test "a full-sized phone also shows the crystal's words and a 360-pixel table, either way up" {
  set_time_limit(4m)
  tab = open_game()
  (width, height) = each((390, 800), (844, 390))
  tab.resize(width, height)
  for visit in visits + [long_names] {
    load_sheet(tab, visit, [])

    // On the Fortune Teller's second visit, this brings a warning, which has to be in sight too.
    set_aim(tab, Aim { place: 69, turn: 32, push: 18 })
    for is_rolling in [false, true] {
      if is_rolling {
        tab.click("Roll")
        wait(3s)
      }

      expect tab.is_enabled("Catch") == is_rolling
      expect_game_in_sight(tab, width, height)
      expect_in_sight(tab, "{game_parts}, .foreseen", visit.deal.chosen.size + 6, width, height)
      expect tab.bounding_box(css("canvas")).width >= 360.0
    }
  }
}

// Each side of each of the style sheet's breakpoints, and some sizes at random.
fn any_windows() -> List<(Int, Int)> {
  var rng = random.new(1)
  edges = [360, 640, 641, 831, 832, 992, 993].flat_map(width => {
    [360, 383, 384, 480, 481, 640, 799, 800].map(height => (width, height))
  })

  drawn = List.filled_by(40, _ => (360 + rng.below(900), 360 + rng.below(900)))
  (edges + drawn).filter(((width, height)) => max(width, height) >= 640)
}

test "the game is in sight in any window that's at least 360 by 640, either way up" {
  set_time_limit(4m)
  tab = open_game()

  // These have the most symbols, and a roll has given some of them heat.
  (visit, aim) =
    each((second_visits[6], Aim { place: 65, turn: 84, push: 56 }), (first_visits[5], at_the_heart))
  load_sheet(tab, visit, [aim])
  for (width, height) in any_windows() {
    tab.resize(width, height)
    expect_game_in_sight(tab, width, height)
  }
}

test "a new sheet is in sight, however far a phone was scrolled to ask for it" {
  set_time_limit(120s)
  tab = open_game()
  (width, height) = each(promised_windows)
  tab.resize(width, height)
  give_seals(tab, first_visits[6..])
  ways: List<List<Text>> = [
    ["Callers", "The Fortune Teller, second visit, 0 of 3 seals"],
    ["Callers", "The Fortune Teller, 2 of 3 seals"],
    ["Fresh sheet"],
    ["Your own", "Ship", "Deal the sheet"],
  ]
  for buttons in ways {
    tab.hover("Sound on")
    expect tab.bounding_box(css("main")).y < 0.0
    place = tab.bounding_box("Fresh sheet")
    for button in buttons { tab.click(button) }
    wait(1s)
    expect_game_in_sight(tab, width, height)

    // A second press on Fresh sheet mustn't land on Roll, which would end the offer.
    expect place.x + place.width <= tab.bounding_box("Roll").x + 1.0
  }
}
