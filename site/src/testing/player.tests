// What a player does.
import random
import test_tabs { BoundingBox, BrowserTab, css, open_tab, wait }
import ../rules/ball { Aim }
import ../rules/symbol { Symbol }
import ../rules/vector { Vector }
import ../rules/visits { first_visits }
import ./aims { any_aim }
import ./saves { give_seals }
import ./screen { canvas, offer, pixel_of }

pub fn open_game() -> BrowserTab {
  tab = open_tab("/")
  tab.set_frame_rate(4)
  wait(1s)
  tab
}

// Chooses from "Callers" by its label, and waits until Roll will take a click.
pub fn let_in(tab: BrowserTab, visit: Str) {
  tab.click("Callers")
  tab.click(visit)
  wait(1s)
}

pub fn open_second_visit() -> BrowserTab {
  tab = open_game()
  give_seals(tab, first_visits[..1])
  let_in(tab, "The Postmistress, second visit, 0 of 3 seals")
  tab
}

pub fn set_aim(tab: BrowserTab, aim: Aim) {
  tab.type("Place", "{aim.place}")
  tab.type("Turn", "{aim.turn}")
  tab.type("Push", "{aim.push}")
}

pub fn start_rolling(tab: BrowserTab, aim: Aim) {
  set_aim(tab, aim)
  tab.click("Roll")
}

pub fn roll(tab: BrowserTab, aim: Aim) {
  start_rolling(tab, aim)
  wait(11s)
}

pub fn roll_all(tab: BrowserTab, aims: [Aim]) {
  for aim in aims { roll(tab, aim) }
}

pub fn roll_and_catch(tab: BrowserTab, aim: Aim, time: Duration) {
  start_rolling(tab, aim)
  wait(time)
  tab.press("c")
}

pub fn point(tab: BrowserTab, x: F64, y: F64) {
  pixel = pixel_of(tab, Vector { x, y })
  tab.point_at(canvas, pixel.x, pixel.y)
}

pub fn drag_to_roll(tab: BrowserTab) {
  point(tab, 0.0, 0.0)
  tab.pointer_down()
  point(tab, 100.0, 100.0)
  tab.pointer_up()
}

// Clicks the middle of this part of the window, whatever is there now.
pub fn click_at(tab: BrowserTab, box: BoundingBox) {
  page = tab.bounding_box(css("main"))
  tab.point_at(css("main"), box.x + box.width / 2.0 - page.x, box.y + box.height / 2.0 - page.y)
  tab.pointer_down()
  tab.pointer_up()
}

pub type Move = roll | roll_and_catch | fresh_sheet | let_in_a_caller | wish | bring_back

pub fn make_move(tab: BrowserTab, move: Move, edit rng: random.Rng) {
  match move {
    :roll => roll(tab, any_aim(edit rng))
    :roll_and_catch => {
      time = 250ms * rng.below(24)
      roll_and_catch(tab, any_aim(edit rng), time)
    }
    :fresh_sheet => tab.click("Fresh sheet")
    :let_in_a_caller => {
      row = 1 + rng.below(first_visits.size)
      let_in(tab, css(".caller-list li:nth-child({row}) button:first-of-type"))
    }
    :wish => {
      tab.click("Your own")
      count = 1 + rng.below(5)
      for symbol in rng.sample(Symbol.all, count) { tab.click(symbol.title) }
      tab.click("Deal the sheet")
      wait(1s)
    }
    :bring_back => if tab.is_visible(offer) { tab.click(offer) }
  }
}
