// What a player does and sees, for the page's tests to share.
import json
import random
import test_tabs { BoundingBox, BrowserTab, TestColor, css, open_tab, wait }
import ./rules/ball { Aim }
import ./rules/fortune { vision_of }
import ./rules/reading { Reading }
import ./rules/sitting { Roll, Sitting }
import ./rules/symbol { Symbol }
import ./rules/vector { Vector }
import ./rules/visit { Visit }
import ./rules/visits { first_visits }

pub const canvas = css("canvas")
pub const offer = "Bring back the last sheet"

pub fn ring_of(symbol: Symbol) -> Vector {
  reading_after([]).sheet.rings.get(symbol)?.center else panic("that isn't on the first sheet")
}

pub fn pixel_of(tab: BrowserTab, point: Vector) -> Vector {
  (point + 500.0) * (tab.bounding_box(canvas).width / 1000.0)
}

pub fn color_of(tab: BrowserTab, point: Vector) -> TestColor {
  pixel = pixel_of(tab, point)
  tab.color_at(canvas, pixel.x, pixel.y)
}

// On the first sheet, these two rolls singe the Letter and then the Heart.
pub const at_the_letter = Aim { place: 331, turn: 32, push: 20 }
pub const at_the_heart = Aim { place: 289, turn: -16, push: 83 }

// The focus of this roll keeps to a level line just below the middle.
pub const straight_across = Aim { place: 270, turn: 0, push: 1 }

pub fn any_aim(edit rng: random.Rng) -> Aim {
  Aim { place: rng.below(360), turn: rng.below(171) - 85, push: rng.below(100) + 1 }
}

pub fn open_game() -> BrowserTab {
  tab = open_tab("/")
  tab.set_frame_rate(4)
  wait(1s)
  tab
}

// This is quicker than making the rolls.
pub fn load_sheet(tab: BrowserTab, visit: Visit, aims: [Aim]) {
  tab.store(:session, "burning-glass.sitting", json.encode(Sitting(visit, aims.map(Roll.new))))
  tab.reload()
}

// The phones and the tablet that README.md names.
pub const promised_windows = [
  (390, 800), (844, 390), (390, 664), (360, 640), (768, 1024), (640, 360),
]

// Those, three desktops and two more phones.
pub const windows =
  promised_windows[..] + [(1920, 1080), (1280, 800), (1000, 400), (320, 480), (800, 360)]

pub fn is_in_sight(box: BoundingBox, width: Int, height: Int) -> Bool {
  box.width > 0.0
    and box.x >= 0.0
    and box.y >= 0.0
    and box.x + box.width <= F64(width)
    and box.y + box.height <= F64(height)
}

pub fn set_aim(tab: BrowserTab, aim: Aim) {
  tab.type("Place", "{aim.place}")
  tab.type("Turn", "{aim.turn}")
  tab.type("Push", "{aim.push}")
}

pub fn roll(tab: BrowserTab, aim: Aim) {
  set_aim(tab, aim)
  tab.click("Roll")
  wait(11s)
}

pub fn roll_and_catch(tab: BrowserTab, aim: Aim, time: Duration) {
  set_aim(tab, aim)
  tab.click("Roll")
  wait(time)
  tab.press("c")
}

pub fn clock(tab: BrowserTab) -> Text { tab.texts(css(".controls h2")).join("") }

pub fn warmed(tab: BrowserTab) -> List<Text> {
  tab.texts(css(".symbols li")).filter(row => not row.ends_with(" 0°"))
}

// The first visit's reading after these rolls, worked out without the page.
pub fn reading_after(aims: [Aim]) -> Reading {
  var reading = first_visits[0].deal.lay_out()
  for aim in aims {
    reading.roll(aim)
    while reading.is_rolling() { reading.tick() }
  }

  reading
}

pub fn aim_shown(tab: BrowserTab) -> Text {
  ["Place", "Turn", "Push"].map(slider => tab.value(slider)).join(" ")
}

pub fn point(tab: BrowserTab, x: F64, y: F64) {
  pixel = pixel_of(tab, Vector { x, y })
  tab.point_at(canvas, pixel.x, pixel.y)
}

pub fn drag_to_roll(tab: BrowserTab) {
  point(tab, 0.0, 0.0)
  tab.pointer_down()
  point(tab, 100.0, 100.0)
  tab.pointer_up()
}

// Clicks the middle of this part of the window, whatever is there now.
pub fn click_at(tab: BrowserTab, box: BoundingBox) {
  page = tab.bounding_box(css("main"))
  tab.point_at(css("main"), box.x + box.width / 2.0 - page.x, box.y + box.height / 2.0 - page.y)
  tab.pointer_down()
  tab.pointer_up()
}

pub fn roll_all(tab: BrowserTab, aims: [Aim]) {
  for aim in aims { roll(tab, aim) }
}

// Gives each of these callers' first visits two seals, saved as the release before second visits
// did.
pub fn give_seals(tab: BrowserTab, visits: [Visit]) {
  entries = visits.map(visit => "\"{visit.caller}\":2").join(",")
  tab.store(:local, "burning-glass.record", `{"best_seals":{` + entries + `}}`)
}

// The labels of the visits that "Callers" lets you choose.
pub fn open_visits(tab: BrowserTab) -> List<Text> {
  tab.click("Callers")
  buttons = List.filled_by(
    14,
    i => css(".caller-list li:nth-child({i % 7 + 1}) button:nth-of-type({i / 7 + 1})"),
  )
  labels = buttons.filter(button => tab.is_enabled(button)).map(button => tab.name_of(button))
  tab.click("Close")
  labels
}

// On the Postmistress's second visit, these earn three seals.
pub const in_order = [
  at_the_letter,
  Aim { place: 55, turn: -38, push: 41 },
  Aim { place: 300, turn: 76, push: 83 },
  Aim { place: 87, turn: -12, push: 44 },
]

// These singe the Letter, and then the Heart and the Ship in one roll.
pub const out_of_turn = [in_order[0], in_order[1], Aim { place: 311, turn: 29, push: 16 }]

// These keep her order, but singe the Crown too.
pub const with_the_crown = [
  in_order[0],
  Aim { place: 322, turn: -72, push: 49 },
  out_of_turn[2],
  in_order[3],
]

// Chooses from "Callers" by its label, and waits until Roll will take a click.
pub fn let_in(tab: BrowserTab, visit: Str) {
  tab.click("Callers")
  tab.click(visit)
  wait(1s)
}

pub fn open_second_visit() -> BrowserTab {
  tab = open_game()
  give_seals(tab, first_visits[..1])
  let_in(tab, "The Postmistress, second visit, 0 of 3 seals")
  tab
}

pub fn tells(tab: BrowserTab, symbols: [Symbol]) -> Bool {
  tab.texts(css(".fortune b")) == symbols.map(symbol => "{vision_of(symbol)}")
}

pub fn reply(tab: BrowserTab) -> Text { tab.texts(css(".outcome blockquote")).join("") }

pub type Move = roll | roll_and_catch | fresh_sheet | let_in_a_caller | wish | bring_back

pub fn make_move(tab: BrowserTab, move: Move, edit rng: random.Rng) {
  match move {
    :roll => roll(tab, any_aim(edit rng))
    :roll_and_catch => {
      time = 250ms * rng.below(24)
      roll_and_catch(tab, any_aim(edit rng), time)
    }
    :fresh_sheet => tab.click("Fresh sheet")
    :let_in_a_caller => {
      row = 1 + rng.below(first_visits.size)
      let_in(tab, css(".caller-list li:nth-child({row}) button:first-of-type"))
    }
    :wish => {
      tab.click("Your own")
      count = 1 + rng.below(5)
      for symbol in rng.sample(Symbol.all, count) { tab.click(symbol.title) }
      tab.click("Deal the sheet")
      wait(1s)
    }
    :bring_back => if tab.is_visible(offer) { tab.click(offer) }
  }
}
