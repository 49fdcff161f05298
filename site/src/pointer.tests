import random
import test_tabs { BrowserTab, css, wait }
import ./rules/vector { Vector }
import ./rules/visits { first_visits }
import ./testing/aims { at_the_heart, at_the_letter, straight_across }
import ./testing/player { open_game, point, set_aim }
import ./testing/saves { load_sheet }
import ./testing/screen { aim_shown, canvas, clock, offer, pixel_of }

with test_tabs

const opening_aim = "305 35 45"

// Takes the ball to the bottom of the rim, and draws an arrow of 38 + 4.5 * 50 straight up.
fn draw_arrow(tab: BrowserTab) {
  point(tab, 0.0, 440.0)
  tab.pointer_down()
  point(tab, 0.0, 107.0)
  expect aim_shown(tab) == "180 0 50" and tab.is_enabled("Roll")
}

test "a drag from the rim places the ball, aims it and rolls it" {
  tab = open_game()
  draw_arrow(tab)
  tab.pointer_up()
  wait(11s)
  expect clock(tab) == "10 a.m. 6 rolls left"
}

test "neither carrying the ball nor tapping the paper rolls it" {
  tab = open_game()
  point(tab, -303.0, -212.0)
  tab.pointer_down()
  point(tab, -370.0, 0.0)
  tab.pointer_up()
  expect aim_shown(tab) == "270 35 45" and tab.is_enabled("Roll")

  point(tab, 28.0, 0.0)
  tab.pointer_down()
  tab.pointer_up()
  expect aim_shown(tab) == "270 0 80" and tab.is_enabled("Roll")
}

test "Escape calls off a drag, and so does letting go on the ball" {
  tab = open_game()
  draw_arrow(tab)
  if each(true, false) { tab.press("escape") } else { point(tab, 0.0, 360.0) }
  tab.pointer_up()
  expect aim_shown(tab) == opening_aim and tab.is_enabled("Roll")
}

test "a drag that's begun during a roll does nothing, even if it ends afterward" {
  tab = open_game()
  tab.click("Roll")
  point(tab, 0.0, 0.0)
  tab.pointer_down()
  wait(11s)
  point(tab, 100.0, 100.0)
  tab.pointer_up()
  expect aim_shown(tab) == opening_aim and tab.is_enabled("Roll")
}

test "rolling by the key or the button in the middle of a drag uses one roll" {
  tab = open_game()
  draw_arrow(tab)
  if each(true, false) { tab.press("g") } else { tab.press_in("Roll", "enter") }
  wait(11s)
  tab.pointer_up()
  wait(11s)
  expect clock(tab) == "10 a.m. 6 rolls left" and aim_shown(tab) == "180 0 50"
}

test "a key that aims takes over from a drag, which then neither aims nor rolls" {
  tab = open_game()
  draw_arrow(tab)
  tab.press("w")
  point(tab, 100.0, -100.0)
  tab.pointer_up()
  expect tab.is_enabled("Roll") and clock(tab) == "9 a.m. 7 rolls left"
  expect aim_shown(tab) == "180 0 51"
}

test "C leaves a drag alone, since there's no ball to catch" {
  tab = open_game()
  draw_arrow(tab)
  tab.press("c")
  tab.pointer_up()
  wait(11s)
  expect clock(tab) == "10 a.m. 6 rolls left" and aim_shown(tab) == "180 0 50"
}

test "an interrupted touch doesn't roll" {
  tab = open_game()
  (rim, tip) = (pixel_of(tab, Vector { y: 440.0 }), pixel_of(tab, Vector { y: 107.0 }))
  tab.finger_down(canvas, rim.x, rim.y)
  tab.finger_move(canvas, tip.x, tip.y)
  expect aim_shown(tab) == "180 0 50" and tab.is_enabled("Roll")
  tab.cancel_touch()
  expect aim_shown(tab) == opening_aim and tab.is_enabled("Roll")
}

test "a tap on the ball that slips toward the middle doesn't roll it, on a phone" {
  tab = open_game()
  tab.resize(360, 740)
  set_aim(tab, straight_across)
  edge = pixel_of(tab, Vector { x: -333.0 })
  tab.finger_down(canvas, edge.x, edge.y)
  tab.finger_move(canvas, edge.x + 8.0, edge.y)
  tab.finger_up()
  expect tab.is_enabled("Roll") and aim_shown(tab) == "270 0 1"
}

fn is_untouched(tab: BrowserTab) -> Bool {
  tab.is_enabled("Roll") and clock(tab) == "9 a.m. 7 rolls left" and aim_shown(tab) == opening_aim
}

test "a pinch on the paper rolls nothing, and leaves the aim and the offer" {
  tab = open_game()
  tab.resize(390, 800)
  load_sheet(tab, first_visits[0], [at_the_letter, at_the_heart])
  tab.tap("Next caller")
  wait(1s)
  tab.finger_down(canvas, 163.0, 183.0)
  tab.finger_down(canvas, 203.0, 183.0, finger: 2)
  tab.finger_move(canvas, 108.0, 183.0)
  tab.finger_move(canvas, 258.0, 183.0, finger: 2)
  for finger in each([1, 2], [2, 1]) { tab.finger_up(finger: finger) }
  expect is_untouched(tab)
  tab.tap(offer)
  expect tab.texts(css(".outcome h2")) == ["A perfect reading 3 of 3 seals"]
}

test "a second finger calls off a drag, and none begins until both have left the table" {
  tab = open_game()
  tab.resize(390, 800)
  tab.finger_down(canvas, 150.0, 150.0)
  tab.finger_move(canvas, 210.0, 150.0)
  expect aim_shown(tab) != opening_aim
  tab.finger_down(canvas, 150.0, 250.0, finger: 2)
  expect is_untouched(tab)
  tab.finger_up(finger: 2)
  tab.finger_down(canvas, 150.0, 250.0, finger: 2)
  tab.finger_move(canvas, 210.0, 250.0, finger: 2)
  for finger in each([1, 2], [2, 1]) { tab.finger_up(finger: finger) }
  expect is_untouched(tab)

  tab.finger_down(canvas, 150.0, 150.0)
  tab.finger_move(canvas, 210.0, 150.0)
  tab.finger_up()
  expect tab.is_enabled("Catch")
}

// The paper, the rim, the ball at its opening aim, and a corner.
const landings = [
  Vector { x: -100.0, y: 100.0 },
  Vector { y: 440.0 },
  Vector { x: -303.0, y: -212.0 },
  Vector { x: 470.0, y: 470.0 },
]

data Touch { is_shared: Bool = false, is_dragged: Bool = false }

// Puts down, drags and lifts up to three fingers at random, until the last has left the table.
fn touch_at_random(tab: BrowserTab, edit rng: random.Rng) -> Touch {
  var down = List<Int>(), touch = Touch {}
  loop {
    finger = 1 + rng.below(3)
    if not down.has(finger) {
      if not down.is_empty() and rng.below(2) == 0 { continue }
      at = pixel_of(tab, landings[rng.below(landings.size)])
      tab.finger_down(canvas, at.x, at.y, finger: finger)
      down.push(finger)
      if down.size > 1 { touch.is_shared = true }
    } else if rng.below(2) == 0 {
      to = pixel_of(tab, Vector { x: F64(rng.below(200)), y: -F64(rng.below(200)) })
      tab.finger_move(canvas, to.x, to.y, finger: finger)
      touch.is_dragged = true
    } else {
      tab.finger_up(finger: finger)
      down.retain(other => other != finger)
      if down.is_empty() { return touch }
    }
  }
}

test "a touch rolls the ball exactly if it's a drag that had the table to itself" {
  set_time_limit(4m)
  tab = open_game()
  tab.resize(390, 800)
  var rng = random.new(each(1, 2))
  var touches = List<Touch>()
  for _ in 0..16 {
    touch = touch_at_random(tab, edit rng)
    expect tab.is_enabled("Catch") == (touch.is_dragged and not touch.is_shared)
    if touch.is_shared { expect is_untouched(tab) }
    touches.push(touch)
    tab.press_in("Fresh sheet", "enter")
  }

  expect touches.has(Touch { is_dragged: true })
  expect touches.has(Touch { is_dragged: true, is_shared: true })
}

test "a finger shares the table even if it landed during a roll, or a key has ended its drag" {
  tab = open_game()
  tab.resize(390, 800)
  if each(true, false) { tab.press("g") }
  tab.finger_down(canvas, 150.0, 150.0)
  for key in ["c", "escape"] { tab.press(key) }
  tab.finger_down(canvas, 150.0, 250.0, finger: 2)
  tab.finger_move(canvas, 210.0, 250.0, finger: 2)
  tab.finger_up(finger: 2)
  expect tab.is_enabled("Roll") and aim_shown(tab) == opening_aim
}

test "a finger that lands beside the table calls off a drag just if it slides on" {
  tab = open_game()
  tab.resize(390, 800)
  tab.finger_down(canvas, 150.0, 150.0)
  tab.finger_move(canvas, 210.0, 150.0)
  tab.finger_down(css(".chosen"), 150.0, 10.0, finger: 2)
  slides_on = each(true, false)
  tab.finger_move(canvas, 150.0, if slides_on { 100.0 } else { -60.0 }, finger: 2)
  tab.finger_up()
  tab.finger_up(finger: 2)
  expect if slides_on { is_untouched(tab) } else { tab.is_enabled("Catch") }
}

test "fingers that were interrupted, or lifted behind a dialog or on another page, hold up no drag" {
  set_time_limit(120s)
  tab = open_game()
  tab.resize(390, 800)
  tab.finger_down(canvas, 150.0, 150.0)
  tab.finger_down(canvas, 150.0, 250.0, finger: 2)
  match each("interrupted", "dialog", "page") {
    "interrupted" => tab.cancel_touch()
    "dialog" => {
      tab.press_in("How to play", "enter")
      for finger in [1, 2] { tab.finger_up(finger: finger) }
      tab.press("escape")
    }
    else => {
      tab.visit("/elsewhere")
      for finger in [1, 2] { tab.finger_up(finger: finger) }
      tab.back()
    }
  }

  tab.finger_down(canvas, 150.0, 150.0, finger: 3)
  tab.finger_move(canvas, 210.0, 150.0, finger: 3)
  tab.finger_up(finger: 3)
  expect tab.is_enabled("Catch")
}
