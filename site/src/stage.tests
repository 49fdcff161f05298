import test_tabs { BrowserTab, css, wait }
import ./rules/ball { Aim }
import ./rules/vector { Vector }
import ./rules/visits { first_visits }
import ./testing/aims { at_the_heart, at_the_letter, straight_across }
import ./testing/model { reading_after, ring_of }
import ./testing/player { open_game, roll, set_aim, start_rolling }
import ./testing/screen { canvas, clock, color_of, pixel_of }

with test_tabs

test "chosen symbols are printed on gold, and the rest on gray" {
  tab = open_game()
  for symbol, ring in reading_after([]).sheet.rings {
    color = color_of(tab, ring.center + Vector { y: 33.0 })
    expect (color.r - color.b > 50) == (symbol is :letter | :heart)
  }
}

test "the focus is a white spot beside the ball, away from the sun" {
  tab = open_game()
  set_aim(tab, Aim { place: 270, turn: 0, push: 1 })
  wait(1s)
  expect color_of(tab, Vector { x: -370.0 + 68.3, y: 18.3 }).b > 235
}

test "the paper is charred where the ball was slow, and stays so through a wait and a resize" {
  tab = open_game()
  marks = reading_after([at_the_letter]).sheet.marks
  slowest = marks[marks.size - 1].at
  fastest = marks.min_by(mark => mark.heat)?.at else panic("there are no marks")
  expect color_of(tab, slowest).r > 140

  roll(tab, at_the_letter)
  charred = color_of(tab, slowest)
  expect charred.r < 40 and 110 < color_of(tab, fastest).r < 230
  wait(10s)
  expect color_of(tab, slowest) == charred
  tab.resize(390, 800)
  wait(1s)
  expect color_of(tab, slowest).r < 40
}

test "the sun and the shadow move on after a roll, and not during it" {
  tab = open_game()
  sun_at_nine = Vector.toward(-75.0, length: 446.0)
  sun_at_ten = Vector.toward(-50.0, length: 446.0)
  start_rolling(tab, at_the_letter)
  wait(3s)
  expect tab.is_disabled("Roll") and clock(tab) == "9 a.m. 7 rolls left"
  expect color_of(tab, sun_at_nine).b > 220 and color_of(tab, sun_at_ten).b < 120

  later = reading_after([at_the_letter])
  shadow = later.sun().shadow_of(later.ornaments[0]) + Vector { x: -20.0, y: 30.0 }
  expect later.sun().is_hidden_from(shadow, later.ornaments) and color_of(tab, shadow).r > 215
  wait(8s)
  expect clock(tab) == "10 a.m. 6 rolls left" and 160 < color_of(tab, shadow).r < 190
  expect color_of(tab, sun_at_nine).b < 120 and color_of(tab, sun_at_ten).b > 220
}

test "only a singed symbol's ring is charred right across" {
  tab = open_game()
  roll(tab, at_the_letter)
  corner = Vector { x: 8.0, y: 32.0 }
  expect color_of(tab, ring_of(:letter) + corner).r < 90
  expect color_of(tab, ring_of(:acorn) + corner).r > 200
}

test "a ring's arc and its bar in the list both show the share of 451" {
  tab = open_game()
  roll(tab, at_the_letter)
  set_aim(tab, Aim { place: 270, turn: 0, push: 1 })
  wait(1s)

  // 93 of 451 is 20%, or 74 degrees of the circle.
  expect tab.texts(css(".others li"))[2] == "Crown 93°"
  bar = tab.bounding_box(css(".others li:nth-child(3) .gauge span")).width
  track = tab.bounding_box(css(".others li:nth-child(3) .gauge")).width
  expect (bar / track).is_near(0.2, 0.01)
  expect color_of(tab, ring_of(:crown) + Vector.toward(68.0, length: 38.5)).r < 90
  expect color_of(tab, ring_of(:crown) + Vector.toward(86.0, length: 38.5)).r > 170
}

test "the dots lie where the roll then burns, and just the symbol that it singes glows" {
  tab = open_game()
  set_aim(tab, at_the_letter)
  wait(1s)
  marks = reading_after([at_the_letter]).sheet.marks
  dot = color_of(tab, marks[marks.size - 1].at)
  expect dot.r < 60 and dot.g > 110

  beside = Vector { x: -44.0, y: 14.0 } * 1.13
  expect color_of(tab, ring_of(:letter) + beside).b < 150
  expect color_of(tab, ring_of(:heart) + beside).b > 170
}

test "the focus is out while it lies in a shadow" {
  tab = open_game()
  tab.click("Callers")
  tab.click("The Fortune Teller, 0 of 3 seals")
  reading = first_visits[6].deal.lay_out()
  sun = reading.sun()
  aims = List.filled_by(360, place => Aim { place, turn: 0, push: 1 })
  shaded = aims.filter(aim => sun.is_hidden_from(sun.focus_of(aim.start()), reading.ornaments))
  set_aim(tab, shaded[shaded.size / 2])
  wait(1s)
  expect color_of(tab, sun.focus_of(shaded[shaded.size / 2].start())).b < 190
}

test "the focus is out while a shadow lies on the ball's center alone" {
  tab = open_game()
  tab.click("Callers")
  tab.click("The Fortune Teller, 0 of 3 seals")
  reading = first_visits[6].deal.lay_out()
  sun = reading.sun()
  shaded = List.filled_by(360, place => Aim { place, turn: 0, push: 1 }).filter(aim => {
    sun.is_hidden_from(aim.start(), reading.ornaments)
      and not sun.is_hidden_from(sun.focus_of(aim.start()), reading.ornaments)
  })

  aim = shaded[shaded.size / 2]
  set_aim(tab, aim)
  wait(1s)
  expect color_of(tab, sun.focus_of(aim.start())).b < 190
}

test "a dashed outline lies where the shadow will be in an hour" {
  tab = open_game()
  later = reading_after([at_the_letter])
  bell = later.sun().shadow_of(later.ornaments[0])

  // The bell's lip runs along y = 46.
  expect darkest_red(tab, bell + Vector { x: -56.0, y: 45.0 }) + 12
    < darkest_red(tab, bell + Vector { x: -56.0, y: 50.0 })
}

// Looks at a patch that's 12 wide and 3 high.
fn darkest_red(tab: BrowserTab, corner: Vector) -> Int {
  reds =
    List.filled_by(18, i => color_of(tab, corner + Vector { x: F64(i / 3 * 2), y: F64(i % 3) }).r)
  reds.min() else panic("the patch is empty")
}

test "the first symbol's badge has the upright stroke of a 1" {
  tab = open_game()
  roll(tab, at_the_letter)

  // This takes the forecast's dots off the badge.
  set_aim(tab, Aim { place: 270, turn: 0, push: 1 })
  wait(1s)
  badge = ring_of(:letter) + Vector.toward(45.0, length: 45.0)
  for y in [-4.0, -1.0, 2.0] { expect color_of(tab, badge + Vector { y }).r < 150 }
  for x in [-5.0, 5.0] { expect color_of(tab, badge + Vector { x }).r > 230 }
}

// A figure's shape depends on the machine's fonts, so this compares one badge with another.
test "a symbol's badge has another figure when it's singed second" {
  set_time_limit(120s)
  tab = open_game()
  roll(tab, Aim { place: 253, turn: 3, push: 58 })
  set_aim(tab, straight_across)
  wait(1s)
  as_first = ink_on_badge(tab, ring_of(:heart))

  tab.click("Fresh sheet")
  roll(tab, at_the_letter)
  roll(tab, at_the_heart)
  as_second = ink_on_badge(tab, ring_of(:heart))
  expect as_first.has(true) and as_second.has(true) and as_second != as_first
}

fn ink_on_badge(tab: BrowserTab, center: Vector) -> List<Bool> {
  corner = center + Vector.toward(45.0, length: 45.0) - 4.0
  List.filled_by(
    25,
    i => color_of(tab, corner + Vector { x: F64(i % 5), y: F64(i / 5) } * 2.0).r < 150,
  )
}

test "a name on the paper is as large on a phone as on a desktop" {
  set_time_limit(120s)
  tab = open_game()
  set_aim(tab, straight_across)
  widths = [(1280, 800), (390, 800), (844, 390)].map(((width, height)) => {
    tab.resize(width, height)
    wait(1s)
    name_width(tab, ring_of(:acorn))
  })

  expect widths[0] >= 28 and widths.all(width => (width - widths[0]).abs() <= 3)
}

// How many pixels of the screen the blue name under this ring spans.
fn name_width(tab: BrowserTab, center: Vector) -> Int {
  size = 12_000.0 / tab.bounding_box(canvas).width
  middle = pixel_of(tab, center + Vector { y: 52.0 + size / 2.0 })
  inked = List.filled_by(50, x => x).filter(x => {
    [0.0, 3.0].any(y => tab.color_at(canvas, middle.x + F64(x - 25), middle.y + y).r < 150)
  })

  (inked.last() else 0) - (inked.first() else 0)
}

test "the outline is dark on the pale paper, on a phone too" {
  tab = open_game()
  tab.resize(each(1280, 390), 800)
  wait(1s)
  later = reading_after([at_the_letter])
  lip = later.sun().shadow_of(later.ornaments[0]) + Vector { x: -56.0, y: 45.0 }
  expect darkest_red(tab, lip) < 110 and darkest_red(tab, lip + Vector { y: 10.0 }) > 180
}
