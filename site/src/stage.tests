import test_tabs { wait }
import ./player { at_the_letter, clock, color_of, open_game, reading_after, ring_of, roll, set_aim }
import ./rules/ball { Aim }
import ./rules/vector { Vector }

with test_tabs

test "chosen symbols are printed on gold, and the rest on gray" {
  tab = open_game()
  for symbol, ring in reading_after([]).sheet.rings {
    color = color_of(tab, ring.center + Vector { y: 33.0 })
    expect (color.r - color.b > 50) == (symbol is :letter | :heart)
  }
}

test "the focus is a white spot beside the ball, away from the sun" {
  tab = open_game()
  set_aim(tab, Aim { place: 270, turn: 0, push: 1 })
  wait(1s)
  expect color_of(tab, Vector { x: -370.0 + 68.3, y: 18.3 }).b > 235
}

test "the paper is charred where the ball was slow, and stays so through a wait and a resize" {
  tab = open_game()
  marks = reading_after([at_the_letter]).sheet.marks
  slowest = marks[marks.size - 1].at
  fastest = marks.min_by(mark => mark.heat)?.at else panic("there are no marks")
  expect color_of(tab, slowest).r > 140

  roll(tab, at_the_letter)
  charred = color_of(tab, slowest)
  expect charred.r < 40 and 110 < color_of(tab, fastest).r < 230
  wait(10s)
  expect color_of(tab, slowest) == charred
  tab.resize(390, 800)
  wait(1s)
  expect color_of(tab, slowest).r < 40
}

test "the sun and the shadow move on after a roll, and not during it" {
  tab = open_game()
  sun_at_nine = Vector.toward(-75.0, length: 446.0)
  sun_at_ten = Vector.toward(-50.0, length: 446.0)
  set_aim(tab, at_the_letter)
  tab.click("Roll")
  wait(3s)
  expect tab.is_disabled("Roll") and clock(tab) == "9 a.m. 7 rolls left"
  expect color_of(tab, sun_at_nine).b > 220 and color_of(tab, sun_at_ten).b < 120

  later = reading_after([at_the_letter])
  shadow = later.sun().shadow_of(later.ornaments[0]) + Vector { x: -20.0, y: 30.0 }
  expect later.sun().is_hidden_from(shadow, later.ornaments) and color_of(tab, shadow).r > 215
  wait(8s)
  expect clock(tab) == "10 a.m. 6 rolls left" and 160 < color_of(tab, shadow).r < 190
  expect color_of(tab, sun_at_nine).b < 120 and color_of(tab, sun_at_ten).b > 220
}

test "only a singed symbol's ring is charred right across" {
  tab = open_game()
  roll(tab, at_the_letter)
  corner = Vector { x: 8.0, y: 32.0 }
  expect color_of(tab, ring_of(:letter) + corner).r < 90
  expect color_of(tab, ring_of(:acorn) + corner).r > 200
}
