import random
import test_tabs { BrowserTab, wait }
import ../rules/ball { Aim }
import ../rules/reading { Reading }
import ../rules/visits { first_visits }
import ../testing/aims { any_aim, straight_across }
import ../testing/model { play, reading_after }
import ../testing/player { let_in, open_game, roll, set_aim }
import ../testing/screen { color_of }

with test_tabs

// After as many rolls, two such tabs have the same light and dots, and differ only in their marks.
fn tab_after(aims: [Aim]) -> BrowserTab {
  tab = open_game()
  for aim in aims { roll(tab, aim) }
  set_aim(tab, straight_across)
  wait(1s)
  tab
}

fn darkening(scorched: BrowserTab, clean: BrowserTab, point: Vector) -> Int {
  color_of(clean, point).r - color_of(scorched, point).r
}

test "the line breaks at a shadow, and even at the tip of one" {
  set_time_limit(120s)
  aim = Aim { place: 182, turn: 14, push: 49 }
  (scorched, clean) = (tab_after([aim]), tab_after([straight_across]))

  // The focus clips the bell's lip on its way down, and crosses more of the bell on its way back.
  marks = reading_after([aim]).sheet.marks
  for (i, width) in [(247, 9.7), (345, 44.0)] {
    (out, back) = (marks[i - 1].at, marks[i].at)
    expect out.distance_to(back).is_near(width, 0.1)
    expect darkening(scorched, clean, marks[i - 3].at) > 15
    expect darkening(scorched, clean, (out + back) / 2.0) <= 2
    expect darkening(scorched, clean, marks[i + 2].at) > 15
  }
}

test "a fast line in sunlight has no breaks between its marks" {
  set_time_limit(120s)
  aim = Aim { place: 180, turn: 0, push: 100 }
  (scorched, clean) = (tab_after([aim]), tab_after([straight_across]))
  marks = reading_after([aim]).sheet.marks
  for i in 5..12 {
    expect darkening(scorched, clean, (marks[i - 1].at + marks[i].at) / 2.0) > 8
  }
}

test "marks show with reduced motion too, and are just as dark after a later roll" {
  set_time_limit(120s)
  tab = open_game()
  tab.set_reduced_motion(true)
  tab.click("Fresh sheet")
  aim = Aim { place: 253, turn: 3, push: 58 }
  roll(tab, aim)
  set_aim(tab, straight_across)
  wait(1s)

  // The dish's shading turns with the sun, but leaves this stretch of the line clear at both hours.
  stretch = Vector { x: 115.0, y: 78.0 }
  marks = reading_after([aim]).sheet.marks.filter(mark => mark.at.distance_to(stretch) < 15.0)
  colors = marks.map(mark => color_of(tab, mark.at))
  expect colors.size > 4 and colors.all(color => color.r < 200)

  roll(tab, straight_across)
  expect marks.map(mark => color_of(tab, mark.at)) == colors
}

test "a slow blot doesn't spread into a shadow, and a fast line doesn't cross its tip" {
  set_time_limit(120s)
  (aim, shaded) = each(
    (Aim { place: 292, turn: 79, push: 55 }, Vector { x: -103.2, y: 119.5 }),
    (Aim { place: 309, turn: 23, push: 98 }, Vector { x: -60.0, y: 45.6 }),
  )
  reading = reading_after([])
  expect reading.sun().is_hidden_from(shaded, reading.ornaments)
  expect darkening(tab_after([aim]), tab_after([straight_across]), shaded) <= 2
}

// One roll's marks, and the reading as it was before them, which has their sun.
data Trail { before: Reading, marks: List<Mark> }

// A pixel at the very edge of the light is partly in it, so this looks all round the point.
fn Trail.lights(self, point: Vector) -> Bool {
  around(point, 2.5).any(near => {
    near.length() <= 410.0 and not @before.sun().is_hidden_from(near, @before.ornaments)
  })
}

fn Trail.could_darken(self, point: Vector) -> Bool {
  @lights(point) and @marks.any(mark => mark.at.distance_to(point) < 16.0)
}

// Some of the places where the focus lingered, clear of any shadow's edge and of the gauges.
fn Trail.slow_spots(self) -> List<Vector> {
  spots = @marks.filter(mark => mark.heat >= 16).map(mark => mark.at)
  spots.chunks(8).map(run => run[0]).filter(spot => {
    around(spot, 2.5).all(near => not @before.sun().is_hidden_from(near, @before.ornaments))
      and @before.sheet.rings.all((_, ring) => ring.center.distance_to(spot) > 70.0)
  })
}

fn around(point: Vector, radius: F64) -> List<Vector> {
  List.filled_by(8, i => point + Vector.toward(45.0 * F64(i), length: radius))
}

// Points just beside a mark that no roll's light reached. The tabs' gauges differ, so none is near
// a ring.
fn unlit_points(trails: [Trail]) -> List<Vector> {
  beside = trails.flat_map(trail => {
    trail.marks.flat_map(mark => around(mark.at, 4.5)).filter(point => not trail.lights(point))
  })

  beside.filter(point => {
    trails[0].before.sheet.rings.all((_, ring) => ring.center.distance_to(point) > 70.0)
      and not trails.any(trail => trail.could_darken(point))
  })
}

// Makes a roll both on the page and in `reading`.
fn leave_trail(tab: BrowserTab, edit reading: Reading, aim: Aim) -> Trail {
  roll(tab, aim)
  set_aim(tab, straight_across)
  before = copy reading
  play(edit reading, aim)
  Trail { marks: reading.sheet.marks[before.sheet.marks.size..], before }
}

test "random rolls char the paper where they linger, and only where their hour's sun fell" {
  set_time_limit(4m)
  (one, other) = (open_game(), open_game())
  for tab in [one, other] { let_in(tab, "The Fortune Teller, 0 of 3 seals") }

  var readings = List.filled(2, first_visits[6].deal.lay_out())
  var rng = random.new(1), trails = List<Trail>(), seen = List<Vector>(), darkened = 0, charred = 0
  for _ in 0..5 {
    for i, tab in [one, other] {
      trails.push(leave_trail(tab, edit readings[i], any_aim(edit rng)))
    }

    // This lets the smoke clear.
    wait(3s)
    points = unlit_points(trails)
    darkened += points.count(point => darkening(one, other, point).abs() > 2)
    seen.extend(points)
    for i, tab in [one, other] {
      spots = trails[trails.size - 2 + i].slow_spots()
      expect spots.all(spot => color_of(tab, spot).r < 120)
      charred += spots.size
    }
  }

  expect seen.count(point => point.length() < 410.0) > 30
  expect seen.count(point => point.length() > 410.0) > 3
  expect darkened == 0 and charred > 100
}
