import ../testing/aims { at_the_heart, at_the_letter }
import ../testing/model { let_settle, play, play_and_catch }
import ./deal { Deal }
import ./order { Slip }
import ./sheet { Ring }
import ./symbol { Symbol }
import ./vector { Vector }
import ./visits { first_visits }

// At 9 o'clock this sends the focus up and down the line x = 68. It first turns at y = -287.
const straight_up = Aim { place: 180, turn: 0, push: 1 }
const top_of_swing = Vector { x: 68.0, y: -287.0 }
const on_the_way = Vector { x: 68.0, y: -30.0 }
const out_of_the_way = Vector { x: -300.0 }

fn with_heart_at(center: Vector, take ornaments: List<Ornament> = []) -> Reading {
  var rings = Map<Symbol, Ring>()
  rings[:heart] = Ring { center, is_chosen: true }
  Reading(Sheet(rings), ornaments)
}

fn bell_shading(point: Vector) -> Ornament {
  drift = Sun.at(9.0).shadow_of(Ornament { shape: :bell, at_noon: Vector {} })
  Ornament { shape: :bell, at_noon: point - drift }
}

test "a symbol where the focus turns is singed, and the reading ends once the ball settles" {
  var reading = with_heart_at(top_of_swing)
  reading.roll(straight_up)
  for _ in 0..240 { reading.tick() }
  expect reading.sheet.singed == [:heart] and not reading.is_over() and reading.hour() == 9
  let_settle(edit reading)
  expect reading.is_over() and not reading.can_roll() and reading.hour() == 10
}

test "a symbol that the focus hurries across is only warmed" {
  var reading = with_heart_at(on_the_way)
  reading.roll(straight_up)
  for _ in 0..150 { reading.tick() }

  // At about 800 a second, 84 across takes 12 or 13 ticks, of 5 degrees each.
  expect 60 <= reading.sheet.heat(:heart) <= 65
}

test "a shadow spares the symbol under it, and leaves a gap in the line" {
  var reading = with_heart_at(top_of_swing, ornaments: [bell_shading(top_of_swing)])
  play(edit reading, straight_up)
  expect reading.sheet.heat(:heart) == 0 and reading.sheet.marks.size > 500
  expect reading.sheet.marks.all(mark => mark.at.y > -241.0)
}

test "the day ends after seven rolls" {
  var reading = with_heart_at(out_of_the_way)
  for hour in 9..=15 {
    expect reading.hour() == hour and reading.can_roll()
    play(edit reading, straight_up)
  }

  reading.roll(straight_up)
  expect reading.is_over() and not reading.is_rolling()
}

test "every roll of the day moves the sun on, and the focus and the shadows with it" {
  var reading = with_heart_at(out_of_the_way)
  bell = bell_shading(on_the_way)
  for _ in 0..7 {
    before = reading.sun()
    play(edit reading, straight_up)
    after = reading.sun()
    expect after.bearing == before.bearing + 25.0
    expect after.focus_of(Vector {}).distance_to(before.focus_of(Vector {})) > 20.0
    expect after.shadow_of(bell).distance_to(before.shadow_of(bell)) > 60.0
  }
}

test "no mark is ever made in a shadow or off the paper" (aim: Aim) {
  var reading = with_heart_at(out_of_the_way, ornaments: [bell_shading(on_the_way)])
  play(edit reading, aim)
  for mark in reading.sheet.marks {
    expect mark.at.length() <= 410.0 and mark.at.distance_to(on_the_way) > 35.0
  }
}

test "a reading goes on until the last chosen symbol is singed, and then takes no more rolls" {
  var reading = first_visits[0].deal.lay_out()
  play(edit reading, at_the_letter)
  expect reading.sheet.missing() == [:heart] and reading.can_roll()
  play(edit reading, at_the_heart)
  reading.roll(straight_up)
  expect reading.is_over() and not reading.is_rolling() and reading.rolls_done == 2
}

test "a mark is joined to the one before just if that was made a tick earlier" (aims: (Aim, Aim)) {
  var reading = first_visits[6].deal.lay_out()
  for aim in [aims.0, aims.1] {
    var previous: Vector? = none
    reading.roll(aim)
    while reading.is_rolling() {
      count = reading.sheet.marks.size
      reading.tick()
      mark = reading.sheet.marks.get(count)
      if mark is some(made) { expect made.from == previous }
      previous = mark?.at
    }
  }
}

fn letter_then_heart() -> Reading { Deal { ..first_visits[0].deal, is_ordered: true }.lay_out() }

test "the symbols fall due one by one, however warm a later one is" {
  var reading = letter_then_heart()
  expect reading.due() == :letter and first_visits[0].deal.lay_out().due() is none
  play(edit reading, at_the_letter)
  expect reading.due() == :heart and reading.sheet.heat(:heart) == 119 and reading.can_roll()
  play(edit reading, at_the_heart)
  expect reading.due() is none and reading.is_over() and reading.sheet.slip() is none
}

test "a roll that slips plays out, and is the last" {
  var reading = letter_then_heart()
  reading.roll(at_the_heart)
  while reading.is_rolling() and reading.sheet.singed.is_empty() { reading.tick() }
  expect reading.sheet.slip() == Slip { early: :heart, due: :letter } and reading.due() is none
  expect reading.is_rolling() and not reading.is_over()

  let_settle(edit reading)
  reading.roll(straight_up)
  expect reading.is_over() and not reading.is_rolling() and reading.rolls_done == 1
}

test "a roll that's caught at any tick keeps its line so far, and is spent once" (aim: Aim) {
  var left_alone = with_heart_at(out_of_the_way)
  play(edit left_alone, aim)

  // The ball hasn't moved yet at the first of these, and has settled by the last.
  ticks = each(0, 1, 200, 1320)
  var reading = with_heart_at(out_of_the_way)
  play_and_catch(edit reading, aim, ticks)
  marks = copy reading.sheet.marks
  expect marks == left_alone.sheet.marks[..marks.size] and marks.size <= ticks

  reading.catch_ball()
  for _ in 0..120 { reading.tick() }
  expect reading.sheet.marks == marks and reading.rolls_done == 1

  // A few aims do reach the Heart, and singeing it ends the reading.
  expect reading.can_roll() == (reading.sheet.heat(:heart) <= 451)
}

test "the line of the next roll isn't joined to where the ball was caught" {
  var reading = with_heart_at(out_of_the_way)
  play_and_catch(edit reading, straight_up, 60)
  expect reading.sheet.marks.size == 60
  play(edit reading, straight_up)
  expect reading.sheet.marks[60].from is none and reading.sheet.marks[60].hour == 10
}

test "a catch ends the reading after the last chosen symbol, a slip or the seventh roll" {
  var won = with_heart_at(top_of_swing), slipped = letter_then_heart()
  play_and_catch(edit won, straight_up, 240)
  play_and_catch(edit slipped, at_the_heart, 720)
  expect won.is_over() and slipped.is_over() and slipped.sheet.slip() is not none

  var spent = with_heart_at(out_of_the_way)
  for _ in 0..7 {
    expect spent.can_roll()
    play_and_catch(edit spent, straight_up, 0)
  }

  expect spent.is_over()
}
