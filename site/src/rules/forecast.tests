import ../testing/aims { at_the_heart, at_the_letter }
import ../testing/model { reading_after }
import ./visits { first_visits }

test "what's foreseen is how the real roll begins" (aim: Aim) {
  var reading = first_visits[6].deal.lay_out()
  forecast = foresee(reading, aim, 2)
  expect forecast.path.size == 60 and not forecast.is_whole

  reading.roll(aim)
  for _ in 0..300 { reading.tick() }
  expect forecast.sheet.marks == reading.sheet.marks[..forecast.sheet.marks.size]
  expect forecast.singes == reading.sheet.singed[..forecast.singes.size]
}

test "a symbol that's singed already isn't foreseen again" {
  forecast = foresee(reading_after([at_the_letter]), at_the_heart, 11)
  expect forecast.singes == [:heart] and forecast.is_whole
}

test "each glimpse is where the real focus will be, and has the heat that it will give" (aim: Aim) {
  var reading = first_visits[6].deal.lay_out()
  path = foresee(reading, aim, 3).path
  reading.roll(aim)
  for glimpse in path {
    count = reading.sheet.marks.size
    reading.tick()
    expect reading.ball.map(ball => reading.sun().focus_of(ball.at)) == glimpse.at
    expect reading.sheet.marks.get(count)?.heat == glimpse.heat
    for _ in 0..3 { reading.tick() }
  }
}
