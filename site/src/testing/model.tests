// Plays rolls in the plainest way, without the page. This mustn't share code with the game's
// `replay`, which it's a check on.
import ../rules/ball { Aim }
import ../rules/reading { Reading }
import ../rules/symbol { Symbol }
import ../rules/vector { Vector }
import ../rules/visit { Visit }
import ../rules/visits { first_visits }

pub fn let_settle(edit reading: Reading) {
  while reading.is_rolling() { reading.tick() }
}

pub fn play(edit reading: Reading, aim: Aim) {
  reading.roll(aim)
  let_settle(edit reading)
}

pub fn play_and_catch(edit reading: Reading, aim: Aim, ticks: Int) {
  reading.roll(aim)
  for _ in 0..ticks { reading.tick() }
  reading.catch_ball()
}

pub fn reading_after(aims: [Aim], visit: Visit = first_visits[0]) -> Reading {
  var reading = visit.deal.lay_out()
  for aim in aims { play(edit reading, aim) }
  reading
}

pub fn ring_of(symbol: Symbol) -> Vector {
  reading_after([]).sheet.rings.get(symbol)?.center else panic("that isn't on the first sheet")
}
