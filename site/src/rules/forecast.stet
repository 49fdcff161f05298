// What the crystal shows of a roll before it's made. It plays the roll on a copy of the reading,
// so it can't disagree with the real one.
import ./ball { Aim, ticks_per_second }
import ./reading { Reading }
import ./sheet { Heat, Sheet }
import ./symbol { Symbol }
import ./vector { Vector }

const ticks_between_glimpses = 4

// Where the focus will be. It has no heat if it will be out, or off the paper.
pub data Glimpse { at: Vector, heat: Heat? }

// `sheet` is as it will be when the foresight runs out, and `singes` is what's singed on the way.
pub data Forecast { path: List<Glimpse>, sheet: Sheet, singes: List<Symbol>, is_whole: Bool }

pub fn foresee(reading: Reading, aim: Aim, seconds: Int) -> Forecast {
  var future = copy reading, path = List<Glimpse>()
  future.roll(aim)
  for tick in 0..seconds * ticks_per_second {
    future.tick()
    ball = future.ball else break
    if tick % ticks_between_glimpses == 0 {
      path.push(Glimpse { at: future.sun().focus_of(ball.at), heat: future.mark_from(ball)?.heat })
    }
  }

  singes = future.sheet.singed.filter(symbol => not reading.sheet.singed.has(symbol))
  Forecast { path, singes, is_whole: not future.is_rolling(), sheet: future.sheet }
}
