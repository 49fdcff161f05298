// What the crystal shows of a roll before it's made. It plays the roll on a copy of the reading,
// so it can't disagree with the real one.
import ./ball { Aim, ticks_per_second }
import ./reading { Reading, after_roll, after_ticks, stays_settled }
import ./sheet { Heat, Sheet }
import ./symbol { Symbol }
import ./vector { Vector }

const ticks_between_glimpses = 4

// Where the focus will be. It has no heat if it will be out, or off the paper.
pub data Glimpse { at: Vector, heat: Heat? }

// `sheet` is as it will be when the foresight runs out, and `singes` is what's singed on the way.
pub data Forecast { path: List<Glimpse>, sheet: Sheet, singes: List<Symbol>, is_whole: Bool }

pub fn foresee(reading: Reading, aim: Aim, seconds: Int) -> Forecast {
  // It shows the real roll as it will stand after just that many seconds.
  spec real = after_ticks(after_roll(reading, aim), 120 * seconds)
  claim identical(result.sheet, real.sheet) and result.is_whole == (real.ball is none)
  claim every symbol: Symbol {
    result.singes.has(symbol) == (reading.sheet.heat(symbol) <= 451 < result.sheet.heat(symbol))
  }

  var future = copy reading, path = List<Glimpse>()
  future.roll(aim)
  for tick in 0..seconds * ticks_per_second {
    invariant identical(future, after_ticks(after_roll(reading, aim), tick))

    future.tick()
    proof stays_settled(after_roll(reading, aim), tick + 1, 120 * seconds)
    ball = future.ball else break
    if tick % ticks_between_glimpses == 0 {
      path.push(Glimpse { at: future.sun().focus_of(ball.at), heat: future.mark_from(ball)?.heat })
    }
  }

  prove identical(future, real)
  singes = future.sheet.singed_since(reading.sheet)
  Forecast { path, singes, is_whole: not future.is_rolling(), sheet: future.sheet }
}
