// What's saved of a reading. The same deal and the same rolls always burn the same marks, so this
// is enough to bring the whole sheet back.
import format { Flat }
import json { Json }
import ./ball { Aim }
import ./caller { Caller, most_wishes, yourself }
import ./order { has_no_repeats }
import ./reading { Reading, after_catch, after_roll, after_ticks, stays_settled }
import ./symbol { Symbol }
import ./visits { visits }

// `caught_after` counts ticks, and is none if the ball was left alone. The aim is flat, so a roll
// that was saved as just its aim is read as one that was left alone.
pub data Roll { aim: Flat<Aim>, caught_after: Size? = none }
pub Roll is Json

pub fn Roll.new(aim: Aim) -> Roll { Roll { aim: Flat(aim) } }

fn Roll.play(self, edit reading: Reading) {
  proved require reading.ball is none

  // It's spent once, whether it's caught or it settles.
  claim reading.ball is none
  claim reading.rolls_done == old reading.rolls_done + Int((old reading).can_roll())

  // A caught roll comes back just as it was when it was caught, and burns nothing more.
  spec start = after_roll(old reading, @aim.value)
  claim if @caught_after is some(ticks) {
    identical(reading, after_catch(after_ticks(start, ticks)))
  }

  reading.roll(@aim.value)
  proof if @caught_after is some(ticks) { stays_settled(start, 0, ticks) }
  while reading.is_rolling() and @caught_after != reading.ticks_rolled {
    invariant if @caught_after is some(ticks) {
      reading.ticks_rolled <= ticks
        and identical(
          reading,
          after_ticks(start, if reading.is_rolling() { reading.ticks_rolled } else { ticks }),
        )
    }

    spec before = reading.ticks_rolled
    reading.tick()
    proof if @caught_after is some(ticks) { stays_settled(start, before + 1, ticks) }
  }

  // This does nothing if the ball has settled.
  reading.catch_ball()
}

// `wishes`, `seed` and `is_ordered` are needed for a sheet of your own, whose caller isn't listed.
pub data Sitting {
  caller_name: Text,
  wishes: List<Symbol>,
  seed: Int,
  rolls: List<Roll>,
  is_ordered: Bool = false,
} where 1 <= wishes.size <= most_wishes and (not is_ordered or has_no_repeats(wishes))

pub Sitting is Json

pub fn Sitting.new(visitor: Caller, rolls: [Roll]) -> Sitting {
  deal = visitor.deal
  Sitting {
    caller_name: visitor.title(),
    wishes: deal.chosen,
    seed: deal.seed,
    rolls,
    is_ordered: deal.is_ordered,
  }
}

// This is none if it was saved by a version of the game that had other callers.
pub fn Sitting.caller(self) -> Caller? {
  (visits + [yourself(@wishes, @seed, @is_ordered)]).first_where(
    each => each.title() == @caller_name
  )
}

// The caller's reading once the last of these rolls has ended.
pub fn replay(visitor: Caller, rolls: [Roll]) -> Reading {
  var reading = visitor.deal.lay_out()
  for roll in rolls { roll.play(edit reading) }
  reading
}
