// What's saved of a reading. The same deal and the same rolls always burn the same marks, so this
// is enough to bring the whole sheet back.
import format { Flat }
import json { Json }
import ./ball { Aim }
import ./order { has_no_repeats }
import ./reading { Reading, after_catch, after_roll, after_ticks, stays_settled }
import ./symbol { Symbol }
import ./visit { Visit, most_wishes, yourself }
import ./visits { visits }

// `caught_after` counts ticks, and is none if the ball was left alone. The aim is flat, so a roll
// that was saved as just its aim is read as one that was left alone.
pub data Roll { aim: Flat<Aim>, caught_after: Size? = none }
pub Roll is Json

pub fn Roll.new(aim: Aim) -> Roll { Roll { aim: Flat(aim) } }

fn Roll.play(self, edit reading: Reading) {
  proved require reading.ball is none

  // It's spent once, whether it's caught or it settles.
  claim reading.ball is none
  claim reading.rolls_done == old reading.rolls_done + Int((old reading).can_roll())

  // A caught roll comes back just as it was when it was caught, and burns nothing more.
  spec start = after_roll(old reading, @aim.value)
  claim if @caught_after is some(ticks) {
    identical(reading, after_catch(after_ticks(start, ticks)))
  }

  reading.roll(@aim.value)
  proof if @caught_after is some(ticks) { stays_settled(start, 0, ticks) }
  while reading.is_rolling() and @caught_after != reading.ticks_rolled {
    invariant if @caught_after is some(ticks) {
      reading.ticks_rolled <= ticks
        and identical(
          reading,
          after_ticks(start, if reading.is_rolling() { reading.ticks_rolled } else { ticks }),
        )
    }

    spec before = reading.ticks_rolled
    reading.tick()
    proof if @caught_after is some(ticks) { stays_settled(start, before + 1, ticks) }
  }

  // This does nothing if the ball has settled.
  reading.catch_ball()
}

// `wishes`, `seed` and `is_ordered` are needed for a sheet of your own, whose visit isn't listed.
pub data Sitting {
  visit_title: Text,
  wishes: List<Symbol>,
  seed: Int,
  rolls: List<Roll>,
  is_ordered: Bool = false,
} where 1 <= wishes.size <= most_wishes and (not is_ordered or has_no_repeats(wishes))

// The title keeps the key that it was first saved under, so that those sheets still open.
pub Sitting is Json { visit_title as "caller_name" }

pub fn Sitting.new(visit: Visit, rolls: [Roll]) -> Sitting {
  deal = visit.deal
  Sitting {
    visit_title: visit.title(),
    wishes: deal.chosen,
    seed: deal.seed,
    rolls,
    is_ordered: deal.is_ordered,
  }
}

// This is none if it was saved by a version of the game that had other visits.
pub fn Sitting.visit(self) -> Visit? {
  (visits + [yourself(@wishes, @seed, @is_ordered)]).first_where(
    each => each.title() == @visit_title
  )
}

// The visit's reading once the last of these rolls has ended.
pub fn replay(visit: Visit, rolls: [Roll]) -> Reading {
  var reading = visit.deal.lay_out()
  for roll in rolls { roll.play(edit reading) }
  reading
}
