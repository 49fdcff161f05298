// The state of play.
import ./rules/ball { Aim, ticks_per_second }
import ./rules/caller { callers }
import ./rules/forecast { Forecast, foresee }

const opening_aim = Aim { place: 305, turn: 35, push: 45 }

pub var caller = callers[0]
pub var reading = callers[0].deal.lay_out()
pub var aim = opening_aim

// The part of a tick that's left over from the last frame.
var ticks_owed = 0.0

pub live can_roll = @reading.can_roll()
pub live is_over = @reading.is_over()

pub live foreseen: Forecast? = if @can_roll {
  foresee(@reading, @aim, @caller.foresight)
} else {
  none
}

pub fn set_aim(new_aim: Aim) {
  if @can_roll { @aim = new_aim }
}

pub fn roll() { @reading.roll(@aim) }

pub fn advance(seconds: F64) {
  if not @reading.is_rolling() { return }
  @ticks_owed += seconds * F64(ticks_per_second)
  while @ticks_owed >= 1.0 {
    @reading.tick()
    @ticks_owed -= 1.0
  }
}
