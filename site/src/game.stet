// The state of play.
import ./rules/ball { Aim, ticks_per_second }
import ./rules/forecast { Forecast, foresee }
import ./rules/pile { Pile }
import ./rules/sitting { Sitting, replay }
import ./rules/visit { Visit }
import ./saved_seals
import ./saved_sheets

const opening_aim = Aim { place: 305, turn: 35, push: 45 }

// A sheet's rolls include one that's under way.
var pile = saved_sheets.load() else Pile(Sitting(saved_seals.record.first_without_a_seal(), []))

pub live visit = @pile.on_table.visit() else panic("the sheet's visit is unknown")

pub var reading = replay(@visit, @pile.on_table.rolls)
pub var aim = last_aim()

// This changes with each new sheet, so that the picture knows to start over.
pub var sheet_number = 0

// The part of a tick that's left over from the last frame.
var ticks_owed = 0.0

pub live can_roll = @reading.can_roll()
pub live is_over = @reading.is_over()
pub live can_bring_back = @pile.held is not none

pub live foreseen: Forecast? = if @can_roll {
  foresee(@reading, @aim, @visit.foresight)
} else {
  none
}

pub live next_visit = saved_seals.record.next_after(@visit)

fn last_aim() -> Aim { @pile.on_table.rolls.last()?.aim.value else opening_aim }

pub fn receive(visit: Visit) {
  @pile.deal(visit)
  saved_sheets.save(@pile)
  lay_table()
}

pub fn start_over() { receive(@visit) }

pub fn bring_back() {
  @pile.bring_back()
  saved_sheets.save(@pile)
  lay_table()
}

// Lays the table as a reload would. Any `newer` sheets take the place of this page's.
pub fn resume(take newer: Pile?) {
  if newer is some(pile) { @pile = pile }
  lay_table()
}

fn lay_table() {
  @reading = replay(@visit, @pile.on_table.rolls)
  @aim = last_aim()
  @sheet_number += 1
}

pub fn set_aim(new_aim: Aim) {
  if @can_roll { @aim = new_aim }
}

pub fn roll() {
  if not @can_roll { return }
  @reading.roll(@aim)
  @pile.add_roll(@aim)
  saved_sheets.save(@pile)
}

pub fn catch_ball() {
  if not @reading.is_rolling() { return }
  @pile.add_catch(@reading.ticks_rolled)
  @reading.catch_ball()
  saved_sheets.save(@pile)
}

pub fn advance(seconds: F64) {
  if not @reading.is_rolling() { return }
  @ticks_owed += seconds * F64(ticks_per_second)
  while @ticks_owed >= 1.0 {
    @reading.tick()
    @ticks_owed -= 1.0
  }
}

// A reading ends when its last roll settles or is caught, or is over already when it's replayed.
task save_seals {
  run while @is_over
  restart on @sheet_number

  saved_seals.award(@visit, @visit.judge(@reading).seals())
}
