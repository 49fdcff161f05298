// The state of play.
import json { Json }
import storage
import ./rules/ball { Aim, ticks_per_second }
import ./rules/caller { Caller, SealCount, callers }
import ./rules/forecast { Forecast, foresee }
import ./rules/sitting { Sitting, replay }

const opening_aim = Aim { place: 305, turn: 35, push: 45 }

// The most seals that each caller has given, by the caller's name.
data Record { best_seals: Map<Text, SealCount> = Map() }
Record is Json

live record = storage.slot("burning-glass.record", Record {})

// Each tab keeps its own sheet.
live kept = storage.slot<Sitting?>("burning-glass.sitting", none, area: :session)

pub var caller = @kept.value?.caller() else first_without_a_seal()

// The aim of each roll on this sheet, including one that's under way.
var rolls: List<Aim> = match @kept.value {
  some(saved) if saved.caller_name == @caller.name => saved.rolls
  else => []
}

pub var reading = replay(@caller, @rolls)
pub var aim = @rolls.last() else opening_aim

// This changes with each new sheet, so that the picture knows to start over.
pub var sheet_number = 0

// The part of a tick that's left over from the last frame.
var ticks_owed = 0.0

pub live can_roll = @reading.can_roll()
pub live is_over = @reading.is_over()

pub live foreseen: Forecast? = if @can_roll {
  foresee(@reading, @aim, @caller.foresight)
} else {
  none
}

pub live next_caller: Caller? = if callers.find(@caller) is some(i) {
  callers.get(i + 1)
} else {
  none
}

pub fn best_seals(visitor: Caller) -> SealCount {
  @record.value.best_seals.get(visitor.name) else 0
}

fn first_without_a_seal() -> Caller {
  callers.first_where(each => best_seals(each) == 0) else callers[0]
}

pub fn receive(take visitor: Caller) {
  @caller = visitor
  start_over()
}

pub fn start_over() {
  @reading = @caller.deal.lay_out()
  @aim = opening_aim
  @sheet_number += 1
  @rolls.clear()
  keep_sheet()
}

pub fn set_aim(new_aim: Aim) {
  if @can_roll { @aim = new_aim }
}

pub fn roll() {
  if not @can_roll { return }
  @reading.roll(@aim)
  @rolls.push(@aim)
  keep_sheet()
}

fn keep_sheet() { @kept.set(Sitting(@caller, @rolls)) }

pub fn advance(seconds: F64) {
  if not @reading.is_rolling() { return }
  @ticks_owed += seconds * F64(ticks_per_second)
  while @ticks_owed >= 1.0 {
    @reading.tick()
    @ticks_owed -= 1.0
  }

  if @reading.is_over() { save_seals() }
}

// The last roll may have been cut short by a reload, and ended in the replay.
task save_replayed_seals {
  if @is_over { save_seals() }
}

fn save_seals() {
  (name, seals) = (copy @caller.name, @caller.judge(@reading).seals())
  @record.change(it => it.best_seals[name] = max(it.best_seals.get(name) else 0, seals))
}
