// The state of play.
import browser
import json
import storage
import ./rules/ball { Aim, ticks_per_second }
import ./rules/forecast { Forecast, foresee }
import ./rules/pile { Pile }
import ./rules/record { Record }
import ./rules/sitting { Sitting, replay }
import ./rules/visit { Visit, SealCount }

const opening_aim = Aim { place: 305, turn: 35, push: 45 }
const pile_key = "burning-glass.sitting"

live record = storage.slot("burning-glass.record", Record {})

// Each tab keeps its own sheets. They're in one slot, so that neither is saved without the other.
live kept = storage.slot<Pile?>(pile_key, none, area: :session)

// A sheet's rolls include one that's under way.
var pile = match @kept.value {
  some(saved) if saved.has_known_visits() => saved
  else => Pile(Sitting(@record.value.first_without_a_seal(), []))
}

pub live visit = @pile.on_table.visit() else panic("the sheet's visit is unknown")

pub var reading = replay(@visit, @pile.on_table.rolls)
pub var aim = last_aim()

// This changes with each new sheet, so that the picture knows to start over.
pub var sheet_number = 0

// The part of a tick that's left over from the last frame.
var ticks_owed = 0.0

// If this isn't what's saved when Back or Forward returns here, another page has played since.
var saved_on_leaving: Text? = none

// In Chromium, a page that's kept for Back may never see another's saves, even once it's reloaded.
// But it's dropped, and loaded afresh, if a message reaches a channel that it has left open.
var open_while_away: BroadcastChannel? = none

pub live can_roll = @reading.can_roll()
pub live is_over = @reading.is_over()
pub live can_bring_back = @pile.held is not none

pub live foreseen: Forecast? = if @can_roll {
  foresee(@reading, @aim, @visit.foresight)
} else {
  none
}

pub live next_visit = @record.value.next_after(@visit)

pub fn best_seals(visit: Visit) -> SealCount { @record.value.best(visit) }
pub fn is_open(visit: Visit) -> Bool { @record.value.is_open(visit) }

fn last_aim() -> Aim { @pile.on_table.rolls.last()?.aim.value else opening_aim }

pub fn receive(visit: Visit) {
  @pile.deal(visit)
  save_pile()
  lay_table()
}

pub fn start_over() { receive(@visit) }

pub fn bring_back() {
  @pile.bring_back()
  save_pile()
  lay_table()
}

fn save_pile() {
  @kept.set(@pile)
  if @kept.has_failed { return }
  channel = BroadcastChannel(pile_key)
  channel.post_message("saved")
  channel.close()
}

pub fn leave_page() {
  @saved_on_leaving = Storage.get(:session, pile_key)

  // A page that has the only copy of its sheet mustn't be dropped.
  if @kept.has_failed { return }

  // A browser that blocks site data may refuse a channel too, and then has no saves to miss.
  @open_while_away = BroadcastChannel(pile_key) catch _ { return }
}

pub fn return_to_page() {
  if @open_while_away.take() is some(channel) { channel.close() }
  if saved_since_leaving() is some(latest) and latest.has_known_visits() { @pile = latest }
  lay_table()
}

// This doesn't ask the slot, which takes no other page's value once a save of its own has failed.
fn saved_since_leaving() -> Pile? {
  saved = try Storage.get(:session, pile_key)
  if saved == @saved_on_leaving { none } else { try json.try_decode<Pile?>(saved) }
}

fn lay_table() {
  @reading = replay(@visit, @pile.on_table.rolls)
  @aim = last_aim()
  @sheet_number += 1
  if @is_over { save_seals() }
}

pub fn set_aim(new_aim: Aim) {
  if @can_roll { @aim = new_aim }
}

pub fn roll() {
  if not @can_roll { return }
  @reading.roll(@aim)
  @pile.add_roll(@aim)
  save_pile()
}

pub fn catch_ball() {
  if not @reading.is_rolling() { return }
  @pile.add_catch(@reading.ticks_rolled)
  @reading.catch_ball()
  save_pile()
  if @is_over { save_seals() }
}

pub fn advance(seconds: F64) {
  if not @reading.is_rolling() { return }
  @ticks_owed += seconds * F64(ticks_per_second)
  while @ticks_owed >= 1.0 {
    @reading.tick()
    @ticks_owed -= 1.0
  }

  if @reading.is_over() { save_seals() }
}

// The last roll may have been cut short by a reload, and ended in the replay.
task save_replayed_seals {
  if @is_over { save_seals() }
}

fn save_seals() {
  (finished, seals) = (copy @visit, @visit.judge(@reading).seals())
  @record.change(it => it.award(finished, seals))
}
