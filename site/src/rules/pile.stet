// A tab's sheets: the one on the table, and the last one that was replaced after a roll.
import json { Json }
import ./ball { Aim }
import ./sitting { Roll, Sitting }
import ./visit { Visit }

pub type Pile { pub readonly on_table: Sitting, pub readonly held: Sitting? = none }
  // Only a sheet that has had a roll is held, and only while the one on the table has had none.
  claim if @held is some(held) { held.rolls.size > 0 and @on_table.rolls.size == 0 }
  // No one step loses a roll of the sheet on the table, even a step that's added later.
  claim every method {
    if old @on_table.rolls.size > 0 {
      carries_on(@on_table, old @on_table) or identical(@held, some(old @on_table))
    }
  }

pub Pile is Json {
  is_saved = true
  version = 2
  fn upgrade(take old: Sitting) -> Pile { Pile(old) }
}

// It's the same sheet, with all the rolls that it had. Only the last of them can have gained a
// catch.
spec fn carries_on(later: Sitting, earlier: Sitting) -> Bool {
  identical(later, Sitting { ..earlier, rolls: later.rolls }) and every i, roll in earlier.rolls {
    if i == earlier.rolls.size - 1 and roll.caught_after is none {
      later.rolls.get(i)?.aim == roll.aim
    } else {
      later.rolls.get(i) == roll
    }
  }
}

pub fn Pile.new(take on_table: Sitting) -> Pile {
  claim identical(result.on_table, on_table) and result.held is none

  Pile { on_table }
}

// This is false if it was saved by a version of the game that had other visits.
pub fn Pile.has_known_visits(self) -> Bool {
  @on_table.visit() is not none and (@held is none or @held?.visit() is not none)
}

pub fn Pile.deal(edit self, visit: Visit) {
  claim identical(@on_table, Sitting(visit, []))
  claim identical(@held, if old @on_table.rolls.size > 0 { some(old @on_table) } else { old @held })

  replaced = replace(edit @on_table, Sitting(visit, []))
  if not replaced.rolls.is_empty() { @held = replaced }
}

pub fn Pile.add_roll(edit self, aim: Aim) {
  claim @on_table.rolls == old @on_table.rolls + [Roll(aim)] and @held is none
  claim carries_on(@on_table, old @on_table)

  @on_table.rolls.push(Roll(aim))
  @held = none
}

// Notes that the latest roll was caught after this many ticks.
pub fn Pile.add_catch(edit self, ticks: Size) {
  require @on_table.rolls.last() is some(roll) and roll.caught_after is none
  claim @on_table.rolls.last()?.caught_after == ticks and @held is none
  claim carries_on(@on_table, old @on_table) and @on_table.rolls.size == old @on_table.rolls.size

  @on_table.rolls[@on_table.rolls.size - 1].caught_after = ticks
}

pub fn Pile.bring_back(edit self) {
  claim identical(@on_table, (old @held) else old @on_table) and @held is none

  @on_table = @held.take() else return
}
