// One day at the table with one sheet: the ball rolls, the focus burns, and the sun moves on.
import ./ball { Aim, Ball }
import ./order { first_unsinged, has_slipped }
import ./ornament { Ornament }
import ./sheet { Heat, Mark, Sheet, paper_radius }
import ./sun { Sun }
import ./symbol { Symbol }
import ./vector { Vector }

// There's one roll for each hour from 9 to 3.
pub const first_hour = 9
pub const rolls_in_a_day = 7

pub type Reading {
  pub readonly sheet: Sheet,
  pub readonly ornaments: List<Ornament>,
  pub readonly rolls_done: Int = 0,
  // This is none between rolls.
  pub readonly ball: Ball? = none,
  pub readonly ticks_rolled: Size = 0,
  // Where this roll's latest tick left a mark, if it left one.
  burning_at: Vector? = none,
}
  claim 0 <= @rolls_done <= 7
  claim @ball is none or @rolls_done < 7
  claim @ball is not none or (@ticks_rolled == 0 and @burning_at is none)
  // However a roll ends, it uses exactly one of the day's seven, and nothing else uses any.
  claim every method {
    @rolls_done == old @rolls_done + Int(old @ball is not none and @ball is none)
  }
  // Nothing burns unless a ball is rolling.
  claim every method {
    if old @ball is none { identical(@sheet, old @sheet) }
  }

pub fn Reading.new(take sheet: Sheet, take ornaments: List<Ornament>) -> Reading {
  claim result.hour() == 9 and result.rolls_done == 0 and result.ball is none
  claim identical(result.sheet, sheet) and identical(result.ornaments, ornaments)

  Reading { sheet, ornaments }
}

pub fn Reading.hour(self) -> Int { first_hour + @rolls_done }

pub fn Reading.sun(self) -> Sun {
  claim identical(result, Sun.at(F64(9 + @rolls_done)))

  Sun.at(F64(@hour()))
}

pub fn Reading.is_rolling(self) -> Bool { @ball is not none }

// There's a roll left in the day, nothing was out of turn, and a chosen symbol still needs
// singeing.
spec fn Reading.is_unfinished(self) -> Bool {
  @rolls_done < 7
    and not has_slipped(@sheet.order, @sheet.singed)
    and any symbol, ring in @sheet.rings { ring.is_chosen and @sheet.heat(symbol) <= 451 }
}

// The last roll plays out unless it's caught, so it can still singe something that should have been
// spared.
pub fn Reading.is_over(self) -> Bool {
  claim result == (@ball is none and not @is_unfinished())

  not @is_rolling()
    and (@rolls_done == rolls_in_a_day or @sheet.missing().is_empty() or @sheet.slip() is not none)
}

// The symbol to singe next. There's none without an order, after a slip, or at the end.
pub fn Reading.due(self) -> Symbol? {
  claim (result is none)
    == (@sheet.order.is_empty()
      or has_slipped(@sheet.order, @sheet.singed)
      or @sheet.missing().is_empty()
      or @rolls_done == 7)
  claim if result is some(due) {
    any rank, symbol in @sheet.order {
      symbol == due
        and @sheet.heat(due) <= 451
        and every earlier in 0..rank { @sheet.heat(@sheet.order[earlier]) > 451 }
    }
  }

  if @is_over() or @sheet.slip() is not none { return none }
  first_unsinged(@sheet.order, @sheet.singed)
}

pub fn Reading.can_roll(self) -> Bool {
  claim result == (@ball is none and @is_unfinished())

  not @is_rolling() and not @is_over()
}

pub fn Reading.roll(edit self, aim: Aim) {
  // The ball leaves as it was aimed. A roll is refused just while one is under way, or at the end.
  claim if old @ball is none and (old self).is_unfinished() {
    identical(@ball, some(Ball.launched(aim)))
  } else {
    identical(self, old self)
  }

  claim identical(self, Reading { ..old self, ball: @ball })

  // A sheet that has had a slip takes no further roll.
  claim if (old @sheet).slip() is not none { identical(self, old self) }

  if @can_roll() { @ball = Ball.launched(aim) }
}

pub fn Reading.tick(edit self) {
  // Nothing happens between rolls.
  claim if old @ball is none { identical(self, old self) }
  claim if old @ball is some(before) {
    moved = before.after_tick()
    sun = (old self).sun()
    focus = sun.focus_of(moved.at)

    // The paper darkens at the focus while the ball is in sunlight, and otherwise not at all.
    if sun.shines_through(moved.at, @ornaments) and focus.length() <= paper_radius {
      mark = Mark {
        at: focus,
        heat: heat_of(moved),
        hour: (old self).hour(),
        from: old @burning_at,
      }

      identical(@sheet.marks, old @sheet.marks + [mark])
    } else {
      identical(@sheet, old @sheet)
    }
  }

  // The next mark is joined to this tick's. The line ends at a tick with no mark, or with the roll.
  claim if @is_rolling() and @sheet.marks.size > old @sheet.marks.size {
    identical(@burning_at, @sheet.marks.last()?.at)
  } else {
    @burning_at is none
  }

  // A tick moves the sun on by an hour just if the ball settles.
  claim if old @ball is some(before) { @is_rolling() != before.after_tick().has_settled() }
  claim @rolls_done == old @rolls_done + Int((old self).is_rolling() and not @is_rolling())

  // The count of ticks is what's saved of a catch.
  claim @ticks_rolled == if @is_rolling() { old @ticks_rolled + 1 } else { 0 }

  // What has been told is never taken back.
  claim every i, symbol in old @sheet.singed { @sheet.singed.get(i) == symbol }
  claim identical(@sheet.rings, old @sheet.rings) and identical(@ornaments, old @ornaments)
  claim @sheet.order == old @sheet.order

  // Nothing that's singed later makes up for a slip, or changes which slip is named.
  claim if (old @sheet).slip() is some(slip) { @sheet.slip() == slip }

  ball = (@ball else return).after_tick()
  new_mark = @mark_from(ball)
  if new_mark is some(mark) { @sheet.scorch(mark) }
  if ball.has_settled() {
    @end_roll()
  } else {
    @ball = ball
    @ticks_rolled += 1
    @burning_at = new_mark?.at
  }
}

pub fn Reading.catch_ball(edit self) {
  // The roll is over and spent, and the paper is just as it was.
  claim @ball is none and @hour() == (old self).hour() + Int((old self).is_rolling())
  claim identical(@sheet, old @sheet) and identical(@ornaments, old @ornaments)

  // Between rolls there's nothing to catch.
  claim if old @ball is none { identical(self, old self) }

  if @is_rolling() { @end_roll() }
}

fn Reading.end_roll(edit self) {
  proved require @ball is not none

  @ball = none
  @ticks_rolled = 0
  @burning_at = none
  @rolls_done += 1
}

// What a ball burns in one tick at this hour. It's none in shade, or if the focus is off the paper.
pub fn Reading.mark_from(self, ball: Ball) -> Mark? {
  // Nobody sees the paper burn in a shadow, or burn from a ball that's in one.
  claim if result is some(mark) {
    not @sun().is_hidden_from(mark.at, @ornaments)
      and not @sun().is_hidden_from(ball.at, @ornaments)
  }

  // Only a shadow or the paper's edge breaks the line.
  claim if result is none {
    spot = @sun().focus_of(ball.at)
    @sun().is_hidden_from(spot, @ornaments)
      or @sun().is_hidden_from(ball.at, @ornaments)
      or not (spot.length() <= paper_radius)
  }

  sun = @sun()
  focus = sun.focus_of(ball.at)
  is_burning = sun.shines_through(ball.at, @ornaments) and focus.length() <= paper_radius
  if is_burning {
    Mark { at: focus, heat: heat_of(ball), hour: @hour(), from: @burning_at }
  } else {
    none
  }
}

fn heat_of(ball: Ball) -> Heat { heat_at(ball.speed().to_int_clamped(0, 10_000)) }

// Paper needs a moment to catch. So a slow focus gives more heat in each tick, as well as staying
// for more ticks.
fn heat_at(speed: Size) -> Heat { max(6000 / (speed + 250), 1) }

pub proof fn slower_is_never_cooler(slow: Size, fast: Size) {
  require slow <= fast
  claim heat_at(slow) >= heat_at(fast)
}

// Of two balls, the slower leaves a mark that's at least as hot, on any sheet and at any hour.
pub proof fn slower_ball_burns_as_hot(one: Reading, slow: Ball, other: Reading, fast: Ball) {
  require slow.speed() <= fast.speed()
  claim if one.mark_from(slow) is some(slow_mark) and other.mark_from(fast) is some(fast_mark) {
    slow_mark.heat >= fast_mark.heat
  }
}

// The same heat at every speed would meet the claims above, and leave nothing to aim for.
pub proof fn lingering_burns_twice_as_hot(reading: Reading, slow: Ball, fast: Ball) {
  require slow.speed() <= 100.0 and fast.speed() >= 500.0
  claim if reading.mark_from(slow) is some(slow_mark)
      and reading.mark_from(fast) is some(fast_mark) {
    slow_mark.heat >= 2 * fast_mark.heat
  }
}

pub spec fn after_ticks(reading: Reading, count: Int) -> Reading {
  if count <= 0 { reading } else { after_tick(after_ticks(reading, count - 1)) }
}

// This is why a forecast or a replay can stop early, once the ball has settled.
pub proof fn stays_settled(reading: Reading, now: Int, later: Int) {
  require 0 <= now <= later
  claim if after_ticks(reading, now).ball is none {
    identical(after_ticks(reading, later), after_ticks(reading, now))
  }

  if now < later { stays_settled(reading, now, later - 1) }
}

// A claim can't make a call that edits, so these three edit a copy.
pub fn after_roll(take reading: Reading, aim: Aim) -> Reading {
  reading.roll(aim)
  reading
}

fn after_tick(take reading: Reading) -> Reading {
  reading.tick()
  reading
}

pub fn after_catch(take reading: Reading) -> Reading {
  reading.catch_ball()
  reading
}

// However long you wait after a catch, nothing more burns and no other roll is spent.
pub proof fn a_caught_roll_is_over(reading: Reading, wait: Int) {
  require reading.is_rolling() and wait >= 0

  spec later = after_ticks(after_catch(reading), wait)
  claim identical(later.sheet, reading.sheet) and later.rolls_done == reading.rolls_done + 1

  stays_settled(after_catch(reading), 0, wait)
}
