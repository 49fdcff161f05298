// Rolls the ball from every aim, since one that never settled would hang the day. Stet's floats
// have the same bits on every machine, so these are just the rolls that a browser makes.
import parallel
import /site/src/rules/ball { Aim, Ball, Place, Push, Turn, ticks_per_second }

// The Postmistress's foresight is this long, and is meant to show the whole of any roll.
const most_seconds = 11

// These follow the types, so that widening one of them widens the run.
const candidates = List.filled_by(2001, i => i - 1000)
const places = candidates.filter_map(number => Place.of(number))
const turns = candidates.filter_map(number => Turn.of(number))
const pushes = candidates.filter_map(number => Push.of(number))

type Fault = leaves_the_table | rolls_too_long | stops_on_the_slope

data Roll { aim: Aim, ball: Ball }

// The balls roll side by side, which is twice as fast as one after another.
fn faults_from(place: Place) -> List<(Aim, Fault)> {
  aims = turns.flat_map(turn => pushes.map(push => Aim { place, turn, push }))
  var rolls = aims.map(aim => Roll { aim, ball: Ball.launched(aim) })
  var faults = List<(Aim, Fault)>()
  for _ in 0..most_seconds * ticks_per_second {
    for edit roll in rolls { roll.ball = roll.ball.after_tick() }
    for i in reverse 0..rolls.size {
      ball = rolls[i].ball
      if not (ball.at.length() <= 370.001) {
        faults.push((rolls.swap_remove(i).aim, :leaves_the_table))
      } else if ball.has_settled() {
        aim = rolls.swap_remove(i).aim
        if ball.at.length() >= 45.0 { faults.push((aim, :stops_on_the_slope)) }
      }
    }
  }

  faults + rolls.map(roll => (roll.aim, Fault.rolls_too_long))
}

fn main() -> u8 {
  faults = parallel.map(places, faults_from).flat_map(each => each)
  for (aim, fault) in faults[..min(faults.size, 10)] {
    Console.print("place {aim.place}, turn {aim.turn}, push {aim.push}: {fault.name}")
  }

  aim_count = places.size * turns.size * pushes.size
  Console.print("{faults.size.with_commas()} of {aim_count.with_commas()} aims went wrong.")
  if faults.is_empty() { 0 } else { 1 }
}
