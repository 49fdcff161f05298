// How the ball rolls in the dish. It moves in ticks of a fixed length, so a roll comes out the same
// on every screen, and can be foreseen exactly.
import json { Json }
import ./vector { Vector }

pub const ticks_per_second = 120
pub const ball_radius = 38.0

// How far the ball's center is from the table's when it touches the rim.
pub const track_radius = 370.0

const tick_seconds = 1.0 / F64(ticks_per_second)

// The dish is steeper from top to bottom than from side to side. That's what makes the ball draw
// loops, where a round dish would give only ellipses.
pub const steepness = Vector { x: 3.3, y: 5.7 }

const friction = 145.0
const drag = 0.06
const rebound = 0.6

// Where on the rim the ball starts, as a bearing.
pub type Place = Int where 0 <= it < 360

// How many degrees clockwise of the table's middle it's sent.
pub type Turn = Int where -85 <= it <= 85

// How hard it's sent, in percent.
pub type Push = Int where 1 <= it <= 100

pub data Aim { place: Place, turn: Turn, push: Push }
pub Aim is Json

pub fn Aim.start(self) -> Vector { Vector.toward(F64(@place), length: track_radius) }
pub fn Aim.direction(self) -> Vector { Vector.toward(F64(@place + 180 + @turn)) }

pub data Ball { at: Vector, velocity: Vector }

pub fn Ball.launched(aim: Aim) -> Ball {
  Ball { at: aim.start(), velocity: aim.direction() * (60.0 + 6.4 * F64(aim.push)) }
}

pub fn Ball.speed(self) -> F64 { @velocity.length() }

fn Ball.downhill_pull(self) -> Vector { -Vector { x: steepness.x * @at.x, y: steepness.y * @at.y } }

// A ball also stops for an instant at the top of a swing, but there the slope starts it again.
pub fn Ball.has_settled(self) -> Bool { @speed() == 0.0 and @after_tick().speed() == 0.0 }

pub fn Ball.after_tick(self) -> Ball {
  velocity = slowed(@velocity + @downhill_pull() * tick_seconds)
  Ball { at: @at + velocity * tick_seconds, velocity }.kept_inside_rim()
}

fn slowed(velocity: Vector) -> Vector {
  speed = velocity.length()
  loss = (friction + drag * speed) * tick_seconds
  if speed <= loss { Vector {} } else { velocity * (1.0 - loss / speed) }
}

fn Ball.kept_inside_rim(self) -> Ball {
  if @at.length() <= track_radius { return self }
  outward = @at / @at.length()
  impact = max(@velocity.dot(outward), 0.0)
  Ball { at: outward * track_radius, velocity: @velocity - outward * (impact * (1.0 + rebound)) }
}
