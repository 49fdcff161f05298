// Turns a pointer's place, or a press of a key, into an aim.
import ./ball { Aim, ball_radius }
import ./vector { Vector }

// The arrow grows by this much for each percent of push.
const length_per_push = 4.5

pub fn arrow_tip(aim: Aim) -> Vector {
  aim.start() + aim.direction() * (ball_radius + length_per_push * F64(aim.push))
}

// The aim from the same place whose arrow ends nearest to `point`.
pub fn pointed_at(aim: Aim, point: Vector) -> Aim {
  arrow = point - aim.start()
  turn = (arrow.bearing() - F64(aim.place)).floor_mod(360.0) - 180.0
  push = (arrow.length() - ball_radius) / length_per_push
  Aim {
    ..aim,
    turn: turn.round().to_int_clamped(-85, 85),
    push: push.round().to_int_clamped(1, 100),
  }
}

// The same aim, from the place on the rim that's nearest to `point`.
pub fn carried_to(aim: Aim, point: Vector) -> Aim {
  Aim { ..aim, place: point.bearing().round().to_int_clamped(-180, 180).floor_mod(360) }
}

pub fn nudged(aim: Aim, place: Int = 0, turn: Int = 0, push: Int = 0) -> Aim {
  Aim {
    place: (aim.place + place).floor_mod(360),
    turn: (aim.turn + turn).clamp(-85, 85),
    push: (aim.push + push).clamp(1, 100),
  }
}
