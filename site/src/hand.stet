// The pointer on the table. Along the rim it carries the ball, and on the paper it draws out an
// arrow, and rolls the ball when it lets go.
import ./game
import ./paint/shapes { scene_width }
import ./rules/aiming { carried_to, pointed_at }
import ./rules/ball { Aim, ball_radius, track_radius }
import ./rules/sheet { paper_radius }
import ./rules/vector { Vector }

// A press that moves fewer pixels than this is a tap, which aims without rolling.
const tap_slack = 10.0

// A pointer that's carrying the ball puts it down, and begins to aim, inside this circle.
const aiming_radius = track_radius - 1.5 * ball_radius

type Gesture = carrying | tapping | aiming
data Grip { pointer: Int, gesture: Gesture, pressed_at: Vector, aim_before: Aim }

var grip: Grip? = none

pub fn press(event: PointerEvent) {
  is_second_finger = @grip is not none and grip_of(event) is none
  if event.button != 0 or is_second_finger or not game.can_roll { return }
  point = point_of(event)
  gesture: Gesture = if is_on_ball(point) or point.length() > paper_radius {
    :carrying
  } else {
    :tapping
  }

  @grip = Grip { pointer: event.id, gesture, pressed_at: point, aim_before: game.aim }
  if not is_on_ball(point) { move(event) }
}

pub fn move(event: PointerEvent) {
  held = grip_of(event) else return
  point = point_of(event)
  pixels_moved = point.distance_to(held.pressed_at) * event.width / scene_width
  gesture = held.gesture.after_move(point, pixels_moved)
  @grip = Grip { ..held, gesture }
  game.set_aim(
    if gesture == :carrying { carried_to(game.aim, point) } else { pointed_at(game.aim, point) }
  )
}

// `pixels_moved` is how far the pointer now is from where it was pressed.
fn Gesture.after_move(self, point: Vector, pixels_moved: F64) -> Gesture {
  // Letting go while aiming spends a roll, so a slip of the finger never begins to aim.
  claim if pixels_moved < 10.0 { result == self }

  // A drag well in from the rim always does.
  claim if pixels_moved >= 10.0 and point.length() < 300.0 { result == :aiming }

  if pixels_moved < tap_slack { return self }
  if self == :carrying and point.length() >= aiming_radius { :carrying } else { :aiming }
}

pub fn lift(event: PointerEvent) {
  held = grip_of(event) else return
  let_go()
  if held.gesture != :aiming { return }
  if is_on_ball(point_of(event)) { game.set_aim(held.aim_before) } else { game.roll() }
}

pub fn lose(event: PointerEvent) {
  if grip_of(event) is not none { cancel() }
}

pub fn let_go() { @grip = none }

// Drops the gesture, and puts the aim back as it was.
pub fn cancel() {
  if @grip is some(grip) { game.set_aim(grip.aim_before) }
  let_go()
}

// A drag mustn't outlast a roll that the button has started, or the sheet that it began on.
task end_stale_drag {
  restart on game.can_roll, game.sheet_number

  let_go()
}

// A button that's let go in another window may never be reported.
task cancel_on_blur {
  loop {
    await Window.wait_for(["blur"])
    cancel()
  }
}

fn grip_of(event: PointerEvent) -> Grip? {
  if @grip?.pointer == event.id { @grip } else { none }
}

fn is_on_ball(point: Vector) -> Bool { point.distance_to(game.aim.start()) <= ball_radius + 10.0 }

fn point_of(event: PointerEvent) -> Vector {
  (Vector { x: event.x / event.width, y: event.y / event.height } - 0.5) * scene_width
}
