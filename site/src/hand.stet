// The pointer on the table. Along the rim it carries the ball, and on the paper it draws out an
// arrow, and rolls the ball when it lets go.
import browser
import ./game
import ./paint/shapes { scene_width }
import ./rules/aiming { carried_to, pointed_at }
import ./rules/ball { Aim, ball_radius, track_radius }
import ./rules/sheet { paper_radius }
import ./rules/vector { Vector }

// A press that moves fewer pixels than this is a tap, which aims without rolling.
const tap_slack = 10.0

// A pointer that's carrying the ball puts it down, and begins to aim, inside this circle.
const aiming_radius = track_radius - 1.5 * ball_radius

type Gesture = carrying | tapping | aiming
data Grip { pointer: Int, gesture: Gesture, pressed_at: Vector, aim_before: Aim }

// The fingers that are on the table, and the one pointer that may aim and roll.
type Hand { fingers: Set<Int> = Set(), grip: Grip? = none }
  // No drag goes on while another finger is on the table.
  claim if @grip is some(grip) {
    every finger in @fingers { finger == grip.pointer }
  }

// Returns the drag that this finger calls off, if any.
fn Hand.add_finger(edit self, finger: Int) -> Grip? {
  claim @fingers.has(finger) and every other in old @fingers { @fingers.has(other) }
  claim identical(result, if (old @grip)?.pointer == finger { none } else { old @grip })

  _ = @fingers.add(finger)
  if @grip?.pointer == finger { none } else { @grip.take() }
}

// A pointer gets its grip exactly if it has the table to itself.
fn Hand.hold(edit self, grip: Grip) {
  spec is_alone = (old @grip is none or (old @grip)?.pointer == grip.pointer)
    and every finger in old @fingers { finger == grip.pointer }
  claim identical(@grip, if is_alone { some(grip) } else { old @grip })
  claim identical(@fingers, old @fingers)

  is_held_by_another = @grip is some(held) and held.pointer != grip.pointer
  if not is_held_by_another and @fingers.all(finger => finger == grip.pointer) { @grip = grip }
}

var hand = Hand {}

pub fn press(event: PointerEvent) {
  if event.touch { add_finger(event.id) }
  if event.button != 0 or not game.can_roll { return }
  point = point_of(event)
  gesture: Gesture = if is_on_ball(point) or point.length() > paper_radius {
    :carrying
  } else {
    :tapping
  }

  @hand.hold(Grip { pointer: event.id, gesture, pressed_at: point, aim_before: game.aim })
  if not is_on_ball(point) { move(event) }
}

pub fn move(event: PointerEvent) {
  held = grip_of(event) else return
  point = point_of(event)
  pixels_moved = point.distance_to(held.pressed_at) * event.width / scene_width
  gesture = held.gesture.after_move(point, pixels_moved)
  @hand.hold(Grip { ..held, gesture })
  game.set_aim(
    if gesture == :carrying { carried_to(game.aim, point) } else { pointed_at(game.aim, point) }
  )
}

// `pixels_moved` is how far the pointer now is from where it was pressed.
fn Gesture.after_move(self, point: Vector, pixels_moved: F64) -> Gesture {
  // Letting go while aiming spends a roll, so a slip of the finger never begins to aim.
  claim if pixels_moved < 10.0 { result == self }

  // A drag well in from the rim always does.
  claim if pixels_moved >= 10.0 and point.length() < 300.0 { result == :aiming }

  if pixels_moved < tap_slack { return self }
  if self == :carrying and point.length() >= aiming_radius { :carrying } else { :aiming }
}

pub fn lift(event: PointerEvent) {
  held = grip_of(event) else return
  let_go()
  if held.gesture != :aiming { return }
  if is_on_ball(point_of(event)) { game.set_aim(held.aim_before) } else { game.roll() }
}

pub fn lose(event: PointerEvent) {
  if grip_of(event) is not none { cancel() }
}

pub fn let_go() { @hand.grip = none }

// Drops the gesture, and puts the aim back as it was.
pub fn cancel() {
  if @hand.grip is some(grip) { game.set_aim(grip.aim_before) }
  let_go()
}

fn add_finger(finger: Int) {
  if @hand.add_finger(finger) is some(called_off) { game.set_aim(called_off.aim_before) }
}

// This listens to the whole window, since a finger can slide onto the table or be lifted off it.
task follow_fingers {
  window.on_pointermove(event => if is_finger_on_table(event) { add_finger(event.pointer_id) })
  window.on_pointerup(event => _ = @hand.fingers.swap_remove(event.pointer_id))
  window.on_pointercancel(event => _ = @hand.fingers.swap_remove(event.pointer_id))

  // A lifting may never be reported, as on another page. A primary finger is alone on the screen.
  window.on_pagehide(_ => @hand.fingers.clear())
  window.on_pointerdown(
    event => if event.pointer_type == "touch" and event.is_primary { @hand.fingers.clear() },
    capture: true,
  )
}

fn is_finger_on_table(event: browser.PointerEvent) -> Bool {
  event.pointer_type == "touch"
    and document.element_from_point(event.client_x, event.client_y)?.local_name == "canvas"
}

// A drag mustn't outlast a roll that the button has started, or the sheet that it began on.
task end_stale_drag {
  restart on game.can_roll, game.sheet_number

  let_go()
}

// A button that's let go in another window may never be reported.
task cancel_on_blur {
  loop {
    await Window.wait_for(["blur"])
    cancel()
  }
}

fn grip_of(event: PointerEvent) -> Grip? {
  if @hand.grip?.pointer == event.id { @hand.grip } else { none }
}

fn is_on_ball(point: Vector) -> Bool { point.distance_to(game.aim.start()) <= ball_radius + 10.0 }

fn point_of(event: PointerEvent) -> Vector {
  (Vector { x: event.x / event.width, y: event.y / event.height } - 0.5) * scene_width
}
