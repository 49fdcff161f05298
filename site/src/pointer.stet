// The pointer on the table. Along the rim it carries the ball, and on the paper it draws out an
// arrow, and rolls the ball when it lets go.
import browser
import ./game
import ./paint/shapes { scene_width }
import ./rules/aiming { carried_to, pointed_at }
import ./rules/ball { ball_radius }
import ./rules/hand { Gesture, Grip, Hand }
import ./rules/sheet { paper_radius }
import ./rules/vector { Vector }

var hand = Hand()

pub fn press(event: PointerEvent) {
  if event.touch { restore_aim(@hand.add_finger(event.id)) }
  if event.button != 0 or not game.can_roll { return }
  point = point_of(event)
  gesture: Gesture = if is_on_ball(point) or point.length() > paper_radius {
    :carrying
  } else {
    :tapping
  }

  @hand.hold(Grip { pointer: event.id, gesture, pressed_at: point, aim_before: game.aim })
  if not is_on_ball(point) { move(event) }
}

pub fn move(event: PointerEvent) {
  held = @hand.grip_of(event.id) else return
  point = point_of(event)
  pixels_moved = point.distance_to(held.pressed_at) * event.width / scene_width
  gesture = held.gesture.after_move(point, pixels_moved)
  @hand.hold(Grip { ..held, gesture })
  game.set_aim(
    if gesture == :carrying { carried_to(game.aim, point) } else { pointed_at(game.aim, point) }
  )
}

// The player lets go, which rolls the ball if the drag was aiming and didn't end on the ball.
pub fn release(event: PointerEvent) {
  held = @hand.grip_of(event.id) else return
  end_drag_keeping_aim()
  if held.gesture != :aiming { return }
  if is_on_ball(point_of(event)) { restore_aim(held) } else { game.roll() }
}

// The browser has taken the pointer away, as for a gesture of its own.
pub fn interrupt(event: PointerEvent) {
  if @hand.grip_of(event.id) is not none { end_drag_restoring_aim() }
}

// Neither of these rolls the ball.
pub fn end_drag_keeping_aim() { _ = @hand.end_grip() }
pub fn end_drag_restoring_aim() { restore_aim(@hand.end_grip()) }

fn restore_aim(called_off: Grip?) {
  if called_off is some(grip) { game.set_aim(grip.aim_before) }
}

// This listens to the whole window, since a finger can slide onto the table or be lifted off it.
task follow_fingers {
  window.on_pointermove(event => {
    if is_finger_on_table(event) { restore_aim(@hand.add_finger(event.pointer_id)) }
  })

  window.on_pointerup(event => @hand.remove_finger(event.pointer_id))
  window.on_pointercancel(event => @hand.remove_finger(event.pointer_id))

  // A lifting may never be reported, as on another page. A primary finger is alone on the screen.
  window.on_pagehide(_ => @hand.forget_fingers())
  window.on_pointerdown(
    event => if event.pointer_type == "touch" and event.is_primary { @hand.forget_fingers() },
    capture: true,
  )
}

fn is_finger_on_table(event: browser.PointerEvent) -> Bool {
  event.pointer_type == "touch"
    and document.element_from_point(event.client_x, event.client_y)?.local_name == "canvas"
}

// A drag mustn't outlast a roll that the button has started, or the sheet that it began on.
task end_stale_drag {
  restart on game.can_roll, game.sheet_number

  end_drag_keeping_aim()
}

// A button that's let go in another window may never be reported.
task call_off_drag_on_blur {
  loop {
    await Window.wait_for(["blur"])
    end_drag_restoring_aim()
  }
}

fn is_on_ball(point: Vector) -> Bool { point.distance_to(game.aim.start()) <= ball_radius + 10.0 }

fn point_of(event: PointerEvent) -> Vector {
  (Vector { x: event.x / event.width, y: event.y / event.height } - 0.5) * scene_width
}
