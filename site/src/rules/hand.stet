// Which pointer may aim the ball, and when its press becomes a drag that will roll it.
import ./ball { Aim, ball_radius, track_radius }
import ./vector { Vector }

// A press that moves fewer pixels than this is a tap, which aims without rolling.
const tap_slack = 10.0

// A pointer that's carrying the ball puts it down, and begins to aim, inside this circle.
const aiming_radius = track_radius - 1.5 * ball_radius

pub type Gesture = carrying | tapping | aiming

// `pixels_moved` is how far the pointer now is from where it was pressed.
pub fn Gesture.after_move(self, point: Vector, pixels_moved: F64) -> Gesture {
  // Letting go while aiming spends a roll, so a slip of the finger never begins to aim.
  claim if pixels_moved < 10.0 { result == self }

  // A drag well in from the rim always does.
  claim if pixels_moved >= 10.0 and point.length() < 300.0 { result == :aiming }

  if pixels_moved < tap_slack { return self }
  if self == :carrying and point.length() >= aiming_radius { :carrying } else { :aiming }
}

// A pointer that's down. `aim_before` is what the aim goes back to if its drag is called off.
pub data Grip { pointer: Int, gesture: Gesture, pressed_at: Vector, aim_before: Aim }

// The fingers that are on the table, and the one pointer that may aim and roll. Other files can't
// write these fields.
pub type Hand { fingers: Set<Int> = Set(), grip: Grip? = none }
  // No drag goes on while another finger is on the table.
  claim if @grip is some(grip) {
    every finger in @fingers { finger == grip.pointer }
  }

pub fn Hand.new() -> Hand { Hand {} }

pub fn Hand.grip_of(self, pointer: Int) -> Grip? {
  if @grip?.pointer == pointer { @grip } else { none }
}

// Returns the drag that this finger calls off, if any.
pub fn Hand.add_finger(edit self, finger: Int) -> Grip? {
  claim @fingers.has(finger) and every other in old @fingers { @fingers.has(other) }
  claim identical(result, if (old @grip)?.pointer == finger { none } else { old @grip })

  _ = @fingers.add(finger)
  if @grip?.pointer == finger { none } else { @grip.take() }
}

pub fn Hand.remove_finger(edit self, finger: Int) {
  claim every other: Int {
    @fingers.has(other) == (other != finger and (old @fingers).has(other))
  }

  claim identical(@grip, old @grip)

  _ = @fingers.swap_remove(finger)
}

pub fn Hand.forget_fingers(edit self) {
  claim @fingers.is_empty() and identical(@grip, old @grip)

  @fingers.clear()
}

// A pointer gets its grip exactly if it has the table to itself.
pub fn Hand.hold(edit self, grip: Grip) {
  spec is_alone = (old @grip is none or (old @grip)?.pointer == grip.pointer)
    and every finger in old @fingers { finger == grip.pointer }
  claim identical(@grip, if is_alone { some(grip) } else { old @grip })
  claim identical(@fingers, old @fingers)

  is_held_by_another = @grip is some(held) and held.pointer != grip.pointer
  if not is_held_by_another and @fingers.all(finger => finger == grip.pointer) { @grip = grip }
}

// Returns the drag that this ends, if any. Its finger is still on the table.
pub fn Hand.end_grip(edit self) -> Grip? {
  claim identical(result, old @grip) and @grip is none and identical(@fingers, old @fingers)

  @grip.take()
}
