// The keyboard. These are letters so that the arrows and Space are left to the focused control.
import widgets/shortcuts { Command, Listener }
import ./game
import ./pointer
import ./rules/aiming { nudged }

pub type Action = carry(Int) | turn(Int) | push(Int) | roll | catch_ball | call_off_drag

pub const commands: List<Command<Action>> = [
  Command { id: :carry(-1), label: "Carry the ball counterclockwise", keys: "q" },
  Command { id: :carry(1), label: "Carry the ball clockwise", keys: "e" },
  Command { id: :turn(-1), label: "Turn left", keys: "a" },
  Command { id: :turn(1), label: "Turn right", keys: "d" },
  Command { id: :push(1), label: "Push harder", keys: "w" },
  Command { id: :push(-1), label: "Push more gently", keys: "s" },
  Command { id: :roll, label: "Roll the ball", keys: "g" },
  Command { id: :catch_ball, label: "Catch the ball", keys: "c" },
  Command { id: :call_off_drag, label: "Call off a drag", keys: "escape" },
]

var listener = Listener()

pub fn press(event: KeyEvent) {
  command = @listener.press(event, commands) else return

  match command {
    :carry(step) => game.set_aim(nudged(game.aim, place: 2 * step))
    :turn(step) => game.set_aim(nudged(game.aim, turn: step))
    :push(step) => game.set_aim(nudged(game.aim, push: step))
    :roll => if not event.repeat { game.roll() }
    :catch_ball => {
      // No ball is rolling during a drag, so this key leaves one alone.
      if not event.repeat { game.catch_ball() }
      return
    }
    :call_off_drag => pointer.end_drag_restoring_aim()
  }

  // A key takes over from the pointer, which would otherwise undo it with its next move.
  pointer.end_drag_keeping_aim()
}
