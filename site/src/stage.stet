// The canvas, and the loop that draws it.
import browser
import ./game
import ./paint/scene { Scene }
import ./pointer

pub view Stage() {
  <div class="stage">
    <canvas
      role="img"
      aria-label="The table"
      on.mount={await animate(element)}
      on.pointerdown={pointer.press(event)}
      on.pointermove={pointer.move(event)}
      on.pointerup={pointer.release(event)}
      on.pointercancel={pointer.interrupt(event)}
    ></canvas>
    <p class.spent={game.is_over}>
      <b>"Drag on the paper to aim, and let go to roll. "</b>
      "Slide the ball round the rim to start elsewhere. The focus burns most where its dots crowd together."
    </p>
  </div>
}

// On a phone the menu is far below the table. A finished sheet scrolls to its outcome instead.
task show_new_sheet {
  restart on game.sheet_number

  if game.sheet_number == 0 or game.is_over { return }
  await next_draw()
  window.scroll_to(0, 0)
}

fn animate(canvas: HTMLCanvasElement) {
  var last_frame = await Window.next_frame()
  loop {
    (pixels, sheet_number) = (pixels_across(canvas), game.sheet_number)
    var scene = Scene(canvas, pixels, game.reading, game.aim)
    var seconds = 0.0
    while pixels == pixels_across(canvas) and sheet_number == game.sheet_number {
      game.advance(seconds)
      scene.advance(seconds, game.reading, game.aim)
      scene.draw(game.reading, game.aim, game.foreseen)

      // A hidden tab gets no frames, so a long gap counts as a short one.
      now = await Window.next_frame()
      seconds = min(now - last_frame, 250.0) / 1000.0
      last_frame = now
      if scene.is_wiped() { break }
    }
  }
}

fn pixels_across(canvas: HTMLCanvasElement) -> Int {
  (F64(canvas.client_width) * window.device_pixel_ratio).to_int_clamped(200, 2000)
}
