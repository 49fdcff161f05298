// The canvas, and the loop that draws it.
import browser
import ./game
import ./paint/shapes { prepare }
import ./paint/tabletop { draw_tabletop }

pub view Stage() {
  <canvas
    role="img"
    aria-label="The table"
    on.mount={draw_tabletop(prepare(element, 1000), game.reading.sheet)}
  ></canvas>
}
