// A picture to keep: the scorched sheet, with its fortune written underneath.
import browser
import ../rules/fortune
import ../rules/sheet { Sheet }
import ../rules/vector { Vector }
import ./gauge { draw_gauges }
import ./paper { Paper }
import ./shapes { glow, prepare, scene_width, write }

const pixels_per_unit = 1.5
const line_height = 42.0

pub fn draw_keepsake(sheet: Sheet, caller_name: Str) -> HTMLCanvasElement {
  lines = fortune.tell(sheet)
  canvas = document.create_element("canvas")
  pen = prepare(
    canvas,
    pixels(scene_width),
    extra_height: pixels(line_height * F64(lines.size + 5)),
  )
  glow(pen, Vector { y: -500.0 }, 2000.0, [(0.0, "#52283c"), (0.45, "#28132a"), (1.0, "#150b1a")])

  var paper = Paper(sheet, canvas.width)
  paper.catch_up(sheet)
  paper.draw(pen)
  draw_gauges(pen, sheet, 0.0)

  write(pen, caller_name, row(0.5), 36, "#ecc878")
  for i, line in lines {
    write(pen, line.sentence(), row(F64(i) + 1.8), 26, "#f3e7d0")
  }

  write(pen, fortune.advice(sheet), row(F64(lines.size) + 2.1), 30, "#ff9447")
  write(pen, "The Rolling Burning Glass", row(F64(lines.size) + 4.0), 18, "#9a8291")
  canvas
}

fn pixels(length: F64) -> Int { (length * pixels_per_unit).to_int_clamped() }
fn row(number: F64) -> Vector { Vector { y: scene_width / 2.0 + line_height * number } }
