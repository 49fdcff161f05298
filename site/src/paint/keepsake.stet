// A picture to keep: the scorched sheet, with its fortune and the caller's reply written
// underneath.
import browser
import unicode/wrapping
import ../rules/fortune
import ../rules/reading { Reading }
import ../rules/sheet { Sheet }
import ../rules/vector { Vector }
import ../rules/visit { Visit }
import ./gauge { draw_gauges }
import ./paper { Paper }
import ./shapes { Pen, glow, prepare, scene_width, usual_text_size, write }
import ./tags { draw_order }

const pixels_per_unit = 1.5
const line_height = 42.0

// This many fit across the picture in a wide font.
const letters_in_a_row = 52.0

pub fn draw_keepsake(reading: Reading, visit: Visit) -> HTMLCanvasElement {
  // The paper goes into the picture only once it has this sheet's marks.
  claim before Paper.draw(_, _) {
    any Paper.catch_up(_, shown) returned _ { identical(shown, reading) }
  }

  sheet = reading.sheet
  reply = reply_rows(reading, visit)
  reply_room = if reply.is_empty() { 0 } else { reply.size + 1 }
  canvas = document.create_element("canvas")
  pen = prepare(
    canvas,
    pixels(scene_width),
    extra_height: pixels(line_height * F64(sheet.singed.size + reply_room + 5)),
  )
  glow(pen, Vector { y: -500.0 }, 2000.0, [(0.0, "#52283c"), (0.45, "#28132a"), (1.0, "#150b1a")])

  var paper = Paper(sheet, canvas.width, usual_text_size)
  paper.catch_up(reading)
  paper.draw(pen)
  draw_gauges(pen, sheet, 0.0)
  draw_order(pen, reading, usual_text_size)
  write_fortune(pen, sheet, visit.title(), reply_room)
  if not reply.is_empty() { write_reply(pen, reply, F64(sheet.singed.size) + 3.0) }
  canvas
}

fn reply_rows(reading: Reading, visit: Visit) -> List<Text> {
  reply = visit.reply(visit.judge(reading)) else return []
  wrapping.at_spaces("“{reply}”", letters_in_a_row, word => F64(word.char_count()))
}

// The reply has a panel and a color of its own, so that nobody reads it as part of the fortune.
fn write_reply(pen: Pen, rows: [Text], top: F64) {
  pen.fill_style = "#1f3a4a"
  pen.fill_rect(-440.0, row(top).y, 880.0, line_height * (F64(rows.size) + 0.6))
  for i, text in rows { write(pen, text, row(top + F64(i) + 0.8), 24, "#cfe0ff") }
}

fn write_fortune(pen: Pen, sheet: Sheet, visit_title: Str, reply_room: Int) {
  // Between the visit's title and the game's come the fortune's sentences and then its advice.
  spec told = fortune.tell(sheet)
  claim write.calls.size == told.size + 3
  claim before write(_, text, _, _, _) {
    if told.get(write.calls.size - 1) is some(line) { text == line.sentence() }
  }

  claim before write(_, text, _, _, _) {
    if write.calls.size == told.size + 1 { text == fortune.advice(sheet) }
  }

  lines = fortune.tell(sheet)
  write(pen, visit_title, row(0.5), 36, "#ecc878")
  for i, line in lines {
    write(pen, line.sentence(), row(F64(i) + 1.8), 26, "#f3e7d0")
  }

  write(pen, fortune.advice(sheet), row(F64(lines.size) + 2.1), 30, "#ff9447")
  write(pen, "The Rolling Burning Glass", row(F64(lines.size + reply_room) + 4.0), 18, "#9a8291")
}

fn pixels(length: F64) -> Int { (length * pixels_per_unit).to_int_clamped() }
fn row(number: F64) -> Vector { Vector { y: scene_width / 2.0 + line_height * number } }
