// The table and its scorch marks, kept on a canvas of their own so that the marks can build up.
import browser
import random
import ../rules/reading { Reading }
import ../rules/sheet { Mark, Sheet, ring_radius }
import ../rules/vector { Vector }
import ./light { clip_to_sunlight }
import ./shapes { Pen, disk, glow, prepare, scene_width }
import ./tabletop { draw_tabletop }

pub type Paper {
  pub readonly canvas: HTMLCanvasElement,
  pen: Pen,
  marks_drawn: Int = 0,
  rings_charred: Int = 0,
}

pub fn Paper.new(sheet: Sheet, pixels: Int, text_size: Int) -> Paper {
  canvas = document.create_element("canvas")
  pen = prepare(canvas, pixels)
  draw_tabletop(pen, sheet, text_size)

  // From here on, whatever is drawn can only darken the paper.
  pen.global_composite_operation = :multiply
  Paper { canvas, pen }
}

pub fn Paper.is_wiped(self) -> Bool { shapes.is_wiped(@pen) }

pub fn Paper.draw(self, pen: Pen) {
  pen.draw_image(@canvas, -scene_width / 2.0, -scene_width / 2.0, scene_width, scene_width)
}

pub fn Paper.catch_up(edit self, reading: Reading) {
  // Each new mark is drawn once, and no old one is drawn again.
  claim before draw_mark(_, mark) {
    identical(some(mark), reading.sheet.marks.get(old @marks_drawn + draw_mark.calls.size))
  }

  claim @marks_drawn == reading.sheet.marks.size
    and @marks_drawn == old @marks_drawn + draw_mark.calls.size

  // Each is kept to the light of the hour that made it.
  claim before draw_mark(_, mark) { last clip_to_sunlight(hour: mark.hour) returned _ }

  sheet = reading.sheet
  var clipped_for: Int? = none
  @pen.save()
  for mark in sheet.marks[@marks_drawn..] {
    invariant if clipped_for is some(hour) { last clip_to_sunlight(hour: hour) returned _ }

    if clipped_for != mark.hour {
      @pen.restore()
      @pen.save()
      clip_to_sunlight(@pen, mark.hour, reading.ornaments)
      clipped_for = mark.hour
    }

    draw_mark(@pen, mark)
  }

  @pen.restore()
  for symbol in sheet.singed[@rings_charred..] {
    if sheet.rings.get(symbol) is some(ring) { char_ring(@pen, ring.center, Int(symbol)) }
  }

  @marks_drawn = sheet.marks.size
  @rings_charred = sheet.singed.size
}

// When a symbol catches, its whole ring chars, out to a ragged edge.
fn char_ring(pen: Pen, center: Vector, seed: Int) {
  var rng = random.new(seed)
  glow(pen, center, ring_radius + 14.0, [
    (0.68, "#26150f"),
    (0.8, "rgb(120 60 20 / 0.7)"),
    (1.0, "rgb(205 125 45 / 0)"),
  ])
  for _ in 0..70 {
    spot = center + Vector.toward(360.0 * rng.float(), length: ring_radius - 1.0)
    disk(pen, spot, 2.0 + 6.0 * rng.float(), "rgb(70 36 18 / 0.55)")
  }
}

// A mark's heat is shared among dabs along the way that the focus came, so a fast line is faint.
fn draw_mark(pen: Pen, mark: Mark) {
  back = (mark.from else mark.at) - mark.at
  dabs = (back.length() / 1.2).to_int_clamped(1, 8)
  strength = mark.strength()
  share = if mark.from is none { strength.powi(2) } else { strength / F64(dabs) }

  // Paper burns unevenly, and this makes it so in the same way each time that it's drawn.
  grain = 1.0 + 0.16 * (mark.at.x * 0.9).sin() * (mark.at.y * 0.7).sin()
  for i in 0..dabs {
    center = mark.at + back * (F64(i) / F64(dabs))
    disk(pen, center, (3.5 + 8.0 * strength) * grain, "rgb(205 125 45 / {0.13 * share})")
    disk(pen, center, (1.6 + 3.0 * strength) * grain, "rgb(105 58 28 / {0.85 * share})")
  }
}
