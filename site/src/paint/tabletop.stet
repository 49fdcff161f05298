// The parts of the picture that never move: the wooden rim, the paper and what's printed on it.
import browser
import math { tau }
import random
import ../rules/ball { steepness }
import ../rules/reading { first_hour }
import ../rules/sheet { Ring, Sheet, paper_radius, ring_radius }
import ../rules/sun { Sun }
import ../rules/symbol { Symbol }
import ../rules/vector { Vector }
import ./glyph { draw_glyph }
import ./shapes { Pen, circle, disk, draw_at, glow, line, stroke, trace_polygon, write }

// The hours are inlaid along this circle, and the sun travels over them.
pub const dial_radius = 446.0

const table_radius = 476.0
const middle = Vector {}
const brass = "#c9a255"
const faint_ink = "rgb(70 80 120 / 0.16)"

pub fn draw_tabletop(pen: Pen, sheet: Sheet, text_size: Int) {
  claim before print_symbol(_, symbol, ring, _) { identical(sheet.rings.get(symbol), some(ring)) }

  var rng = random.new(451)
  draw_rim(pen, edit rng)
  draw_dial(pen)
  draw_paper(pen, edit rng)
  draw_contours(pen)
  for symbol, ring in sheet.rings {
    draw_at(pen, ring.center, () => print_symbol(pen, symbol, ring, text_size))
  }
}

fn draw_rim(pen: Pen, edit rng: random.Rng) {
  glow(pen, middle, 500.0, [(0.93, "rgb(0 0 0 / 0.7)"), (1.0, "rgb(0 0 0 / 0)")])
  glow(pen, middle, table_radius, [
    (0.86, "#2a130c"), (0.92, "#5d2f1a"), (0.96, "#532815"), (1.0, "#2a130c"),
  ])
  for _ in 0..260 {
    start = tau * rng.float()
    pen.begin_path()
    pen.arc(0, 0, 418.0 + 55.0 * rng.float(), start, start + rng.float())
    grain = if rng.chance(0.6) { "rgb(20 6 0 / 0.2)" } else { "rgb(220 140 80 / 0.09)" }
    stroke(pen, grain, 0.5 + rng.float())
  }

  circle(pen, middle, table_radius - 2.0, "#8d6c33", 2.5)
  circle(pen, middle, paper_radius + 3.0, "#8d6c33", 8.0)
  circle(pen, middle, paper_radius + 4.0, "#e2c27a", 2.5)
}

fn draw_dial(pen: Pen) {
  for i, numeral in ["IX", "X", "XI", "XII", "I", "II", "III"] {
    bearing = Sun.at(F64(first_hour + i)).bearing
    draw_at(pen, Vector.toward(bearing, length: dial_radius), () => {
      pen.rotate(bearing.to_radians())
      write(pen, numeral, middle, 25, brass)
    })
  }

  // Stars fill the hours of the night.
  for bearing in 100..=260 by 10 {
    size = if bearing % 20 == 0 { 9.0 } else { 4.5 }
    draw_at(pen, Vector.toward(F64(bearing), length: dial_radius), () => {
      trace_polygon(pen, star(4, size, size / 3.0))
      pen.fill_style = brass
      pen.fill()
    })
  }
}

pub fn star(points: Size, outer: F64, inner: F64) -> List<Vector> {
  List.filled_by(
    2 * points,
    i => Vector.toward(180.0 * F64(i) / F64(points), length: [outer, inner][i % 2]),
  )
}

fn draw_paper(pen: Pen, edit rng: random.Rng) {
  glow(pen, middle, paper_radius, [
    (0.0, "#e9d8b0"), (0.6, "#f1e3c0"), (0.93, "#eedcb3"), (1.0, "#d9bf8c"),
  ])
  for _ in 0..1600 {
    from = Vector.toward(360.0 * rng.float(), length: (paper_radius - 12.0) * rng.float().sqrt())
    to = from + Vector.toward(360.0 * rng.float(), length: 1.0 + 8.0 * rng.float())
    fiber = if rng.chance(0.5) { "rgb(130 95 45 / 0.1)" } else { "rgb(255 255 245 / 0.3)" }
    line(pen, from, to, fiber, 0.8)
  }

  circle(pen, middle, 394.0, faint_ink, 1.5)
  for degrees in 0..360 by 3 {
    outward = Vector.toward(F64(degrees))
    line(
      pen,
      outward * 394.0,
      outward * (if degrees % 15 == 0 { 382.0 } else { 389.0 }),
      faint_ink,
      1.5,
    )
  }
}

// These join points of equal height, as on a map, to show the shape of the dish.
fn draw_contours(pen: Pen) {
  for level in 1..=6 {
    width = 62.0 * F64(level)
    pen.begin_path()
    pen.ellipse(0, 0, width, width * (steepness.x / steepness.y).sqrt(), 0, 0, tau)
    stroke(pen, faint_ink, 1.0)
  }

  trace_polygon(pen, star(8, 34.0, 10.0))
  stroke(pen, faint_ink, 1.5)
}

fn print_symbol(pen: Pen, symbol: Symbol, ring: Ring, text_size: Int) {
  // A ring shows its own symbol, by sign and by name, so what a player aims at is what's told.
  claim before draw_glyph(_, drawn, _, _) { drawn == symbol }
  claim before write(_, text, _, _, _) { text == symbol.title }
  claim draw_glyph called and write called

  ink = if ring.is_chosen { "#a82318" } else { "#34507c" }
  disk(pen, middle, ring_radius, if ring.is_chosen { "#f8d98a" } else { "#e4e0cb" })
  circle(pen, middle, ring_radius, ink, 1.5)

  // The rays tell a chosen symbol from the rest without relying on color.
  if ring.is_chosen {
    trace_polygon(pen, star(24, ring_radius + 8.0, ring_radius + 1.0))
    stroke(pen, ink, 1.3)
  }

  draw_glyph(pen, symbol, ink, 2.2)
  write(pen, symbol.title, name_offset(text_size), text_size, ink)
}

pub fn name_offset(text_size: Int) -> Vector {
  Vector { y: ring_radius + 10.0 + F64(text_size) / 2.0 }
}
