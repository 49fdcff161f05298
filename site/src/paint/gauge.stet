// Shows each symbol's heat round its ring, and makes the singed ones glow.
import browser
import math { tau }
import ../rules/sheet { Sheet, ring_radius, threshold }
import ../rules/symbol { Symbol }
import ../rules/vector { Vector }
import ./glyph { draw_glyph }
import ./shapes { Pen, circle, disk, draw_at, stroke, write }

pub fn draw_gauges(pen: Pen, sheet: Sheet, seconds: F64) {
  // Only a singed symbol glows, and its number is its place in the order of singeing.
  claim before draw_ember(_, symbol, number, _, _) { sheet.singed.get(number - 1) == symbol }

  for symbol, ring in sheet.rings {
    draw_at(pen, ring.center, () => {
      if sheet.singed.find(symbol) is some(position) {
        draw_ember(pen, symbol, position + 1, ring.is_chosen, seconds)
      } else {
        draw_heat(pen, sheet.heat(symbol), if ring.is_chosen { "#c2370f" } else { "#27467a" })
      }
    })
  }
}

// The arc closes when the heat reaches the threshold.
pub fn draw_heat(pen: Pen, heat: Int, color: Str) {
  if heat == 0 { return }
  pen.begin_path()
  pen.arc(0, 0, ring_radius - 2.5, -tau / 4.0, tau * (F64(heat) / F64(threshold) - 0.25))
  stroke(pen, color, 6.0)
}

fn draw_ember(pen: Pen, symbol: Symbol, number: Int, is_chosen: Bool, seconds: F64) {
  claim before draw_glyph(_, drawn, _, _) { drawn == symbol }
  claim before write(_, text, _, _, _) { text == "{number}" }

  (halo, core) = if is_chosen { ("255 110 20", "#ffd98a") } else { ("90 140 255", "#cfe0ff") }
  flicker = 0.2 + 0.07 * (seconds * 2.3 + F64(number) * 1.7).sin()
  for width in [9.0, 6.0, 4.0] { draw_glyph(pen, symbol, "rgb({halo} / {flicker})", width) }
  draw_glyph(pen, symbol, core, 1.8)

  badge = Vector.toward(45.0, length: ring_radius + 3.0)
  disk(pen, badge, 13.0, core)
  circle(pen, badge, 13.0, "#2a130c", 2.0)
  write(pen, "{number}", badge, 19, "#2a130c")
}
