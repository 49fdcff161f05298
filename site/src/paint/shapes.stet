// Small helpers for drawing in the table's own units, with the origin in the canvas's middle.
import browser
import math { tau }
import ../rules/vector { Vector }

// The canvas is this many of the table's units across.
pub const scene_width = 1000.0

// The size of the lettering on the paper, in the table's units, when there's room for it.
pub const usual_text_size = 16

pub type Pen = CanvasRenderingContext2D

// Wipes the canvas, and gives it a new size. Any extra height goes below the table.
pub fn prepare(canvas: HTMLCanvasElement, pixels: Int, extra_height: Int = 0) -> Pen {
  canvas.width = pixels
  canvas.height = pixels + extra_height
  pen = canvas.get_context("2d") else panic("this browser can't draw on a canvas")
  scale = F64(pixels) / scene_width
  pen.set_transform(scale, 0, 0, scale, F64(pixels) / 2.0, F64(pixels) / 2.0)
  pen.line_cap = :round
  pen.line_join = :round
  pen.text_align = :center
  pen.text_baseline = :middle
  pen
}

// The lettering grows as the table shrinks, to stay 12 pixels high. Past 34, names would collide.
pub fn text_size_for(width_on_screen: Int) -> Int {
  (12.0 * scene_width / F64(width_on_screen)).round().to_int_clamped(usual_text_size, 34)
}

// A browser may wipe a canvas at any time, as when its GPU restarts. That undoes `prepare` too.
pub fn is_wiped(pen: Pen) -> Bool { pen.get_transform().is_identity }

// Draws with the origin moved to `place`, and then puts the pen back as it was.
pub fn draw_at(pen: Pen, place: Vector, draw: fn()) {
  pen.save()
  pen.translate(place.x, place.y)
  draw()
  pen.restore()
}

pub fn trace_circle(pen: Pen, center: Vector, radius: F64) {
  pen.begin_path()
  pen.arc(center.x, center.y, radius, 0, tau)
}

pub fn trace_polygon(pen: Pen, corners: [Vector]) {
  pen.begin_path()
  for corner in corners { pen.line_to(corner.x, corner.y) }
  pen.close_path()
}

pub fn stroke(pen: Pen, color: Str, width: F64) {
  pen.stroke_style = color
  pen.line_width = width
  pen.stroke()
}

pub fn disk(pen: Pen, center: Vector, radius: F64, color: Str) {
  trace_circle(pen, center, radius)
  pen.fill_style = color
  pen.fill()
}

pub fn circle(pen: Pen, center: Vector, radius: F64, color: Str, width: F64) {
  trace_circle(pen, center, radius)
  stroke(pen, color, width)
}

pub fn line(pen: Pen, from: Vector, to: Vector, color: Str, width: F64) {
  pen.begin_path()
  pen.move_to(from.x, from.y)
  pen.line_to(to.x, to.y)
  stroke(pen, color, width)
}

// A disk whose color runs through `stops`, from 0 at its center to 1 at its edge.
pub fn glow(pen: Pen, center: Vector, radius: F64, stops: [(F64, Str)]) {
  gradient = pen.create_radial_gradient(center.x, center.y, 0, center.x, center.y, radius)
  for (offset, color) in stops { gradient.add_color_stop(offset, color) }
  trace_circle(pen, center, radius)
  pen.fill_style = gradient
  pen.fill()
}

pub fn set_font(pen: Pen, size: Int) {
  pen.font = "600 {size}px 'Iowan Old Style', 'Palatino Linotype', Palatino, Georgia, serif"
}

pub fn write(pen: Pen, text: Str, center: Vector, size: Int, color: Str) {
  set_font(pen, size)
  pen.fill_style = color
  pen.fill_text(text, center.x, center.y)
}
