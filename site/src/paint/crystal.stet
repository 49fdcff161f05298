// The crystal ball, its shadow, and the spot of light in that shadow.
import browser
import ../rules/ball { ball_radius }
import ../rules/sun { Sun }
import ../rules/vector { Vector }
import ./shapes { Pen, circle, disk, draw_at, glow, scene_width, trace_circle, trace_polygon }

const middle = Vector {}

// `picture` is the table, to show through the glass.
pub fn draw_crystal(pen: Pen, at: Vector, sun: Sun, is_lit: Bool, picture: HTMLCanvasElement) {
  draw_facing_sun(pen, at, sun, () => {
    throw = at.distance_to(sun.focus_of(at))
    draw_shadow(pen, throw)
    if is_lit { draw_focus(pen, throw) }
  })

  draw_lens(pen, at, picture)
  draw_bubbles(pen, at)
  draw_facing_sun(pen, at, sun, () => draw_glass(pen, is_lit))
}

// Turns the pen so that the sun is straight up.
fn draw_facing_sun(pen: Pen, at: Vector, sun: Sun, draw: fn()) {
  draw_at(pen, at, () => {
    pen.rotate(sun.bearing.to_radians())
    draw()
  })
}

fn draw_shadow(pen: Pen, throw: F64) {
  draw_at(pen, Vector { y: throw * 0.7 }, () => {
    pen.scale(1, throw.hypot(ball_radius) / ball_radius * 0.85)
    glow(pen, middle, ball_radius + 4.0, [
      (0.0, "rgb(44 30 70 / 0.36)"),
      (0.82, "rgb(44 30 70 / 0.48)"),
      (1.0, "rgb(44 30 70 / 0)"),
    ])
  })
}

fn draw_focus(pen: Pen, throw: F64) {
  focus = Vector { y: throw }
  pen.fill_style = "rgb(255 226 150 / 0.2)"
  for width in [34.0, 24.0, 12.0] {
    trace_polygon(pen, [Vector { x: -width }, Vector { x: width }, focus])
    pen.fill()
  }

  glow(pen, focus, 21.0, [
    (0.0, "#fff"),
    (0.22, "#fffdf0"),
    (0.38, "rgb(255 205 95 / 0.8)"),
    (1.0, "rgb(255 140 40 / 0)"),
  ])
}

// A ball magnifies what's under its middle, and squeezes its surroundings into its edge.
fn draw_lens(pen: Pen, at: Vector, picture: HTMLCanvasElement) {
  scale = F64(picture.width) / scene_width
  for (radius, seen) in [(38.0, 62.0), (35.0, 40.0), (32.0, 27.0), (28.0, 20.0)] {
    corner = (at - seen + scene_width / 2.0) * scale
    side = 2.0 * seen * scale
    draw_at(pen, at, () => {
      trace_circle(pen, middle, radius)
      pen.clip()
      pen.draw_image(
        picture,
        corner.x,
        corner.y,
        side,
        side,
        -radius,
        -radius,
        2.0 * radius,
        2.0 * radius,
      )
    })
  }
}

// These go round as the ball moves, which shows that it's rolling and not sliding.
fn draw_bubbles(pen: Pen, at: Vector) {
  turned = at / ball_radius
  for i in 1..=7 {
    offset = Vector { x: (turned.x + F64(i) * 2.4).sin(), y: (turned.y + F64(i * i)).sin() }
    disk(pen, at + offset * (8.0 + 2.0 * F64(i)), 1.0 + F64(i % 2) * 0.6, "rgb(255 255 255 / 0.9)")
  }
}

fn draw_glass(pen: Pen, is_lit: Bool) {
  glow(pen, middle, ball_radius, [
    (0.0, "rgb(200 230 255 / 0.22)"),
    (0.6, "rgb(140 175 240 / 0.32)"),
    (0.88, "rgb(80 85 180 / 0.52)"),
    (1.0, "rgb(34 26 90 / 0.85)"),
  ])
  circle(pen, middle, ball_radius - 2.0, "rgb(225 240 255 / 0.45)", 1.0)
  if not is_lit {
    disk(pen, middle, ball_radius, "rgb(30 24 70 / 0.35)")
    return
  }

  glow(pen, Vector { y: 20.0 }, 18.0, [
    (0.0, "rgb(255 240 190 / 0.85)"),
    (1.0, "rgb(255 230 170 / 0)"),
  ])
  pen.scale(1.5, 1)
  glow(pen, Vector { y: -21.0 }, 11.0, [
    (0.35, "#fff"),
    (0.5, "rgb(255 255 255 / 0.45)"),
    (1.0, "rgb(255 255 255 / 0)"),
  ])
}
