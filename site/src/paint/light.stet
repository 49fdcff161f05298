// The sun, the ornaments, and the shadows that they cast.
import browser
import ../rules/ornament { Ornament }
import ../rules/sheet { paper_radius }
import ../rules/sun { Sun }
import ../rules/vector { Vector }
import ./shapes { Pen, disk, draw_at, glow, line, scene_width, stroke, trace_circle, trace_polygon }
import ./tabletop { dial_radius, star }

// Where each ornament's thread is tied, along the top of the picture, and how long it is.
const threads = [(-412.0, 78.0), (408.0, 72.0), (462.0, 158.0), (-464.0, 160.0)]

// The far slope of the dish faces the sun, and the near slope turns away from it.
pub fn shade_dish(pen: Pen, sun: Sun) {
  far = Vector.toward(sun.bearing + 180.0, length: 190.0)
  shade = pen.create_radial_gradient(far.x, far.y, 120.0, far.x * 0.4, far.y * 0.4, 490.0)
  shade.add_color_stop(0, "rgb(70 30 10 / 0)")
  shade.add_color_stop(0.6, "rgb(70 30 10 / 0.05)")
  shade.add_color_stop(1, "rgb(70 30 10 / 0.28)")
  trace_circle(pen, Vector {}, paper_radius)
  pen.fill_style = shade
  pen.fill()
}

pub fn draw_dusk(pen: Pen, depth: F64) {
  if depth > 0.0 {
    disk(pen, Vector {}, paper_radius, "rgb(26 14 60 / {0.35 * depth})")
  }
}

pub fn draw_sun(pen: Pen, sun: Sun, seconds: F64) {
  draw_at(pen, Vector.toward(sun.bearing, length: dial_radius), () => {
    glow(pen, Vector {}, 54.0, [(0.2, "rgb(255 205 100 / 0.9)"), (1.0, "rgb(255 170 60 / 0)")])
    pen.rotate(seconds * 0.15)
    trace_polygon(pen, star(12, 35.0, 19.0))
    pen.fill_style = "#ffd067"
    pen.fill()
    glow(pen, Vector {}, 19.0, [(0.0, "#fffef2"), (0.8, "#ffeaa0"), (1.0, "#f7b544")])
  })
}

pub fn draw_ornaments(pen: Pen, ornaments: [Ornament], seconds: F64) {
  for i, ornament in ornaments {
    (x, length) = threads[i]
    draw_at(pen, Vector { x, y: -500.0 }, () => {
      line(pen, Vector {}, Vector { y: length - 20.0 }, "#b8955a", 1.5)
      disk(pen, Vector { y: length - 48.0 }, 4.5, "#7cc7c9")
      pen.translate(0, length)
      pen.scale(0.45, 0.45)

      brass = pen.create_linear_gradient(-70, -70, 70, 70)
      brass.add_color_stop(0, "#a87a2e")
      brass.add_color_stop(0.4 + 0.25 * (seconds * 0.7 + F64(i) * 2.0).sin(), "#ffe9a8")
      brass.add_color_stop(1, "#7a521c")
      trace_polygon(pen, ornament.shape.outline())
      pen.fill_style = brass
      pen.fill()
      stroke(pen, "#e2c27a", 3.0)
    })
  }
}

pub fn draw_shadows(pen: Pen, sun: Sun, ornaments: [Ornament]) {
  trace_shadows(pen, sun, ornaments, () => {
    pen.global_composite_operation = :multiply
    pen.fill_style = "rgb(44 40 125 / 0.32)"
    pen.fill()
    for width in [3.0, 6.0, 9.0, 12.0] { stroke(pen, "rgb(44 36 92 / 0.025)", width) }
  })
}

// Outlines the shadows that a later sun will cast. The line grows with the lettering, so it's as
// plain on a phone.
pub fn draw_coming_shadows(pen: Pen, sun: Sun, ornaments: [Ornament], text_size: Int) {
  width = F64(text_size) / 6.5
  trace_shadows(pen, sun, ornaments, () => {
    pen.set_line_dash([3.0 * width, 2.2 * width])
    stroke(pen, "rgb(58 40 140 / 0.9)", width)
  })
}

// Keeps the pen to the paper that the sun falls on at this hour, until it's restored.
pub fn clip_to_sunlight(pen: Pen, hour: Int, ornaments: [Ornament]) {
  sun = Sun.at(F64(hour))
  trace_circle(pen, Vector {}, paper_radius)
  pen.clip()

  // Each shadow is cut out by itself, since two that overlapped in one path would cancel.
  for ornament in ornaments {
    trace_polygon(pen, ornament.shape.outline().map(corner => corner + sun.shadow_of(ornament)))
    pen.rect(-scene_width / 2.0, -scene_width / 2.0, scene_width, scene_width)
    pen.clip(:evenodd)
  }
}

fn trace_shadows(pen: Pen, sun: Sun, ornaments: [Ornament], paint: fn()) {
  pen.save()
  trace_circle(pen, Vector {}, paper_radius)
  pen.clip()
  for ornament in ornaments {
    draw_at(pen, sun.shadow_of(ornament), () => {
      trace_polygon(pen, ornament.shape.outline())
      paint()
    })
  }

  pen.restore()
}
