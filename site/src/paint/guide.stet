// The marks that help with aiming. They lie over the paper, and go when the ball rolls.
import browser
import ../rules/aiming { arrow_tip }
import ../rules/ball { Aim }
import ../rules/forecast { Forecast }
import ../rules/sheet { paper_radius, ring_radius }
import ../rules/vector { Vector }
import ./gauge { draw_heat }
import ./shapes { Pen, circle, disk, draw_at, glow, line, trace_polygon }

// Foresight fades out over this many glimpses.
const fading_glimpses = 18.0

pub fn draw_forecast(pen: Pen, forecast: Forecast, seconds: F64) {
  for symbol, ring in forecast.sheet.rings {
    color = if ring.is_chosen { "240 90 10" } else { "50 100 230" }
    if forecast.singes.has(symbol) {
      radius = ring_radius + 24.0 + 3.0 * (seconds * 5.0).sin()
      glow(pen, ring.center, radius, [
        (0.5, "rgb({color} / 0)"),
        (0.64, "rgb({color} / 0.8)"),
        (1.0, "rgb({color} / 0)"),
      ])
    } else if not forecast.sheet.singed.has(symbol) {
      draw_at(
        pen,
        ring.center,
        () => draw_heat(pen, forecast.sheet.heat(symbol), "rgb({color} / 0.35)"),
      )
    }
  }

  draw_path(pen, forecast)
}

// The dots are evenly spaced in time, so they crowd together where the ball will be slow.
fn draw_path(pen: Pen, forecast: Forecast) {
  pen.save()
  for i, glimpse in forecast.path {
    if glimpse.at.length() > paper_radius { continue }
    if not forecast.is_whole {
      pen.global_alpha = min(F64(forecast.path.size - i) / fading_glimpses, 1.0)
    }

    if glimpse.heat is some(heat) {
      disk(pen, glimpse.at, 1.6 + F64(heat) / 9.0, "rgb(16 128 132 / 0.8)")
    } else {
      circle(pen, glimpse.at, 2.2, "rgb(60 55 100 / 0.45)", 1.0)
    }
  }

  pen.restore()
}

pub fn draw_arrow(pen: Pen, aim: Aim) {
  tip = arrow_tip(aim)
  line(pen, aim.start(), tip, "rgb(74 52 140 / 0.55)", 3.0)
  draw_at(pen, tip, () => {
    pen.rotate(aim.direction().bearing().to_radians())
    trace_polygon(pen, [
      Vector { y: -14.0 },
      Vector { x: 10.0, y: 9.0 },
      Vector { y: 3.0 },
      Vector { x: -10.0, y: 9.0 },
    ])
    pen.fill_style = "#4a348c"
    pen.fill()
  })
}
