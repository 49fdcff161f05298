// Puts the picture together, and keeps what has to last from one frame to the next.
import browser
import ../rules/ball { Aim }
import ../rules/forecast { Forecast }
import ../rules/reading { Reading, first_hour, rolls_in_a_day }
import ../rules/sun { Sun }
import ../rules/vector { Vector }
import ./crystal { draw_crystal }
import ./gauge { draw_gauges }
import ./guide { draw_arrow, draw_forecast }
import ./light {
  draw_coming_shadows, draw_dusk, draw_ornaments, draw_shadows, draw_sun, shade_dish,
}
import ./paper { Paper }
import ./shapes { Pen, prepare, scene_width, text_size_for }
import ./smoke { Smoke }
import ./tags { draw_order, draw_warning }

const last_hour = first_hour + rolls_in_a_day - 1

// A Scene is for one sheet, at one size. Between rolls, its `hour` and `ball_at` glide after those
// of the game.
pub type Scene {
  pen: Pen,
  paper: Paper,
  smoke: Smoke,
  text_size: Int,
  is_calm: Bool,
  hour: F64,
  ball_at: Vector,
  seconds: F64 = 0.0,
}

pub fn Scene.new(canvas: HTMLCanvasElement, pixels: Int, reading: Reading, aim: Aim) -> Scene {
  text_size = text_size_for(canvas.client_width)
  Scene {
    pen: prepare(canvas, pixels),
    paper: Paper(reading.sheet, pixels, text_size),
    smoke: Smoke(reading.sheet),
    text_size,
    is_calm: Window.matches_media("(prefers-reduced-motion: reduce)"),
    hour: F64(reading.hour()),
    ball_at: aim.start(),
  }
}

pub fn Scene.is_wiped(self) -> Bool { shapes.is_wiped(@pen) or @paper.is_wiped() }

pub fn Scene.advance(edit self, seconds: F64, reading: Reading, aim: Aim) {
  // While the paper can burn, the picture doesn't lag behind the game.
  claim if reading.ball is some(ball) {
    identical(@ball_at, ball.at) and identical(Sun.at(@hour), reading.sun())
  }

  if not @is_calm {
    @seconds += seconds
    @smoke.advance(seconds, reading.sheet)
  }

  @paper.catch_up(reading)
  if reading.ball is some(ball) {
    @hour = F64(reading.hour())
    @ball_at = ball.at
  } else {
    @hour += (F64(reading.hour()) - @hour) * (1.0 - (-5.0 * seconds).exp())
    @ball_at += (aim.start() - @ball_at) * (1.0 - (-16.0 * seconds).exp())
  }
}

pub fn Scene.draw(self, reading: Reading, aim: Aim, foreseen: Forecast?) {
  // The focus is alight just while it's day, and no shadow lies on it or on the ball's center.
  claim before draw_crystal(_, at, light, is_lit, _) {
    is_lit
      == (reading.rolls_done < 7
        and not light.is_hidden_from(at, reading.ornaments)
        and not light.is_hidden_from(light.focus_of(at), reading.ornaments))
  }

  // One sun casts the focus and the shadows, so the shadows in sight are those that put it out.
  claim before draw_crystal(_, at, light, _, _) {
    identical(at, @ball_at) and identical(light, Sun.at(@hour))
  }

  claim before draw_shadows(_, light, ornaments) {
    identical(light, Sun.at(@hour)) and identical(ornaments, reading.ornaments)
  }

  sun = Sun.at(@hour)
  corner = -scene_width / 2.0
  @pen.clear_rect(corner, corner, scene_width, scene_width)
  @paper.draw(@pen)
  @draw_daylight(sun, reading)
  draw_gauges(@pen, reading.sheet, @seconds)
  draw_ornaments(@pen, reading.ornaments, @seconds)
  if foreseen is some(forecast) {
    if reading.hour() < last_hour {
      draw_coming_shadows(@pen, Sun.at(@hour + 1.0), reading.ornaments, @text_size)
    }

    draw_forecast(@pen, forecast, @seconds)
    draw_warning(@pen, forecast.sheet, @text_size)
  }

  // The tags lie over the forecast's glow, but mustn't hide the arrow's tip.
  draw_order(@pen, reading, @text_size)
  if foreseen is not none { draw_arrow(@pen, aim) }
  is_lit = reading.hour() <= last_hour and sun.shines_through(@ball_at, reading.ornaments)
  draw_crystal(@pen, @ball_at, sun, is_lit, @paper.canvas)
  @smoke.draw(@pen)
}

// The light fades as the sun goes on past the last hour.
fn Scene.draw_daylight(self, sun: Sun, reading: Reading) {
  dusk = max(@hour - F64(last_hour), 0.0)
  shade_dish(@pen, sun)
  draw_dusk(@pen, dusk)
  @pen.global_alpha = 1.0 - dusk
  draw_shadows(@pen, sun, reading.ornaments)
  draw_sun(@pen, sun, @seconds)
  @pen.global_alpha = 1.0
}
