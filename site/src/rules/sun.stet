// Where the sun is, and where it puts the focus and the shadows.
import ./ball { ball_radius }
import ./ornament { Ornament }
import ./vector { Vector }

const ornament_height = 110.0

// `slant` is how far across the table its light travels while it comes down by one unit.
pub data Sun { bearing: F64, slant: Vector }

const noon = Sun.at(12.0)

// The sun goes from left to right over the top of the table, and is highest at noon.
pub fn Sun.at(hour: F64) -> Sun {
  from_noon = hour - 12.0
  bearing = 25.0 * from_noon
  Sun { bearing, slant: Vector.toward(bearing + 180.0, length: 1.5 + 0.04 * from_noon * from_noon) }
}

// The focus is where the ray through the ball's center meets the paper.
pub fn Sun.focus_of(self, ball_at: Vector) -> Vector { ball_at + @slant * ball_radius }

pub fn Sun.shadow_of(self, ornament: Ornament) -> Vector {
  ornament.at_noon + (@slant - noon.slant) * ornament_height
}

pub fn Sun.is_hidden_from(self, point: Vector, ornaments: [Ornament]) -> Bool {
  ornaments.any(ornament => ornament.shape.contains(point - @shadow_of(ornament)))
}

// The ball is in sunlight if no shadow lies on its center, or on the spot that it would burn.
pub fn Sun.shines_through(self, ball_at: Vector, ornaments: [Ornament]) -> Bool {
  not @is_hidden_from(ball_at, ornaments) and not @is_hidden_from(@focus_of(ball_at), ornaments)
}
