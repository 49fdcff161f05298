// A place or a velocity on the table. The table's middle is the origin, and y points down.
pub data Vector { x: F64 = 0.0, y: F64 = 0.0 }
pub Vector is vector

// A bearing is in degrees, clockwise from the top of the table.
pub fn Vector.toward(bearing: F64, length: F64 = 1.0) -> Vector {
  Vector { x: bearing.to_radians().sin(), y: -bearing.to_radians().cos() } * length
}

// This is from -180 to 180.
pub fn Vector.bearing(self) -> F64 { @x.atan2(-@y).to_degrees() }

pub fn Vector.dot(self, other: Vector) -> F64 { @x * other.x + @y * other.y }
pub fn Vector.length(self) -> F64 { @dot(self).sqrt() }
pub fn Vector.distance_to(self, other: Vector) -> F64 { (other - self).length() }

expect Vector.toward(90.0, length: 2.0).distance_to(Vector { x: 2.0 }) < 1e-9
expect Vector { x: -1.0, y: -1.0 }.bearing().is_near(-45.0, 1e-9)
