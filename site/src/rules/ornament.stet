// The brass ornaments that hang in the window. Each has one outline, which is both drawn and used
// to decide what's in shade.
import ./vector { Vector }

// No outline reaches further than this from its middle.
pub const reach = 80.0

pub type Shape = moon | star | swallow | bell

// `at_noon` is where the middle of its shadow falls then.
pub data Ornament { shape: Shape, at_noon: Vector }

const outlines = Shape.all.map(shape => trace_outline(shape))

pub fn Shape.outline(self) -> [Vector] { outlines[Int(self)] }

// A point is inside if a line from it to the right crosses the outline an odd number of times.
pub fn Shape.contains(self, point: Vector) -> Bool {
  if point.length() > reach { return false }
  corners = @outline()
  var is_inside = false
  for i, from in corners {
    to = corners[(i + 1) % corners.size]
    if (from.y > point.y) == (to.y > point.y) { continue }
    crossing = from.x + (to.x - from.x) * (point.y - from.y) / (to.y - from.y)
    if point.x < crossing { is_inside = not is_inside }
  }

  is_inside
}

fn trace_outline(shape: Shape) -> List<Vector> {
  match shape {
    :moon => arc(Vector {}, 70.0, 40.0, -220.0) + arc(Vector { x: 30.0 }, 55.7, 170.0, 370.0)
    :star => List.filled_by(10, i => Vector.toward(36.0 * F64(i), length: [76.0, 35.0][i % 2]))
    :swallow => mirrored([
      (0, -52), (7, -43), (11, -27), (30, -35), (48, -29), (65, -10), (77, 20), (54, 3), (34, 0),
      (14, 7), (10, 27), (19, 48), (25, 74), (0, 45),
    ])
    :bell => mirrored([
      (0, -68), (8, -65), (11, -54), (23, -48), (32, -36), (36, -18), (38, 6), (44, 24), (58, 39),
      (58, 46), (14, 46), (12, 58), (6, 63), (0, 64),
    ])
  }
}

fn arc(center: Vector, radius: F64, from: F64, to: F64) -> List<Vector> {
  List.filled_by(
    21,
    i => center + Vector.toward(from + (to - from) * F64(i) / 20.0, length: radius),
  )
}

fn mirrored(right_half: [(Int, Int)]) -> List<Vector> {
  right = right_half.map(((x, y)) => Vector { x: F64(x), y: F64(y) })
  right + right.reversed().map(corner => Vector { x: -corner.x, y: corner.y })
}
