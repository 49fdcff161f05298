fn path_of(aim: Aim) -> List<Ball> {
  var ball = Ball.launched(aim), path = List<Ball>()
  while not ball.has_settled() {
    expect path.size < 12 * ticks_per_second
    ball = ball.after_tick()
    path.push(ball)
  }

  path
}

fn energy(ball: Ball) -> F64 {
  ball.speed().powi(2) + steepness.x * ball.at.x.powi(2) + steepness.y * ball.at.y.powi(2)
}

test "a roll stays on the table, and settles near the middle within 12 seconds" (aim: Aim) {
  path = path_of(aim)
  expect path.all(ball => ball.at.length() <= 370.001)
  expect path[path.size - 1].at.length() < 45.0
}

test "the ball loses energy every second, even off the rim" (aim: Aim) {
  path = path_of(aim)
  for i in 120..path.size by 120 { expect energy(path[i]) < energy(path[i - 120]) }
}

test "a straight roll pauses on the far slope, and comes back" {
  path = path_of(Aim { place: 180, turn: 0, push: 1 })
  top = path.min_by(ball => ball.at.y) else panic("the path is empty")

  // Friction takes 2 * 145 / 5.7 = 51 from a swing of 370, and drag takes a little more.
  expect -319.0 < top.at.y < -295.0 and top.speed() < 20.0
  expect path.all(ball => ball.at.x.abs() < 0.001)
}

test "a positive turn sends a ball from the bottom off to the right" {
  ball = Ball.launched(Aim { place: 180, turn: 30, push: 100 })
  expect ball.at.distance_to(Vector { y: 370.0 }) < 0.001
  expect ball.velocity.distance_to(Vector { x: 350.0, y: -606.2 }) < 0.1
}

test "a ball settles where the slope only just beats friction, and drag holds it" {
  expect path_of(Aim { place: 0, turn: 0, push: 83 }).size < 12 * ticks_per_second
}
