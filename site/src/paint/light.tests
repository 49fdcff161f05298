import test_tabs { wait }
import ../rules/reading { Reading }
import ../rules/visits { first_visits }
import ../testing/aims { straight_across }
import ../testing/player { open_game, set_aim }
import ../testing/screen { color_of }

with test_tabs

// Whether a point is clear of the rings, the rim, and the ball and dots of `straight_across`.
fn is_bare_paper(reading: Reading, point: Vector) -> Bool {
  point.length() < 375.0
    and not (-45.0 < point.y < 65.0)
    and reading.sheet.rings.all(
      (_, ring) => ring.center.distance_to(point - Vector { y: 12.0 }) > 66.0
    )
}

fn is_on_an_edge(reading: Reading, point: Vector) -> Bool {
  around = List.filled_by(12, i => point + Vector.toward(30.0 * F64(i), length: 5.0))
  around.any(near => is_shaded(reading, near) != is_shaded(reading, point))
}

// The next hour's shadows have a dark outline, which isn't shade.
fn is_on_an_outline(reading: Reading, point: Vector) -> Bool {
  reading.ornaments.any(ornament => {
    (corners, spot) = (ornament.shape.outline(), point - Sun.at(10.0).shadow_of(ornament))
    List
      .filled_by(corners.size, i => (corners[i], corners[(i + 1) % corners.size]))
      .any(((from, to)) => {
        side = to - from
        share = ((spot - from).dot(side) / max(side.dot(side), 1e-9)).clamp(0.0, 1.0)
        spot.distance_to(from + side * share) < 3.0
      })
  })
}

fn is_shaded(reading: Reading, point: Vector) -> Bool {
  reading.sun().is_hidden_from(point, reading.ornaments)
}

test "each shadow is drawn just where it puts the focus out" {
  set_time_limit(120s)
  visit = first_visits[each(5, 6)]
  tab = open_game()
  tab.click("Callers")
  tab.click("{visit.caller}, 0 of 3 seals")
  set_aim(tab, straight_across)
  wait(1s)

  reading = visit.deal.lay_out()
  var shadows_seen = 0
  for ornament in reading.ornaments {
    corner = reading.sun().shadow_of(ornament) - 70.0
    grid = List.filled_by(121, i => corner + Vector { x: F64(i % 11), y: F64(i / 11) } * 14.0)
    points = grid.filter(
      point => is_bare_paper(reading, point)
        and not is_on_an_edge(reading, point)
        and not is_on_an_outline(reading, point)
    )
    dark = points.filter(point => color_of(tab, point).r < 185)
    expect dark == points.filter(point => is_shaded(reading, point))
    if not dark.is_empty() { shadows_seen += 1 }
  }

  // One sheet's first shadow falls on no bare paper, and nor does the other's third.
  expect shadows_seen == 3
}
