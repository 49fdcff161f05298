import test_tabs { becomes_true }
import ../player { open_game, reading_after, ring_of, roll }
import ../rules/ball { Aim }
import ./png { Picture }

with test_tabs

// These singe the Heart, then the Crown and then the Letter, which isn't the order of printing.
const rolls = [
  Aim { place: 253, turn: 3, push: 58 },
  Aim { place: 328, turn: -45, push: 51 },
  Aim { place: 173, turn: -83, push: 46 },
]

fn saved_picture() -> Picture {
  tab = open_game()
  for aim in rolls { roll(tab, aim) }
  tab.click("Save as a picture")
  expect becomes_true(10s, () => tab.downloads().size == 1)
  png.decode(tab.downloads()[0].body)
}

fn red_of(picture: Picture, point: Vector) -> Int {
  pixel = (point + 500.0) * 1.5
  picture.red_at(pixel.x.to_int_clamped(), pixel.y.to_int_clamped())
}

// How many pixels wide each line of writing below the table is, from the top down.
fn writing_widths(picture: Picture) -> List<Int> {
  var widths = List<Int>(), inked = List<Int>()
  for y in picture.width..picture.height {
    row = List.filled_by(picture.width, x => x).filter(x => picture.red_at(x, y) > 100)
    inked.extend(row)
    if row.is_empty() and inked.min() is some(left) and inked.max() is some(right) {
      widths.push(right - left)
      inked.clear()
    }
  }

  widths
}

test "the saved picture has every roll's marks, the singed rings, and the fortune in order" {
  set_time_limit(120s)
  (picture, sheet) = (saved_picture(), reading_after(rolls).sheet)

  // Clean paper has a red of over 200. Marks near a ring may lie under its glow or its badge.
  in_the_open = sheet.marks.filter(mark => {
    mark.heat >= 16 and sheet.rings.all((_, ring) => ring.center.distance_to(mark.at) > 60.0)
  })

  expect in_the_open.size > 500 and in_the_open.all(mark => red_of(picture, mark.at) < 120)
  for symbol, ring in sheet.rings {
    is_charred = red_of(picture, ring.center + Vector { x: 8.0, y: 32.0 }) < 90
    expect is_charred == (symbol is :heart | :crown | :letter)
  }

  badge = ring_of(:heart) + Vector.toward(45.0, length: 45.0)
  expect red_of(picture, badge + Vector { x: -9.0 }) == 255

  // The caller's name comes first, and the advice and the game's name last. The three sentences
  // between them have 35, 54 and 49 characters, so their widths give their order in any font.
  widths = writing_widths(picture)
  expect widths.size == 6 and widths[1] < widths[3] < widths[2]
}
