import test_tabs { BrowserTab, becomes_true }
import ../rules/ball { Aim }
import ../rules/sitting { Roll, replay }
import ../rules/visit { yourself }
import ../rules/visits { second_visits }
import ../testing/aims { with_the_crown }
import ../testing/model { reading_after, ring_of }
import ../testing/player { open_game, roll }
import ../testing/saves { load_sheet }
import ./png { Picture }

with test_tabs

// These singe the Heart, then the Crown and then the Letter, which isn't the order of printing.
const rolls = [
  Aim { place: 253, turn: 3, push: 58 },
  Aim { place: 328, turn: -45, push: 51 },
  Aim { place: 173, turn: -83, push: 46 },
]

fn saved_picture() -> Picture {
  tab = open_game()
  for aim in rolls { roll(tab, aim) }
  save(tab)
}

fn save(tab: BrowserTab) -> Picture {
  tab.click("Save as a picture")
  expect becomes_true(10s, () => tab.downloads().size == 1)
  png.decode(tab.downloads()[0].body)
}

fn red_of(picture: Picture, point: Vector) -> Int {
  pixel = (point + 500.0) * 1.5
  picture.red_at(pixel.x.to_int_clamped(), pixel.y.to_int_clamped())
}

// How many pixels wide each line of writing below the table is, from the top down.
fn writing_widths(picture: Picture) -> List<Int> {
  var widths = List<Int>(), inked = List<Int>()
  for y in picture.width..picture.height {
    row = List.filled_by(picture.width, x => x).filter(x => picture.red_at(x, y) > 100)
    inked.extend(row)
    if row.is_empty() and inked.min() is some(left) and inked.max() is some(right) {
      widths.push(right - left)
      inked.clear()
    }
  }

  widths
}

test "the saved picture has every roll's marks, the singed rings, and the fortune in order" {
  set_time_limit(120s)
  (picture, sheet) = (saved_picture(), reading_after(rolls).sheet)

  // Clean paper has a red of over 200. Marks near a ring may lie under its glow or its badge.
  in_the_open = sheet.marks.filter(mark => {
    mark.heat >= 16 and sheet.rings.all((_, ring) => ring.center.distance_to(mark.at) > 60.0)
  })

  expect in_the_open.size > 500 and in_the_open.all(mark => red_of(picture, mark.at) < 120)
  for symbol, ring in sheet.rings {
    is_charred = red_of(picture, ring.center + Vector { x: 8.0, y: 32.0 }) < 90
    expect is_charred == (symbol is :heart | :crown | :letter)
  }

  badge = ring_of(:heart) + Vector.toward(45.0, length: 45.0)
  expect red_of(picture, badge + Vector { x: -9.0 }) == 255

  // The visit's title comes first, and the advice, two rows of reply and the game's name last. The
  // three sentences have 35, 54 and 49 characters, so their widths give their order in any font.
  widths = writing_widths(picture)
  expect widths.size == 8 and widths[1] < widths[3] < widths[2]
}

const panel_red = 31

fn has_a_panel_at(picture: Picture, row: F64) -> Bool {
  red_of(picture, Vector { x: -430.0, y: 500.0 + line_height * row }) == panel_red
}

test "the saved picture has the reply that was earned, on a panel below the advice" {
  set_time_limit(120s)
  tab = open_game()
  load_sheet(tab, second_visits[0], with_the_crown)
  picture = save(tab)
  expect [6.1, 7.8, 8.8, 11.0].map(row => has_a_panel_at(picture, row))
    == [false, true, true, false]

  // The name, four sentences and the advice come first. Widths can't tell her replies apart.
  widths = writing_widths(picture)
  expect widths.size == 9 and widths[6] > widths[7] > widths[5]
  reading = replay(second_visits[0], with_the_crown.map(Roll.new))
  expect reply_rows(reading, second_visits[0]).join(" ")
    == "“A few more stops than I'd have liked, but I'm delivered to the right address.”"

  // The order's tags are on the picture too.
  expect red_of(picture, ring_of(:ship) + Vector { x: -4.0, y: -61.0 }) == 255
}

test "a picture of your own sheet has no reply, and no room for one" {
  set_time_limit(120s)
  tab = open_game()
  load_sheet(tab, yourself([:cup, :key], 7, true), [Aim { place: 51, turn: 40, push: 40 }])
  picture = save(tab)
  expect writing_widths(picture).size == 4 and picture.height == 1500 + 6 * 63
}
