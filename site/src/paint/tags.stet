// Shows the order that's asked for, and the crystal's warning of a slip. These are square tags
// with words on them, so that nobody takes them for the round badges that number the fortune's
// lines.
import browser
import ../rules/order { ordinal_of }
import ../rules/reading { Reading }
import ../rules/sheet { Sheet, ring_radius }
import ../rules/symbol { Symbol }
import ../rules/vector { Vector }
import ./shapes { Pen, line, set_font, stroke, write }
import ./tag_layout { Patch, place_tag, printed_patches }

const red = "#a82318"
const cream = "#fff6df"
const warning = "#b0005a"

pub fn draw_order(pen: Pen, reading: Reading, text_size: Int) {
  // A tag has its own symbol's place in the order, and only the symbol that's due is marked so.
  claim before tag_symbol(_, sheet, symbol, ordinal, is_due, _, _) {
    identical(sheet, reading.sheet)
      and ordinal_of(sheet.order, symbol) == ordinal
      and is_due == (reading.due() == symbol)
  }

  sheet = reading.sheet
  var taken = printed_patches(sheet, text_size)
  for symbol in sheet.order {
    ordinal = ordinal_of(sheet.order, symbol) else continue
    tag_symbol(pen, sheet, symbol, ordinal, reading.due() == symbol, text_size, edit taken)
  }
}

fn tag_symbol(
  pen: Pen,
  sheet: Sheet,
  symbol: Symbol,
  ordinal: Str,
  is_due: Bool,
  text_size: Int,
  edit taken: List<Patch>,
) {
  text = if is_due { "{ordinal}, due" } else { "{ordinal}" }
  (ink, ground) = if is_due { (cream, red) } else { (red, cream) }
  place = place_tag(text, center_of(sheet, symbol), text_size, taken)
  draw_tag(pen, text, place.center, text_size, ink, ground)
  taken.push(place)
}

// Crosses out the symbol that would be singed out of turn, on a sheet that's foreseen.
pub fn draw_warning(pen: Pen, foreseen: Sheet, text_size: Int) {
  claim (cross_out called) == (foreseen.slip() is not none)
  claim before cross_out(_, _, symbol, _) { foreseen.slip()?.early == symbol }

  if foreseen.slip() is some(slip) { cross_out(pen, foreseen, slip.early, text_size) }
}

fn cross_out(pen: Pen, sheet: Sheet, symbol: Symbol, text_size: Int) {
  center = center_of(sheet, symbol)
  for (color, width) in [(cream, 13.0), (warning, 8.0)] {
    for bearing in [45.0, 135.0] {
      arm = Vector.toward(bearing, length: ring_radius + 6.0)
      line(pen, center - arm, center + arm, color, width)
    }
  }

  draw_tag(pen, "Too soon", center, text_size, cream, warning)
}

fn draw_tag(pen: Pen, text: Str, center: Vector, text_size: Int, ink: Str, ground: Str) {
  set_font(pen, text_size)
  (width, height) = (pen.measure_text(text).width + 10.0, F64(text_size) + 3.0)
  pen.begin_path()
  pen.rect(center.x - width / 2.0, center.y - height / 2.0, width, height)
  pen.fill_style = ground
  pen.fill()
  stroke(pen, ink, 1.5)
  write(pen, text, center + Vector { y: 0.05 * height }, text_size, ink)
}

fn center_of(sheet: Sheet, symbol: Symbol) -> Vector {
  sheet.rings.get(symbol)?.center else panic("the order names a symbol that isn't on the sheet")
}
