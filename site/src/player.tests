// What a player does and sees, for the page's tests to share.
import test_tabs { BrowserTab, TestColor, css }
import ./rules/caller { callers }
import ./rules/sheet { Sheet }
import ./rules/symbol { Symbol }
import ./rules/vector { Vector }

pub const canvas = css("canvas")

pub fn first_sheet() -> Sheet { callers[0].deal.lay_out().sheet }

pub fn ring_of(symbol: Symbol) -> Vector {
  first_sheet().rings.get(symbol)?.center else panic("that isn't on the first sheet")
}

pub fn pixel_of(tab: BrowserTab, point: Vector) -> Vector {
  (point + 500.0) * (tab.bounding_box(canvas).width / 1000.0)
}

pub fn color_of(tab: BrowserTab, point: Vector) -> TestColor {
  pixel = pixel_of(tab, point)
  tab.color_at(canvas, pixel.x, pixel.y)
}
