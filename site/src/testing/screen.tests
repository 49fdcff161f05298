// What a player sees on the page.
import test_tabs { BrowserTab, TestColor, css, wait }
import ../rules/fortune { vision_of }
import ../rules/symbol { Symbol }
import ../rules/vector { Vector }

pub const canvas = css("canvas")
pub const offer = "Bring back the last sheet"

pub fn clock(tab: BrowserTab) -> Text { tab.texts(css(".controls h2")).join("") }

pub fn aim_shown(tab: BrowserTab) -> Text {
  ["Place", "Turn", "Push"].map(slider => tab.value(slider)).join(" ")
}

pub fn warmed(tab: BrowserTab) -> List<Text> {
  tab.texts(css(".symbols li")).filter(row => not row.ends_with(" 0°"))
}

pub fn tells(tab: BrowserTab, symbols: [Symbol]) -> Bool {
  tab.texts(css(".fortune b")) == symbols.map(symbol => "{vision_of(symbol)}")
}

// The outcome's heading, its list of seals or the reason that it has none, and its button.
pub fn outcome(tab: BrowserTab) -> List<Text> {
  tab.texts(css(".outcome h2, .outcome li, .outcome p, .outcome button"))
}

pub fn reply(tab: BrowserTab) -> Text { tab.texts(css(".outcome blockquote")).join("") }

// The labels of the visits that "Callers" lets you choose.
pub fn open_visits(tab: BrowserTab) -> List<Text> {
  tab.click("Callers")
  buttons = List.filled_by(
    14,
    i => css(".caller-list li:nth-child({i % 7 + 1}) button:nth-of-type({i / 7 + 1})"),
  )
  labels = buttons.filter(button => tab.is_enabled(button)).map(button => tab.name_of(button))
  tab.click("Close")
  labels
}

pub fn pixel_of(tab: BrowserTab, point: Vector) -> Vector {
  (point + 500.0) * (tab.bounding_box(canvas).width / 1000.0)
}

pub fn color_of(tab: BrowserTab, point: Vector) -> TestColor {
  pixel = pixel_of(tab, point)
  tab.color_at(canvas, pixel.x, pixel.y)
}

// Every roll ends near the middle, so that's where its darkest marks are.
pub fn charred_points(tab: BrowserTab) -> List<Vector> {
  // The smoke clears, and the sun stops gliding.
  wait(3s)
  grid = List.filled_by(81, i => Vector { x: F64(i % 9 - 3), y: F64(i / 9 - 2) } * 15.0)
  grid.filter(point => color_of(tab, point).g < 60)
}
