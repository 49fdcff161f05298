// The sizes of window that the tests try, as widths and heights.
import test_tabs { BoundingBox }

// The phones and the tablet that README.md names.
pub const promised_windows = [
  (390, 800), (844, 390), (390, 664), (360, 640), (768, 1024), (640, 360),
]

// Those, three desktops and two more phones.
pub const usual_windows =
  promised_windows[..] + [(1920, 1080), (1280, 800), (1000, 400), (320, 480), (800, 360)]

pub fn is_in_sight(box: BoundingBox, width: Int, height: Int) -> Bool {
  box.width > 0.0
    and box.x >= 0.0
    and box.y >= 0.0
    and box.x + box.width <= F64(width)
    and box.y + box.height <= F64(height)
}
