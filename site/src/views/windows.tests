// Helpers for checking what a player can see in windows of every kind.
import test_tabs { BrowserTab }

// Desks, tablets and phones, some of them very low.
pub const windows = [
  (1920, 1080), (1280, 800), (1060, 600), (1280, 320), (768, 900), (844, 390), (360, 640),
]

// The browser scrolls by whole pixels, so part of one may be left outside.
pub fn is_in_window(tab: BrowserTab, target: Str, height: Int) -> Bool {
  box = tab.bounding_box(target)
  box.y > -1.0 and box.y + box.height < F64(height) + 1.0
}

// Pointing at the target fails the test if it's covered, and moves it if it had to be scrolled to.
pub fn is_in_plain_view(tab: BrowserTab, target: Str, height: Int) -> Bool {
  if not is_in_window(tab, target, height) { return false }
  box = tab.bounding_box(target)
  for y in [2.0, box.height - 2.0] {
    for x in [8.0, box.width - 8.0] { tab.point_at(target, x, y) }
  }

  tab.bounding_box(target) == box
}
