import test_tabs { BrowserTab, css, open_tab }
import ../helpers { cards, hat, mouth, open_case, scan_everything, shift_card, use }

with test_tabs

fn summary(tab: BrowserTab) -> Text { tab.texts(css(".checks")).join("") }

test "the summary names each piece of evidence that the order goes against" {
  tab = open_tab("/")
  use(tab, "Pinprick 1", mouth)
  use(tab, "Pinprick 1", hat)
  expect summary(tab) == "This order fits the evidence so far."
  use(tab, "X-ray 3", hat)
  expect summary(tab) == "This order goes against Pinprick 2."
  shift_card(tab, "Volcano", -1)
  expect summary(tab) == "This order goes against what the eye sees, Pinprick 2."
  shift_card(tab, "Volcano", 2)
  expect summary(tab) == "This order fits the evidence so far."
}

// In case 6, a window lies over a top hat, and that over a straw hat. All three block infrared.
test "an order that turns an infrared scan upside down goes against it" {
  tab = open_case(6)
  expect summary(tab) == "This order fits the evidence so far."
  use(tab, "X-ray 3", hat)
  use(tab, "Infrared 2", hat)
  expect summary(tab).contains("Infrared 2")
  shift_card(tab, "Top hat", -4)
  expect cards(tab)[3..6] == ["Library", "Top hat", "Straw hat"]
  expect not summary(tab).contains("Infrared 2")
}

fn is_in_window(tab: BrowserTab, target: Str, height: Int) -> Bool {
  box = tab.bounding_box(target)
  box.y >= 0.0 and box.y + box.height <= F64(height)
}

// Pointing at the target fails the test if it's covered, and moves it if it had to be scrolled to.
fn is_in_plain_view(tab: BrowserTab, target: Str, height: Int) -> Bool {
  if not is_in_window(tab, target, height) { return false }
  box = tab.bounding_box(target)
  for y in [2.0, box.height - 2.0] {
    for x in [8.0, box.width - 8.0] { tab.point_at(target, x, y) }
  }

  tab.bounding_box(target) == box
}

test "the warning can be read under eleven cards, with no scrolling" {
  tab = open_case(6)
  tab.resize(1280, 800)
  scan_everything(tab)
  expect cards(tab).size == 11 and summary(tab) == "This order goes against Infrared 3."
  expect is_in_window(tab, css(".commit button"), 800)
  expect is_in_plain_view(tab, css(".checks"), 800)
}

test "on a phone, the warning can be read once the button has been scrolled to" {
  tab = open_case(6)
  tab.resize(390, 800)
  scan_everything(tab)
  button = tab.bounding_box(css(".commit button"))
  tab.scroll_by(css(".stage"), 0.0, button.y - 400.0)
  expect summary(tab) == "This order goes against Infrared 3."
  expect is_in_window(tab, css(".commit button"), 800)
  expect is_in_plain_view(tab, css(".checks"), 800)
}
