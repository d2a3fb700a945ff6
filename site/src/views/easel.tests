import test_tabs { BoundingBox, BrowserTab, css, open_tab, role, wait }
import ../cases/fixtures { hat, mouth }
import ../helpers {
  doubts, on_screen, open_by_touch, open_case, point, purse, scan_everything, scan_hat_and_mouth,
  touch, use,
}
import ../rules/grid { spot_at }
import ./pixels { color }
import ./windows { is_in_plain_view, is_in_window, windows }

with test_tabs

const sky = spot_at(4, 4)

test "each tool costs what its tab says, and a reload refunds nothing" {
  tab = open_tab("/")
  use(tab, "Look", hat)
  expect purse(tab) == "15 florins left"
  use(tab, "Pinprick 1", hat)
  expect purse(tab) == "14 florins left"
  use(tab, "Infrared 2", hat)
  expect purse(tab) == "12 florins left"
  use(tab, "X-ray 3", hat)
  tab.reload()
  expect purse(tab) == "9 florins left" and tab.count(css(".coin.spent")) == 6
}

test "the same place isn't paid for twice, and the purse can't be overdrawn" {
  tab = open_tab("/")
  use(tab, "Pinprick 1", hat)
  use(tab, "Pinprick 1", hat)
  expect tab.is_visible("You've already examined just that place.")
  for row in [20, 30, 40, 50, 60] { use(tab, "X-ray 3", spot_at(40, row)) }
  expect tab.is_visible("You haven't enough florins left for that.")
  expect purse(tab) == "2 florins left" and tab.count(css(".plate:not(.aim)")) == 4
}

test "a scan that's slid back from a corner is the same plate as one that's aimed at its middle" {
  tab = open_tab("/")
  use(tab, "X-ray 3", spot_at(0, 0))
  expect purse(tab) == "12 florins left" and tab.count(css(".toast")) == 0
  use(tab, "X-ray 3", spot_at(28, 14))
  expect tab.is_visible("You've already examined just that place.")
  expect purse(tab) == "12 florins left"
  use(tab, "X-ray 3", spot_at(29, 14))
  expect purse(tab) == "9 florins left"
}

test "the last florin buys no scan, but does buy a pinprick, even through no patch" {
  set_time_limit(120s)
  tab = open_tab("/")
  scan_everything(tab)
  use(tab, "X-ray 3", spot_at(40, 80))
  use(tab, "Pinprick 1", hat)
  expect purse(tab) == "1 florin left"
  use(tab, "Infrared 2", spot_at(40, 80))
  expect tab.is_visible("You haven't enough florins left for that.")
  use(tab, "Pinprick 1", spot_at(40, 99))
  expect tab.texts(css("article:first-of-type .sample li")) == ["The original"]
  expect purse(tab) == "0 florins left"
}

test "an X-ray is paler where there's more dense paint, and shows nothing outside its plate" {
  tab = open_tab("/")
  use(tab, "X-ray 3", spot_at(40, 14))

  // The first has the volcano alone, and the second has the frigate's patch over that.
  expect color(tab, spot_at(20, 16)).b > color(tab, spot_at(13, 2)).b + 8
  expect color(tab, spot_at(40, 15)).b > color(tab, spot_at(20, 16)).b + 25
  cheek = color(tab, spot_at(32, 50))
  expect cheek.r > cheek.b + 20
}

test "one coat of lead white is paler in an X-ray than one of Naples yellow" {
  tab = open_tab("/")
  use(tab, "X-ray 3", spot_at(40, 49))

  // These are plain parts of the smirk's patch and the frigate's, and both are over her skin.
  expect color(tab, spot_at(40, 61)).b > color(tab, spot_at(40, 36)).b + 10
}

test "infrared shows the straw hat through the crown and the frigate" {
  tab = open_tab("/")
  use(tab, "Infrared 2", spot_at(40, 20))
  expect color(tab, spot_at(40, 9)).r > 200
  expect color(tab, spot_at(20, 30)).r < 150
}

test "the keyboard aims and fires" {
  tab = open_tab("/")
  tab.click(role(:tab, "Pinprick 1"))
  tab.press_in(css(".frame"), "enter")
  expect purse(tab) == "15 florins left"
  tab.press("shift+down")
  tab.press("left")
  tab.press("enter")
  expect purse(tab) == "14 florins left"
  expect tab.attribute(css(".pin:not(.aim)"), "style") == some("left: 49.375%; top: 49.5%;")
}

test "the ring stops at the edge, Space pays there, and a right click buys nothing" {
  tab = open_tab("/")
  tab.click(role(:tab, "Pinprick 1"))
  tab.focus(css(".frame"))
  expect tab.count(css(".aim")) == 0
  for _ in 0..9 { tab.press("shift+left") }
  expect position_of(tab, ".pin.aim") == "left: 0.625% top: 44.5%"
  tab.press("space")
  expect tab.texts(css(".sample li")) == ["Vermilion Volcano", "The original"]
  expect purse(tab) == "14 florins left"
  tab.right_click(css(".stage"))
  expect purse(tab) == "14 florins left" and tab.count(css(".toast")) == 0
}

test "the keyboard shows where Look is pointing" {
  tab = open_tab("/")
  tab.press_in(css(".frame"), "shift+up")
  expect tab.attribute(css(".pin.aim"), "style") == some("left: 50.625%; top: 39.5%;")
}

// The volcano lies alone at the left edge, and the frigate is over it in the middle.
test "the keyboard can read an X-ray out to the side of its plate" {
  tab = open_tab("/")
  use(tab, "X-ray 3", spot_at(0, 22))
  point(tab, hat)
  tab.focus(css(".frame"))
  for _ in 0..8 { tab.press("shift+left") }
  expect tab.texts(css(".readout")) == ["The density here adds up to 2."]
}

// The marks that show the aim, and what the line under the easel says of it.
fn aiming(tab: BrowserTab) -> (List<BoundingBox>, List<Text>) {
  (tab.bounding_boxes(css(".aim")), tab.texts(css(".readout")))
}

fn step(tab: BrowserTab, spots: Int, back: Str, forward: Str) {
  key = if spots < 0 { back } else { forward }
  for _ in 0..spots.abs() / 5 { tab.press("shift+{key}") }
  for _ in 0..spots.abs() % 5 { tab.press(key) }
}

test "with any tool, the keys reach the spots that a mouse does, and show and read the same" {
  set_time_limit(120s)
  tab = open_tab("/")
  for tool in ["X-ray 3", "Infrared 2"] { use(tab, tool, sky) }
  tab.click(role(:tab, each("Look", "Pinprick 1", "Infrared 2", "X-ray 3")))
  for (column, row) in [(0, 0), (11, 26), (79, 3), (72, 99)] {
    point(tab, spot_at(column, row))
    by_mouse = aiming(tab)
    point(tab, spot_at(40, 50))
    tab.focus(css(".frame"))
    step(tab, column - 40, "left", "right")
    step(tab, row - 50, "up", "down")
    expect aiming(tab) == by_mouse
    expect tab.attribute(css(".pin.aim"), "style")
      == some("left: {1.25 * (F64(column) + 0.5)}%; top: {F64(row) + 0.5}%;")
  }
}

test "a finger only aims, and pays by a button" {
  tab = open_by_touch(1280, 800)
  tab.tap(role(:tab, "X-ray 3"))
  touch(tab, mouth)
  expect purse(tab) == "15 florins left"
  tab.tap("X-ray here, for 3 florins")
  expect purse(tab) == "12 florins left" and not tab.is_visible("X-ray here, for 3 florins")
}

test "on a phone that's held sideways, a tap brings up the button that pays" {
  tab = open_by_touch(844, 390)
  tab.tap(role(:tab, "X-ray 3"))
  tab.scroll_by(css(".stage"), 0.0, 300.0)
  touch(tab, hat)
  button = tab.bounding_box("X-ray here, for 3 florins")
  expect button.y + button.height <= 390.0
}

test "wherever the portrait can be tapped, the button that pays comes up in plain view" {
  set_time_limit(120s)
  for (width, height) in windows {
    tab = open_by_touch(width, height)
    tab.tap(role(:tab, "X-ray 3"))
    var taps = 0
    for distance in [-9000.0, 150.0, 150.0, 9000.0] {
      tab.scroll_by(css("main"), 0.0, distance)

      // This is the middle of what shows of the portrait, below a phone's purse.
      stage = tab.bounding_box(css(".stage"))
      (top, bottom) = (max(stage.y, 50.0), min(stage.y + stage.height, F64(height)))
      if bottom - top < 60.0 { continue }
      tab.finger_down(css(".stage"), 20.0, (top + bottom) / 2.0 - stage.y)
      tab.finger_up()
      expect is_in_plain_view(tab, "X-ray here, for 3 florins", height)
      taps += 1
    }

    expect taps > 0
    tab.close()
  }
}

test "in any window, scrolling to where the line under the easel lies brings it into view" {
  set_time_limit(120s)
  for (width, height) in windows {
    tab = open_by_touch(width, height)
    tab.tap(role(:tab, "X-ray 3"))
    line = tab.bounding_box(css(".readout"))
    tab.scroll_by(css("main"), 0.0, max(0.0, line.y + line.height - F64(height)))
    expect is_in_window(tab, css(".readout"), height)
    tab.close()
  }
}

test "two tabs spend from one purse" {
  (first, second) = (open_tab("/"), open_tab("/"))
  use(first, "X-ray 3", hat)
  use(second, "Infrared 2", hat)
  use(first, "Pinprick 1", sky)
  expect purse(first) == "9 florins left" and purse(second) == "9 florins left"
}

test "the second click of a double click is ignored" {
  tab = open_tab("/")
  tab.click(role(:tab, "Pinprick 1"))
  tab.double_click(css(".stage"))
  expect purse(tab) == "14 florins left"
  expect not tab.is_visible("You've already examined just that place.")
}

fn click_here(tab: BrowserTab) {
  tab.pointer_down()
  tab.pointer_up()
}

// Where the newest of these marks is, which for a pin or a plate says which spots it's on.
fn position_of(tab: BrowserTab, marks: Str) -> Text {
  style = tab.attribute(css(".stage > :nth-last-child(1 of {marks})"), "style") else panic("none")
  style.split(';').list().map(part => part.trim()).sorted().join(" ").trim()
}

test "on a high-density screen, a click just inside a spot's edge pricks that spot" {
  set_time_limit(120s)
  tab = open_case(6)
  tab.resize(1440, 900, pixel_ratio: 2.0)
  scan_hat_and_mouth(tab)
  for spot in [hat, mouth] { use(tab, "Pinprick 1", spot) }
  tab.click("Frigate and Tapestry")
  stage = tab.bounding_box(css(".stage"))
  tab.point_at(css(".stage"), 783.5 - stage.x, 235.0 - stage.y)
  ring = position_of(tab, ".pin.aim")
  expect ring == "left: 63.125% top: 18.5%" and tab.has_text(css(".readout"), "Tapestry")
  click_here(tab)
  expect position_of(tab, ".pin:not(.aim)") == ring
  expect doubts(tab) == [] and purse(tab) == "2 florins left"
}

// A click examines what the ring or the dashed plate showed, and leaves that where it was.
fn expect_a_true_click(tab: BrowserTab, mark: Str) {
  (shown, before) = (position_of(tab, "{mark}.aim"), aiming(tab))
  examined = tab.count(css(".number-tag"))
  click_here(tab)
  expect tab.count(css(".number-tag")) == examined + 1
  expect position_of(tab, "{mark}:not(.aim)") == shown and aiming(tab).0 == before.0
}

test "at any density or zoom, a click on either side of an edge examines just what was shown" {
  set_time_limit(4m)
  (width, height, ratio) = each(
    (1280, 800, 1.0),
    (1164, 727, 1.1),
    (1536, 864, 1.25),
    (1440, 900, 2.0),
    (1707, 1067, 0.75),
    (1100, 760, 3.0),
  )
  tab = open_tab("/")
  tab.resize(width, height, pixel_ratio: ratio)
  spot = tab.bounding_box(css(".stage")).width / 80.0
  for at, (tool, mark) in [
    ("Pinprick 1", ".pin"), ("Infrared 2", ".plate"), ("X-ray 3", ".plate"),
  ] {
    tab.click(role(:tab, tool))
    for (edge, past) in [(31 + at, 0.05), (44 + at, -0.05)] {
      tab.point_at(css(".stage"), F64(edge) * spot + past, F64(edge) * spot + past)
      expect_a_true_click(tab, mark)
    }
  }
}

test "a click examines where the keys have moved the ring, or under the mouse if there's no ring" {
  set_time_limit(120s)
  tab = open_tab("/")
  use(tab, "X-ray 3", hat)
  tab.click(role(:tab, "Pinprick 1"))
  point(tab, mouth)
  tab.press_in(css(".frame"), "left")
  expect_a_true_click(tab, ".pin")

  // Choosing a doubt clears the aim, and its legend moves the portrait under the mouse.
  mouse_y = tab.bounding_box(css(".stage")).y + on_screen(tab, mouth).1
  wait(1s)
  tab.press_in("Frigate and Volcano", "enter")
  stage = tab.bounding_box(css(".stage"))
  row = ((mouse_y - stage.y) / stage.height * 100.0).floor()
  expect tab.count(css(".aim")) == 0
  click_here(tab)
  expect position_of(tab, ".pin:not(.aim)") == "left: 50.625% top: {row + 0.5}%"
}
