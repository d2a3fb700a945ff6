import test_tabs { BrowserTab, css, open_tab, wait }
import ../cases/fixtures { hat, mouth }
import ../rules/grid { spot_at }
import ./windows { is_in_plain_view, is_in_window, windows }
import ../helpers { cards, open_case, scan_everything, shift_card, summary, use }

with test_tabs

test "the summary names each piece of evidence that the order goes against" {
  tab = open_tab("/")
  use(tab, "Pinprick 1", mouth)
  use(tab, "Pinprick 1", hat)
  expect summary(tab) == "This order fits the evidence so far."
  use(tab, "X-ray 3", hat)
  expect summary(tab) == "This order goes against Pinprick 2."
  shift_card(tab, "Volcano", -1)
  expect summary(tab) == "This order goes against what the eye sees, Pinprick 2."
  shift_card(tab, "Volcano", 2)
  expect summary(tab) == "This order fits the evidence so far."
}

// In case 6, a window lies over a top hat, and that over a straw hat. All three block infrared.
test "an order that turns an infrared scan upside down goes against it" {
  tab = open_case(6)
  expect summary(tab) == "This order fits the evidence so far."
  use(tab, "X-ray 3", hat)
  use(tab, "Infrared 2", hat)
  expect summary(tab).contains("Infrared 2")
  shift_card(tab, "Top hat", -4)
  expect cards(tab)[3..6] == ["Library", "Top hat", "Straw hat"]
  expect not summary(tab).contains("Infrared 2")
}

test "the warning can be read under eleven cards, with no scrolling" {
  tab = open_case(6)
  tab.resize(1280, 800)
  scan_everything(tab)
  expect cards(tab).size == 11 and summary(tab) == "This order goes against Infrared 3."
  expect is_in_window(tab, css(".commit button"), 800)
  expect is_in_plain_view(tab, css(".checks"), 800)
}

test "on a phone, the warning can be read once the button has been scrolled to" {
  tab = open_case(6)
  tab.resize(390, 800)
  scan_everything(tab)
  button = tab.bounding_box(css(".commit button"))
  tab.scroll_by(css(".stage"), 0.0, button.y - 400.0)
  expect summary(tab) == "This order goes against Infrared 3."
  expect is_in_window(tab, css(".commit button"), 800)
  expect is_in_plain_view(tab, css(".checks"), 800)
}

// Eleven cards are the most that a case has, and the pinpricks make the warning run over a line.
fn crowd_the_list(tab: BrowserTab) {
  scan_everything(tab)
  for column in 39..=41 { use(tab, "Pinprick 1", spot_at(column, 22)) }
}

fn expect_warning_with_button(tab: BrowserTab) {
  for (width, height) in windows {
    tab.resize(width, height)
    var sightings = 0
    for scrolled in [css("main"), css(".patches")] {
      for distance in [-9000.0, 9000.0, -40.0, -80.0, -160.0] {
        tab.scroll_by(scrolled, 0.0, distance)
        if not is_in_window(tab, css(".commit button"), height) { continue }
        expect is_in_plain_view(tab, css(".checks"), height)
        sightings += 1
      }
    }

    expect sightings > 0
  }
}

test "wherever the button that commits is in view, so is the line about a short list" {
  set_time_limit(120s)
  expect_warning_with_button(open_case(6))
}

test "wherever the button that commits is in view, so is the line about the longest list" {
  set_time_limit(120s)
  tab = open_case(6)
  crowd_the_list(tab)
  expect summary(tab) == "This order goes against Infrared 3, Pinprick 5, Pinprick 6, Pinprick 7."
  expect_warning_with_button(tab)
}

test "every card of the longest list comes into plain view when it gets the focus" {
  set_time_limit(120s)
  tab = open_case(6)
  crowd_the_list(tab)
  for (width, height) in windows {
    tab.resize(width, height)
    for name in cards(tab) {
      tab.focus("Move {name}")
      expect is_in_plain_view(tab, "Move {name}", height)
    }

    last_card = tab.bounding_box(css(".patches li:last-of-type"))
    expect tab.bounding_box(css(".original")).y >= last_card.y + last_card.height
  }
}

test "a card can be dragged from one end of the longest list to the other, and back" {
  tab = open_case(6)
  tab.resize(1280, 600)
  crowd_the_list(tab)
  before = cards(tab)
  for (y, after) in [(530.0, before[1..] + [before[0]]), (5.0, before)] {
    tab.hover("Move {before[0]}")
    tab.pointer_down()
    tab.point_at(css(".conclusions"), 30.0, 200.0)
    tab.point_at(css(".conclusions"), 30.0, y)
    wait(3s)
    tab.pointer_up()
    expect cards(tab) == after
  }
}
