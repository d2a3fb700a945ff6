// What a player can see of the list of patches, where it scrolls by itself.
import test_tabs { BoundingBox, BrowserTab, css, role, wait }
import ../cases/fixtures { hat, mouth }
import ../helpers { cards, open_case, point, use }
import ../rules/grid { Spot }
import ./windows { is_in_plain_view, windows }

with test_tabs

// These trace all eleven cards of case 6, and the last finds the top hat.
const scans: List<(Text, Spot)> = [("X-ray 3", hat), ("X-ray 3", mouth), ("Infrared 2", hat)]

// The page mustn't move between the click that pays and the cards' arrival.
fn scan_in_place(tab: BrowserTab, tool: Str, spot: Spot) {
  tab.click(role(:tab, tool))
  point(tab, spot)
  still = css("#masthead, .stage")
  before = tab.bounding_boxes(still)
  tab.pointer_down()
  tab.pointer_up()
  wait(1s)
  expect tab.bounding_boxes(still) == before
}

fn cues(tab: BrowserTab) -> List<Text> {
  ["More above", "More below"].filter(words => tab.is_visible(words)).map(words => Text(words))
}

test "the top hat's card comes into view when it's found, and the list says there's more above" {
  set_time_limit(120s)
  (width, height) = each((1280, 800), (1366, 650))
  tab = open_case(6)
  tab.resize(width, height)
  for (tool, spot) in scans { scan_in_place(tab, tool, spot) }
  expect cards(tab).size == 11 and cards(tab)[10] == "Top hat"
  expect is_in_plain_view(tab, css(".patches li:last-of-type"), height)
  expect cues(tab) == ["More above"]
  expect tab.texts(css(".checks")) == ["This order goes against Infrared 3."]
  expect is_in_plain_view(tab, css(".checks"), height)
}

test "on a phone, a scan leaves the page scrolled just where it was" {
  tab = open_case(6)
  tab.resize(390, 800)
  tab.scroll_by(css("main"), 0.0, 300.0)
  for (tool, spot) in scans { scan_in_place(tab, tool, spot) }
  expect cards(tab).size == 11 and cues(tab) == []
}

// The list says so at each edge that a card, its heading or its last row goes past, and at no
// other.
fn expect_true_cues(tab: BrowserTab) {
  list = tab.bounding_box(css(".patches"))
  rows = tab.bounding_boxes(css(".patches :is(h2, li, .original)"))
  shown = cues(tab)
  expect shown.has("More above") == rows.any(row => row.y < list.y - 1.0)
  expect shown.has("More below") == rows.any(row => foot(row) > foot(list) + 1.0)
  for words in shown {
    expect tab.bounding_box(css("p", text: words)).overlaps(list)
  }
}

fn foot(box: BoundingBox) -> F64 { box.y + box.height }

// The first of the new cards is whole, and so are the rest unless they fill the list.
fn expect_finds_in_view(tab: BrowserTab, known: Int) {
  list = tab.bounding_box(css(".patches"))
  covers = cues(tab).map(words => tab.bounding_box(css("p", text: words)))
  finds = tab.bounding_boxes(css(".patches li"))[known..].map(card => card)
  first = finds.first() else return
  expect first.y > list.y - 1.0 and foot(first) < foot(list) + 1.0
  expect covers.all(cover => foot(cover) < first.y + 1.0 or cover.y > foot(first) - 1.0)
  expect finds.all(card => foot(card) < foot(list) + 1.0) or first.y < list.y + 20.0
}

test "in any window, and however the list was scrolled, as many new cards show as fit" {
  set_time_limit(120s)
  (width, height) = each((1920, 1080), (1280, 800), (1060, 600), (1280, 420), (1280, 320))
  tab = open_case(6)
  tab.resize(width, height)
  for at, (tool, spot) in scans {
    known = cards(tab)
    tab.scroll_by(css(".patches"), 0.0, [9000.0, -9000.0, 60.0][at])
    scan_in_place(tab, tool, spot)
    expect cards(tab).size > known.size and cards(tab)[..known.size] == known
    expect_finds_in_view(tab, known.size)
    expect_true_cues(tab)
  }
}

test "the list says where it has more cards, as it's scrolled and as the window changes" {
  set_time_limit(120s)
  tab = open_case(6)
  for (tool, spot) in scans { use(tab, tool, spot) }
  tab.reload()
  var seen = Set<List<Text>>()
  for (width, height) in windows {
    tab.resize(width, height)
    for distance in [0.0, -9000.0, 40.0, 100.0, 9000.0, -20.0] {
      tab.scroll_by(css(".patches"), 0.0, distance)
      wait(100ms)
      expect_true_cues(tab)
      seen.add(cues(tab))
    }
  }

  expect seen.size == 4
}

test "what finds nothing new leaves the list where it was" {
  tab = open_case(6)
  tab.resize(1366, 650)
  for (tool, spot) in scans { use(tab, tool, spot) }
  tab.scroll_by(css(".patches"), 0.0, -9000.0)
  top = tab.bounding_box(css(".patches li:first-of-type"))
  scan_in_place(tab, "Infrared 2", mouth)
  scan_in_place(tab, "Pinprick 1", hat)
  expect cards(tab).size == 11 and tab.bounding_box(css(".patches li:first-of-type")) == top
}
