// What a player can see of the list of patches, where it scrolls by itself.
import test_tabs { BrowserTab, css, role, wait }
import ../helpers { cards, hat, mouth, open_case, point, use }
import ./windows { is_in_plain_view }

with test_tabs

// These trace all eleven cards of case 6, and the last finds the top hat.
const scans: List<(Text, (F64, F64))> = [("X-ray 3", hat), ("X-ray 3", mouth), ("Infrared 2", hat)]

// The page mustn't move between the click that pays and the cards' arrival.
fn scan_in_place(tab: BrowserTab, tool: Str, place: (F64, F64)) {
  tab.click(role(:tab, tool))
  point(tab, place)
  still = css("#masthead, .stage")
  before = tab.bounding_boxes(still)
  tab.pointer_down()
  tab.pointer_up()
  wait(1s)
  expect tab.bounding_boxes(still) == before
}

fn cues(tab: BrowserTab) -> List<Text> {
  ["More above", "More below"].filter(words => tab.is_visible(words)).map(words => Text(words))
}

test "the top hat's card comes into view when it's found, and the list says there's more above" {
  set_time_limit(120s)
  (width, height) = each((1280, 800), (1366, 650))
  tab = open_case(6)
  tab.resize(width, height)
  for (tool, place) in scans { scan_in_place(tab, tool, place) }
  expect cards(tab).size == 11 and cards(tab)[10] == "Top hat"
  expect is_in_plain_view(tab, css(".patches li:last-of-type"), height)
  expect cues(tab) == ["More above"]
  expect tab.texts(css(".checks")) == ["This order goes against Infrared 3."]
  expect is_in_plain_view(tab, css(".checks"), height)
}

test "on a phone, a scan leaves the page scrolled just where it was" {
  tab = open_case(6)
  tab.resize(390, 800)
  tab.scroll_by(css("main"), 0.0, 300.0)
  for (tool, place) in scans { scan_in_place(tab, tool, place) }
  expect cards(tab).size == 11 and cues(tab) == []
}
