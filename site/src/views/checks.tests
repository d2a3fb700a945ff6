import test_tabs { BrowserTab, css, open_tab }
import ../helpers { cards, hat, mouth, open_case, shift_card, use }

with test_tabs

fn summary(tab: BrowserTab) -> Text { tab.texts(css(".checks")).join("") }

test "the summary names each piece of evidence that the order goes against" {
  tab = open_tab("/")
  use(tab, "Pinprick 1", mouth)
  use(tab, "Pinprick 1", hat)
  expect summary(tab) == "This order fits the evidence so far."
  use(tab, "X-ray 3", hat)
  expect summary(tab) == "This order goes against Pinprick 2."
  shift_card(tab, "Volcano", -1)
  expect summary(tab) == "This order goes against what the eye sees, Pinprick 2."
  shift_card(tab, "Volcano", 2)
  expect summary(tab) == "This order fits the evidence so far."
}

// In case 6, a window lies over a top hat, and that over a straw hat. All three block infrared.
test "an order that turns an infrared scan upside down goes against it" {
  tab = open_case(6)
  expect summary(tab) == "This order fits the evidence so far."
  use(tab, "X-ray 3", hat)
  use(tab, "Infrared 2", hat)
  expect summary(tab).contains("Infrared 2")
  shift_card(tab, "Top hat", -4)
  expect cards(tab)[3..6] == ["Library", "Top hat", "Straw hat"]
  expect not summary(tab).contains("Infrared 2")
}
