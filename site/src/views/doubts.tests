import test_tabs { BrowserTab, css, open_tab, role, wait }
import ../cases/fixtures { hat, mouth }
import ../helpers {
  conclude, doubts, finish, open_case, purse, scan_hat_and_mouth, shift_card, summary, use,
}
import ../rules/grid { spot_at }
import ./windows { windows }

with test_tabs

const no_doubt = "Nothing is in doubt among the patches that you've traced."

fn is_green(tab: BrowserTab) -> Bool { tab.is_visible(css(".checks .success")) }

test "doubts follow the scans, and moving, marking and reloading change none of them" {
  set_time_limit(120s)
  tab = open_tab("/")
  expect doubts(tab) == [] and tab.is_visible(no_doubt) and is_green(tab)
  use(tab, "X-ray 3", hat)
  expect doubts(tab) == ["Frigate and Volcano"] and not tab.is_visible(no_doubt)
  expect summary(tab) == "This order fits, but 1 pair is in doubt." and not is_green(tab)
  use(tab, "X-ray 3", mouth)
  use(tab, "Infrared 2", hat)
  three: List<Text> = ["Frigate and Straw hat", "Frigate and Volcano", "Straw hat and Volcano"]
  expect doubts(tab) == three
  shift_card(tab, "Volcano", -1)
  expect doubts(tab) == three and summary(tab) == "This order goes against what the eye sees."
  shift_card(tab, "Volcano", 4)
  tab.click("Remove Frigate")
  expect doubts(tab) == three
  tab.reload()
  expect doubts(tab) == three and purse(tab) == "7 florins left"
  expect summary(tab) == "This order fits, but 3 pairs are in doubt." and not is_green(tab)
}

test "the question counts the doubts if there are any, and a closed case lists none" {
  set_time_limit(120s)
  tab = open_tab("/")
  scan_hat_and_mouth(tab)
  conclude(tab, ["Crown"], 6)
  expect tab.has_text(role(:dialog), "become final too. 3 pairs are in doubt.")
  tab.click("Not yet")
  use(tab, "Pinprick 1", hat)
  conclude(tab, [], 6)
  expect not tab.has_text(role(:dialog), "doubt")
  tab.click("Not yet")
  expect tab.is_visible(css(".doubts"))
  finish(tab, [], 6)
  expect not tab.is_visible(css(".doubts"))
}

test "pinpricks at the hat and the mouth leave the tapestry in doubt, and a third settles it" {
  set_time_limit(120s)
  tab = open_case(6)
  scan_hat_and_mouth(tab)
  expect doubts(tab).size == 11
  for spot in [hat, mouth] { use(tab, "Pinprick 1", spot) }
  expect doubts(tab) == [
    "Frigate and Tapestry",
    "Open sea and Tapestry",
    "Straw hat and Tapestry",
    "Tapestry and Top hat",
  ]
  use(tab, "Pinprick 1", spot_at(56, 18))
  expect doubts(tab) == [] and tab.is_visible(no_doubt)
}

test "in any window, eleven doubts come between the newest evidence and the rest" {
  set_time_limit(120s)
  tab = open_case(6)
  scan_hat_and_mouth(tab)
  wait(1s)
  for (width, height) in windows {
    tab.resize(width, height)
    heading = tab.bounding_box(css(".evidence h2"))
    newest = tab.bounding_box(css("article", showing: "3 Infrared"))
    list = tab.bounding_box(css(".doubts"))
    expect newest.y < heading.y + heading.height + 20.0 and newest.y + newest.height <= list.y
    expect list.y < tab.bounding_box(css("article", showing: "2 X-ray")).y
    expect not tab.overflows_horizontally(css("html"))
  }
}
