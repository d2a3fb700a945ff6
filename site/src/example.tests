// README.md's example, "Case 1, played to five seals".
import test_tabs { BrowserTab, css, open_tab }
import ./helpers { doubts, finish, purse, shift_card, standings, summary, use }
import ./rules/grid { Spot, spot_at }

fn examine_at(tab: BrowserTab, jewel: Spot) {
  use(tab, "X-ray 3", jewel)
  use(tab, "X-ray 3", spot_at(40, 57))
  use(tab, "Infrared 2", jewel)
  use(tab, "Pinprick 1", jewel)
}

fn finish_for_seals(tab: BrowserTab) -> Text {
  finish(tab, ["Rude tongue", "Crown", "Frigate"], 6)
  tab.click("Casebook")
  standings(tab)[0]
}

test "the red jewel on the crown's band misses the volcano, and earns four seals" with test_tabs {
  set_time_limit(120s)
  tab = open_tab("/")
  examine_at(tab, spot_at(40, 28))
  expect purse(tab) == "6 florins left"
  expect tab.texts(css(".sample li"))
    == ["Madder Crown", "Naples yellow Frigate", "Bone black Straw hat", "The original"]
  expect doubts(tab) == ["Frigate and Volcano", "Straw hat and Volcano"]
  shift_card(tab, "Volcano", 3)
  expect summary(tab) == "This order fits, but 2 pairs are in doubt."
  expect finish_for_seals(tab) == "4 of 5 seals"
}

test "each spot of the green jewel above it earns five" with test_tabs {
  set_time_limit(120s)
  tab = open_tab("/")
  examine_at(tab, spot_at(each(39, 40), each(20, 21, 22)))
  expect purse(tab) == "6 florins left" and summary(tab) == "This order goes against Pinprick 4."
  shift_card(tab, "Volcano", 3)
  expect summary(tab) == "This order fits the evidence so far."
  expect finish_for_seals(tab) == "5 of 5 seals"
}
