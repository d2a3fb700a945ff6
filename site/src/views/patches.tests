import test_tabs { css, open_tab, role }
import ../cases/fixtures { hat, mouth }
import ../helpers { cards, scan_everything, shift_card, use }
import ../rules/grid { spot_at }
import ./pixels { color }

with test_tabs

test "the list starts with what shows, and each scan adds its finds at the bottom" {
  tab = open_tab("/")
  expect cards(tab) == ["Rude tongue", "Crown", "Volcano"]
  use(tab, "Pinprick 1", hat)
  expect cards(tab).size == 3
  use(tab, "X-ray 3", hat)
  use(tab, "Infrared 2", hat)
  use(tab, "X-ray 3", mouth)
  expect cards(tab)[3..] == ["Frigate", "Straw hat", "Smirk"]
  expect tab.texts(css(".patch small"))[3..] == ["Naples yellow", "Bone black", "Lead white"]
}

test "the order and the marks are kept over a reload" {
  tab = open_tab("/")
  shift_card(tab, "Volcano", -2)
  expect cards(tab) == ["Volcano", "Rude tongue", "Crown"]
  shift_card(tab, "Rude tongue", 1)
  tab.click("Remove Crown")
  tab.click("Remove Volcano")
  tab.click("Remove Volcano")
  tab.reload()
  expect cards(tab) == ["Volcano", "Crown", "Rude tongue"]
  expect tab.is_checked("Remove Crown") and not tab.is_checked("Remove Volcano")
}

test "a move that's called off changes nothing" {
  tab = open_tab("/")
  tab.press_in(css(".patches li:first-of-type button"), "space")
  tab.press("down")
  tab.press("escape")
  expect cards(tab) == ["Rude tongue", "Crown", "Volcano"]
}

test "marking a patch leaves the portrait alone" {
  tab = open_tab("/")
  gold = color(tab, hat)
  tab.click("Remove Crown")
  expect color(tab, hat) == gold
}

test "the preview follows the player's order and marks, and not the truth" {
  tab = open_tab("/")
  scan_everything(tab)
  tab.click(role(:tab, "Preview"))
  beside_the_sails = spot_at(24, 12)
  madder = color(tab, beside_the_sails)
  expect madder.b > madder.g

  // The volcano is really the oldest, but it's listed above the frigate.
  tab.click("Remove Crown")
  vermilion = color(tab, beside_the_sails)
  expect vermilion.r > vermilion.g + 40 and vermilion.g > vermilion.b

  shift_card(tab, "Volcano", 3)
  yellow = color(tab, beside_the_sails)
  expect yellow.g > yellow.b + 40 and yellow.g > 180
}
