import test_tabs { becomes_true, css, open_tab, role }
import ../cases/fixtures { hat }
import ../helpers { cards, conclude, finish }
import ../rules/grid { spot_at }
import ./pixels { color }

with test_tabs

test "the button says what's still missing" {
  tab = open_tab("/")
  expect tab.is_disabled("Mark the patches to remove")
  tab.click("Remove Crown")
  expect tab.is_disabled("Give your count first")
  tab.type("How many times was she repainted?", "4")
  expect tab.is_enabled("Remove 1 patch for good")
  tab.type("How many times was she repainted?", "?")
  expect tab.is_disabled("Give your count first")
}

test "saying not yet leaves the portrait and the notes as they were" {
  tab = open_tab("/")
  gold = color(tab, hat)
  conclude(tab, ["Crown", "Rude tongue"], 4)
  expect tab.has_text(role(:dialog), "The solvent will take off: Rude tongue, Crown.")
  tab.click("Not yet")
  expect color(tab, hat) == gold and cards(tab).size == 3
  expect tab.is_enabled("Remove 2 patches for good")
}

test "removing the crown reveals the frigate's sails, and a reload doesn't bring it back" {
  tab = open_tab("/")
  sail = spot_at(38, 16)
  expect color(tab, sail).b < 110
  finish(tab, ["Crown"], 4)
  expect color(tab, sail).b > 160
  tab.reload()
  expect color(tab, sail).b > 160
  expect tab.count(role(:checkbox)) == 0 and not tab.is_visible(role(:tab, "X-ray 3"))
}

test "a mark that another tab adds during the question isn't removed unasked" {
  first = open_tab("/")
  conclude(first, ["Crown"], 4)
  open_tab("/").click("Remove Volcano")
  first.click("Apply the solvent")
  expect first.is_visible("Your notes changed in another tab, so nothing was removed.")
  expect first.is_enabled("Remove 2 patches for good")
}

test "a commit in one tab closes the case in the others" {
  (first, second) = (open_tab("/"), open_tab("/"))
  second.click(role(:tab, "X-ray 3"))
  finish(first, ["Crown"], 4)
  expect second.is_visible(css(".report")) and not second.is_visible(role(:tab, "X-ray 3"))
}

test "the patches come off one at a time, from the newest, and then the report appears" {
  tab = open_tab("/")
  tab.set_frame_rate(4)
  conclude(tab, ["Volcano", "Crown"], 4)
  tab.click("Apply the solvent")
  expect tab.is_visible("Taking off: Crown…") and not tab.is_visible(css(".report"))
  expect becomes_true(2s, () => tab.is_visible("Taking off: Volcano…"))
  expect becomes_true(2s, () => tab.is_visible(css(".report")))
}

test "a reload in the middle of the cleaning finds it finished" {
  tab = open_tab("/")
  conclude(tab, ["Crown"], 4)
  tab.click("Apply the solvent")
  tab.reload()
  expect tab.is_visible(css(".report"))
}

test "someone who asks for less motion goes straight to the report" {
  tab = open_tab("/")
  tab.set_reduced_motion(true)
  conclude(tab, ["Crown"], 4)
  tab.click("Apply the solvent")
  expect tab.is_visible(css(".report"))
}
