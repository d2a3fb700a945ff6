import test_tabs { css, open_tab, role }
import ./cases/fixtures { hat, mouth }
import ./helpers { cards, finish, purse, scan_everything, shift_card, standings, summary, use }

with test_tabs

test "README.md's example goes as it says, and earns five seals" {
  set_time_limit(120s)
  tab = open_tab("/")
  expect purse(tab) == "15 florins left" and cards(tab) == ["Rude tongue", "Crown", "Volcano"]
  for (tool, spot, found) in [
    ("X-ray 3", hat, "Frigate"),
    ("X-ray 3", mouth, "Smirk"),
    ("Infrared 2", hat, "Straw hat"),
  ] {
    use(tab, tool, spot)
    expect cards(tab).last() == found
  }

  use(tab, "Pinprick 1", hat)
  expect tab.texts(css(".sample li"))[..4]
    == ["Madder ?", "Naples yellow ?", "Bone black ?", "Vermilion ?"]
  expect purse(tab) == "6 florins left" and summary(tab) == "This order goes against Pinprick 4."
  shift_card(tab, "Volcano", 3)
  expect cards(tab).last() == "Volcano" and summary(tab) == "This order fits the evidence so far."
  for name in ["Rude tongue", "Crown", "Frigate"] { tab.click("Remove {name}") }
  tab.type("How many times was she repainted?", "6")
  tab.click("Remove 3 patches for good")
  tab.click("Apply the solvent")
  tab.click("Skip to the end")
  expect tab.is_visible("There she is, exactly.")
  tab.click("Casebook")
  expect standings(tab)[0] == "5 of 5 seals"
}

test "the help gives each tool's cost, and the pigments that it sees" {
  tab = open_tab("/")
  tab.click("Help")
  expect tab.texts(css("dt")) == ["Pinprick 1", "Infrared 2", "X-ray 3"]
  expect tab.texts(css(".pigments > span")) == [
    "Azurite",
    "Green earth",
    "Bone black",
    "Lead white 3",
    "Vermilion 2",
    "Naples yellow 1",
    "Azurite 1",
  ]
  tab.click("Back to the easel")
  expect not tab.is_visible(role(:dialog))
}

test "the help explains doubts and the seal for the proof" {
  tab = open_tab("/")
  tab.click("Help")
  expect tab.has_text(role(:dialog), "in doubt while your evidence allows either on top")
  expect tab.has_text(role(:dialog), "The fifth is for the proof")
}

test "the help mentions saving and loading a copy" {
  tab = open_tab("/")
  tab.click("Help")
  expect tab.has_text(role(:dialog), "Save a copy") and tab.has_text(role(:dialog), "Load a copy")
  expect tab.has_text(
    role(:dialog),
    "has it open too but lacks an examination that you bought here",
  )
}

test "a whole case fits the width of a phone and of a tablet" {
  for width in [360, 768] {
    tab = open_tab("/", browser: "{width}")
    tab.resize(width, 900)
    scan_everything(tab)
    use(tab, "Pinprick 1", hat)
    expect not tab.overflows_horizontally(css("html"))
    finish(tab, ["Crown"], 6)
    expect not tab.overflows_horizontally(css("html"))
  }
}

test "clicking at random breaks nothing" {
  set_time_limit(120s)
  tab = open_tab("/")
  tab.set_frame_rate(4)
  tab.run_random_steps(60)
  expect tab.count(css("h1")) == 1
}
