import test_tabs { css, open_tab, role }
import ./cases/fixtures { hat }
import ./helpers { finish, scan_everything, use }

with test_tabs

test "the help gives each tool's cost, and the pigments that it sees" {
  tab = open_tab("/")
  tab.click("Help")
  expect tab.texts(css("dt")) == ["Pinprick 1", "Infrared 2", "X-ray 3"]
  expect tab.texts(css(".pigments > span")) == [
    "Azurite",
    "Green earth",
    "Bone black",
    "Lead white 3",
    "Vermilion 2",
    "Naples yellow 1",
    "Azurite 1",
  ]
  tab.click("Back to the easel")
  expect not tab.is_visible(role(:dialog))
}

test "the help explains doubts and the seal for the proof" {
  tab = open_tab("/")
  tab.click("Help")
  expect tab.has_text(role(:dialog), "in doubt while your evidence allows either on top")
  expect tab.has_text(role(:dialog), "The fifth is for the proof")
}

test "the help mentions saving and loading a copy" {
  tab = open_tab("/")
  tab.click("Help")
  expect tab.has_text(role(:dialog), "Save a copy") and tab.has_text(role(:dialog), "Load a copy")
  expect tab.has_text(
    role(:dialog),
    "has it open too but lacks an examination that you bought here",
  )
}

test "a whole case fits the width of a phone and of a tablet" {
  for width in [360, 768] {
    tab = open_tab("/", browser: "{width}")
    tab.resize(width, 900)
    scan_everything(tab)
    use(tab, "Pinprick 1", hat)
    expect not tab.overflows_horizontally(css("html"))
    finish(tab, ["Crown"], 6)
    expect not tab.overflows_horizontally(css("html"))
  }
}

test "clicking at random breaks nothing" {
  set_time_limit(120s)
  tab = open_tab("/")
  tab.set_frame_rate(4)
  tab.run_random_steps(60)
  expect tab.count(css("h1")) == 1
}
