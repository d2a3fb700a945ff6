import test_tabs { BrowserTab, css, open_tab, role }
import ../helpers { hat, mouth, point, shift_card, use }

with test_tabs

fn bands(tab: BrowserTab) -> List<Text> { tab.texts(css(".sample li")) }

fn readout(tab: BrowserTab) -> Text { tab.texts(css(".readout")).join("") }

test "a sample lists every layer from the top, and names the bands as they're traced" {
  tab = open_tab("/")
  use(tab, "Pinprick 1", hat)
  expect bands(tab) == [
    "Madder Crown",
    "Naples yellow Not traced: try X-ray",
    "Bone black Not traced: try infrared",
    "Vermilion Volcano",
    "The original",
  ]

  // The new finds go in under the volcano, where the sample says that they can't be.
  use(tab, "X-ray 3", hat)
  use(tab, "Infrared 2", hat)
  expect tab.texts(css(".evidence .fit.danger")) == [
    "From the top, your order gives Crown, Volcano, Frigate, Straw hat here, which doesn't fit.",
  ]
  expect bands(tab)[1] == "Naples yellow ?"

  shift_card(tab, "Volcano", 2)
  expect tab.count(css(".evidence .fit.danger")) == 0
  expect bands(tab)[1..3] == ["Naples yellow Frigate", "Bone black Straw hat"]
}

test "a sample's picture has its bands in the same order as its list" {
  tab = open_tab("/")
  use(tab, "Pinprick 1", mouth)
  expect bands(tab)
    == ["Bone black Rude tongue", "Lead white Not traced: try X-ray", "The original"]
  expect tab.color_at(css(".sample canvas"), 30.0, 12.0).r < 130
  expect tab.color_at(css(".sample canvas"), 30.0, 32.0).b > 150
}

test "each scan says what it showed, with the latest first" {
  tab = open_tab("/")
  use(tab, "X-ray 3", hat)
  use(tab, "Infrared 2", (200.0, 430.0))
  use(tab, "Infrared 2", (200.0, 190.0))
  expect tab.texts(css(".found")) == [
    "Shows: Straw hat.",
    "No patch shows clearly.",
    "Shows: Frigate, Volcano.",
    "Shows: Rude tongue, Crown, Volcano.",
  ]
}

test "a scan that catches the edge of a patch says so" {
  tab = open_tab("/")
  use(tab, "Infrared 2", (200.0, 240.0))
  expect tab.texts(css(".found"))[0]
    == "Shows: Rude tongue. Something else shows, but too little of it to trace."
}

test "an order that buries what's in plain sight is pointed out" {
  tab = open_tab("/")
  expect tab.texts(css(".evidence .fit")) == ["Your order fits."]
  shift_card(tab, "Volcano", -1)
  expect tab.texts(css(".evidence .fit")) == ["Crown was painted after Volcano, so list it higher."]
}

test "the readout gives densities only inside a plate, and names only traced patches" {
  tab = open_tab("/")
  point(tab, hat)
  expect readout(tab) == "On top here: Crown."
  point(tab, (60.0, 150.0))
  expect readout(tab) == "On top here: some retouching."

  tab.click(role(:tab, "Pinprick 1"))
  point(tab, hat)
  expect readout(tab) == "Under the needle: Crown, Volcano."

  // Vermilion's density is 2, and Naples yellow's is 1.
  use(tab, "X-ray 3", hat)
  expect readout(tab) == "The density here adds up to 3."
  point(tab, mouth)
  expect readout(tab).starts_with("Adds up the dense pigments")

  use(tab, "Infrared 2", hat)
  expect readout(tab) == "Infrared stops here at: Straw hat."
}
