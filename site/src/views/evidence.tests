import test_tabs { BrowserTab, css, open_tab, role }
import ../cases/case
import ../cases/fixtures { hat, mouth }
import ../helpers { cards, open_case, point, shift_card, use }
import ../rules/grid { spot_at }

with test_tabs

fn bands(tab: BrowserTab) -> List<Text> { tab.texts(css(".sample li")) }

fn readout(tab: BrowserTab) -> Text { tab.texts(css(".readout")).join("") }

test "a sample lists every layer from the top, and names the bands as they're traced" {
  tab = open_tab("/")
  use(tab, "Pinprick 1", hat)
  expect bands(tab) == [
    "Madder Crown",
    "Naples yellow Not traced: try X-ray",
    "Bone black Not traced: try infrared",
    "Vermilion Volcano",
    "The original",
  ]

  // The new finds go in under the volcano, where the sample says that they can't be.
  use(tab, "X-ray 3", hat)
  use(tab, "Infrared 2", hat)
  expect tab.texts(css(".evidence .fit.danger")) == [
    "From the top, your order gives Crown, Volcano, Frigate, Straw hat here, which doesn't fit.",
  ]
  expect bands(tab)[1] == "Naples yellow ?"

  shift_card(tab, "Volcano", 2)
  expect tab.count(css(".evidence .fit.danger")) == 0
  expect bands(tab)[1..3] == ["Naples yellow Frigate", "Bone black Straw hat"]
}

test "the top band is the patch that Look names, though a lower one has its pigment" {
  tab = open_case(6)
  point(tab, hat)
  expect readout(tab) == "On top here: Fool's cap."
  use(tab, "Pinprick 1", hat)
  expect bands(tab) == [
    "Naples yellow Fool's cap",
    "Bone black Not traced: try infrared",
    "Azurite Not traced: try X-ray",
    "Vermilion Not traced: try X-ray",
    "Naples yellow Not traced: try X-ray",
    "The original",
  ]
}

test "the same goes for a patch whose twin is in the middle of the sample" {
  tab = open_case(5)
  use(tab, "Pinprick 1", hat)
  expect bands(tab) == [
    "Naples yellow Plumed hat",
    "Bone black Not traced: try infrared",
    "Naples yellow Not traced: try X-ray",
    "Azurite Not traced: try X-ray",
    "The original",
  ]
}

test "a buried patch that could be either of two bands is offered for both" {
  tab = open_case(4)
  use(tab, "Pinprick 1", spot_at(11, 36))
  expect bands(tab) == [
    "Azurite Column",
    "Naples yellow Open sea, or not traced",
    "Vermilion Not traced: try X-ray",
    "Naples yellow Open sea, or not traced",
    "Bone black Not traced: try infrared",
    "The original",
  ]
}

test "where Look names no patch, the top band is left as open as any other" {
  tab = open_case(6)
  point(tab, spot_at(45, 36))
  expect readout(tab) == "On top here: some retouching."
  use(tab, "Pinprick 1", spot_at(45, 36))
  expect bands(tab) == [
    "Naples yellow Fool's cap, or not traced",
    "Bone black Not traced: try infrared",
    "Azurite Not traced: try X-ray",
    "Naples yellow Fool's cap, or not traced",
    "The original",
  ]
}

test "Look settles one pair of twins, and leaves another open" {
  tab = open_case(16)
  use(tab, "X-ray 3", mouth)
  use(tab, "Pinprick 1", spot_at(69, 29))
  expect bands(tab) == [
    "Vermilion Starry night",
    "Vermilion Not traced: try X-ray",
    "Lead white Tapestry, or not traced",
    "Bone black Not traced: try infrared",
    "Lead white Tapestry, or not traced",
    "The original",
  ]
}

test "twins are told apart by a listed patch that lies between them" {
  tab = open_case(4)
  use(tab, "Pinprick 1", hat)
  expect bands(tab) == [
    "Naples yellow Open sea",
    "Green earth Frigate",
    "Vermilion Not traced: try X-ray",
    "Naples yellow Not traced: try X-ray",
    "Bone black Not traced: try infrared",
    "The original",
  ]
}

test "a sample that the list doesn't fit names no band, not even the one that Look names" {
  tab = open_tab("/")
  use(tab, "Pinprick 1", hat)
  use(tab, "X-ray 3", hat)
  expect bands(tab) == [
    "Madder ?",
    "Naples yellow ?",
    "Bone black Not traced: try infrared",
    "Vermilion ?",
    "The original",
  ]
}

// The top hat's bone black covers all of the straw hat's azurite.
test "infrared isn't advised for azurite that lies under a pigment that blocks it" {
  tab = open_case(6)
  use(tab, "Pinprick 1", hat)
  expect bands(tab)[1..3]
    == ["Bone black Not traced: try infrared", "Azurite Not traced: try X-ray"]
  use(tab, "Infrared 2", hat)
  expect not cards(tab).has("Straw hat")
  use(tab, "X-ray 3", hat)
  expect cards(tab).has("Straw hat")
}

test "either scan is advised for azurite that infrared can reach" {
  tab = open_case(4)
  use(tab, "Pinprick 1", mouth)
  expect bands(tab)[1] == "Azurite Not traced: try either scan"
  listed = cards(tab).size
  use(tab, "Infrared 2", mouth)
  expect cards(tab).size > listed and not bands(tab)[1].contains("Not traced")
}

test "a sample's picture has its bands in the same order as its list" {
  tab = open_tab("/")
  use(tab, "Pinprick 1", mouth)
  expect bands(tab)
    == ["Bone black Rude tongue", "Lead white Not traced: try X-ray", "The original"]
  expect tab.color_at(css(".sample canvas"), 30.0, 12.0).r < 130
  expect tab.color_at(css(".sample canvas"), 30.0, 32.0).b > 150
}

test "a sample's longest names fit a narrow column, beside their bands" {
  tab = open_case(6)
  use(tab, "Pinprick 1", spot_at(45, 36))
  for (width, column) in [(1280, ".desk"), (1060, ".desk"), (710, ".desk"), (320, ".evidence")] {
    tab.resize(width, 800)
    expect not tab.overflows_horizontally(css("html"))
    expect not tab.overflows_horizontally(css(column))
    picture = tab.bounding_box(css(".sample canvas"))
    for at, row in tab.bounding_boxes(css(".sample li")) {
      expect (row.y - (picture.y + picture.height * F64(at) / 5.0)).abs() < 1.0
    }
  }
}

test "each scan says what it showed, with the latest first" {
  tab = open_tab("/")
  use(tab, "X-ray 3", hat)
  use(tab, "Infrared 2", spot_at(40, 86))
  use(tab, "Infrared 2", spot_at(40, 38))
  expect tab.texts(css(".found")) == [
    "Shows: Straw hat.",
    "No patch shows clearly.",
    "Shows: Frigate, Volcano.",
    "Shows: Rude tongue, Crown, Volcano.",
  ]
}

test "a scan that catches the edge of a patch says so" {
  tab = open_tab("/")
  use(tab, "Infrared 2", spot_at(40, 48))
  expect tab.texts(css(".found"))[0]
    == "Shows: Rude tongue. Something else shows, but too little of it to trace."
}

test "an order that buries what's in plain sight is pointed out" {
  tab = open_tab("/")
  expect tab.texts(css(".evidence .fit")) == ["Your order fits."]
  shift_card(tab, "Volcano", -1)
  expect tab.texts(css(".evidence .fit")) == ["Crown was painted after Volcano, so list it higher."]
}

test "the readout gives densities only inside a plate, and names only traced patches" {
  tab = open_tab("/")
  point(tab, hat)
  expect readout(tab) == "On top here: Crown."
  point(tab, spot_at(12, 30))
  expect readout(tab) == "On top here: some retouching."

  tab.click(role(:tab, "Pinprick 1"))
  point(tab, hat)
  expect readout(tab) == "Under the needle: Crown, Volcano."

  // Vermilion's density is 2, and Naples yellow's is 1.
  use(tab, "X-ray 3", hat)
  expect readout(tab) == "The density here adds up to 3."
  point(tab, mouth)
  expect readout(tab).starts_with("Adds up the dense pigments")

  use(tab, "Infrared 2", hat)
  expect readout(tab) == "Infrared stops here at: Straw hat."
}

test "nothing on the page names a patch until it's been traced, whatever tool is in hand" {
  set_time_limit(120s)
  labels = case.numbered(6).painting.motifs().map(motif => motif.label)
  tab = open_case(6)
  for (tool, traced) in [("Pinprick 1", 4), ("Infrared 2", 5), ("X-ray 3", 9)] {
    use(tab, tool, hat)
    listed = cards(tab)
    expect listed.size == traced
    for mode in ["Look", "Pinprick 1", "Infrared 2", "X-ray 3", "Preview"] {
      tab.click(role(:tab, mode))
      for spot in [hat, mouth, spot_at(14, 30), spot_at(66, 30)] {
        point(tab, spot)
        screen = tab.screen()
        for label in labels { expect screen.contains(label) == listed.has(label) }
      }
    }
  }
}
