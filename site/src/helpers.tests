// Steps that the page tests share. Case 1 was repainted, in this order, with a volcano (vermilion),
// a smirk (lead white), a straw hat (bone black), a tongue (bone black), a frigate (Naples yellow)
// and a crown (madder). Its letter was written after the straw hat.
import test_tabs { BrowserTab, css, open_blank_tab, role }
import ./art/mark { picture_width }
import ./cases/fixtures { hat, mouth }
import ./cases/outline { middle_of }
import ./rules/grid { Spot }

// This goes by the storage, since the casebook offers only the first few cases.
pub fn open_case(number: Int) -> BrowserTab {
  tab = open_blank_tab()
  tab.store(:local, "casebook", `{"last_opened":` + "{number}" + `}`)
  tab.visit("/")
  tab
}

// Where the middle of a spot is, from the stage's top left corner.
pub fn on_screen(tab: BrowserTab, spot: Spot) -> (F64, F64) {
  scale = tab.bounding_box(css(".stage")).width / picture_width
  (middle_of(spot).x * scale, middle_of(spot).y * scale)
}

pub fn point(tab: BrowserTab, spot: Spot) {
  (x, y) = on_screen(tab, spot)
  tab.point_at(css(".stage"), x, y)
}

pub fn touch(tab: BrowserTab, spot: Spot) {
  (x, y) = on_screen(tab, spot)
  tab.finger_down(css(".stage"), x, y)
  tab.finger_up()
}

pub fn use(tab: BrowserTab, tool: Str, spot: Spot) {
  tab.click(role(:tab, tool))
  point(tab, spot)
  tab.pointer_down()
  tab.pointer_up()
}

pub fn purse(tab: BrowserTab) -> Text { tab.texts(css(".purse")).join("") }

// The names on the cards, from the top.
pub fn cards(tab: BrowserTab) -> List<Text> { tab.texts(css(".patch strong")) }

// Traces all six patches of case 1, for 10 florins.
pub fn scan_everything(tab: BrowserTab) {
  for tool in ["X-ray 3", "Infrared 2"] {
    for spot in [hat, mouth] { use(tab, tool, spot) }
  }
}

// These trace every patch of cases 1 and 6, for 8 florins.
pub fn scan_hat_and_mouth(tab: BrowserTab) {
  use(tab, "X-ray 3", hat)
  use(tab, "X-ray 3", mouth)
  use(tab, "Infrared 2", hat)
}

pub fn doubts(tab: BrowserTab) -> List<Text> { tab.texts(css(".doubts li")) }

// Moves a card down by so many rows, or up if that's negative.
pub fn shift_card(tab: BrowserTab, name: Str, rows: Int) {
  row = cards(tab).find(name) else panic("there's no such card")
  tab.press_in(css(".patches li:nth-of-type({row + 1}) button"), "space")
  for _ in 0..rows.abs() {
    tab.press(if rows > 0 { "down" } else { "up" })
  }

  tab.press("space")
}

// Goes to a case that the casebook lists.
pub fn go_to(tab: BrowserTab, number: Int) {
  tab.click("Casebook")
  tab.click(css("dialog li:nth-child({number}) button"))
}

// Marks these patches, gives the count, and asks to go ahead.
pub fn conclude(tab: BrowserTab, removed: [Str], count: Int) {
  for name in removed { tab.click("Remove {name}") }
  tab.type("How many times was she repainted?", "{count}")
  tab.click(css(".commit button"))
}

pub fn finish(tab: BrowserTab, removed: [Str], count: Int) {
  conclude(tab, removed, count)
  tab.click("Apply the solvent")
  tab.click("Skip to the end")
}
