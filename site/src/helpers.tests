// Steps that the page tests share. Case 1 was repainted, in this order, with a volcano (vermilion),
// a smirk (lead white), a straw hat (bone black), a tongue (bone black), a frigate (Naples yellow)
// and a crown (madder). Its letter was written after the straw hat.
import test_tabs { BrowserTab, css, open_blank_tab, open_tab, role }
import ./art/mark { picture_width }
import ./cases/fixtures { hat, mouth, save_of, save_text }
import ./cases/outline { middle_of }
import ./rules/grid { Spot }
import ./rules/study { Study }

// The page saves in `:unsent`, which a test can only write once the page has been visited.
fn reload_with(tab: BrowserTab, saved: Str) {
  tab.store(:unsent, "casebook", saved, is_heard: false)
  tab.reload()
}

pub fn open_saved(text: Str, browser: Str = "tab") -> BrowserTab {
  tab = open_tab("/", browser: browser)
  reload_with(tab, text)
  tab
}

// This goes by a save, since the casebook offers only the first few cases.
pub fn open_case(number: Int) -> BrowserTab { open_saved(save_text("{number}", [])) }

// Each study has a browser of its own, so that several can be open at once.
pub fn open_study(number: Int, study: Study) -> BrowserTab {
  text = save_of(number, study)
  open_saved(text, browser: text)
}

// Each size of touch screen has a browser of its own.
pub fn open_by_touch(width: Int, height: Int, saved: Str? = none) -> BrowserTab {
  tab = open_blank_tab(browser: "{width} by {height}")
  tab.add_touch_screen()
  tab.resize(width, height)
  tab.visit("/")
  if saved is some(text) { reload_with(tab, text) }
  tab
}

// Where the middle of a spot is, from the stage's top left corner.
pub fn on_screen(tab: BrowserTab, spot: Spot) -> (F64, F64) {
  scale = tab.bounding_box(css(".stage")).width / picture_width
  (middle_of(spot).x * scale, middle_of(spot).y * scale)
}

pub fn point(tab: BrowserTab, spot: Spot) {
  (x, y) = on_screen(tab, spot)
  tab.point_at(css(".stage"), x, y)
}

pub fn touch(tab: BrowserTab, spot: Spot) {
  (x, y) = on_screen(tab, spot)
  tab.finger_down(css(".stage"), x, y)
  tab.finger_up()
}

pub fn use(tab: BrowserTab, tool: Str, spot: Spot) {
  tab.click(role(:tab, tool))
  point(tab, spot)
  tab.pointer_down()
  tab.pointer_up()
}

pub fn purse(tab: BrowserTab) -> Text { tab.texts(css(".purse")).join("") }

pub fn in_hand(tab: BrowserTab) -> List<Text> {
  tab.texts(css(`[role="tab"][aria-selected="true"]`))
}

// The names on the cards, from the top.
pub fn cards(tab: BrowserTab) -> List<Text> { tab.texts(css(".patch strong")) }

// Traces all six patches of case 1, for 10 florins.
pub fn scan_everything(tab: BrowserTab) {
  for tool in ["X-ray 3", "Infrared 2"] {
    for spot in [hat, mouth] { use(tab, tool, spot) }
  }
}

// These trace every patch of cases 1 and 6, for 8 florins.
pub fn scan_hat_and_mouth(tab: BrowserTab) {
  use(tab, "X-ray 3", hat)
  use(tab, "X-ray 3", mouth)
  use(tab, "Infrared 2", hat)
}

// The line above the button that commits.
pub fn summary(tab: BrowserTab) -> Text { tab.texts(css(".checks")).join("") }

pub fn doubts(tab: BrowserTab) -> List<Text> { tab.texts(css(".doubts li")) }

// Moves a card down by so many rows, or up if that's negative.
pub fn shift_card(tab: BrowserTab, name: Str, rows: Int) {
  row = cards(tab).find(name) else panic("there's no such card")
  tab.press_in(css(".patches li:nth-of-type({row + 1}) button"), "space")
  for _ in 0..rows.abs() {
    tab.press(if rows > 0 { "down" } else { "up" })
  }

  tab.press("space")
}

// What the casebook says of each case. It has to be open, as it does for the next two steps.
pub fn standings(tab: BrowserTab) -> List<Text> { tab.texts(css(".standing")) }

pub fn pick_case(tab: BrowserTab, number: Int) {
  tab.click(css("dialog li:nth-child({number}) button"))
}

// This gives what the page then says.
pub fn load_copy(tab: BrowserTab, contents: [u8]) -> List<Text> {
  tab.add_file("copy.json", "application/json", contents)
  tab.type(css(`input[type="file"]`), "copy.json")
  tab.texts(css(".outcome p"))
}

// Goes to a case that the casebook lists.
pub fn go_to(tab: BrowserTab, number: Int) {
  tab.click("Casebook")
  pick_case(tab, number)
}

// Marks these patches, gives the count, and asks to go ahead.
pub fn conclude(tab: BrowserTab, removed: [Str], count: Int) {
  for name in removed { tab.click("Remove {name}") }
  tab.type("How many times was she repainted?", "{count}")
  tab.click(css(".commit button"))
}

pub fn finish(tab: BrowserTab, removed: [Str], count: Int) {
  conclude(tab, removed, count)
  tab.click("Apply the solvent")
  tab.click("Skip to the end")
}
