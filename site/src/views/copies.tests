import test_tabs { BrowserTab, css, open_tab }
import ../cases/fixtures { two_cases }
import ../helpers { finish, go_to, hat, purse, scan_hat_and_mouth, shift_card, use }

with test_tabs

// Case 1 is closed with five seals, and case 2 is begun and on the easel.
fn played_desk() -> BrowserTab {
  desk = open_tab("/", browser: "desk")
  scan_hat_and_mouth(desk)
  use(desk, "Pinprick 1", hat)
  shift_card(desk, "Volcano", 3)
  finish(desk, ["Rude tongue", "Frigate", "Crown"], 6)
  go_to(desk, 2)
  use(desk, "X-ray 3", hat)
  desk.click("Remove Quiet smile")
  desk.type("How many times was she repainted?", "8")
  desk
}

fn open_saved(text: Str) -> BrowserTab {
  tab = open_tab("/")
  tab.store(:unsent, "casebook", text, is_heard: false)
  tab.reload()
  tab
}

fn saved(tab: BrowserTab) -> Text? { tab.stored(:unsent, "casebook") }

fn standings(tab: BrowserTab) -> List<Text> { tab.texts(css(".standing")) }

// This leaves the casebook open.
fn save_copy(tab: BrowserTab) -> Text {
  tab.click("Casebook")
  tab.click("Save a copy")
  (tab.downloads().last() else panic("nothing was downloaded")).text()
}

test "saving a copy downloads one file, and changes nothing" {
  set_time_limit(120s)
  desk = played_desk()
  before = saved(desk)
  _ = save_copy(desk)
  expect desk.downloads().map(file => file.name) == ["painted-smile-casebook.json"]
  expect standings(desk)[..3] == ["5 of 5 seals", "Begun", ""]
  expect purse(desk) == "10 florins left" and saved(desk) == before
}

test "a copy has every case and its seals, but not which was open or a message about lost ones" {
  tab = open_saved(two_cases.trim_suffix(`}`) + `,"loss":{"cases":[3]}}`)
  expect tab.has_text(css(".toast"), "case 3")
  expect save_copy(tab) == two_cases.replace(`"last_opened":2`, `"last_opened":1`)
}

test "a copy has what the browser had no room to save" {
  tab = open_saved(two_cases)
  tab.set_storage_full(true)
  use(tab, "Pinprick 1", hat)
  expect save_copy(tab).contains("pinprick") and saved(tab) == two_cases
}

test "the casebook opens with the focus on its first case, and the keyboard saves a copy" {
  tab = open_tab("/")
  tab.press_in("Casebook", "enter")
  expect tab.is_focused(css("dialog li:first-child button"))
  tab.press("shift+tab")
  tab.press("enter")
  expect tab.downloads().size == 1
}
