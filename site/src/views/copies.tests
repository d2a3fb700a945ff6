import test_tabs { BrowserTab, TestColor, css, open_tab, role, wait }
import ../cases/fixtures { begun, hat, mouth, two_cases }
import ../helpers {
  cards, conclude, doubts, finish, go_to, in_hand, load_copy, open_by_touch, open_case, open_saved,
  pick_case, purse, scan_everything, scan_hat_and_mouth, shift_card, standings, use,
}
import ./windows { is_in_plain_view, windows }

with test_tabs

fn desk_with_five_seals() -> BrowserTab {
  desk = open_tab("/", browser: "desk")
  scan_hat_and_mouth(desk)
  use(desk, "Pinprick 1", hat)
  shift_card(desk, "Volcano", 3)
  finish(desk, ["Rude tongue", "Frigate", "Crown"], 6)
  desk
}

// Case 1 is closed with five seals, and case 2 is begun and on the easel.
fn played_desk() -> BrowserTab {
  desk = desk_with_five_seals()
  go_to(desk, 2)
  use(desk, "X-ray 3", hat)
  desk.click("Remove Quiet smile")
  desk.type("How many times was she repainted?", "8")
  desk
}

fn saved(tab: BrowserTab) -> Text? { tab.stored(:unsent, "casebook") }

// This leaves the casebook open.
fn save_copy(tab: BrowserTab) -> Text {
  tab.click("Casebook")
  tab.click("Save a copy")
  (tab.downloads().last() else panic("nothing was downloaded")).text()
}

fn new_phone() -> BrowserTab {
  phone = open_tab("/", browser: "phone")
  phone.click("Casebook")
  phone
}

test "saving a copy downloads one file, and changes nothing" {
  set_time_limit(120s)
  desk = played_desk()
  before = saved(desk)
  _ = save_copy(desk)
  expect desk.downloads().map(file => file.name) == ["painted-smile-casebook.json"]
  expect standings(desk)[..3] == ["5 of 5 seals", "Begun", ""]
  expect purse(desk) == "10 florins left" and saved(desk) == before
}

test "a copy has every case and its seals, but not which was open or a message about lost ones" {
  tab = open_saved(two_cases.trim_suffix(`}`) + `,"loss":{"cases":[3]}}`)
  expect tab.has_text(css(".toast"), "case 3")
  expect save_copy(tab) == two_cases.replace(`"last_opened":2`, `"last_opened":1`)
}

test "a copy has what the browser had no room to save" {
  tab = open_saved(two_cases)
  tab.set_storage_full(true)
  use(tab, "Pinprick 1", hat)
  expect save_copy(tab).contains("pinprick") and saved(tab) == two_cases
}

test "the casebook opens with the focus on its first case, and the keyboard reaches both buttons" {
  tab = open_tab("/")
  tab.press_in("Casebook", "enter")
  expect tab.is_focused(css("dialog li:first-child button"))
  tab.press("shift+tab")
  expect tab.is_focused("Load a copy")
  tab.press("shift+tab")
  tab.press("enter")
  expect tab.downloads().size == 1
}

// The casebook has to be open, with case 1 on the easel, and it's left that way.
fn expect_the_desks_cases(phone: BrowserTab) {
  expect standings(phone)[..3] == ["5 of 5 seals", "Begun", ""]
  expect phone.has_text(css(".case-name"), "Case 1:")
  expect phone.is_visible("There she is, exactly.")
  pick_case(phone, 2)
  expect purse(phone) == "10 florins left" and doubts(phone).size == 2
  expect phone.value("How many times was she repainted?") == "8"
  expect cards(phone) == ["Quiet smile", "Parkland", "Plumed hat", "Open sea", "Curtain"]
  expect phone.texts(css(".patch.marked strong")) == ["Quiet smile"]
  go_to(phone, 1)
  phone.click("Casebook")
}

test "a new browser gets every case from a copy, and nothing new from the same file again" {
  set_time_limit(120s)
  text = save_copy(played_desk())
  phone = new_phone()
  expect load_copy(phone, text) == ["Loaded 2 cases."]
  loaded = saved(phone)
  expect load_copy(phone, text) == ["Nothing new in that copy."] and saved(phone) == loaded
  expect_the_desks_cases(phone)
  phone.reload()
  phone.click("Casebook")
  expect_the_desks_cases(phone)
}

test "a copy brings back what was done elsewhere, to every tab, and leaves the other cases alone" {
  set_time_limit(180s)
  (desk, phone) = (played_desk(), new_phone())
  _ = load_copy(phone, save_copy(desk))
  pick_case(phone, 2)
  use(phone, "X-ray 3", mouth)
  shift_card(phone, "Curtain", -4)
  text = save_copy(phone)

  pick_case(desk, 3)
  use(desk, "Pinprick 1", hat)
  go_to(desk, 2)
  second = open_tab("/", browser: "desk")
  desk.click("Casebook")
  expect load_copy(desk, text) == ["Loaded 1 case."]
  for tab in [desk, second] {
    expect purse(tab) == "7 florins left"
    expect cards(tab)
      == ["Curtain", "Quiet smile", "Parkland", "Plumed hat", "Open sea", "Toothy grin"]
  }

  expect standings(desk)[..4] == ["5 of 5 seals", "Begun", "Begun", ""]
  pick_case(desk, 3)
  expect purse(desk) == "12 florins left" and desk.count(css(".sample")) == 1
}

test "a file that can't be read begins no case, and isn't taken for a loss" {
  set_time_limit(120s)
  text = save_copy(played_desk())
  phone = new_phone()
  unreadable: List<List<u8>> = [
    "",
    "hello",
    text[..text.size / 2].bytes,
    text.replace("garden", "gadren").bytes,
    `{}`,
    [0xff, 0xd8],
  ]
  for contents in unreadable {
    expect load_copy(phone, contents) == ["That file couldn't be read as a casebook."]
    expect standings(phone) == ["", "", "", "", "", ""] and phone.stored_keys(:unsent) == []
  }

  phone.reload()
  expect phone.count(css(".toast")) == 0 and purse(phone) == "15 florins left"
}

test "a copy from a browser where nobody has played has nothing new" {
  set_time_limit(120s)
  text = save_copy(open_tab("/", browser: "phone"))
  desk = played_desk()
  before = saved(desk)
  desk.click("Casebook")
  expect load_copy(desk, text) == ["Nothing new in that copy."] and saved(desk) == before
  expect standings(desk)[..3] == ["5 of 5 seals", "Begun", ""]
}

test "a copy from before the solvent doesn't undo it, even if this tab hasn't heard of it" {
  set_time_limit(120s)
  earlier = two_cases.replace(`"is_committed":true`, `"is_committed":false`)
  tab = open_tab("/")
  tab.click("Casebook")
  tab.store(:unsent, "casebook", two_cases, is_heard: each(true, false))
  expect load_copy(tab, earlier.cut_text(`,"seals"`).0 + `}`)
    == ["Nothing new in that copy.", "Case 1 is already closed here, so it stays as it is."]
  expect saved(tab) == two_cases and tab.is_visible("There she is, exactly.")
}

test "the rest of a copy comes in beside the closed cases that are kept" {
  tab = open_saved(two_cases.replace(`"is_committed":false`, `"is_committed":true`))
  tab.click("Casebook")
  expect load_copy(tab, begun([1, 2, 3]))
    == ["Loaded 1 case.", "2 cases are already closed here, so they stay as they are."]
  expect standings(tab)[0] == "4 of 5 seals" and standings(tab)[2] == "Begun"
}

fn examinations(tab: BrowserTab) -> Int { tab.count(css(".evidence .number-tag")) }

const first_is_ahead = "Case 1 has examinations here that the copy lacks, so it stays as it is."

test "an older copy takes away no examination, and refunds nothing" {
  set_time_limit(120s)
  tab = open_tab("/")
  use(tab, "Pinprick 1", hat)
  text = save_copy(tab)
  tab.click("Close")
  scan_everything(tab)
  tab.click("Casebook")
  expect load_copy(tab, text) == ["Nothing new in that copy.", first_is_ahead]
  for _ in 0..2 {
    expect purse(tab) == "4 florins left" and cards(tab).size == 6 and examinations(tab) == 5
    tab.reload()
  }
}

test "cases that were examined differently here stay, and the rest of the copy comes in" {
  set_time_limit(120s)
  (desk, phone) = (open_tab("/", browser: "desk"), open_tab("/", browser: "phone"))
  for (tab, spot) in [(desk, hat), (phone, mouth)] {
    use(tab, "Pinprick 1", spot)
    go_to(tab, 2)
    use(tab, "X-ray 3", spot)
  }

  go_to(desk, 3)
  use(desk, "Pinprick 1", hat)
  second = phone.texts(css(".evidence"))
  go_to(phone, 1)
  first = phone.texts(css(".evidence"))
  phone.click("Casebook")
  expect load_copy(phone, save_copy(desk)) == [
    "Loaded 1 case.",
    "2 cases have examinations here that the copy lacks, so they stay as they are.",
  ]
  expect purse(phone) == "14 florins left" and phone.texts(css(".evidence")) == first
  pick_case(phone, 2)
  expect purse(phone) == "10 florins left" and phone.texts(css(".evidence")) == second
  go_to(phone, 3)
  expect purse(phone) == "12 florins left" and phone.count(css(".sample")) == 1
}

test "an older copy doesn't refund an examination that another tab bought, or that wasn't saved" {
  set_time_limit(120s)
  tab = open_tab("/")
  if each(true, false) {
    pricked = `{"studies":[[1,{"budget":15,"probes":[{"tool":"pinprick","spot":1800}]}]]}`
    tab.store(:unsent, "casebook", pricked, is_heard: false)
  } else {
    tab.set_storage_full(true)
    use(tab, "Pinprick 1", hat)
  }

  tab.click("Casebook")
  expect load_copy(tab, begun([1])) == ["Nothing new in that copy.", first_is_ahead]
}

test "a case comes in if the copy has it closed, or has all its examinations in any order" {
  set_time_limit(120s)
  desk = desk_with_five_seals()
  go_to(desk, 2)
  use(desk, "X-ray 3", hat)
  use(desk, "Pinprick 1", hat)
  use(desk, "X-ray 3", mouth)

  phone = open_tab("/", browser: "phone")
  use(phone, "Pinprick 1", mouth)
  go_to(phone, 2)
  use(phone, "Pinprick 1", hat)
  use(phone, "X-ray 3", hat)
  phone.click("Casebook")
  expect load_copy(phone, save_copy(desk)) == ["Loaded 2 cases."]
  expect standings(phone)[0] == "5 of 5 seals"
  expect purse(phone) == "6 florins left" and cards(phone).size == 6
}

test "a copy that settles the chosen doubt puts it down, and leaves the pinprick in hand" {
  set_time_limit(120s)
  (desk, phone) = (open_tab("/", browser: "desk"), open_tab("/", browser: "phone"))
  for tab in [desk, phone] { use(tab, "X-ray 3", hat) }
  use(desk, "Pinprick 1", hat)
  phone.click("Frigate and Volcano")
  expect phone.count(css(".legend")) == 1
  phone.click("Casebook")
  expect load_copy(phone, save_copy(desk)) == ["Loaded 1 case."]
  expect phone.count(css(".legend")) == 0 and doubts(phone) == []
  expect purse(phone) == "11 florins left" and in_hand(phone) == ["Pinprick 1"]
}

test "asking for a file and choosing none does nothing" {
  phone = new_phone()
  before = phone.screen()
  phone.click("Load a copy")
  expect phone.screen() == before and phone.is_visible(role(:dialog, "Casebook"))
  expect phone.stored_keys(:unsent) == []
}

fn expect_buttons_in_view(tab: BrowserTab, last: Int, height: Int) {
  for row in [1, last] {
    tab.focus(css("dialog li:nth-child({row}) button"))
    for button in ["Save a copy", "Load a copy", "Close"] {
      expect is_in_plain_view(tab, button, height) and not tab.overflows_horizontally(button)
    }
  }
}

test "both buttons stay in view at each end of a long list, on a small phone and in any window" {
  set_time_limit(120s)
  desk = open_case(40)
  use(desk, "Pinprick 1", hat)
  text = save_copy(desk)

  phone = open_by_touch(320, 640)
  phone.tap("Casebook")
  expect load_copy(phone, text) == ["Loaded 1 case."]
  expect phone.has_text(css(".case-name"), "Case 1:")
  expect standings(phone) == List.filled_by(41, at => Text(if at == 39 { "Begun" } else { "" }))
  phones: List<(Int, Int)> = [(320, 640), (640, 320)]
  for (width, height) in phones + windows[..] {
    phone.resize(width, height)
    expect_buttons_in_view(phone, 41, height)
  }

  phone.tap("Save a copy")
  expect phone.downloads().map(file => file.text()) == [text]
}

// This reads the picture of the first examination, whose row comes just before the eye's.
fn sample_colors(tab: BrowserTab) -> List<TestColor> {
  canvas = css("article:nth-last-of-type(2) canvas")
  rows = tab.bounding_box(canvas).height.to_int_clamped(0, 400) / 10
  List.filled_by(rows, row => tab.color_at(canvas, 30.0, F64(10 * row + 5)))
}

test "a sample that takes the place of another is drawn afresh" {
  set_time_limit(120s)
  (desk, phone) = (open_tab("/", browser: "desk"), open_tab("/", browser: "phone"))
  use(desk, "Pinprick 1", hat)
  use(desk, "Pinprick 1", mouth)
  use(phone, "Pinprick 1", mouth)
  expect sample_colors(phone) != sample_colors(desk)
  phone.click("Casebook")
  expect load_copy(phone, save_copy(desk)) == ["Loaded 1 case."]
  expect phone.texts(css(".evidence")) == desk.texts(css(".evidence"))
  expect sample_colors(phone) == sample_colors(desk)
}

test "a closed case that comes with no count of its seals is judged in the open casebook" {
  set_time_limit(120s)
  phone = open_case(3)
  phone.click("Casebook")
  wait(1s)
  expect load_copy(phone, two_cases.replace(`,"proofs":[[1,false]]`, "")) == ["Loaded 2 cases."]
  wait(1s)
  expect standings(phone)[..3] == ["4 of 5 seals", "Begun", ""]
}

test "on a phone held sideways, the longest message leaves room for two rows of the list" {
  set_time_limit(120s)
  phone = open_by_touch(640, 320, saved: two_cases)
  phone.tap("Casebook")
  expect load_copy(phone, begun([1, 2, 40])) == [
    "Loaded 1 case.",
    "Case 1 is already closed here, so it stays as it is.",
    "Case 2 has examinations here that the copy lacks, so it stays as it is.",
  ]
  expect_buttons_in_view(phone, 41, 320)
  row = phone.bounding_box(css("dialog li:first-child"))
  expect phone.bounding_box(css("dialog ol")).height >= 2.0 * row.height
}

test "a copy that the browser has no room for is still loaded, with a notice" {
  phone = new_phone()
  phone.set_storage_full(true)
  expect load_copy(phone, two_cases) == ["Loaded 2 cases."] and saved(phone) is none
  expect standings(phone)[..2] == ["4 of 5 seals", "Begun"]
  expect phone.screen().contains("Your changes couldn't be saved on this device.")
}

test "marks that another tab loads during the question aren't removed unasked" {
  set_time_limit(120s)
  (first, second) = (open_tab("/"), open_tab("/"))
  conclude(first, ["Crown"], 4)
  text = save_copy(second).replace(`"marked":["crown"]`, `"marked":["volcano"]`)
  expect load_copy(second, text) == ["Loaded 1 case."]
  first.click("Apply the solvent")
  expect first.is_visible("Your notes changed in another tab, so nothing was removed.")
  expect first.texts(css(".patch.marked strong")) == ["Volcano"]
}
