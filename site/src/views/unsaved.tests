// The notice that the browser couldn't save.
import test_tabs { BrowserTab, css, open_tab, role }
import ../helpers { cards, finish, go_to, hat, place_of, point, purse, use }

with test_tabs

const notice = "Your changes couldn't be saved on this device."

fn notices(tab: BrowserTab) -> Int { tab.screen().split_text(notice).list().size - 1 }

fn dismiss(tab: BrowserTab) {
  expect notices(tab) == 1
  tab.click("Dismiss")
  expect notices(tab) == 0
}

// This leaves the casebook open.
fn load_begun(tab: BrowserTab, number: Int) {
  tab.click("Casebook")
  tab.add_file("copy.json", "application/json", `{"studies":[[` + "{number}," + `{"budget":13}]]}`)
  tab.type(css(`input[type="file"]`), "copy.json")
  expect tab.texts(css(".outcome p")) == ["Loaded 1 case."]
}

test "an examination, a removal and a load each bring back the notice, and still go ahead" {
  set_time_limit(120s)
  tab = open_tab("/")
  tab.set_storage_full(true)
  tab.click("Remove Crown")
  dismiss(tab)
  use(tab, "Pinprick 1", hat)
  expect purse(tab) == "14 florins left"
  dismiss(tab)
  finish(tab, [], 4)
  expect tab.is_visible(css(".report"))
  dismiss(tab)
  load_begun(tab, 2)
  dismiss(tab)
  expect tab.texts(css(".standing"))[1] == "Begun"
}

type Deed = prick | scan_by_keyboard | solvent | load | count
data Turn { deed: Deed, has_room: Bool, dismisses: Bool }
type Turns = List<Turn> where it.size <= 4

test "each examination, removal or load is either saved or followed by the notice" (turns: Turns) {
  set_time_limit(4m)
  tab = open_tab("/")
  tab.set_storage_full(true)
  tab.type("How many times was she repainted?", "9")
  dismiss(tab)
  for at, turn in turns {
    if turn.deed != :load and tab.is_visible(css(".report")) { go_to(tab, at + 1) }
    tab.set_storage_full(not turn.has_room)
    before = tab.stored(:unsent, "casebook")
    match turn.deed {
      :prick => use(tab, "Pinprick 1", place_of(at, 20))
      :scan_by_keyboard => {
        tab.click(role(:tab, "Infrared 2"))
        point(tab, place_of(40, 20 + at))
        tab.press_in(css(".frame"), "enter")
      }
      :solvent => finish(tab, cards(tab)[..1].map(name => name[..]), 4)
      :load => load_begun(tab, 40 + at)
      :count => tab.type("How many times was she repainted?", "{at + 1}")
    }

    is_saved = tab.stored(:unsent, "casebook") != before
    expect is_saved == turn.has_room
    if is_saved or turn.deed != :count { expect notices(tab) == Int(not is_saved) }
    if turn.dismisses and notices(tab) > 0 { dismiss(tab) }
    if turn.deed == :load { tab.press("escape") }
  }
}
