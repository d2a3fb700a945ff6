// The notice that the browser couldn't save.
import test_tabs { BrowserTab, css, open_tab, role, wait }
import ../cases/fixtures { begun, hat }
import ../helpers { cards, finish, go_to, load_copy, open_by_touch, point, purse, standings, use }
import ../rules/grid { spot_at }
import ./windows { is_in_plain_view, windows }

with test_tabs

const notice = "Your changes couldn't be saved on this device."

fn notices(tab: BrowserTab) -> Int { tab.screen().split_text(notice).list().size - 1 }

fn dismiss(tab: BrowserTab) {
  expect notices(tab) == 1
  tab.click("Dismiss")
  expect notices(tab) == 0
}

test "an examination, a removal and a load each bring back the notice, and still go ahead" {
  set_time_limit(120s)
  tab = open_tab("/")
  tab.set_storage_full(true)
  tab.click("Remove Crown")
  dismiss(tab)
  use(tab, "Pinprick 1", hat)
  expect purse(tab) == "14 florins left"
  dismiss(tab)
  finish(tab, [], 4)
  expect tab.is_visible(css(".report"))
  dismiss(tab)
  tab.click("Casebook")
  expect load_copy(tab, begun([2])) == ["Loaded 1 case."]
  dismiss(tab)
  expect standings(tab)[1] == "Begun"
}

test "the notice stays until it's dismissed, and a mark, a count or a refusal leaves it away" {
  set_time_limit(120s)
  tab = open_tab("/")
  tab.set_storage_full(true)
  use(tab, "Pinprick 1", hat)
  wait(10m)
  dismiss(tab)
  tab.click("Remove Crown")
  tab.type("How many times was she repainted?", "4")
  use(tab, "Pinprick 1", hat)
  expect notices(tab) == 0
}

test "a copy that's loaded again is still unsaved, and the notice says so" {
  tab = open_tab("/")
  tab.set_storage_full(true)
  tab.click("Casebook")
  expect load_copy(tab, begun([2])) == ["Loaded 1 case."]
  dismiss(tab)
  expect load_copy(tab, begun([2])) == ["Nothing new in that copy."] and notices(tab) == 1
}

test "a file that's refused leaves the notice away, and the next save has what was unsaved" {
  tab = open_tab("/")
  tab.set_storage_full(true)
  use(tab, "Pinprick 1", hat)
  dismiss(tab)
  tab.click("Casebook")
  expect load_copy(tab, "hello") == ["That file couldn't be read as a casebook."]
  expect notices(tab) == 0
  tab.click("Close")
  tab.set_storage_full(false)
  tab.click("Remove Crown")
  tab.reload()
  expect purse(tab) == "14 florins left" and tab.is_checked("Remove Crown") and notices(tab) == 0
}

test "in any window, the notice and what the load did are both in view over the casebook" {
  set_time_limit(4m)
  phones: List<(Int, Int)> = [(320, 640), (640, 320)]
  tab = open_by_touch(320, 640)
  tab.set_storage_full(true)
  for at, (width, height) in phones + windows[..] {
    tab.resize(width, height)
    tab.click("Casebook")
    expect load_copy(tab, begun([at + 2])) == ["Loaded 1 case."]
    expect [".toast", ".outcome p"].all(part => is_in_plain_view(tab, css(part), height))
    dismiss(tab)
    tab.click("Close")
  }
}

type Deed = prick | scan_by_keyboard | solvent | load | count
data Turn { has_room: Bool, dismisses: Bool = false }

// A deed comes with and without room: after a save, while the notice shows, and once it's
// dismissed.
const turns = [
  Turn { has_room: false },
  Turn { has_room: false, dismisses: true },
  Turn { has_room: true },
  Turn { has_room: true },
  Turn { has_room: false },
  Turn { has_room: true },
]

test "each examination, removal or load is either saved or followed by the notice" {
  set_time_limit(4m)
  deed = each(Deed.all)
  tab = open_tab("/")
  tab.set_storage_full(true)
  tab.type("How many times was she repainted?", "9")
  dismiss(tab)
  for at, turn in turns {
    if tab.is_visible(css(".report")) { go_to(tab, at + 1) }
    tab.set_storage_full(not turn.has_room)
    before = tab.stored(:unsent, "casebook")
    match deed {
      :prick => use(tab, "Pinprick 1", spot_at(at, 20))
      :scan_by_keyboard => {
        tab.click(role(:tab, "Infrared 2"))
        point(tab, spot_at(40, 20 + at))
        tab.press_in(css(".frame"), "enter")
      }
      :solvent => finish(tab, cards(tab)[..1].map(name => name[..]), 4)
      :load => {
        tab.click("Casebook")
        expect load_copy(tab, begun([40 + at])) == ["Loaded 1 case."]
      }
      :count => tab.type("How many times was she repainted?", "{at + 1}")
    }

    is_saved = tab.stored(:unsent, "casebook") != before
    expect is_saved == turn.has_room
    if is_saved or deed != :count { expect notices(tab) == Int(not is_saved) }
    if turn.dismisses and notices(tab) > 0 { dismiss(tab) }
    if deed == :load { tab.press("escape") }
  }
}
