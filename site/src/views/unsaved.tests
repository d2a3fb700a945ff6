// The notice that the browser couldn't save.
import test_tabs { BrowserTab, css, open_tab }
import ../helpers { finish, hat, purse, use }

with test_tabs

const notice = "Your changes couldn't be saved on this device."

fn notices(tab: BrowserTab) -> Int { tab.screen().split_text(notice).list().size - 1 }

fn dismiss(tab: BrowserTab) {
  expect notices(tab) == 1
  tab.click("Dismiss")
  expect notices(tab) == 0
}

// This leaves the casebook open.
fn load_begun(tab: BrowserTab, number: Int) {
  tab.click("Casebook")
  tab.add_file("copy.json", "application/json", `{"studies":[[` + "{number}," + `{"budget":13}]]}`)
  tab.type(css(`input[type="file"]`), "copy.json")
  expect tab.texts(css(".outcome p")) == ["Loaded 1 case."]
}

test "an examination, a removal and a load each bring back the notice, and still go ahead" {
  set_time_limit(120s)
  tab = open_tab("/")
  tab.set_storage_full(true)
  tab.click("Remove Crown")
  dismiss(tab)
  use(tab, "Pinprick 1", hat)
  expect purse(tab) == "14 florins left"
  dismiss(tab)
  finish(tab, [], 4)
  expect tab.is_visible(css(".report"))
  dismiss(tab)
  load_begun(tab, 2)
  dismiss(tab)
  expect tab.texts(css(".standing"))[1] == "Begun"
}
