import test_tabs { BrowserTab, css, open_blank_tab, open_tab, wait }
import ../cases/fixtures { first_notes, hat, second_notes, two_cases }
import ../helpers {
  finish, open_saved, pick_case, purse, scan_everything, shift_card, standings, use,
}
import ./windows { is_in_plain_view }

with test_tabs

// Which case is open, and its purse.
fn at_hand(tab: BrowserTab) -> Text { "{tab.texts(css(".case-name"))[0].cut(':').0}, {purse(tab)}" }

fn messages(tab: BrowserTab) -> List<Text> {
  tab.texts(css(".toast")).map(text => text.trim_suffix(" OK ×"))
}

test "there's no message on a first visit, or when nothing is spoiled" {
  set_time_limit(120s)
  tab = open_tab("/")
  expect messages(tab) == []
  scan_everything(tab)
  shift_card(tab, "Volcano", 3)
  finish(tab, ["Rude tongue", "Frigate", "Crown"], 6)
  tab.click("Next case: Lady Beatrix van Oost")
  use(tab, "X-ray 3", hat)
  tab.reload()
  expect messages(tab) == [] and at_hand(tab) == "Case 2, 10 florins left"
  expect tab.stored(:unsent, "casebook") == two_cases and tab.stored_keys(:unsent) == ["casebook"]
}

test "an open case whose budget is spoiled starts afresh, and the closed one keeps its seals" {
  set_time_limit(120s)
  tab = open_saved(two_cases.replace(`"budget":13`, each(`"budget":"x"`, `"budget":2`)))
  expect at_hand(tab) == "Case 2, 13 florins left"
  expect messages(tab) == ["The notes on case 2 couldn't be read, so it starts afresh."]
  tab.click("Casebook")
  expect standings(tab)[..2] == ["4 of 5 seals", ""]
  pick_case(tab, 1)
  expect tab.count(css(".report .earned")) == 4
}

test "a closed case that's spoiled loses its seals, and a dismissed message doesn't come back" {
  spoiled = two_cases.replace("crown", "crwon")
  tab = open_saved(spoiled)
  expect at_hand(tab) == "Case 2, 10 florins left"
  expect tab.has_text(css(".evidence"), "X-ray")
  expect messages(tab) == ["The notes on case 1 couldn't be read, so it starts afresh."]
  tab.click("Dismiss")
  tab.reload()
  expect messages(tab) == [] and at_hand(tab) == "Case 2, 10 florins left"
  tab.click("Casebook")
  expect standings(tab)[..2] == ["", "Begun"]
  pick_case(tab, 1)
  expect at_hand(tab) == "Case 1, 15 florins left" and not tab.is_visible(css(".report"))
  expect tab.stored(:unsent, "casebook.unread") == spoiled
}

test "if it isn't known which case was open, case 1 opens, and nothing is lost or said" {
  tab = open_saved(two_cases.replace(`"last_opened":2`, `"last_opened":0`))
  expect at_hand(tab) == "Case 1, 5 florins left" and tab.count(css(".report .earned")) == 4
  expect messages(tab) == []
  tab.click("Casebook")
  expect standings(tab)[..2] == ["4 of 5 seals", "Begun"]
  pick_case(tab, 2)
  expect at_hand(tab) == "Case 2, 10 florins left"
}

test "a text that's too broken starts the game again, and the page says so" {
  half = two_cases[..two_cases.size / 2]
  tab = open_saved(half)
  expect at_hand(tab) == "Case 1, 15 florins left"
  expect messages(tab) == ["The saved casebook couldn't be read."]
  tab.click("Dismiss")
  tab.reload()
  expect messages(tab) == [] and tab.stored(:unsent, "casebook.unread") == half
}

const first_is_lost = "The notes on case 1 couldn't be read, so it starts afresh."

test "the message outlasts time, play and a reload, and goes from every tab when it's dismissed" {
  set_time_limit(120s)
  tab = open_saved(two_cases.replace("crown", "crwon"))
  wait(10m)
  use(tab, "Pinprick 1", hat)
  tab.reload()
  other = open_tab("/")
  expect messages(tab) == [first_is_lost] and messages(other) == [first_is_lost]
  other.click("OK")
  expect messages(tab) == [] and messages(other) == []
  tab.reload()
  expect messages(tab) == [] and at_hand(tab) == "Case 2, 9 florins left"
}

test "more damage adds to a message that hasn't been dismissed, and brings back one that has" {
  set_time_limit(120s)
  tab = open_saved(two_cases.replace("crown", "crwon"))
  use(tab, "Pinprick 1", hat)
  is_dismissed = each(false, true)
  if is_dismissed { tab.click("OK") }
  saved = tab.stored(:unsent, "casebook") else panic("it was saved")
  tab.store(:unsent, "casebook", saved.replace("false", "flase"))
  tab.reload()
  expect at_hand(tab) == "Case 2, 13 florins left"
  expect messages(tab)
    == if is_dismissed {
      ["The notes on case 2 couldn't be read, so it starts afresh."]
    } else {
      ["The notes on cases 1 and 2 couldn't be read, so they start afresh."]
    }
}

test "a page that's open when the text is damaged still has every case, and saves them again" {
  set_time_limit(120s)
  tab = open_saved(two_cases)
  spoiled = two_cases.replace("crown", "crwon")
  tab.store(:unsent, "casebook", spoiled, is_heard: each(true, false))
  use(tab, "Pinprick 1", hat)
  tab.reload()
  expect at_hand(tab) == "Case 2, 9 florins left" and messages(tab) == []
  tab.click("Casebook")
  expect standings(tab)[..2] == ["4 of 5 seals", "Begun"]
  pick_case(tab, 2)
  expect tab.stored(:unsent, "casebook.unread") == spoiled
}

// After a crash, the text comes back a moment after the page has opened.
test "a damaged text that turns up late is recovered too, and one that's cleared stays gone" {
  tab = open_tab("/")
  tab.store(:unsent, "casebook", two_cases.replace("crown", "crwon"))
  expect messages(tab) == [first_is_lost]
  tab.click("Casebook")
  expect standings(tab)[..2] == ["", "Begun"]
  pick_case(tab, 2)
  tab.store(:unsent, "casebook", none)
  expect messages(tab) == [] and at_hand(tab) == "Case 2, 13 florins left"
}

// Only an earlier version saved in `:local`.
test "an earlier version's copy stands in for a broken text, but not for one lost case" {
  set_time_limit(120s)
  tab = open_saved(two_cases.replace("crown", "crwon"))
  tab.store(:local, "casebook", two_cases.replace(`"last_opened":2`, `"last_opened":1`))
  tab.reload()
  tab.click("Casebook")
  expect standings(tab)[..2] == ["", "Begun"]
  pick_case(tab, 2)
  expect messages(tab) == [first_is_lost]
  tab.store(:unsent, "casebook", "?", is_heard: false)
  tab.reload()
  expect at_hand(tab) == "Case 1, 5 florins left"
  expect messages(tab) == ["The saved casebook couldn't be read."]
}

test "an earlier version's copy is recovered in the same way, and is left as it was" {
  spoiled = two_cases.replace("crown", "crwon")
  tab = open_blank_tab()
  tab.store(:local, "casebook", spoiled)
  tab.visit("/")
  expect at_hand(tab) == "Case 2, 10 florins left" and messages(tab) == [first_is_lost]
  tab.click("OK")
  tab.reload()
  expect at_hand(tab) == "Case 2, 10 florins left" and messages(tab) == []
  expect tab.stored(:local, "casebook") == spoiled
}

test "with no room to save, the message can still be dismissed, and the damaged text is kept" {
  spoiled = two_cases.replace("crown", "crwon")
  tab = open_saved(spoiled)
  tab.set_storage_full(true)
  tab.click("OK")
  use(tab, "Pinprick 1", hat)
  expect at_hand(tab) == "Case 2, 9 florins left" and not messages(tab).has(first_is_lost)
  expect tab.stored(:unsent, "casebook") == spoiled
}

test "a closed case whose count of seals is spoiled has them counted again, with no message" {
  set_time_limit(120s)
  tab = open_saved(two_cases.replace("[[1,4]]", each(`[[1,"x"]]`, "[[1,44]]", "[[2,4]]", "x")))
  expect at_hand(tab) == "Case 2, 10 florins left" and messages(tab) == []
  tab.click("Casebook")
  expect standings(tab)[..2] == ["4 of 5 seals", "Begun"]
  pick_case(tab, 2)
}

test "several cases' seals are counted again while the casebook is open" {
  closed = second_notes.replace("false", "true")
  tab = open_saved(
    `{"last_opened":3,"studies":[[1,` + first_notes + "],[2," + closed + `]],"seals":7}`
  )
  tab.click("Casebook")
  wait(1s)
  listed = standings(tab)[..2].map(it => Text(it))
  pick_case(tab, 2)
  expect listed == ["4 of 5 seals", "{tab.count(css(".report .earned"))} of 5 seals"]
}

test "a message that names hundreds of cases can still be dismissed on a phone" {
  spoiled = List.filled_by(500, at => "[{at + 1},0]").join(",")
  tab = open_saved(`{"studies":[` + spoiled + `]}`)
  tab.resize(360, 640)
  expect messages(tab)[0].ends_with("499 and 500 couldn't be read, so they start afresh.")
  expect is_in_plain_view(tab, "OK", 640)
}
