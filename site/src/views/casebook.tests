import test_tabs { css, open_tab, role }
import ../cases/fixtures { hasty_notes, hat, save_text, second_notes }
import ../helpers { cards, finish, go_to, open_saved, pick_case, purse, standings, use }

with test_tabs

test "the next case starts afresh, and is the one that a reload comes back to" {
  tab = open_tab("/")
  use(tab, "X-ray 3", hat)
  finish(tab, ["Crown"], 6)
  tab.click(role(:tab, "Every layer"))
  tab.click("Next case: Lady Beatrix van Oost")
  expect cards(tab) == ["Quiet smile", "Parkland", "Plumed hat"] and purse(tab) == "13 florins left"
  expect tab.attribute(role(:tab, "Look"), "aria-selected") == some("true")
  tab.reload()
  expect tab.texts(css(".case-name")) == ["Case 2: Lady Beatrix van Oost Journeyman"]
}

test "the casebook keeps each case as it was left" {
  tab = open_tab("/")
  finish(tab, ["Crown"], 6)
  go_to(tab, 6)
  use(tab, "Pinprick 1", hat)
  tab.click("Casebook")
  expect standings(tab) == ["3 of 5 seals", "", "", "", "", "Begun", ""]
  pick_case(tab, 1)
  expect tab.is_visible("She's still in there somewhere.") and purse(tab) == "15 florins left"
}

test "changing the case in one tab leaves another tab's case alone" {
  (first, second) = (open_tab("/"), open_tab("/"))
  go_to(second, 2)
  first.click("Remove Crown")
  expect cards(first) == ["Rude tongue", "Crown", "Volcano"] and cards(second)[0] == "Quiet smile"
}

test "a saved study of some other painting is set aside" {
  tab = open_saved(`{"studies":[[1,{"budget":15,"order":["turban"]}]]}`)
  expect cards(tab) == ["Rude tongue", "Crown", "Volcano"]
}

test "a closed study of some other painting stays closed" {
  closed =
    `{"budget":15,"order":["turban","crown"],"marked":["turban","crown"],"is_committed":true}`
  tab = open_saved(save_text("1", [(1, closed)]))
  expect tab.is_visible("She's still in there somewhere.") and cards(tab).is_empty()
  expect tab.texts(css(".history li:first-child .badge")) == ["Removed"]
  expect not tab.is_visible(role(:tab, "X-ray 3"))
}

test "the game goes on when the browser has no room to save it" {
  tab = open_tab("/")
  tab.set_storage_full(true)
  use(tab, "X-ray 3", hat)
  expect purse(tab) == "12 florins left"
  finish(tab, ["Crown"], 6)
  expect tab.is_visible(css(".report"))
}

// The study earns two seals, whatever the save says of it.
fn noted_as(seals: Str) -> Text {
  save_text("1", [(1, hasty_notes)], seals: "[{seals}]", proofs: "[[1,true]]")
}

test "the casebook doesn't keep a seal that the report no longer gives" {
  tab = open_saved(noted_as("[1,3]"))
  expect tab.count(css(".earned")) == 2
  tab.click("Casebook")
  expect standings(tab)[0] == "2 of 5 seals"
}

test "once a closed case has been looked at, the casebook has its report's seals, whatever was noted" {
  set_time_limit(120s)
  tab = open_saved(noted_as(each("", "[1,0]", "[1,2]", "[1,4]")))
  earned = "{tab.count(css(".earned"))} of 5 seals"
  tab.click("Casebook")
  expect standings(tab)[0] == earned
  pick_case(tab, 2)
  tab.reload()
  tab.click("Casebook")
  expect standings(tab)[..2] == [earned, ""]
}

// This is as the version with four seals wrote it, after both X-rays and infrared at the hat.
fn saved_out_of_four(more_probes: Str) -> Text {
  `{"last_opened":2,"studies":[[1,{"budget":15,"probes":[{"tool":"xray","spot":1800},`
    + `{"tool":"xray","spot":4600},{"tool":"infrared","spot":1800}`
    + more_probes
    + "],"
    + `"order":["volcano","straw_hat","smirk","frigate","crown","tongue"],`
    + `"marked":["tongue","frigate","crown"],"count":6,"is_committed":true}],`
    + "[2,{second_notes}]],"
    + `"seals":[[1,4]]}`
}

test "a case that was closed out of four is judged for the proof, without being opened" {
  set_time_limit(120s)
  (more_probes, standing) =
    each(("", "4 of 5 seals"), (`,{"tool":"pinprick","spot":1800}`, "5 of 5 seals"))
  tab = open_tab("/")
  tab.store(:unsent, "casebook", saved_out_of_four(more_probes), is_heard: false)
  for _ in 0..2 {
    tab.reload()
    tab.click("Casebook")
    expect standings(tab)[..2] == [standing, "Begun"]
    expect purse(tab) == "10 florins left" and tab.count(css(".toast")) == 0
    expect tab.stored_keys(:unsent) == ["casebook"]
  }
}
