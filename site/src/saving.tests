import test_tabs { BrowserTab, TabStorageArea, css, open_blank_tab, open_tab }
import ./cases/fixtures { hasty_notes, hat }
import ./helpers { finish, pick_case, purse, shift_card, standings, use }

with test_tabs

// A browser that's killed can lose the last minute of every area but `:unsent`. So this opens the
// page in a new browser that has only what's kept there.
fn after_a_kill(tab: BrowserTab) -> BrowserTab {
  restarted = open_tab("/", browser: "restarted {tab.screen()}")
  for key in tab.stored_keys(:unsent) { restarted.store(:unsent, key, tab.stored(:unsent, key)) }
  restarted.reload()
  restarted
}

test "a removal isn't undone when the browser is killed" {
  tab = open_tab("/")
  finish(tab, ["Crown"], 4)
  expect after_a_kill(tab).is_visible(css(".report"))
}

fn expect_it_outlasts_a_kill(tab: BrowserTab) {
  notes = css(".masthead, .evidence, .patch, .commit, .report")
  restarted = after_a_kill(tab)
  expect restarted.texts(notes) == tab.texts(notes)
  restarted.close()
}

test "each thing that a player does outlasts a killed browser as soon as it's done" {
  set_time_limit(120s)
  tab = open_tab("/")
  use(tab, "X-ray 3", hat)
  expect_it_outlasts_a_kill(tab)
  shift_card(tab, "Volcano", 1)
  expect_it_outlasts_a_kill(tab)
  tab.click("Remove Crown")
  expect_it_outlasts_a_kill(tab)
  tab.type("How many times was she repainted?", "6")
  expect_it_outlasts_a_kill(tab)
  finish(tab, [], 6)
  expect_it_outlasts_a_kill(tab)
  tab.click("Next case: Lady Beatrix van Oost")
  expect_it_outlasts_a_kill(tab)

  // Nothing else is kept where a kill could take it, either.
  for area in [TabStorageArea.local, :session, :device, :tab] { expect tab.stored_keys(area) == [] }
}

// Only an earlier version saved in `:local`.
test "a casebook that an earlier version saved is carried on with" {
  tab = open_blank_tab()
  tab.store(
    :local,
    "casebook",
    `{"last_opened":2,"seals":[[1,2]],"studies":[[1,` + hasty_notes + `]]}`,
  )
  tab.visit("/")
  use(tab, "X-ray 3", hat)

  restarted = after_a_kill(tab)
  expect purse(restarted) == "10 florins left"
  restarted.click("Casebook")
  expect standings(restarted)[..3] == ["2 of 5 seals", "Begun", ""]
  pick_case(restarted, 1)
  expect restarted.is_visible(css(".report"))
}
