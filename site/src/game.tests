import test_tabs { BrowserTab, css, open_blank_tab, open_tab }
import ./helpers { finish }

with test_tabs

// A browser that's killed can lose the last minute of every area but `:unsent`. So this opens the
// page in a new browser that has only what's kept there.
fn after_a_kill(tab: BrowserTab) -> BrowserTab {
  restarted = open_blank_tab(browser: "restarted {tab.screen()}")
  for key in tab.stored_keys(:unsent) { restarted.store(:unsent, key, tab.stored(:unsent, key)) }
  restarted.visit("/")
  restarted
}

test "a removal isn't undone when the browser is killed" {
  tab = open_tab("/")
  finish(tab, ["Crown"], 4)
  expect after_a_kill(tab).is_visible(css(".report"))
}
