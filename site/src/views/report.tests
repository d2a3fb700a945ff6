import test_tabs { BrowserTab, css, open_tab }
import ../helpers { finish, hat, scan_everything, shift_card, use }

with test_tabs

fn report(tab: BrowserTab) -> List<Text> { tab.texts(css(".report h2, .report li")) }

test "a faultless restoration earns four seals, wherever the smiles are listed among the hats" {
  tab = open_tab("/")
  scan_everything(tab)
  shift_card(tab, "Volcano", 3)
  shift_card(tab, "Smirk", -2)
  finish(tab, ["Crown", "Frigate", "Rude tongue"], 6)
  expect report(tab) == [
    "There she is, exactly.",
    "The face. This is the version in the letter.",
    "The care. Nothing from before the letter was lost.",
    "The order. The 6 patches that you traced are in a true order.",
    "The count. She was repainted 6 times.",
  ]
  expect tab.count(css(".earned")) == 4
  expect tab.texts(css(".spending"))
    == ["You spent 10 florins. Someone who knew where to look could have proved it all for 9."]
}

test "a timid restoration is told what it left on" {
  tab = open_tab("/")
  use(tab, "X-ray 3", hat)
  finish(tab, ["Crown"], 4)
  expect report(tab) == [
    "She's still in there somewhere.",
    "The face. Later paint is still on her: Frigate, Rude tongue.",
    "The care. Nothing from before the letter was lost.",
    "The order. Frigate was painted over Volcano.",
    "The count. She was repainted 6 times, and you said 4.",
  ]
  expect tab.count(css(".earned")) == 1
}

test "a restoration that goes too deep is told what it lost" {
  tab = open_tab("/")
  scan_everything(tab)
  finish(tab, ["Crown", "Frigate", "Rude tongue", "Straw hat"], 6)
  expect report(tab)[..4] == [
    "Oh dear. That isn't her.",
    "The face. You went too deep, and took off part of it.",
    "The care. Older paint is gone for good: Straw hat.",
    "The order. Straw hat was painted over Volcano. You had 1 more pair the wrong way round.",
  ]
}
