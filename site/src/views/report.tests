import test_tabs { BrowserTab, css, open_tab }
import ../cases/fixtures { hat, mouth }
import ../helpers {
  cards, doubts, finish, go_to, open_case, purse, scan_everything, scan_hat_and_mouth, shift_card,
  standings, use,
}
import ../rules/grid { spot_at }

with test_tabs

fn report(tab: BrowserTab) -> List<Text> { tab.texts(css(".report h2, .report li")) }

const three_doubts = "The proof. 3 pairs were in doubt: "
  + "Frigate and Straw hat; Frigate and Volcano; Straw hat and Volcano."

test "a faultless restoration earns four seals, wherever the smiles are listed among the hats" {
  tab = open_tab("/")
  scan_everything(tab)
  shift_card(tab, "Volcano", 3)
  shift_card(tab, "Smirk", -2)
  finish(tab, ["Crown", "Frigate", "Rude tongue"], 6)
  expect report(tab) == [
    "There she is, exactly.",
    "The face. This is the version in the letter.",
    "The care. Nothing from before the letter was lost.",
    "The order. The 6 patches that you traced are in a true order.",
    "The count. She was repainted 6 times.",
    three_doubts,
  ]
  expect tab.count(css(".earned")) == 4
  expect tab.texts(css(".spending"))
    == ["You spent 10 florins. Someone who knew where to look could have proved it all for 9."]
}

test "a timid restoration is told what it left on" {
  tab = open_tab("/")
  use(tab, "X-ray 3", hat)
  finish(tab, ["Crown"], 4)
  expect report(tab) == [
    "She's still in there somewhere.",
    "The face. Later paint is still on her: Frigate, Rude tongue.",
    "The care. Nothing from before the letter was lost.",
    "The order. Frigate was painted over Volcano.",
    "The count. She was repainted 6 times, and you said 4.",
    "The proof. Your order was wrong to put Volcano over Frigate. Your count was wrong. "
      + "1 pair was in doubt: Frigate and Volcano. Straw hat, Smirk were never traced.",
  ]
  expect tab.count(css(".earned")) == 1
}

test "a restoration that goes too deep is told what it lost" {
  tab = open_tab("/")
  scan_everything(tab)
  finish(tab, ["Crown", "Frigate", "Rude tongue", "Straw hat"], 6)
  expect report(tab)[..4] == [
    "Oh dear. That isn't her.",
    "The face. You went too deep, and took off part of it.",
    "The care. Older paint is gone for good: Straw hat.",
    "The order. Straw hat was painted over Volcano. You had 1 more pair the wrong way round.",
  ]
}

test "losing a buried patch costs the seal for care, and still uncovers the face" {
  set_time_limit(120s)
  tab = open_tab("/")
  go_to(tab, 2)
  scan_everything(tab)
  finish(tab, ["Quiet smile", "Toothy grin", "Parkland", "Curtain", "Tricorn"], 8)
  expect report(tab)[..3] == [
    "There she is.",
    "The face. This is the version in the letter.",
    "The care. Older paint is gone for good: Tricorn.",
  ]
  expect tab.texts(css(".history li .badge.danger")) == ["Lost"]
  expect tab.texts(css(".history li:has(.badge.danger) strong")) == ["Tricorn"]
  tab.click("Casebook")
  expect standings(tab)[1] == "2 of 5 seals"
}

test "the last case can be restored with nothing bought, but not proved, and none follows it" {
  set_time_limit(120s)
  tab = open_case(9999)
  expect tab.has_text(css(".case-name"), "Case 9999: Lady Zenobia Malaspina")
  expect purse(tab) == "12 florins left"
  finish(tab, ["Smirk", "Curtain", "Straw hat"], 10)
  expect report(tab)[0] == "There she is, exactly."
  expect tab.texts(css(".report li:not(.earned) strong")) == ["The proof."]
  expect report(tab)[5].ends_with("The buried Top hat was in no sample.")
  expect not tab.screen().contains("Next case")
}

fn finish_first_case(tab: BrowserTab) {
  shift_card(tab, "Volcano", cards(tab).size - 3)
  finish(tab, ["Rude tongue", "Frigate", "Crown"], 6)
}

const proved = "The proof. You found every patch, and left nothing in doubt."

test "a pinprick is the difference between a proof and a lucky guess" {
  set_time_limit(120s)
  tab = open_tab("/")
  scan_hat_and_mouth(tab)
  is_pricked = each(true, false)
  if is_pricked { use(tab, "Pinprick 1", hat) }
  finish_first_case(tab)
  seals = if is_pricked { 5 } else { 4 }
  expect report(tab)[0] == "There she is, exactly." and tab.count(css(".earned")) == seals
  expect report(tab)[5] == if is_pricked { proved } else { three_doubts }
  tab.click("Casebook")
  expect standings(tab)[0] == "{seals} of 5 seals"
}

test "a patch that was never traced costs the proof, and nothing says so while the case is open" {
  set_time_limit(120s)
  tab = open_tab("/")
  for tool in ["Pinprick 1", "X-ray 3", "Infrared 2"] {
    use(tab, tool, hat)
    expect tab.texts(css(".doubts"))
      == ["Nothing is in doubt among the patches that you've traced."]
  }

  expect not tab.screen().contains("Smirk")
  finish_first_case(tab)
  expect tab.count(css(".earned")) == 4 and report(tab)[5] == "The proof. Smirk was never traced."
}

test "a buried madder has to have been in a sample" {
  set_time_limit(120s)
  tab = open_case(7)
  use(tab, "Infrared 2", hat)
  use(tab, "X-ray 3", mouth)
  use(tab, "Pinprick 1", mouth)
  is_sampled = each(true, false)
  use(tab, "Pinprick 1", if is_sampled { spot_at(42, 11) } else { spot_at(61, 28) })
  expect doubts(tab) == []
  order = [
    "Window", "Moustache", "Curtain", "Tricorn", "Frown", "Fool's cap", "Parkland", "Volcano",
    "Smirk",
  ]
  for row, name in order {
    shift_card(tab, name, row - (cards(tab).find(name) else panic("it's traced")))
  }

  finish(tab, order[..5], 10)
  expect tab.count(css(".earned")) == if is_sampled { 5 } else { 4 }
  expect report(tab)[5]
    == if is_sampled { proved } else { "The proof. The buried Crown was in no sample." }
}
