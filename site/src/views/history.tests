import test_tabs { css, open_tab, role }
import ../cases/fixtures { hat }
import ../helpers { finish, use }
import ../rules/grid { spot_at }
import ./pixels { color }

with test_tabs

test "the history gives each patch's place, and what became of it" {
  tab = open_tab("/")
  expect not tab.is_visible("What really happened")
  use(tab, "X-ray 3", hat)
  finish(tab, ["Crown", "Volcano"], 6)
  expect tab.is_visible("What really happened")
  expect tab.texts(css(".history strong, .history .badge")).join(", ")
    == "Crown, Removed, "
      + "Frigate, Left on, Rude tongue, Left on, Straw hat, The letter, Never traced, "
      + "Smirk, Never traced, Volcano, Lost, The original"
  expect tab.texts(css(".history .year"))[3] == "1710" and tab.is_visible("Bath, 1710")
}

test "the archive shows any year, and puts nothing back on the canvas" {
  tab = open_tab("/")
  brim = spot_at(18, 30)
  horizon = spot_at(6, 54)
  finish(tab, ["Volcano"], 6)
  bare_wall = color(tab, horizon)
  expect bare_wall.r < 90

  tab.click(role(:tab, "As she was in 1710"))
  expect color(tab, horizon).r > 150 and color(tab, brim).g > 130

  tab.click(css(".history li:last-child button"))
  expect color(tab, horizon) == bare_wall and color(tab, brim).g < 90

  tab.click(role(:tab, "Every layer"))
  expect color(tab, spot_at(1, 1)).r < 30
  tab.click(role(:tab, "As you left her"))
  expect color(tab, horizon) == bare_wall
}
