// Choosing a doubt, and what the easel then shows.
import test_tabs { BrowserTab, css, open_tab, role }
import ../cases/case
import ../cases/fixtures { examined, hat, mouth, save_of }
import ../helpers {
  doubts, go_to, in_hand, open_by_touch, open_case, open_study, purse, scan_hat_and_mouth,
  shift_card, touch, use,
}
import ../rules/grid { Spot, spot_at }
import ../rules/motif { Motif }
import ../rules/painting { Painting, Patch }
import ../rules/probe { Probe, aimed }
import ./pixels { clear_spots, colors, distance, every_spot, is_clear_of, is_inked, rgb }
import ./windows { is_in_plain_view, is_in_window, windows }

with test_tabs

fn legend(tab: BrowserTab) -> List<Text> { tab.texts(css(".legend li, .legend p")) }

fn chosen(tab: BrowserTab) -> List<Text> { tab.texts(css(`.doubts [aria-pressed="true"]`)) }

// This runs down the middle of the portrait, where it crosses every hat and smile.
fn overlay(tab: BrowserTab) -> List<test_tabs.TestColor> {
  colors(tab, List.filled_by(70, row => spot_at(40, row)), canvas: "canvas.outlines")
}

test "choosing a doubt takes up the pinprick for nothing, and settling it brings the outlines back" {
  set_time_limit(120s)
  tab = open_tab("/")
  scan_hat_and_mouth(tab)
  shift_card(tab, "Volcano", 3)
  tab.click(role(:tab, "Pinprick 1"))
  usual = overlay(tab)
  tab.click(role(:tab, "Look"))
  tab.click("Frigate and Volcano")
  expect in_hand(tab) == ["Pinprick 1"] and purse(tab) == "7 florins left"
  expect legend(tab) == ["Frigate", "Volcano", "The shade is where both lie."]
  expect is_inked(tab, [hat, spot_at(5, 50), mouth]) == [true, false, false]
  use(tab, "Pinprick 1", hat)
  expect doubts(tab) == [] and legend(tab) == [] and overlay(tab) == usual
  expect tab.texts(css(".checks .success")) == ["This order fits the evidence so far."]
}

test "the outlines come back on choosing it again, changing tool or case, or reloading" {
  set_time_limit(120s)
  tab = open_tab("/")
  use(tab, "X-ray 3", hat)
  tab.click(role(:tab, "Pinprick 1"))
  usual = overlay(tab)
  tab.click("Frigate and Volcano")
  expect overlay(tab) != usual
  match each(0..4) {
    0 => tab.click("Frigate and Volcano")
    1 => tab.click(role(:tab, "X-ray 3"))
    2 => for number in [2, 1] { go_to(tab, number) }
    else => tab.reload()
  }

  tab.click(role(:tab, "Pinprick 1"))
  expect chosen(tab) == [] and legend(tab) == [] and overlay(tab) == usual
}

test "a doubt stays chosen through a move and a prick outside the shade, until another is chosen" {
  set_time_limit(120s)
  tab = open_tab("/")
  scan_hat_and_mouth(tab)
  tab.press_in("Frigate and Volcano", "enter")
  shift_card(tab, "Volcano", 3)
  use(tab, "Pinprick 1", mouth)
  expect chosen(tab) == ["Frigate and Volcano"] and purse(tab) == "6 florins left"
  tab.press_in("Frigate and Straw hat", "space")
  expect chosen(tab) == ["Frigate and Straw hat"] and legend(tab)[..2] == ["Frigate", "Straw hat"]
  tab.press("enter")
  expect chosen(tab) == [] and in_hand(tab) == ["Pinprick 1"] and purse(tab) == "6 florins left"
}

test "a doubt that another tab settles is put down" {
  (first, second) = (open_tab("/"), open_tab("/"))
  use(first, "X-ray 3", hat)
  first.click("Frigate and Volcano")
  use(second, "Pinprick 1", hat)
  expect doubts(first) == [] and legend(first) == []
}

// Both X-rays, infrared at this spot, and then a pinprick at the hat.
fn probes_with(infrared_at: Spot) -> List<Probe> {
  [aimed(:xray, hat), aimed(:xray, mouth), aimed(:infrared, infrared_at), aimed(:pinprick, hat)]
}

// Away from these patches' edges, just the shade is drawn. Along each edge is a line of the color
// that the legend gives that patch, and no other patch has that color.
fn expect_drawn(tab: BrowserTab, patches: [Patch], is_shaded: fn(Spot) -> Bool) {
  drawn = colors(tab, every_spot(), canvas: "canvas.outlines")
  clear = clear_spots(Painting { patches })
  expect clear.filter(spot => (drawn[spot].a > 0) != is_shaded(spot)) == []
  expect clear.count(spot => is_shaded(spot)) > 20
  for at, patch in patches {
    stroke = tab.attribute(css(".legend li:nth-child({at + 1}) line"), "stroke") else panic("none")
    color = rgb(stroke.trim_prefix("#").parse_digits(16) else panic("it's in hex"))
    line = every_spot().filter(spot => drawn[spot].a > 200 and distance(drawn[spot], color) < 30)
    expect line.size > 5
    expect line.filter(spot => is_clear_of(patch.area, spot) and not is_by_frame(spot)) == []
  }
}

fn is_by_frame(spot: Spot) -> Bool {
  grid.column_of(spot) is 0 | 79 or grid.row_of(spot) is 0 | 99
}

test "the easel outlines the pair and a twin of one, and shades where both lie" {
  set_time_limit(4m)
  painting = case.numbered(6).painting
  tab = open_study(6, examined(6, probes_with(infrared_at: hat)))
  tab.click("Frigate and Tapestry")
  expect legend(tab)
    == ["Frigate", "Tapestry", "Fool's cap (also Naples yellow)", "The shade is where both lie."]
  patches: List<Patch> =
    [Motif.frigate, :tapestry, :fools_cap].map(motif => copy painting.patch(motif))
  expect_drawn(tab, patches, spot => patches[0].area[spot] and patches[1].area[spot])
  expect is_inked(tab, [spot_at(56, 18), hat]) == [true, false]
}

test "for two patches of one pigment, it shades where just one lies with a go-between, and says why" {
  set_time_limit(4m)
  painting = case.numbered(8).painting
  tab = open_study(8, examined(8, probes_with(infrared_at: mouth)))
  expect doubts(tab).size == 7
  tab.click("Plumed hat and Top hat")
  expect legend(tab) == [
    "Plumed hat",
    "Top hat",
    "Both are Lead white, and look alike in a sample, so the shade is where just one lies, with a patch of another pigment that it's in doubt with. It may take more than one prick.",
  ]
  patches: List<Patch> = [Motif.plumed_hat, :top_hat].map(motif => copy painting.patch(motif))
  expect_drawn(tab, patches, spot => match (patches[0].area[spot], patches[1].area[spot]) {
    (true, false) => painting.patch(:sea).area[spot]
    (false, true) => [Motif.sea, :volcano, :window].any(motif => painting.patch(motif).area[spot])
    else => false
  })

  expect is_inked(tab, [spot_at(27, 5), hat]) == [true, false]
  use(tab, "Pinprick 1", spot_at(27, 5))
  expect doubts(tab).size == 4 and legend(tab) == []
}

test "the shade for one pigment follows each prick, until the doubt is settled" {
  set_time_limit(4m)
  tab = open_case(143)
  scan_hat_and_mouth(tab)
  use(tab, "Pinprick 1", hat)
  tab.click("Column and Crown")
  (side, top) = (spot_at(10, 60), spot_at(40, 10))
  expect is_inked(tab, [side, top, hat, spot_at(40, 32), spot_at(15, 30)])
    == [true, true, false, false, false]
  expect tab.has_text(css(".legend"), "It may take more than one prick.")
  expect doubts(tab).has("Column and Open sea")
  use(tab, "Pinprick 1", spot_at(10, 60))
  expect not doubts(tab).has("Column and Open sea") and chosen(tab) == ["Column and Crown"]
  expect is_inked(tab, [side, top]) == [false, true]
  use(tab, "Pinprick 1", spot_at(40, 10))
  expect doubts(tab) == ["Column and Straw hat", "Open sea and Straw hat"]
  expect purse(tab) == "3 florins left" and legend(tab) == []
}

test "where no other doubt can help, the legend says that another scan may be needed" {
  set_time_limit(120s)
  tab = open_case(23)
  use(tab, "X-ray 3", mouth)
  use(tab, "Infrared 2", hat)
  use(tab, "Pinprick 1", hat)
  expect doubts(tab) == ["Parkland and Window"]
  tab.click("Parkland and Window")
  expect is_inked(tab, [spot_at(5, 50), spot_at(70, 20)]) == [true, false]
  expect legend(tab).last()
    == "Both are Lead white, and look alike in a sample, so the shade is where just one lies. Another scan may be needed first."
}

test "on a phone, choosing a doubt brings the easel into view, and a tap there still only aims" {
  set_time_limit(120s)
  tab = open_by_touch(390, 800, saved: save_of(6, examined(6, probes_with(infrared_at: hat))))
  touch(tab, mouth)
  tab.scroll_by(css("main"), 0.0, tab.bounding_box(css(".doubts")).y - 100.0)
  expect not is_in_window(tab, css(".stage"), 800)
  expect tab.bounding_box("Frigate and Tapestry").height >= 44.0
  tab.tap("Frigate and Tapestry")
  expect not tab.is_visible("Pinprick here, for 1 florin")
  expect is_in_plain_view(tab, css(".stage"), 800) and is_in_window(tab, css(".legend"), 800)
  touch(tab, spot_at(56, 18))
  expect purse(tab) == "4 florins left" and chosen(tab) == ["Frigate and Tapestry"]
  tab.tap("Pinprick here, for 1 florin")
  expect purse(tab) == "3 florins left" and doubts(tab) == ["Smirk and Toothy grin"]
}

test "in any window, the portrait and its legend come into view, as far as they fit" {
  set_time_limit(4m)
  (number, doubt) = each((6, "Frigate and Tapestry"), (143, "Column and Crown"))
  saved = save_of(number, examined(number, probes_with(infrared_at: hat)))
  for (width, height) in windows {
    tab = open_by_touch(width, height, saved: saved)
    tab.scroll_by(css("main"), 0.0, 9000.0)
    tab.focus(doubt)
    tab.tap(doubt)
    stage = tab.bounding_box(css(".stage"))
    if stage.height <= F64(height) {
      expect is_in_plain_view(tab, css(".stage"), height)
    } else {
      expect stage.y < 1.0 and stage.y + stage.height > F64(height) - 1.0
    }

    expect height < 600 or is_in_window(tab, css(".legend"), height)
    expect not tab.overflows_horizontally(css("html"))
    tab.close()
  }
}
