// The canvas is drawn from outlines, and the rules go by spots. This holds one to the other.
import test_tabs { BrowserTab, css, role }
import ../art/color { mix }
import ../cases/case
import ../cases/fixtures { hat, mouth }
import ../helpers { cards, open_case, scan_everything, shift_card, use }
import ../rules/grid { Spot, spot_at }
import ../rules/motif { Motif }
import ../rules/painting { Painting }
import ./pixels {
  away_from_sitter, clear_spots, colors, every_spot, is_clear_of, is_inked, is_plain, rgb,
}

with test_tabs

// A scatter of spots over the upper half, where the patches are thickest.
fn scatter() -> List<Spot> { List.filled_by(60, at => spot_at(3 + at * 29 % 74, 2 + at)) }

test "pointing at a card lights up just the spots that its patch covers" {
  set_time_limit(120s)
  painting = case.numbered(6).painting
  tab = open_case(6)
  scan_everything(tab)
  for motif in [Motif.library, :top_hat, :tapestry, :grin] {
    tab.hover(css(".patch strong", text: motif.label))
    area = painting.patch(motif).area
    spots = (scatter() + [mouth]).filter(spot => is_clear_of(area, spot))
    expect is_inked(tab, spots) == spots.map(spot => area[spot])
  }
}

// The patches that have cards, stacked as the player has listed them.
fn as_listed(tab: BrowserTab, truth: Painting) -> Painting {
  Painting {
    patches: cards(tab).reversed().filter_map(label => {
      truth.patches.first_where(patch => patch.layer.motif.label == label)
    }),
  }
}

test "the outlines run along the traced patches' edges, and along no others" {
  set_time_limit(4m)
  tab = open_case(6)
  use(tab, "Infrared 2", hat)
  tab.click(role(:tab, "Pinprick 1"))
  truth = case.numbered(6).painting
  traced = as_listed(tab, truth)
  inked = is_inked(tab, every_spot())
  clear = clear_spots(traced)
  expect clear.filter(spot => inked[spot]) == []
  expect clear.count(spot => not is_clear_of(truth.patch(:frigate).area, spot)) > 100

  // A line is narrower than a spot, so it crosses the middles of only some.
  for patch in traced.patches {
    edge = every_spot().filter(spot => patch.area[spot] and not is_clear_of(patch.area, spot))
    expect 5 * edge.count(spot => inked[spot]) > edge.size
  }
}

test "the preview has the highest listed patch at each spot, and none that's untraced or marked" {
  set_time_limit(4m)
  tab = open_case(6)
  use(tab, "Infrared 2", hat)
  shift_card(tab, "Top hat", -3)
  tab.click("Remove Library")
  tab.click(role(:tab, "Preview"))
  stacked = as_listed(tab, case.numbered(6).painting).without([:library])
  (spots, is_blank) = (clear_spots(stacked), away_from_sitter())
  var bare = 0, plain = 0
  for at, color in colors(tab, spots) {
    match stacked.surface(spots[at]) {
      none => if is_blank[spots[at]] {
        expect color == rgb(0xcfc09c)
        bare += 1
      }
      some(top) => if is_plain(stacked.patch(top.motif), spots[at]) {
        expect color == rgb(mix(top.pigment.color, 0xe6d9b8, 0.55))
        plain += 1
      }
    }
  }

  expect bare > 500 and plain > 100
}
