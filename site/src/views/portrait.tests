// The canvas is drawn from outlines, and the rules go by spots. This holds one to the other.
import test_tabs { BrowserTab, TestColor, css }
import ../cases/case
import ../cases/outline { middle_of }
import ../helpers { on_screen, open_case, scan_everything }
import ../rules/grid { Spot, column_of, row_of, spot_at }
import ../rules/motif { Motif }

with test_tabs

// A scatter of spots over the upper half, where the patches are thickest.
fn scatter() -> List<Spot> { List.filled_by(60, at => spot_at(3 + at * 29 % 74, 2 + at)) }

// An edge runs through some spots, so those are left out.
fn is_clear_of_edges(spot: Spot, is_inside: fn(Spot) -> Bool) -> Bool {
  [(-1, -1), (1, -1), (-1, 1), (1, 1)].all(((across, down)) => {
    is_inside(spot_at(column_of(spot) + across, row_of(spot) + down)) == is_inside(spot)
  })
}

fn color_of(tab: BrowserTab, canvas: Str, spot: Spot) -> TestColor {
  (x, y) = on_screen(tab, (middle_of(spot).x - 2.0, middle_of(spot).y - 2.0))
  tab.color_at(css(canvas), x, y)
}

test "pointing at a card lights up just the spots that its patch covers" {
  set_time_limit(120s)
  painting = case.numbered(6).painting
  tab = open_case(6)
  scan_everything(tab)
  for motif in [Motif.library, :top_hat, :tapestry, :grin] {
    tab.hover(css(".patch strong", text: motif.label))
    area = painting.patch(motif).area
    for spot in scatter() + [spot_at(40, 57)] {
      if not is_clear_of_edges(spot, at => area[at]) { continue }
      expect (color_of(tab, "canvas.outlines", spot).a > 0) == area[spot]
    }
  }
}
