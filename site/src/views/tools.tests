// The row of tools above the easel.
import test_tabs { BoundingBox, BrowserTab, css, open_blank_tab }

with test_tabs

fn open_with(is_touch: Bool) -> BrowserTab {
  tab = open_blank_tab()
  if is_touch { tab.add_touch_screen() }
  tab.visit("/")
  tab
}

// The clear space between two boxes, across or down.
fn gap(a: BoundingBox, b: BoundingBox) -> F64 {
  across = max(a.x - (b.x + b.width), b.x - (a.x + a.width))
  down = max(a.y - (b.y + b.height), b.y - (a.y + a.height))
  max(0.0, max(across, down))
}

test "on a phone, Look stands apart from Pinprick, and each price is nearest to its own tool" {
  tab = open_with(true)
  for (width, height) in [(844, 390), (360, 640)] {
    tab.resize(width, height)
    names = tab.bounding_boxes(css("[role=tab] .name"))
    expect names.size == 5 and gap(names[0], names[1]) >= 10.0
    for at, price in tab.bounding_boxes(css("[role=tab] .coin")) {
      expect gap(price, names[at + 2]) >= gap(price, names[at + 1]) + 10.0
    }

    expect not tab.overflows_horizontally(css("[role=tablist]"))
    expect not tab.overflows_horizontally(css("html"))
  }
}
