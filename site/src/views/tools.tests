// The row of tools above the easel.
import test_tabs { BoundingBox, BrowserTab, css, open_tab }
import ../helpers { finish, open_by_touch }
import ./windows { windows }

with test_tabs

// The clear space between two boxes, across or down.
fn gap(a: BoundingBox, b: BoundingBox) -> F64 {
  across = max(a.x - (b.x + b.width), b.x - (a.x + a.width))
  down = max(a.y - (b.y + b.height), b.y - (a.y + a.height))
  max(0.0, max(across, down))
}

test "on a phone, Look stands apart from Pinprick, and each price is nearest to its own tool" {
  tab = open_by_touch(844, 390)
  for (width, height) in [(844, 390), (360, 640)] {
    tab.resize(width, height)
    names = tab.bounding_boxes(css("[role=tab] .name"))
    expect names.size == 5 and gap(names[0], names[1]) >= 10.0
    for at, price in tab.bounding_boxes(css("[role=tab] .coin")) {
      expect gap(price, names[at + 2]) >= gap(price, names[at + 1]) + 10.0
    }

    expect not tab.overflows_horizontally(css("[role=tablist]"))
    expect not tab.overflows_horizontally(css("html"))
  }
}

// This allows for part of a pixel.
fn holds(outer: BoundingBox, inner: BoundingBox) -> Bool {
  inner.x > outer.x - 1.0
    and inner.y > outer.y - 1.0
    and inner.x + inner.width < outer.x + outer.width + 1.0
    and inner.y + inner.height < outer.y + outer.height + 1.0
}

// A tool's parts are its name, and its price or its icon.
fn expect_tools_apart(tab: BrowserTab, count: Int, least_size: F64) {
  row = tab.bounding_box(css("[role=tablist]"))
  tools = tab.bounding_boxes(css("[role=tab]"))
  all_parts = tab.bounding_boxes(css("[role=tab] > *")).filter(part => part.width > 0.0)
  parts = tools.map(
    tool => all_parts.filter(part => tool.x < part.x + part.width / 2.0 < tool.x + tool.width)
  )
  expect tools.size == count and parts.sum(own => own.size) == all_parts.size
  for at, tool in tools {
    expect holds(row, tool) and parts[at].all(part => holds(row, part))
    expect min(tool.width, tool.height) >= least_size
    within = gap(parts[at][0], parts[at][parts[at].size - 1])
    for neighbor in parts[max(at - 1, 0)..at] + parts[at + 1..min(at + 2, count)] {
      for own in parts[at] {
        for other in neighbor { expect gap(own, other) >= max(10.0, 3.0 * within) }
      }
    }
  }

  expect not tab.overflows_horizontally(css("html"))
}

// The easel's width follows a phone's width, and a larger window's height.
test "at every width of the easel, the tools are whole, easy to hit and plainly apart" {
  set_time_limit(120s)
  is_touch = each(true, false)
  tab = if is_touch { open_by_touch(1280, 800) } else { open_tab("/") }
  is_closed = each(false, true)
  if is_closed { finish(tab, ["Crown"], 6) }
  phones = List.filled_by(13, at => (320 + 15 * at, 640))
  desks = List.filled_by(16, at => (1280, 560 + 16 * at))
  for (width, height) in windows + phones + desks {
    tab.resize(width, height)
    expect_tools_apart(tab, if is_closed { 3 } else { 5 }, if is_touch { 44.0 } else { 30.0 })
  }
}
