import test_tabs { open_tab, role }

with test_tabs

test "the portrait is painted" {
  tab = open_tab("/")
  cheek = tab.color_at(role(:img, "The portrait"), 320.0, 520.0)
  expect cheek.r > 200 and cheek.b < 170
}
