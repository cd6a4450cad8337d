import test_tabs { css, open_tab, wait }

with test_tabs

test "the glade is drawn, with the stump at the front" {
  tab = open_tab("/")
  wait(100ms)
  wood = tab.color_at(css("canvas"), 520, 518)
  expect wood.r > wood.g > wood.b and wood.r > 190
}
