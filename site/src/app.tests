import test_tabs { BrowserTab, TestColor, css, open_tab, wait }

with test_tabs

test "the glade is drawn, with the stump at the front" {
  tab = open_tab("/")
  wait(100ms)
  wood = color_on_stage(tab, 520, 518)
  expect wood.r > wood.g > wood.b and wood.r > 190
}

test "the stump holds five things, and the last can be taken back" {
  tab = open_tab("/")
  for _ in 0..3 { tab.click("Leave acorn") }
  for _ in 0..2 { tab.click("Leave mushroom") }
  expect tab.texts(css(".food b")) == ["3", "2"] and tab.is_disabled("Leave hazelnut")
  tab.click("Take one back")
  expect tab.texts(css(".food b")) == ["3", "1"] and not tab.is_disabled("Leave hazelnut")
}

fn color_on_stage(tab: BrowserTab, x: F64, y: F64) -> TestColor {
  scale = tab.bounding_box(css("#glade")).width / 1000.0
  tab.color_at(css("#glade"), x * scale, y * scale)
}
