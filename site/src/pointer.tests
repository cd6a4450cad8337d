import test_tabs { BrowserTab }
import ./art/stage { point_of }
import ./helpers { click_at, jay_in, label_width, open_on, saved, text_of }
import ./rules/players { handful, played }
import ./rules/scenes { spied_on }
import ./rules/spot { Spot }
import ./rules/wood { Wood }
import ./rules/glade

with test_tabs

test "a click on the jay is a whistle, and a click elsewhere isn't" {
  wood = spied_on(handful)
  tab = open_on(wood)
  click_at(tab, at(20, 600))
  expect saved(tab).is_spied_on()
  click_at(tab, jay_in(wood).feet - at(0, 18))
  expect saved(tab).sees_jay()
}

fn cairns(tab: BrowserTab) -> List<Spot> {
  saved(tab).glade.landmarks.filter(it => it.form == :cairn).map(it => it.spot)
}

test "a cairn goes where the player clicks, but not in the sky or on the stump" {
  tab = open_on(Wood(1))
  open_ground = Spot { x: 300, y: 580 }
  click_at(tab, point_of(open_ground))
  tab.click("Build a cairn")
  click_at(tab, at(600, 60))
  click_at(tab, point_of(glade.stump))
  expect cairns(tab).is_empty()
  click_at(tab, point_of(open_ground))
  [built] = cairns(tab) else panic("there should be one cairn")
  expect built.is_within(3, open_ground) and not tab.is_visible("Build a cairn")
  expect text_of(tab, ".hint") == "Choose up to five things for the stump, and then step back."
}

test "the picture says that there's no room for a cairn beside a hole, and none is built there" {
  (by_a_hole, in_the_open) = (at(300, 580), at(800, 590))
  (label, red) = (at(0, 22), "#a3271a")
  tab = open_on(played(3, it => it.month == :october and it.awaits_player(:autumn)))
  tab.click("Build a cairn")
  expect text_of(tab, ".hint") == "Click on open ground, or use the arrow keys and Enter."
  expect label_width(tab, by_a_hole + label, red) == 0
  click_at(tab, by_a_hole)
  expect label_width(tab, by_a_hole + label, red) > 60 and cairns(tab).is_empty()
  click_at(tab, in_the_open)
  expect cairns(tab).size == 1
  expect text_of(tab, ".news") == "You pile up a cairn, too tall for any snow to hide."
}

test "a cairn can be built from the keyboard, and Escape calls it off" {
  tab = open_on(Wood(1))
  tab.press_in("Build a cairn", "enter")
  tab.press("escape")
  tab.press("enter")
  expect cairns(tab).is_empty()
  tab.press_in("Build a cairn", "enter")
  for key in ["left", "down", "down", "down", "down", "down", "enter"] { tab.press(key) }
  expect cairns(tab) == [Spot { x: 380, y: 565 }]
}

test "stepping back drops a cairn that was only planned" {
  tab = open_on(Wood(1))
  tab.click("Build a cairn")
  for label in ["Leave nothing", "Skip ahead", "Come back in October", "Skip ahead"] {
    tab.click(label)
  }

  click_at(tab, at(300, 570))
  expect cairns(tab).is_empty() and tab.attribute("Build a cairn", "aria-pressed") == "false"
}
