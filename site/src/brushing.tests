// Looking at a nut never spends the brush, and a tap on a hump does.
import test_tabs { BrowserTab, css }
import ./art/stage { at }
import ./helpers { click_at, january_wood, open_on, saved, shows_rings, tap_at, text_of }

with test_tabs

const acorn = at(145, 492)

type Means = finger | mouse | keys

fn open_on_a_phone() -> BrowserTab {
  tab = open_on(january_wood())
  tab.resize(390, 844, pixel_ratio: 3.0)
  tab
}

test "the acorn behind the Hedgehog shows its ring, and leaves the brush" {
  wood = january_wood()
  tab = open_on_a_phone()
  expect not shows_rings(tab, wood, wood.memories[8])
  match each(Means.all) {
    :finger => tap_at(tab, acorn)
    :mouse => click_at(tab, acorn)
    :keys => {
      tab.focus(css("#glade"))
      for key in List.filled(13, "left") + ["down", "down", "enter"] { tab.press(key) }
    }
  }

  expect saved(tab) == wood and tab.count(css(".memories button")) == 9
  expect shows_rings(tab, wood, wood.memories[8])
  expect text_of(tab, ".memories > li:nth-child(9) li:not(.spoiled)") == "12 hops from the home oak"
}

test "after a look at that acorn, one tap still brushes a hump" {
  (hump, name, meals) = each((at(355, 462), "the Toad", 8), (at(135, 536), "the Hedgehog", 7))
  tab = open_on_a_phone()
  tap_at(tab, acorn)
  tap_at(tab, hump)
  expect text_of(tab, ".news") == "You brush the snow off {name}."
  for label in ["Watch her search", "Skip ahead"] { tab.click(label) }
  expect text_of(tab, ".meals p").starts_with("{meals} meals,")
}
