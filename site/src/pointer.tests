import test_tabs { BrowserTab, wait }
import ./art/stage { point_of }
import ./helpers { click_at, hold_key, jay_in, ledger, open_on, saved, text_of }
import ./rules/players { handful, played }
import ./rules/scenes { spied_on }
import ./rules/spot { Spot }
import ./rules/wood { Wood }

with test_tabs

test "a whistle saves the nut, however often it's pressed" {
  tab = open_on(spied_on(handful))
  expect text_of(tab, ".hint") == "Quick, whistle to warn her!"
  tab.double_click("Whistle")
  expect text_of(tab, ".news")
    == "You whistle. Bramble spots the jay, and pretends that she hasn’t."
  expect saved(tab).journal.count(event => event == :whistled) == 1
  wait(3s)
  expect text_of(tab, ".news") == "She pats down an empty hole, with the acorn still in her mouth."
  expect ledger(tab) == "5 0 0 0 0"
  wait(5s)
  expect saved(tab).journal.has(:jay_fooled) and not saved(tab).journal.has(:robbed(:acorn))
}

test "without a whistle, the nut is buried and then stolen" {
  tab = open_on(spied_on(handful))
  wait(3s)
  expect ledger(tab) == "4 1 0 0 0"
  expect text_of(tab, ".hint") == "It’s too late to whistle, but you can still clap the jay away."
  expect tab.attribute("Whistle", "aria-disabled") == "true"
  wait(5s)
  expect ledger(tab) == "4 0 0 1 0"
  expect text_of(tab, ".news") == "The jay steals the acorn behind her back."
}

test "a click on the jay is a whistle, and a click elsewhere isn't" {
  wood = spied_on(handful)
  tab = open_on(wood)
  click_at(tab, at(20, 600))
  expect saved(tab).is_spied_on()
  click_at(tab, jay_in(wood).feet - at(0, 18))
  expect saved(tab).sees_jay()
}

test "Hurry leaves as much time to whistle as usual" {
  tab = open_on(spied_on(handful))
  tab.click("Hurry")
  wait(2s)
  expect saved(tab).is_spied_on()
}

fn cairns(tab: BrowserTab) -> List<Spot> {
  saved(tab).glade.landmarks.filter(it => it.form == :cairn).map(it => it.spot)
}

test "a cairn goes where the player clicks, but not in the sky or on the stump" {
  tab = open_on(Wood(1))
  open_ground = Spot { x: 300, y: 580 }
  click_at(tab, point_of(open_ground))
  tab.click("Build a cairn")
  click_at(tab, at(600, 60))
  click_at(tab, point_of(glade.stump))
  expect cairns(tab).is_empty()
  click_at(tab, point_of(open_ground))
  [built] = cairns(tab) else panic("there should be one cairn")
  expect built.is_within(3, open_ground) and not tab.is_visible("Build a cairn")
  expect text_of(tab, ".hint") == "Choose up to five things for the stump, and then step back."
}

test "a cairn can be built from the keyboard, and Escape calls it off" {
  tab = open_on(Wood(1))
  tab.press_in("Build a cairn", "enter")
  tab.press("escape")
  tab.press("enter")
  expect cairns(tab).is_empty()
  tab.press_in("Build a cairn", "enter")
  for key in ["left", "down", "down", "down", "down", "down", "enter"] { tab.press(key) }
  expect cairns(tab) == [Spot { x: 380, y: 565 }]
}

test "holding Enter on Build a cairn doesn't build it before the player has chosen a place" {
  tab = open_on(Wood(1))
  tab.focus("Build a cairn")
  hold_key(tab, "enter", 1)
  expect not saved(tab).glade.has_cairn()
}

test "stepping back drops a cairn that was only planned" {
  tab = open_on(Wood(1))
  tab.click("Build a cairn")
  for label in ["Leave nothing", "Skip ahead", "Come back in October", "Skip ahead"] {
    tab.click(label)
  }

  click_at(tab, at(300, 570))
  expect cairns(tab).is_empty() and tab.attribute("Build a cairn", "aria-pressed") == "false"
}

test "when the page says that she spotted a jay by herself, she leaves that hole empty" {
  year = each(1, 2, 3)
  wood = played(2, it => it.year > year or it.year == year and it.journal.last() == :spotted_jay)
  expect wood.year == year
  tab = open_on(wood)
  buried = text_of(tab, ".buried dd")
  expect text_of(tab, ".news") == "{wood.squirrel()} spots the jay, and digs on as if she hadn’t."
  wait(3s)
  expect text_of(tab, ".news").starts_with("She pats down an empty hole")
  expect text_of(tab, ".hint") == "The jay thinks that it saw a nut go in."
  expect text_of(tab, ".buried dd") == buried
}
