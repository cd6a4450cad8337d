// What becomes of a nut when a jay is watching, whether or not she notices.
import test_tabs { becomes_true, wait }
import ./helpers { ledger, open_on, saved, text_of }
import ./rules/players { handful, played }
import ./rules/scenes { spied_on }

with test_tabs

test "a whistle saves the nut, however often it's pressed" {
  tab = open_on(spied_on(handful))
  expect text_of(tab, ".hint") == "Quick, whistle to warn her!"
  tab.double_click("Whistle")
  expect text_of(tab, ".news")
    == "You whistle. Bramble spots the jay, and pretends that she hasn’t."
  expect saved(tab).journal.count(event => event == :whistled) == 1
  wait(3s)
  expect text_of(tab, ".news") == "She pats down an empty hole, with the acorn still in her mouth."
  expect ledger(tab) == "5 0 0 0 0"
  wait(5s)
  expect saved(tab).journal.has(:jay_fooled) and not saved(tab).journal.has(:robbed(:acorn))
}

test "without a whistle, the nut is buried and then stolen" {
  tab = open_on(spied_on(handful))
  wait(3s)
  expect ledger(tab) == "4 1 0 0 0"
  expect text_of(tab, ".hint") == "It’s too late to whistle, but you can still clap the jay away."
  expect tab.attribute("Whistle", "aria-disabled") == "true"
  wait(5s)
  expect ledger(tab) == "4 0 0 1 0"
  expect text_of(tab, ".news") == "The jay steals the acorn behind her back."
}

test "Hurry leaves as much time to whistle as usual" {
  tab = open_on(spied_on(handful))
  tab.click("Hurry")
  wait(2s)
  expect saved(tab).is_spied_on()
}

test "when the page says that she spotted a jay by herself, she leaves that hole empty" {
  year = each(1, 2, 3)
  wood = played(2, it => it.year > year or it.year == year and it.journal.last() == :spotted_jay)
  expect wood.year == year
  tab = open_on(wood)
  buried = text_of(tab, ".buried dd")
  expect text_of(tab, ".news") == "{wood.squirrel()} spots the jay, and digs on as if she hadn’t."
  wait(3s)
  expect text_of(tab, ".news").starts_with("She pats down an empty hole")
  expect text_of(tab, ".hint") == "The jay thinks that it saw a nut go in."
  expect text_of(tab, ".buried dd") == buried
}

test "after a whistle, the news tells of the decoy, the jay's huff and the real hole, in order" {
  tab = open_on(played(3, it => it.is_spied_on()))
  expect text_of(tab, ".news").starts_with("A jay lands on the Pillow.")
  tab.click("Whistle")
  for line in [
    "You whistle. Bramble spots the jay, and pretends that she hasn’t.",
    "She pats down an empty hole, with the acorn still in her mouth.",
    "The jay digs up nothing at all, and leaves in a huff.",
    "She buries the acorn, 7 hops from the wild hazel.",
  ] {
    expect text_of(tab, ".news") == line
    expect becomes_true(10s, () => text_of(tab, ".news") != line)
  }
}
