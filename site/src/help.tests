import test_tabs { becomes_true, css, wait }
import ./helpers { ledger, open_on, saved, text_of }
import ./rules/players { played }
import ./rules/wood { Wood }

with test_tabs

test "the number keys fill the stump, and no further" {
  tab = open_on(Wood(1))
  for key in ["1", "2", "2", "3", "4", "4"] { tab.press(key) }
  expect text_of(tab, ".food b") == "1|2|1|1"
}

test "P holds a jay where it is, and W warns her of it" {
  tab = open_on(played(1, it => it.is_spied_on()))
  tab.press("p")
  wait(10s)
  tab.press("w")
  expect saved(tab).sees_jay()
}

test "a new wood takes the old one's place only if the player is sure" {
  set_time_limit(2m)
  tab = open_on(played(1, it => it.year == 2 and it.move.activity == :digging))
  tab.click("Pause")
  tab.click("Guide")
  tab.click("Start a new wood")
  tab.click("Cancel")
  expect saved(tab).year == 2
  tab.click("Start a new wood")
  tab.click("Start again")
  expect text_of(tab, ".calendar p") == "Year 1 · Bramble" and ledger(tab) == "0 0 0 0 0"
  expect saved(tab).family.is_empty() and tab.count(css("dialog[open]")) == 0
  tab.click("Leave nothing")
  expect becomes_true(30s, () => tab.is_visible("Come back in October"))
}

test "the guide gives a wild year as the goal" {
  tab = open_on(Wood(1))
  tab.click("Guide")
  expect text_of(tab, ".goal")
    .starts_with("Your goal is a wild year, when you leave no food at all")
}

test "the guide explains the clap, and allows it in a wild year" {
  tab = open_on(Wood(1))
  tab.click("Guide")
  expect text_of(tab, ".clapping").starts_with("Once on each autumn visit, you can clap a jay away")
  expect text_of(tab, ".goal").ends_with("Whistles, claps, brushing and cairns are allowed.")
}
