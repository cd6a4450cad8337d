// The wood changes only as the player meant it to, whatever windows or dialogs are open.
import json
import test_tabs { becomes_true, css, open_tab, wait }
import ./art/stage { at }
import ./helpers { buttons_at, click_at, ledger, open_on, saved, text_of }
import ./rules/players { played }
import ./rules/scenes { Occasion, is_at }

with test_tabs

test "when two windows end the same activity at once, the player still has time to whistle" {
  carrying = played(9, it => it.is_spied_on() and it.move.activity == :carrying)
  var digging = copy carrying
  year.advance(edit digging)
  expect digging.is_spied_on()
  tab = open_on(carrying)
  tab.store(:local, "wood", json.encode(digging), is_heard: false)
  wait(2500ms)
  expect saved(tab).move.activity == :digging
  tab.click("Whistle")
  expect saved(tab).sees_jay()
}

// The other window has got to the same point of the next year, so the rules would allow each act.
test "neither a button nor the clock changes a wood that this window hasn't shown" {
  set_time_limit(2m)
  occasion = each(Occasion.all)
  shown = played(9, it => is_at(occasion, it))
  newer = played(9, it => it.year == 2 and is_at(occasion, it))
  tab = open_on(shown)
  for button in buttons_at(occasion) {
    tab.store(:local, "wood", json.encode(newer), is_heard: false)
    tab.click(button)
    if button == "Build a cairn" { click_at(tab, at(300, 590)) }
    expect saved(tab) == newer and text_of(tab, ".calendar p") == "Year 2 · Sorrel"
    tab.store(:local, "wood", json.encode(shown))
  }

  if year.is_busy(shown) {
    tab.store(:local, "wood", json.encode(newer), is_heard: false)
    expect becomes_true(4s, () => text_of(tab, ".calendar p") == "Year 2 · Sorrel")
    expect saved(tab) == newer
  }
}

test "two tabs share one wood, and can't both feed her on the same visit" {
  set_time_limit(2m)
  first = open_on(Wood(1))
  second = open_tab("/")
  second.set_frame_rate(5)
  second.click("Leave acorn")
  for _ in 0..2 { first.click("Leave pine nut") }
  first.click("Step back")
  wait(2s)
  expect ledger(second) == "3 0 0 0 0" and not second.is_visible("Leave acorn")
  first.click("Skip ahead")
  expect ledger(first) == "0 2 0 1 0" and ledger(second) == "0 2 0 1 0"
  second.click("Come back in October")
  wait(2s)
  expect second.is_visible("Leave acorn") and second.count(css(".food b")) == 0
}

test "the wood waits while the guide is open" {
  tab = open_on(played(1, it => it.move.activity == :fetching))
  tab.click("Guide")
  wait(3s)
  expect saved(tab).move.activity == :fetching
  tab.press("escape")
  wait(2s)
  expect saved(tab).move.activity != :fetching
}

test "the wood waits while a record is open, and closing one doesn't undo Pause" {
  watched = played(3, it => it.is_spied_on())
  tab = open_on(watched)
  tab.click("Forest")
  wait(6s)
  expect saved(tab) == watched
  tab.click("Close")
  expect becomes_true(5s, () => saved(tab).steps > watched.steps)
  tab.click("Pause")
  paused = saved(tab)
  for label in ["Family", "Close"] { tab.click(label) }
  wait(6s)
  expect saved(tab) == paused
}
