// The wood changes only as the player meant it to, whatever another window or a held key does.
import json
import test_tabs { BrowserTab, becomes_true, css, wait }
import ./art/stage { at }
import ./helpers { click_at, hold_key, open_on, saved, text_of }
import ./rules/players { played }
import ./rules/scenes { Occasion, is_at }

with test_tabs

test "when two windows end the same activity at once, the player still has time to whistle" {
  carrying = played(9, it => it.is_spied_on() and it.move.activity == :carrying)
  var digging = copy carrying
  year.advance(edit digging)
  expect digging.is_spied_on()
  tab = open_on(carrying)
  tab.store(:local, "wood", json.encode(digging), is_heard: false)
  wait(2500ms)
  expect saved(tab).move.activity == :digging
  tab.click("Whistle")
  expect saved(tab).sees_jay()
}

fn buttons_at(occasion: Occasion) -> List<Text> {
  match occasion {
    :autumn_turn => ["Leave nothing", "Build a cairn"]
    :under_way => ["Skip ahead"]
    :spied_on => ["Whistle", "Clap", "Skip ahead"]
    :winter_turn => ["Watch her search"]
    :brush_offered => ["Watch her search", css(".memories > li:first-child li:first-child button")]
    :visit_over => ["Come back in October"]
  }
}

// The other window has got to the same point of the next year, so the rules would allow each act.
test "neither a button nor the clock changes a wood that this window hasn't shown" {
  set_time_limit(2m)
  occasion = each(Occasion.all)
  shown = played(9, it => is_at(occasion, it))
  newer = played(9, it => it.year == 2 and is_at(occasion, it))
  tab = open_on(shown)
  for button in buttons_at(occasion) {
    tab.store(:local, "wood", json.encode(newer), is_heard: false)
    tab.click(button)
    if button == "Build a cairn" { click_at(tab, at(300, 590)) }
    expect saved(tab) == newer and text_of(tab, ".calendar p") == "Year 2 · Sorrel"
    tab.store(:local, "wood", json.encode(shown))
  }

  if year.is_busy(shown) {
    tab.store(:local, "wood", json.encode(newer), is_heard: false)
    expect becomes_true(4s, () => text_of(tab, ".calendar p") == "Year 2 · Sorrel")
    expect saved(tab) == newer
  }
}

test "holding a key on a button does no more to the wood than pressing it once" {
  set_time_limit(2m)
  occasion = each(Occasion.all)
  start = played(9, it => is_at(occasion, it))
  tab = open_on(start)
  for button in buttons_at(occasion) {
    for key in ["enter", "space"] {
      expect after_holding(tab, start, button, key, 3) == after_holding(tab, start, button, key, 0)
    }
  }
}

fn after_holding(tab: BrowserTab, start: Wood, button: Str, key: Str, repeats: Int) -> Wood {
  tab.store(:local, "wood", json.encode(start))
  tab.reload()
  tab.focus(button)
  hold_key(tab, key, repeats)
  saved(tab)
}
