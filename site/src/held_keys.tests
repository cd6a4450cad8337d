// A key that's held until it repeats flips no switch, and presses no button, a second time.
import json
import test_tabs { BrowserTab, becomes_true, css, wait }
import ./help { commands }
import ./helpers { buttons_at, hold_key, open_on, saved, text_of }
import ./rules/players { played }
import ./rules/scenes { Occasion, is_at }
import ./rules/wood { Wood }

with test_tabs

test "a held P pauses once, and held again it resumes once" {
  repeats = each(1, 2, 3)
  wood = played(1, it => it.is_spied_on())
  tab = open_on(wood)
  hold_key(tab, "p", repeats)
  wait(5s)
  expect saved(tab) == wood
  tab.click("Whistle")
  expect saved(tab).sees_jay()
  hold_key(tab, "p", repeats)
  expect becomes_true(5s, () => saved(tab).steps > wood.steps)
}

// Pause, Hurry and Build a cairn are switches. This tries each shortcut, and each switch's own
// keys.
test "no key flips a switch by repeating" {
  set_time_limit(2m)
  tab = open_on(each(Wood(1), played(1, it => it.is_spied_on())))
  var presses: List<(Text, Text)> = commands.map(it => (css("#glade"), "{it.keys}"))
  for switch in tab.texts(css("[aria-pressed]")) {
    presses.extend([(switch, "enter"), (switch, "space")])
  }

  for (focus, key) in presses {
    tab.focus(focus)
    tab.key_down(key)
    switched_on = text_of(tab, "[aria-pressed=true]")
    tab.key_repeat(key)
    expect text_of(tab, "[aria-pressed=true]") == switched_on
    tab.key_up(key)
  }
}

test "holding a key on a button does no more to the wood than pressing it once" {
  set_time_limit(2m)
  occasion = each(Occasion.all)
  start = played(9, it => is_at(occasion, it))
  tab = open_on(start)
  for button in buttons_at(occasion) {
    for key in ["enter", "space"] {
      expect after_holding(tab, start, button, key, 3) == after_holding(tab, start, button, key, 0)
    }
  }
}

fn after_holding(tab: BrowserTab, start: Wood, button: Str, key: Str, repeats: Int) -> Wood {
  tab.store(:local, "wood", json.encode(start))
  tab.reload()
  tab.focus(button)
  hold_key(tab, key, repeats)
  saved(tab)
}

test "holding Enter on Build a cairn doesn't build it before the player has chosen a place" {
  tab = open_on(Wood(1))
  tab.focus("Build a cairn")
  hold_key(tab, "enter", 1)
  expect not saved(tab).glade.has_cairn()
}
