import json
import random
import test_tabs { role, wait }
import ./helpers { ledger, open_on, saved, text_of }
import ./rules/damage { damaged_save, two_years }
import ./rules/players { played }
import ./rules/saves
import ./rules/wood { Wood }

with test_tabs

test "a save that doesn't hang together gives a new wood, and is set aside" {
  var wood = played(1, it => it.move.activity == :recalling)
  wood.memories.clear()
  tab = open_on(wood)
  wait(3s)
  expect text_of(tab, "[aria-current]") == "Sep" and ledger(tab) == "0 0 0 0 0"
  tab.click("Leave acorn")
  tab.click("Step back")
  expect ledger(tab) == "2 0 0 0 0" and tab.stored(:local, "wood.unread") == json.encode(wood)
}

test "the player is told that a save can't be read, until they play on in the new wood" {
  tab = open_on(played(1, it => it.year == 3))
  cut_short = json.encode(saved(tab)).first_bytes(500)
  tab.store(:local, "wood", cut_short)
  tab.reload()
  wait(3s)
  expect tab.texts(role(:alert)).any(it => it.starts_with("Your saved wood can’t be read"))
  expect tab.stored(:local, "wood") == cut_short
  tab.click("Leave nothing")
  expect text_of(tab, ".alert") == "" and tab.stored(:local, "wood.unread") == cut_short
}

test "whatever is saved, the page either shows that wood or says that it can't" {
  set_time_limit(2m)
  woods = two_years(1)
  tab = open_on(woods[0])
  var rng = random.new(2), refused = 0
  for _ in 0..40 {
    damaged = damaged_save(woods, edit rng)
    save = if rng.chance(0.2) { damaged.first_bytes(rng.below(damaged.size)) } else { damaged }
    tab.store(:local, "wood", save)
    if rng.chance(0.2) { tab.reload() }
    if saves.load(save) is some(wood) {
      expect text_of(tab, ".calendar p") == "Year {wood.year} · {wood.squirrel()}"
      expect text_of(tab, "[role=alert]") == ""
    } else {
      refused += 1
      expect text_of(tab, "[role=alert]").contains("can’t be read")
    }
  }

  expect 10 <= refused <= 30
}

test "a damaged save that's loaded can be shown" {
  set_time_limit(2m)
  woods = two_years(1)
  tab = open_on(woods[0])
  var rng = random.new(1)
  for leaf in ["Her memory", "Field notes"] {
    tab.click(leaf)
    for _ in 0..100 {
      save = damaged_save(woods, edit rng)
      wood = saves.load(save) else continue
      if woods.has(wood) { continue }
      tab.store(:local, "wood", save)
      wait(400ms)

      // April opens the year's story by itself.
      if wood.month == :april and leaf == "Field notes" { tab.click(leaf) }
      expect text_of(tab, ".calendar p") == "Year {wood.year} · {wood.squirrel()}"
    }
  }

  expect tab.browser_messages().is_empty()
}

test "a damaged save gives a new wood" {
  tab = open_on(Wood(1))
  tab.store(:local, "wood", "\{\"seed\":")
  tab.reload()
  expect tab.is_visible("Leave acorn")
}

test "a reload in the middle of a visit loses no nut" {
  tab = open_on(Wood(1))
  for _ in 0..2 { tab.click("Leave pine nut") }
  tab.click("Step back")
  wait(2s)
  tab.reload()
  expect ledger(tab) == "3 0 0 0 0"
  tab.click("Skip ahead")
  expect ledger(tab) == "0 2 0 1 0"
}

test "the game goes on when the browser can't save it" {
  set_time_limit(2m)
  tab = open_on(Wood(1))
  tab.set_storage_full(true)
  for _ in 0..2 { tab.click("Leave pine nut") }
  tab.click("Step back")
  wait(30s)
  expect ledger(tab) == "0 2 0 1 0"
}
