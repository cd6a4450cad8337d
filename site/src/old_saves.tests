// The saves in old_saves/ were written by the last build in which trees didn't bear, but for
// lurking.json, which is from the last without claps.
import test_tabs { BrowserTab, css }
import ./helpers { ledger, open_on, saved, text_of }
import ./rules/players { onlooker }
import ./rules/wood { Generation, Wood }
import ./rules/pantry

with test_tabs

const october: Str = embed "old_saves/october.json"
const under_way: Str = embed "old_saves/under_way.json"
const february: Str = embed "old_saves/february.json"
const lurking: Str = embed "old_saves/lurking.json"

fn open_old(save: Str) -> BrowserTab {
  tab = open_on(Wood(1))
  tab.store(:local, "wood", save)
  tab.reload()
  tab
}

fn picked_from(wood: Wood) -> List<Text> { wood.pantry.nuts.filter_map(nut => nut.tree) }

test "a save that's waiting in October of year 6 has its three oldest oaks picked, and no hazel" {
  tab = open_old(october)
  expect ledger(tab) == "0 3 0 1 0" and text_of(tab, ".ledger small") == "4 given, 0 picked"
  expect text_of(tab, ".forecast") == "3 nuts will come: 4 ripe oaks, 3 pickers."
  tab.click("Leave nothing")
  expect picked_from(saved(tab)) == ["the crooked oak", "Bramble’s oak", "Sorrel’s oak"]
  spring = onlooker.play_through(saved(tab), :april)
  expect not picked_from(spring).any(name => name.ends_with("hazel"))
  expect picked_from(onlooker.play_through(spring, :september)).any(name => name.ends_with("hazel"))
}

test "a visit that's under way gets no picking, and the next one does" {
  tab = open_old(under_way)
  tab.click("Skip ahead")
  expect text_of(tab, ".ledger small") == "4 given, 0 picked"
  expect picked_from(onlooker.play_through(saved(tab), :october)) == ["the crooked oak"]
}

test "an old save's trees are your gifts, and one that's still lying there is listed as fallen" {
  tab = open_old(february)
  tab.click("Come back in April")
  expect text_of(tab, ".story .fell") == "In January, Bramble’s hazel fell."
  expect tab.texts(css(".story li")).map(it => it.ends_with(", from your gift"))
    == [true, true, true]
  tab.click("Forest")
  expect tab.texts(css("tbody :is(td, th)")).chunks(5).map(row => row.join("|"))[1..7] == [
    "the crooked oak|–|–|0|–",
    "Bramble’s hazel|1|your gift|0|4",
    "Bramble’s 2nd hazel|1|your gift|0|–",
    "Bramble’s pine|1|your gift|0|–",
    "Bramble’s oak|1|your gift|0|–",
    "Sorrel’s oak|2|your gift|0|–",
  ]
}

test "a litter that was born when four was the most is still told as four" {
  var wood = Wood { ..Wood(1), month: :april, family: [Generation { mushrooms: 0, kits: 4 }] }
  wood.move.activity = :resting
  for _ in 0..16 {
    wood.pantry.receive(:acorn, 1)
    wood.pantry.eat()
  }

  tab = open_on(wood)
  expect text_of(tab, ".meals p") == "16 meals, enough for 4 kits."
  expect text_of(tab, ".story .lead") == "Bramble ate 16 meals, and has 4 kits."
}

test "a save in which a jay is waiting to raid an acorn has its clap, which saves the acorn" {
  tab = open_old(lurking)
  expect ledger(tab) == "4 6 0 0 0" and text_of(tab, ".ledger small") == "8 given, 2 picked"
  tab.click("Clap")
  expect ledger(tab) == "4 6 0 0 0"
  tab.click("Skip ahead")
  expect saved(tab).pantry.nuts[5] == pantry.Nut { kind: :acorn, year: 1, fate: :buried(6) }
}
