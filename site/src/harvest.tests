import test_tabs { becomes_true, css, wait }
import ./art/harvest
import ./art/stage { at, point_of }
import ./art/stance
import ./art/stores
import ./helpers { color_at, frame_of, ledger, open_on, saved, text_of }
import ./rules/autumn
import ./rules/food { Food }
import ./rules/glade
import ./rules/scenes { six_oaks }
import ./rules/wood { Wood }
import ./rules/year

with test_tabs

test "with nothing left all autumn, the page foretells each nut, and counts it as picked" {
  set_time_limit(2m)
  tab = open_on(Wood(1))
  for (tree, next) in [("hazel", "October"), ("oak", "November"), ("pine", "December")] {
    expect text_of(tab, ".forecast") == "1 nut will come: 1 ripe {tree}, 1 picker."
    tab.click("Leave nothing")
    expect text_of(tab, ".forecast") == ""
    for label in ["Skip ahead", "Come back in {next}", "Skip ahead"] { tab.click(label) }
  }

  expect text_of(tab, ".ledger small") == "0 given, 3 picked"
}

test "the picture shows which oaks are ripe, until their nuts are picked" {
  set_time_limit(2m)
  wood = six_oaks(3)
  tab = open_on(wood)
  halos = wood.glade.trees().map(it => harvest.hook_of(it) + at(9, 3))
  expect text_of(tab, ".forecast") == "3 nuts will come: 5 ripe oaks, 3 pickers."
  tab.click("Leave nothing")
  wait(400ms)
  expect ledger(tab) == "3 0 0 0 0" and text_of(tab, ".news") == "You leave nothing today."
  expect halos.map(it => color_at(tab, it).g > 235) == [true, true, true, true, true, false]
  expect becomes_true(10s, () => saved(tab).move.activity == :fetching)
  expect halos.map(it => color_at(tab, it).g > 235) == [true, false, false, true, false, false]
  expect text_of(tab, ".news") == "The family brings 3 acorns from the oaks to the stump."
  tab.click("Field notes")
  expect tab.texts(css(".notes li"))[1..4]
    == ["Rowan", "Juniper", "Tansy"].map(name => "One acorn is picked from {name}’s oak.")
}

test "each picker is seen at a tree of their own, and then at the stump with its nut" {
  var wood = six_oaks(6)
  expect autumn.leave(edit wood, [:mushroom])
  oaks = wood.glade.trees().map(it => point_of(it.spot))
  there = frame_of(wood)
  expect stance.of(there).ground == oaks[4] and stance.held(there) is none
  for i, oak in [1, 2, 3, 0] {
    expect (harvest.siblings(there)[i].stance.ground - oaks[oak]).length() < 1.0
  }

  for _ in 0..2 { year.advance(edit wood) }
  back = frame_of(wood)
  acorn = some(Food.nut(:acorn))
  expect stance.held(back) == acorn and stores.on_stump(back).size == 1
  expect harvest.siblings(back).map(it => it.holding) == [acorn, acorn, acorn, acorn, none]
  expect harvest.siblings(back).all(it => (it.stance.feet - point_of(glade.stump)).length() < 90.0)
  year.advance(edit wood)
  expect stores.on_stump(frame_of(wood)).size == 6
}

test "her brothers and sisters only sit by while she digs, and are gone by December" {
  var wood = six_oaks(4)
  seated = harvest.siblings(frame_of(wood))
  expect seated.size == 3
  while wood.month != :december {
    if not wood.is_harvesting() { expect harvest.siblings(frame_of(wood)) == seated }
    _ = autumn.leave(edit wood, [])
    year.advance(edit wood)
    year.next_month(edit wood)
  }

  expect harvest.siblings(frame_of(wood)).is_empty()
}
