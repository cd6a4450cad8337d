import test_tabs { css }
import ./art/stage { at, point_of }
import ./helpers { open_on, point_at, text_of }
import ./rules/players { onlooker }
import ./rules/scenes { orphaned_acorn, six_oaks }

with test_tabs

test "the record lists a fallen tree, and names it as its child's parent" {
  tab = open_on(onlooker.play_through(orphaned_acorn(), :april))
  tab.click("Forest")
  expect tab.texts(css("tbody :is(td, th)")).chunks(5).map(row => row.join("|")) == [
    "the lone pine|–|–|1|–",
    "the crooked oak|–|–|1|1",
    "the wild hazel|–|–|1|–",
    "Bramble’s oak|1|the crooked oak|0|–",
  ]
  expect text_of(tab, ".totals") == "3 trees stand, and 1 has fallen. They have given 3 nuts."
}

test "until the child of the only oak is grown, the page says that no acorn will come" {
  no_nut = "No nut will come: no oak is ripe."
  (year, forecast) = each((2, no_nut), (3, no_nut), (4, "1 nut will come: 1 ripe oak, 1 picker."))
  var wood = orphaned_acorn()
  while wood.year < year { wood = onlooker.play_through(wood, :september) }
  tab = open_on(wood)
  for label in ["Come back in October", "Skip ahead"] { tab.click(label) }
  expect text_of(tab, ".forecast") == forecast
}

test "pointing at a tree's foot or its crown tells what the record does" {
  wood = six_oaks(3)
  feet = wood.glade.trees().map(it => point_of(it.spot))
  tab = open_on(wood)
  point_at(tab, feet[0])
  expect text_of(tab, ".plaque > *")
    == "Sorrel’s oak|Sprouted in year 2, from your gift. It has given 3 nuts."
  point_at(tab, feet[1] - at(0, 110))
  expect text_of(tab, ".plaque > *")
    == "Juniper’s oak|Sprouted in year 3, from your gift. It has given 1 nut."
  point_at(tab, point_of(wood.glade.landmarks[1].spot))
  expect text_of(tab, ".plaque > *") == ""
}

test "pointing at a log tells when it fell" {
  wood = orphaned_acorn()
  tab = open_on(wood)
  point_at(tab, point_of(wood.glade.landmarks[9].seen_at()))
  expect text_of(tab, ".plaque > *")
    == "The crooked oak|One of the first three trees. It gave 1 nut, and fell in year 1."
}
