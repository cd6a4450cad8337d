import test_tabs { css, wait }
import ./art/kits
import ./art/stage { at, point_of }
import ./helpers { color_at, frame_of, ledger, open_on, saved, text_of }
import ./rules/food { Food, NutKind }
import ./rules/glade { Tree }
import ./rules/pantry { Pantry }
import ./rules/players { Player }
import ./rules/scenes { first_wood }
import ./rules/spot { Spot }
import ./rules/wood { Generation, Move, porch }

with test_tabs

const forgotten = Spot { x: 300, y: 560 }

// February is over. Of seven nuts, a jay has had one, she has eaten four, and two are still buried.
// She has also eaten five mushrooms. No two figures are alike, so a swap would show.
fn end_of_winter() -> Wood {
  var wood = Wood {
    ..Wood(1),
    month: :february,
    move: Move { activity: :resting, from: porch, to: porch },
  }

  for _ in 0..7 { wood.pantry.receive(:pine_nut, 1) }
  for _ in 0..4 { wood.pantry.eat() }
  for x in [0, 380, 450] { _ = wood.pantry.dig_hole(forgotten.moved(x, 0), false) }
  _ = wood.pantry.rob(1)
  for _ in 0..5 { wood.journal.push(:ate_mushroom) }
  wood
}

test "in spring the buried nuts sprout where they lay, and nine meals make three kits" {
  tab = open_on(end_of_winter())
  expect ledger(tab) == "0 2 4 1 0"
  expect text_of(tab, ".meals p") == "9 meals, enough for 3 kits. 2 more for another."
  expect tab.count(css(".meals .had")) == 9
  tab.click("Come back in April")
  wait(4s)
  expect ledger(tab) == "0 0 4 1 2"
  expect text_of(tab, ".story .lead") == "Bramble ate 9 meals, and has 3 kits."
  expect text_of(tab, ".story li")
    == "Bramble’s pine, from your gift|Bramble’s 2nd pine, from your gift"
  expect text_of(tab, ".news")
    == "Bramble has 3 kits, and the 2 nuts that she forgot have sprouted."
  expect color_at(tab, point_of(forgotten) - at(0.5, 4)).g < 120
  expect saved(tab).glade.trees()[3..].map(it => it.name)
    == ["Bramble’s pine", "Bramble’s 2nd pine"]
  expect kits.of(frame_of(saved(tab))).size == 3
}

test "her daughter starts a new ledger, and the family's record keeps the old one" {
  tab = open_on(end_of_winter())
  tab.click("Family")
  expect tab.count(css("table")) == 0
  tab.click("Close")
  for month in ["April", "September"] {
    tab.click("Come back in {month}")
    tab.click("Skip ahead")
  }

  expect text_of(tab, ".news") == "This is Sorrel, daughter of Bramble. The glade is hers now."
  expect ledger(tab) == "0 0 0 0 0" and tab.count(css(".meals .had")) == 0
  tab.click("Leave acorn")
  tab.click("Step back")
  tab.click("Family")
  expect tab.texts(css("tbody :is(td, th)")) == ["Bramble", "1", "7", "0", "4", "1", "2", "5", "3"]
  expect text_of(tab, ".totals") == "So far they have raised 3 kits and planted 2 trees."
}

test "the mushrooms on the twigs are counted by how dry they are" {
  var wood = Wood(1)
  for twig in 0..5 { wood.twigs.hang(twig) }
  wood.twigs.air_for_a_month()
  tab = open_on(wood)
  expect text_of(tab, ".twigs") == "Mushrooms: 2 dried, 3 drying"
  tab.click("Leave mushroom")
  expect tab.is_disabled("Leave mushroom") and not tab.is_disabled("Leave acorn")
}

// February is over, and she has eaten this many of your nuts.
fn after_eating(meals: Int) -> Wood {
  var wood = Wood { ..end_of_winter(), pantry: Pantry(), journal: [] }
  for _ in 0..meals {
    wood.pantry.receive(:acorn, 1)
    wood.pantry.eat()
  }

  wood
}

test "a fifth kit comes at 16 meals and a sixth at 21, and all are seen in April" {
  set_time_limit(2m)
  (meals, litter) = each((15, 4), (16, 5), (20, 5), (21, 6))
  tab = open_on(after_eating(meals))
  expect tab.count(css(".meals .had")) == meals and tab.count(css(".meals .had.kit")) == litter - 1
  tab.click("Come back in April")
  expect text_of(tab, ".meals p") == "{meals} meals, enough for {litter} kits."
  expect text_of(tab, ".news").starts_with("Bramble has {litter} kits")
  expect kits.of(frame_of(saved(tab))).size == litter
}

// February is over in year 9 of a wood with four pickers and this many grown trees. The player has
// whistled at every jay that they didn't clap away, and left nothing but `gift` in November.
fn living_off(trees: Int, gift: [Food], seed: Int, claps: Bool = false) -> Wood {
  var wood = Wood {
    ..Wood(seed),
    year: 9,
    family: List.filled(8, Generation { mushrooms: 0, kits: 4 }),
  }

  for i in 0..trees - 3 {
    tree = Tree { kind: NutKind.all[i % 3], age: 3 }
    wood.glade.add("tree {i}", Spot { x: 90 + 100 * i, y: 330 + 270 * (i % 2) }, :tree(tree))
  }

  helper = Player { whistles: true, claps }
  wood = helper.play_through(wood, :october)
  wood = Player { ..helper, gift }.visit(wood)

  // A lone mushroom gets the breeziest twig, so it takes some help to make it go moldy.
  wood.twigs.spoil_damp()
  helper.play_through(wood, :february)
}

test "with no food left, 11 meals make a wild year, but not 10, nor 12 and a moldy mushroom" {
  set_time_limit(2m)
  (meals, mushrooms, is_wild) = each((11, 0, true), (10, 0, false), (12, 1, false))
  gift = List.filled(mushrooms, Food.mushroom)
  wood = first_wood(seed => living_off(meals, gift, seed), it => it.meals() == meals)
  expect wood.twigs.count(:moldy) == mushrooms
  tab = open_on(wood)
  tab.click("Come back in April")
  expect text_of(tab, ".news").starts_with("A wild year! Myrtle has 4 kits") == is_wild
  expect text_of(tab, ".story").starts_with("A wild year!") == is_wild
  for label in ["Skip ahead", "Come back in September", "Family"] { tab.click(label) }
  expect text_of(tab, ".news").starts_with("This is Fern")
  (mark, litter) = (if is_wild { " Wild year" } else { "" }, if meals == 10 { 3 } else { 4 })
  expect text_of(tab, "tbody tr:last-child :is(td, th)")
    == "Myrtle{mark}|9|0|{meals}|{meals}|0|0|0|{litter}"
  expect tab.count(css("tbody .badge")) == if is_wild { 1 } else { 0 }
}

test "a year of 11 meals is wild with a clap in each autumn month" {
  set_time_limit(2m)
  tab = open_on(
    first_wood(
      seed => living_off(11, [], seed, claps: true),
      wood => wood.meals() == 11 and wood.journal.count(event => event == :clapped) == 3,
    )
  )

  tab.click("Come back in April")
  expect text_of(tab, ".news").starts_with("A wild year! Myrtle has 4 kits")
}
