import test_tabs { becomes_true }
import ./helpers { ledger, open_on, saved, text_of }
import ./rules/players { Player, played }

with test_tabs

test "October and November each open with a greeting of their own" {
  (month, line) = each(
    (Month.october, "The leaves are turning, and Bramble is waiting for you."),
    (Month.november, "There’s frost in the air. It’s your last chance to fill Bramble’s pantry."),
  )

  tab = open_on(played(3, it => it.month == month))
  expect text_of(tab, ".news") == line
  expect text_of(tab, ".meals p") == "The better she eats in winter, the more kits in spring."
}

test "the news follows her up the oak with a mushroom, and the hint changes once she's home" {
  tab = open_on(played(3, it => it.move.activity is :hanging(_)))
  expect text_of(tab, ".news") == "She carries a mushroom up the home oak."
  expect text_of(tab, ".hint") == "Keep an eye out for jays."
  expect becomes_true(10s, () => saved(tab).move.activity == :resting)
  expect text_of(tab, ".hint")
    == "She remembers each nut only by its distances from three landmarks."
}

test "the news follows her up the oak for a dried mushroom" {
  tab = open_on(played(3, it => it.month == :december and it.move.activity is :nibbling(_)))
  expect text_of(tab, ".news") == "She climbs up for a dried mushroom."
}

test "April tells of her kits and seedlings, and the ledger agrees" {
  tab = open_on(played(3, it => it.month == :april and it.move.activity == :resting))
  expect text_of(tab, ".news")
    == "Bramble has 3 kits, and the 3 nuts that she forgot have sprouted."
  expect text_of(tab, ".hint") == "Every new tree is a landmark for her young."
  expect ledger(tab) == "0 0 8 4 3" and text_of(tab, ".twigs") == "Mushrooms: none on the twigs"
}

test "the trees that one gale fells share a sentence, which follows the snow's" {
  journal: List<Event> = [
    :month_began(:january), :snowed(5), :felled("an oak"), :felled("a pine"), :felled("a hazel"),
  ]

  expect news(Wood { ..Wood(1), month: :january, journal })
    == "Snow hides 5 landmarks. A gale fells an oak, a pine and a hazel."
}

test "the README's first visit ends as it says in any wood" (
  seed: Int,
  whistles: Bool,
  claps: Bool,
) {
  wood = Player { gift: [:nut(:acorn), :nut(:acorn), :mushroom], whistles, claps }.visit(Wood(seed))
  expect news(wood).starts_with("Bramble put away 3 nuts and 1 mushroom.")
  expect wood.memories.map(it => it.clues.size) == [3, 3, 3]
}
