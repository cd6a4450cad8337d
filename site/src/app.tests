import test_tabs { becomes_true, css, open_tab, wait }
import ./art/stage { at }
import ./helpers { color_at, ledger, open_on, saved, text_of }
import ./rules/autumn
import ./rules/players { played }
import ./rules/scenes { bare_wood }
import ./rules/winter
import ./rules/wood { Wood }
import ./rules/year

with test_tabs

test "the first screen introduces her, and says what to do" {
  tab = open_tab("/")
  expect text_of(tab, ".news") == "This is Bramble. She has a whole winter to get ready for."
  expect text_of(tab, "[aria-current]") == "Sep" and ledger(tab) == "0 0 0 0 0"
  expect tab.is_visible("Leave nothing")
}

test "the README's first visit goes as it says" {
  set_time_limit(2m)
  tab = open_on(Wood(each(0, 3, 999_999)))
  expect text_of(tab, ".news") == "This is Bramble. She has a whole winter to get ready for."
  expect text_of(tab, ".forecast") == "1 nut will come: 1 ripe hazel, 1 picker."
  for label in ["Leave acorn", "Leave acorn", "Leave mushroom", "Step back"] { tab.click(label) }
  expect text_of(tab, ".news") == "You leave 2 nuts and 1 mushroom, and step back."
  expect text_of(tab, ".ledger small") == "2 given, 1 picked"
  tab.click("Skip ahead")
  expect text_of(tab, ".news").starts_with("Bramble put away 3 nuts and 1 mushroom.")
  expect tab.count(css(".memories > li")) == 3 and tab.count(css(".memories li li")) == 9
  expect tab.is_visible("Come back in October")
}

test "the stump holds five things, and the last can be taken back" {
  tab = open_on(Wood(1))
  for _ in 0..3 { tab.click("Leave acorn") }
  for _ in 0..2 { tab.click("Leave mushroom") }
  expect text_of(tab, ".food b") == "3|2" and tab.is_disabled("Leave hazelnut")
  tab.click("Take one back")
  expect text_of(tab, ".food b") == "3|1" and not tab.is_disabled("Leave hazelnut")
}

test "a mushroom is drawn on the stump, and then on the highest twig" {
  set_time_limit(2m)
  tab = open_on(Wood(1))
  (on_stump, on_twig) = (at(502, 496), at(284, 198))
  expect color_at(tab, on_stump).g > 120 and color_at(tab, on_twig).g > 120
  tab.click("Leave mushroom")
  wait(400ms)
  expect color_at(tab, on_stump).g < 80
  tab.click("Step back")
  expect becomes_true(30s, () => saved(tab).move.activity is :taking_up(_))
  wait(400ms)
  expect saved(tab).twigs.count(:bare) == 6 and color_at(tab, on_stump).g > 120
  wait(7s)
  expect color_at(tab, on_stump).g > 120 and color_at(tab, on_twig).g < 80
  expect text_of(tab, ".news") == "Bramble put away 1 nut and 1 mushroom."
}

// In wood 1, a jay follows one of two pine nuts and the picked hazelnut, and she misses it.
test "the ledger follows the nuts from the stump into the ground" {
  tab = open_on(Wood(1))
  for food in ["pine nut", "mushroom", "pine nut"] { tab.click("Leave {food}") }
  tab.click("Step back")
  expect text_of(tab, ".news") == "You leave 2 nuts and 1 mushroom, and step back."
  expect ledger(tab) == "3 0 0 0 0" and text_of(tab, ".ledger small") == "2 given, 1 picked"
  tab.click("Skip ahead")
  expect ledger(tab) == "0 2 0 1 0"
  expect text_of(tab, ".news") == "Bramble put away 3 nuts and 1 mushroom. Jays stole 1 nut."
}

test "a double click on Come back doesn't waste the next visit" {
  tab = open_on(played(1, it => it.move.activity == :resting))
  tab.double_click("Come back in October")
  wait(2s)
  expect text_of(tab, "[aria-current]") == "Oct" and tab.is_visible("Leave acorn")
}

test "Pause holds her still, and Hurry speeds her up" {
  tab = open_on(Wood(1))
  tab.click("Leave mushroom")
  tab.click("Step back")
  tab.click("Pause")
  wait(5s)
  expect saved(tab).move.activity == :going_to_pick
  tab.click("Hurry")
  tab.click("Pause")
  wait(9s)
  expect tab.is_visible("Come back in October")
}

test "skipping ahead while paused doesn't leave the next month frozen" {
  tab = open_on(Wood(1))
  tab.click("Leave nothing")
  tab.click("Pause")
  tab.click("Skip ahead")
  tab.click("Come back in October")
  wait(2s)
  expect tab.is_visible("Leave acorn")
}

test "the field notes tell what was skipped, with the latest month first" {
  tab = open_on(Wood(1))
  tab.click("Field notes")
  tab.click("Leave mushroom")
  tab.click("Step back")
  tab.click("Skip ahead")
  tab.click("Come back in October")
  expect text_of(tab, ".notes h3") == "October|September"
  expect tab.texts(css(".notes li")) == [
    "Nothing has happened yet.",
    "You leave 1 mushroom, and step back.",
    "One hazelnut is picked from the wild hazel.",
    "She buries the hazelnut, 4 hops from the Egg.",
    "She hangs a mushroom on a windy twig to dry.",
  ]
}

test "a nut that she has no ground for is a meal, and the page says so" {
  var wood = bare_wood(1)
  while wood.move.activity != :eating_spare {
    _ = autumn.leave(edit wood, List.filled(5, :nut(:acorn)))
    autumn.whistle(edit wood)
    year.next_month(edit wood)
    year.advance(edit wood)
  }

  tab = open_on(wood)
  line = "She finds no free ground for the acorn, so she eats it."
  expect text_of(tab, ".news") == line and ledger(tab) == "1 14 0 0 0"
  wait(5s)
  expect ledger(tab) == "0 14 1 0 0" and text_of(tab, ".meals p").starts_with("1 meal,")
  expect text_of(tab, ".news") == "Bramble put away 4 nuts. She ate 1 nut for lack of ground."
  tab.click("Field notes")
  expect tab.texts(css(".notes li")).has(line)
}

test "clicking about at random breaks nothing" {
  set_time_limit(2m)
  tab = open_on(played(2, it => it.month == :november))
  tab.run_random_steps(60)
  expect ledger(tab).split(' ').list().sum(it => it.to_int() else 0)
    == saved(tab).nuts_of(saved(tab).year).size
}

// The proofs are about the rules, so this is what ties them to the page's buttons and its clock.
test "for two years, the page does nothing to the wood but what the rules do" {
  set_time_limit(2m)
  var wood = Wood(30)
  tab = open_on(wood)
  while wood.year <= 2 {
    if wood.move.activity == :resting {
      tab.click("Come back in {wood.month.next().label}")
      year.next_month(edit wood)
    } else if wood.month.season == :autumn {
      for key in ["1", "2", "1", "4"] { tab.press(key) }
      tab.click("Step back")
      expect autumn.leave(edit wood, [:nut(:acorn), :nut(:hazelnut), :nut(:acorn), :mushroom])
    } else {
      tab.click("Watch her search")
      winter.watch(edit wood)
    }

    expect saved(tab) == wood
    wait(2400ms)
    while year.is_busy(wood) and wood.steps < saved(tab).steps { year.advance(edit wood) }
    expect saved(tab) == wood
    if year.is_busy(wood) { tab.click("Skip ahead") }
    year.finish_visit(edit wood)
    expect saved(tab) == wood
  }
}
