import ./autumn
import ./food { Food }
import ./glade { Glade, Tree }
import ./memory
import ./pantry { Pantry, tally }
import ./spot { Spot }
import ./wood { Move }
import ./year { finish_visit, next_month }

const hole = Spot { x: 300, y: 300 }

// A winter visit, with one acorn buried among two stones and a tree.
fn with_an_acorn(snow: Int) -> Wood {
  var place = Glade { landmarks: [], next_id: 0 }
  place.add("low", Spot { x: 270, y: 260 }, :stone(1))
  place.add("tall", Spot { x: 392, y: 260 }, :stone(2))
  place.add("pine", Spot { x: 250, y: 420 }, :tree(Tree { kind: :pine_nut, age: 3 }))
  var wood = Wood { seed: 0, glade: place, month: :december, searches_due: 1 }
  wood.pantry.receive(:acorn, 1)
  _ = wood.pantry.dig_hole(hole, false)
  wood.memories.push(memory.memorize(:acorn, hole, place.sightings()))
  wood.glade.snow_on(snow)
  wood
}

fn searched(take wood: Wood) -> Wood {
  watch(edit wood)
  finish_visit(edit wood)
  wood
}

test "with every clue in sight, she digs once and eats" {
  wood = searched(with_an_acorn(0))
  expect wood.pits == [hole] and tally(wood.pantry.nuts).eaten == 1 and wood.memories.is_empty()
}

test "when snow hides two clues, she digs twice in vain and the nut stays buried" {
  wood = searched(with_an_acorn(2))
  expect wood.pits == [Spot { x: 354, y: 498 }, Spot { x: 125, y: 456 }]
  expect tally(wood.pantry.nuts).buried == 1 and wood.journal.has(:gave_up(:acorn))
}

test "brushing one of those stones saves the meal" {
  var wood = with_an_acorn(2)
  expect sweep(edit wood, 0)
  expect tally(searched(wood).pantry.nuts).eaten == 1
}

test "the snow can't be brushed once she has set out" {
  var wood = with_an_acorn(2)
  watch(edit wood)
  expect not sweep(edit wood, 0)
}

test "a fallen tree leads her to the wrong place" {
  var wood = with_an_acorn(0)

  // The nearest landmark now seems to be 98 from the hole, and not 50.
  wood.glade.landmarks[0].form = :log(:pine_nut, -60)
  after = searched(wood)
  expect after.pits.size == 2 and tally(after.pantry.nuts).buried == 1
}

test "she goes straight to a hole that a jay has emptied, and digs no further" {
  var wood = with_an_acorn(0)
  _ = wood.pantry.rob(0)
  after = searched(wood)
  expect after.pits == [hole] and after.journal.has(:found_robbed(:acorn))
}

test "moving the nut behind her back doesn't change where she first digs" (elsewhere: Spot) {
  snow = each(0, 1, 2)
  var moved = with_an_acorn(snow)
  moved.pantry = Pantry()
  moved.pantry.receive(:acorn, 1)
  _ = moved.pantry.dig_hole(elsewhere, false)
  expect searched(moved).pits[0] == searched(with_an_acorn(snow)).pits[0]
}

test "early mushrooms dry and are eaten, and a late one on a still twig goes moldy" {
  var wood = Wood(1)
  for count in [2, 2, 1] {
    expect autumn.leave(edit wood, List.filled(count, Food.mushroom))
    finish_visit(edit wood)
    next_month(edit wood)
    finish_visit(edit wood)
  }

  expect wood.twigs.all == [:dried, :dried, :dried, :dried, :moldy, :bare]
  expect searched(wood).twigs.all == [:bare, :bare, :dried, :dried, :moldy, :bare]
}

test "the brush can't be wasted on a landmark that she won't need today" {
  var wood = with_an_acorn(2)
  wood.glade.add("unused", Spot { x: 900, y: 600 }, :stone(1))
  expect not sweep(edit wood, 3) and sweep(edit wood, 1)
}
