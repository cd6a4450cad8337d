import ./pantry { Tally, tally }
import ./year { advance, finish_visit, is_busy }

const acorns: List<Food> = List.filled(5, :nut(:acorn))

// The first wood, counting up from seed 0, in which a jay follows one acorn and she misses it.
fn spied_on() -> Wood {
  for seed in 0..100 {
    var wood = Wood(seed)
    _ = leave(edit wood, [:nut(:acorn)])
    while is_busy(wood) and wood.move.activity != :digging { advance(edit wood) }
    if wood.is_spied_on() { return wood }
  }

  panic("no jay ever went unnoticed")
}

test "a jay that she never notices steals the nut, and she still remembers the place" {
  var wood = spied_on()
  finish_visit(edit wood)
  expect tally(wood.pantry.nuts)
    == Tally { carried: 0, buried: 0, eaten: 0, stolen: 1, sprouted: 0 }
  expect wood.memories.size == 1
}

test "a whistle at the last moment makes the hole a decoy, and the nut goes elsewhere" {
  var wood = spied_on()
  watched = wood.move.to
  whistle(edit wood)
  finish_visit(edit wood)
  [cache] = wood.pantry.caches() else panic("the nut should be buried")
  expect not cache.spot.is_within(40, watched)
  expect wood.journal.has(:faked(:acorn)) and wood.journal.has(:jay_fooled)
  expect wood.memories.flat_map(it => it.dig_sites(wood.glade.sightings())) == [cache.spot]
}

test "a whistle is too late once the nut is in the ground" {
  var wood = spied_on()
  advance(edit wood)
  whistle(edit wood)
  finish_visit(edit wood)
  expect wood.journal.has(:robbed(:acorn)) and not wood.journal.has(:whistled)
}

test "a player who always whistles never loses a nut" (seed: Int) {
  var wood = Wood(seed)
  expect leave(edit wood, acorns)
  while is_busy(wood) {
    whistle(edit wood)
    advance(edit wood)
  }

  expect wood.pantry.caches().size == 5
}

test "the stump holds five things, and each mushroom needs a twig" {
  var wood = Wood(1)
  expect not leave(edit wood, acorns + [:mushroom])
  for twig in 0..5 { wood.twigs.hang(twig) }
  expect not leave(edit wood, [:mushroom, :mushroom])
  expect leave(edit wood, [:mushroom])
  expect not leave(edit wood, [:nut(:acorn)])  // She's already on her way.
  finish_visit(edit wood)
  expect wood.twigs.count(:bare) == 0 and wood.fresh_mushrooms == 0
}

test "there's one cairn a year, and it needs open ground" {
  var wood = Wood(1)
  expect not build_cairn(edit wood, glade.stump)
  expect not build_cairn(edit wood, glade.home.moved(20, 0))
  expect build_cairn(edit wood, Spot { x: 300, y: 600 })
  expect not build_cairn(edit wood, Spot { x: 680, y: 610 })
}
