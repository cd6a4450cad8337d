import ./food { NutKind }
import ./pantry { Tally, tally }
import ./players { Player }
import ./scenes { bare_wood, spied_on }
import ./year { advance, finish_visit, is_busy, next_month }
import ./glade

const acorns: List<Food> = List.filled(5, :nut(:acorn))

test "a jay that she never notices steals the nut, and she still remembers the place" {
  var wood = spied_on([:nut(:acorn)])
  finish_visit(edit wood)
  expect tally(wood.pantry.nuts)
    == Tally { carried: 0, buried: 1, eaten: 0, stolen: 1, sprouted: 0 }
  expect wood.memories.map(it => it.kind) == [NutKind.acorn, :hazelnut]
}

test "a whistle at the last moment makes the hole a decoy, and the nut goes elsewhere" {
  var wood = spied_on([:nut(:acorn)])
  watched = wood.move.to
  whistle(edit wood)
  finish_visit(edit wood)
  [cache, picked] = wood.pantry.caches() else panic("both nuts should be buried")
  expect not cache.spot.is_within(40, watched)
  expect wood.journal.has(:faked(:acorn)) and wood.journal.has(:jay_fooled)
  expect wood.memories.flat_map(it => it.dig_sites(wood.glade.sightings()))
    == [cache.spot, picked.spot]
}

test "a whistle is too late once the nut is in the ground" {
  var wood = spied_on([:nut(:acorn)])
  advance(edit wood)
  whistle(edit wood)
  finish_visit(edit wood)
  expect wood.journal.has(:robbed(:acorn)) and not wood.journal.has(:whistled)
}

test "a player who always whistles never loses a nut" (seed: Int) {
  wood = Player { gift: acorns, whistles: true }.visit(Wood(seed))
  expect wood.pantry.caches().size == 6
}

test "a clap saves the nut as she digs, as she covers it and as the jay raids, but no later" {
  steps = each(0..=3)
  var wood = spied_on([:nut(:acorn)])
  watched = wood.move.to
  for _ in 0..steps { advance(edit wood) }
  before = copy wood
  clap(edit wood)
  is_in_time = steps < 3
  expect wood.pantry == before.pantry and wood.move == before.move
  expect if is_in_time { wood.journal == before.journal + [:clapped] } else { wood == before }
  finish_visit(edit wood)
  expect wood.pantry.caches().any(it => it.spot == watched and it.kind == :acorn) == is_in_time
  expect wood.journal.has(:robbed(:acorn)) != is_in_time
}

test "if she has seen the jay that's clapped away, she still leaves that hole empty" {
  var wood = spied_on([:nut(:acorn)])
  watched = wood.move.to
  whistle(edit wood)
  clap(edit wood)
  expect is_sound(wood)
  advance(edit wood)
  expect wood.journal[wood.journal.size - 3..] == [Event.whistled, :clapped, :faked(:acorn)]
  expect is_sound(wood) and wood.jay == :away
  finish_visit(edit wood)
  [cache, _] = wood.pantry.caches() else panic("both nuts should be buried")
  expect not cache.spot.is_within(40, watched) and not wood.journal.has(:jay_fooled)
}

test "a player who never stops clapping claps once on each visit that has a jay" (seed: Int) {
  var wood = Wood(seed)
  while wood.year == 1 {
    start = wood.journal.size
    wood = Player { gift: acorns, claps: true }.visit(wood)
    visit = wood.journal[start..]
    expect visit.count(it => it == :clapped) == min(visit.count(it => it is :jay_landed(_)), 1)
    next_month(edit wood)
  }
}

test "an unused clap doesn't keep" {
  september = Player { gift: acorns }.visit(Wood(1))
  wood = Player { gift: acorns, claps: true }.visit(september)
  october = wood.journal[(wood.journal.find(:month_began(:october)) else 0)..]
  expect october.count(it => it is :jay_landed(_)) >= 2
    and wood.journal.count(it => it == :clapped) == 1
}

test "the stump holds five things, and each mushroom needs a twig" {
  var wood = Wood(1)
  expect not leave(edit wood, acorns + [:mushroom])
  for twig in 0..5 { wood.twigs.hang(twig) }
  expect not leave(edit wood, [:mushroom, :mushroom])
  expect leave(edit wood, [:mushroom])
  expect not leave(edit wood, [:nut(:acorn)])  // She's already on her way.
  finish_visit(edit wood)
  expect wood.twigs.count(:bare) == 0 and wood.fresh_mushrooms == 0
}

test "there's one cairn a year, and it needs open ground" {
  var wood = Wood(1)
  expect not build_cairn(edit wood, glade.stump)
  expect not build_cairn(edit wood, glade.home.moved(20, 0))
  expect build_cairn(edit wood, Spot { x: 300, y: 600 })
  expect not build_cairn(edit wood, Spot { x: 680, y: 610 })
}

test "with only the home oak, every visit ends, and she eats the nuts that she has no ground for" {
  var spare = 0, after_a_decoy = 0
  for seed in 0..20 {
    var wood = bare_wood(seed)
    while wood.month != :december {
      expect leave(edit wood, acorns)
      while is_busy(wood) {
        was_covering = wood.move.activity is :covering(_)
        whistle(edit wood)
        advance(edit wood)
        expect is_sound(wood)
        if was_covering and wood.move.activity == :eating_spare { after_a_decoy += 1 }
      }

      next_month(edit wood)
      finish_visit(edit wood)
    }

    eaten = wood.journal.count(event => event == :ate_spare(:acorn))
    expect tally(wood.pantry.nuts)
      == Tally { carried: 0, buried: 15 - eaten, eaten, stolen: 0, sprouted: 0 }
    expect wood.meals() == eaten
    spare += eaten
  }

  expect spare > 20 and after_a_decoy > 0
}
