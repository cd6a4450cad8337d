import json
import ./food { Food }
import ./pantry { tally }
import ./players { feeder, play_on, played }
import ./spot { Spot }
import ./autumn

test "each forgotten nut comes up where it lay, as its own kind of tree" (seed: Int) {
  var wood = feeder.play_through(Wood(seed), :february)
  forgotten = wood.pantry.caches()
  next_month(edit wood)
  seedlings = wood.glade.landmarks.filter_map(it => match it.form {
    :tree(tree) if tree.age == 0 =>
      some(pantry.Cache { kind: tree.kind, spot: it.spot, tree: tree.parent })
    else => none
  })

  expect seedlings == forgotten
  expect tally(wood.pantry.nuts).sprouted == forgotten.size
}

test "her daughter steers by the seedlings" {
  wood = feeder.play_through(played(3, it => it.year == 2), :november)
  used = wood.memories.flat_map(it => it.clues).filter_map(clue => wood.glade.find(clue.landmark))
  expect wood.squirrel() == "Sorrel" and used.any(it => it.name.starts_with("Bramble’s"))
}

test "over thirty years the forest grows but never chokes, and no two holes are in one place" {
  set_time_limit(120s)
  var wood = Wood(each(1, 2, 3))
  while wood.family.size < 30 {
    wood = feeder.visit(wood)
    holes = wood.pantry.holes
    for i, hole in holes {
      expect not holes[..i].any(it => it.spot.is_within(30, hole.spot))
    }

    expect wood.glade.trees().size <= 35
  }

  counts = tally(wood.pantry.nuts)
  picked = wood.pantry.nuts.count(nut => nut.is_picked())
  expect counts.eaten + counts.stolen + counts.sprouted == 30 * 12 + picked
  expect counts.eaten > counts.stolen > 0 and counts.sprouted >= 30
  expect wood.glade.trees().size >= 10
}

type Input =
  | give(List<Food>)
  | cairn(Spot)
  | whistle
  | clap
  | brush(u8)
  | watch
  | step(u8)
  | skip
  | turn

test "whatever the player does, and whenever, the books balance and the wood can be saved" (
  seed: Int,
  inputs: List<Input>,
) {
  var wood = Wood(seed), given = 0
  for _ in 0..seed.floor_mod(7) {
    given += if wood.month.season == :autumn { 4 } else { 0 }
    wood = feeder.visit(wood)
    next_month(edit wood)
  }

  for input in inputs {
    match input {
      :give(foods) => if autumn.leave(edit wood, foods) {
        given += foods.count(food => food != :mushroom)
      }
      :cairn(spot) => _ = autumn.build_cairn(edit wood, spot)
      :whistle => autumn.whistle(edit wood)
      :clap => autumn.clap(edit wood)
      :brush(id) => _ = winter.brush(edit wood, id)
      :watch => winter.watch(edit wood)
      :step(count) => for _ in 0..count % 8 { advance(edit wood) }
      :skip => finish_visit(edit wood)
      :turn => next_month(edit wood)
    }

    expect wood.pantry.nuts.count(nut => not nut.is_picked()) == given
    expect is_busy(wood) or wood.pantry.carried().is_empty()
    expect json.try_decode<Wood>(json.encode(wood)) == wood
  }
}

test "skipping ahead plays a visit just as it would have gone" (seed: Int) {
  var wood = Wood(seed), rng = random.new(seed)
  while wood.year <= 2 {
    was_busy = is_busy(wood)
    play_on(edit wood, edit rng)
    if was_busy and not wood.sees_jay() { continue }
    var skipped = copy wood, watched = copy wood
    finish_visit(edit skipped)
    while is_busy(watched) { advance(edit watched) }
    expect skipped == watched
  }
}
