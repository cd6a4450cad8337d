// A player for the tests of the rules, who gets through whole years.
import random { Rng }
import ./autumn
import ./calendar { Month, squirrel_name }
import ./food { Food, NutKind }
import ./glade { Tree }
import ./spot { Spot }
import ./winter
import ./wood { Generation, Wood }
import ./year

const pocket: List<Food> = [:nut(:acorn), :nut(:acorn), :nut(:hazelnut), :nut(:pine_nut), :mushroom]

// With nothing but the home oak to measure from, she soon runs out of ground that she can trust.
pub fn bare_wood(seed: Int) -> Wood {
  var wood = Wood(seed)
  wood.glade.landmarks.truncate(1)
  wood
}

// It's October of year 9, after a spring with this many kits. The only trees are six oaks, which
// sprouted in years 2 to 7, and have given 3, 1, 1, 1, 0 and 0 nuts.
pub fn six_oaks(kits: Int) -> Wood {
  var wood = Wood {
    ..Wood(1),
    year: 9,
    month: :october,
    journal: [:month_began(:october)],
    family: List.filled(8, Generation { mushrooms: 0, kits }),
  }

  wood.glade.landmarks.retain(it => it.form is not :tree(_))
  for i, given in [3, 1, 1, 1, 0, 0] {
    oak = Tree {
      kind: :acorn,
      age: 6 - i,
      picked_in: List.filled_by(given, nth => 9 - given + nth),
    }

    wood.glade.add("{squirrel_name(2 + i)}’s oak", Spot { x: 370 + 115 * i, y: 170 }, :tree(oak))
  }

  wood
}

// Does one thing at random, and mostly one that moves the year along.
pub fn play_on(edit wood: Wood, edit rng: Rng) {
  if wood.is_spied_on() and rng.chance(0.25) {
    autumn.whistle(edit wood)
  } else if autumn.can_clap(wood) and rng.chance(0.1) {
    autumn.clap(edit wood)
  } else if year.is_busy(wood) {
    year.advance(edit wood)
  } else if wood.move.activity == :resting {
    year.next_month(edit wood)
  } else if rng.chance(0.3) {
    _ = autumn.build_cairn(edit wood, Spot { x: rng.below(1000), y: rng.below(640) })
    if rng.choice(wood.glade.landmarks.filter(it => winter.can_sweep(wood, it))) is some(hump) {
      _ = winter.sweep(edit wood, hump.id)
    }
  } else {
    var handful = List<Food>()
    for _ in 0..min(rng.below(12), 5) { handful.push(pocket[rng.below(pocket.size)]) }
    _ = autumn.leave(edit wood, handful)
    winter.watch(edit wood)
  }
}

// Plays on as someone who leaves nothing and never helps, until a visit in this month is over.
pub fn left_alone(take wood: Wood, until: Month) -> Wood {
  loop {
    year.next_month(edit wood)
    year.finish_visit(edit wood)
    _ = autumn.leave(edit wood, [])
    winter.watch(edit wood)
    year.finish_visit(edit wood)
    if wood.month == until { return wood }
  }
}

// The first February is over, in a wood where nothing was left. She has forgotten the acorn and no
// other nut, and the gale has felled the crooked oak.
pub fn orphaned_acorn() -> Wood {
  for seed in 0..300 {
    wood = left_alone(Wood(seed), :february)
    is_forgotten = wood.pantry.caches().map(it => it.kind) == [NutKind.acorn]
    if is_forgotten and wood.journal.has(:felled("the crooked oak")) { return wood }
  }

  panic("it never happened")
}
