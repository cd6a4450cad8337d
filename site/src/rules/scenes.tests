// Woods that several tests start from, and ways to make more.
import ./calendar { squirrel_name }
import ./food { Food, NutKind }
import ./glade { Glade, Tree }
import ./memory
import ./players { Player, onlooker, played }
import ./spot { Spot }
import ./winter
import ./wood { Generation, Wood }
import ./year

// Tries each seed from 0 up, until `play` makes a wood that's wanted.
pub fn first_wood(play: fn(Int) -> Wood, is_wanted: fn(Wood) -> Bool) -> Wood {
  for seed in 0..500 {
    wood = play(seed)
    if is_wanted(wood) { return wood }
  }

  panic("it never happened")
}

// Puts a nut in the ground and in her memory, as if she had buried it before any snow came.
pub fn bury(edit wood: Wood, kind: NutKind, spot: Spot) {
  wood.pantry.receive(kind, wood.year)
  _ = wood.pantry.dig_hole(spot, false)
  wood.memories.push(memory.memorize(kind, spot, Glade { ..wood.glade, snow: 0 }.sightings()))
}

// She has begun to dig the first hole for this gift, and hasn't seen the jay.
pub fn spied_on(gift: [Food]) -> Wood {
  first_wood(
    seed => Player { gift }.play_until(Wood(seed), it => it.move.activity == :digging),
    wood => wood.is_spied_on(),
  )
}

// With nothing but the home oak to measure from, she soon runs out of ground that she can trust.
pub fn bare_wood(seed: Int) -> Wood {
  var wood = Wood(seed)
  wood.glade.landmarks.truncate(1)
  wood
}

// It's October of year 9, after a spring with this many kits. The only trees are six oaks, which
// sprouted in years 2 to 7, and have given 3, 1, 1, 1, 0 and 0 nuts.
pub fn six_oaks(kits: Int) -> Wood {
  var wood = Wood {
    ..Wood(1),
    year: 9,
    month: :october,
    journal: [:month_began(:october)],
    family: List.filled(8, Generation { mushrooms: 0, kits }),
  }

  wood.glade.landmarks.retain(it => it.form is not :tree(_))
  for i, given in [3, 1, 1, 1, 0, 0] {
    oak = Tree {
      kind: :acorn,
      age: 6 - i,
      picked_in: List.filled_by(given, nth => 9 - given + nth),
    }

    wood.glade.add("{squirrel_name(2 + i)}’s oak", Spot { x: 370 + 115 * i, y: 170 }, :tree(oak))
  }

  wood
}

// The first February is over, in a wood where nothing was left. She has forgotten the acorn and no
// other nut, and the gale has felled the crooked oak.
pub fn orphaned_acorn() -> Wood {
  first_wood(
    seed => onlooker.play_through(Wood(seed), :february),
    wood => {
      wood.pantry.caches().map(it => it.kind) == [NutKind.acorn]
        and wood.journal.has(:felled("the crooked oak"))
    },
  )
}

// Five landmarks can be brushed, and there's an acorn just behind the Hedgehog.
pub fn january_wood() -> Wood {
  played(3, it => it.month == :january and it.awaits_player(:winter))
}

// The first September in which the first jay comes to this, and another is still to land even if
// that one is clapped away.
pub fn first_jay(is_there: fn(Wood) -> Bool) -> Wood {
  first_wood(
    seed => played(seed, it => it.month != :september or is_there(it)),
    wood => {
      wood.month == :september
        and landings(wood) == 1
        and [true, false].all(claps => landings(Player { claps }.visit(wood)) > 1)
    },
  )
}

fn landings(wood: Wood) -> Int { wood.journal.count(event => event is :jay_landed(_)) }

// She never saw the jay, and is covering her second nut.
pub fn covering_a_hazelnut() -> Wood {
  first_jay(it => it.jay is :lurking(_, 1) and it.journal.last() is some(:buried(:hazelnut, _, _)))
}

// Each kind of moment that has its own buttons. A wood may be at more than one.
pub type Occasion = autumn_turn | under_way | spied_on | winter_turn | brush_offered | visit_over

pub fn is_at(occasion: Occasion, wood: Wood) -> Bool {
  match occasion {
    :autumn_turn => wood.awaits_player(:autumn)
    :under_way => year.is_busy(wood)
    :spied_on => wood.is_spied_on()
    :winter_turn => wood.awaits_player(:winter)
    :brush_offered => wood.glade.landmarks.any(it => winter.can_brush(wood, it))
    :visit_over => wood.move.activity == :resting
  }
}
