// Players for the tests. Most keep to their habits, and one plays at random.
import random { Rng }
import ./autumn
import ./calendar { Month }
import ./food { Food }
import ./spot { Spot }
import ./winter
import ./wood { Wood }
import ./year

pub const handful: List<Food> = [
  :nut(:acorn), :nut(:hazelnut), :nut(:pine_nut), :nut(:acorn), :mushroom,
]

// Someone who leaves the same gift on each autumn visit, and either always or never helps.
pub data Player { gift: List<Food> = [], whistles: Bool = false, claps: Bool = false }

pub const onlooker = Player {}
pub const feeder = Player { gift: handful }

// `is_there` sees the wood before each step.
pub fn Player.play_until(self, take wood: Wood, is_there: fn(Wood) -> Bool) -> Wood {
  while not is_there(wood) {
    if @claps { autumn.clap(edit wood) }
    if @whistles { autumn.whistle(edit wood) }
    if year.is_busy(wood) {
      year.advance(edit wood)
    } else if wood.move.activity == :resting {
      year.next_month(edit wood)
    } else if wood.month.season == :autumn {
      expect autumn.leave(edit wood, @gift)
    } else {
      winter.watch(edit wood)
    }
  }

  wood
}

// Plays to the end of this visit, or of the next if this one is over already.
pub fn Player.visit(self, wood: Wood) -> Wood {
  @play_until(wood, it => it.steps > wood.steps and it.move.activity == :resting)
}

// Plays one visit or more, until one in this month is over.
pub fn Player.play_through(self, wood: Wood, month: Month) -> Wood {
  @play_until(@visit(wood), it => it.month == month and it.move.activity == :resting)
}

// A new wood that's left a handful on each autumn visit, played until `is_there` holds.
pub fn played(seed: Int, is_there: fn(Wood) -> Bool) -> Wood {
  feeder.play_until(Wood(seed), is_there)
}

const pocket: List<Food> = [:nut(:acorn), :nut(:acorn), :nut(:hazelnut), :nut(:pine_nut), :mushroom]

// Does one thing at random, and mostly one that moves the year along.
pub fn play_on(edit wood: Wood, edit rng: Rng) {
  if wood.is_spied_on() and rng.chance(0.25) {
    autumn.whistle(edit wood)
  } else if autumn.can_clap(wood) and rng.chance(0.1) {
    autumn.clap(edit wood)
  } else if year.is_busy(wood) {
    year.advance(edit wood)
  } else if wood.move.activity == :resting {
    year.next_month(edit wood)
  } else if rng.chance(0.3) {
    _ = autumn.build_cairn(edit wood, Spot { x: rng.below(1000), y: rng.below(640) })
    if rng.choice(wood.glade.landmarks.filter(it => winter.can_brush(wood, it))) is some(hump) {
      _ = winter.brush(edit wood, hump.id)
    }
  } else {
    var gift = List<Food>()
    for _ in 0..min(rng.below(12), 5) { gift.push(pocket[rng.below(pocket.size)]) }
    _ = autumn.leave(edit wood, gift)
    winter.watch(edit wood)
  }
}
