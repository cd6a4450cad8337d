// A player for the tests of the rules, who gets through whole years.
import random { Rng }
import ./autumn
import ./food { Food }
import ./spot { Spot }
import ./winter
import ./wood { Wood }
import ./year

const pocket: List<Food> = [:nut(:acorn), :nut(:acorn), :nut(:hazelnut), :nut(:pine_nut), :mushroom]

// Does one thing at random, and mostly one that moves the year along.
pub fn play_on(edit wood: Wood, edit rng: Rng) {
  if wood.is_spied_on() and rng.chance(0.25) {
    autumn.whistle(edit wood)
  } else if year.is_busy(wood) {
    year.advance(edit wood)
  } else if wood.move.activity == :resting {
    year.next_month(edit wood)
  } else if rng.chance(0.3) {
    _ = autumn.build_cairn(edit wood, Spot { x: rng.below(1000), y: rng.below(640) })
    if rng.choice(wood.glade.landmarks.filter(it => winter.can_sweep(wood, it))) is some(hump) {
      _ = winter.sweep(edit wood, hump.id)
    }
  } else {
    var handful = List<Food>()
    for _ in 0..min(rng.below(12), 5) { handful.push(pocket[rng.below(pocket.size)]) }
    _ = autumn.leave(edit wood, handful)
    winter.watch(edit wood)
  }
}
