// Her autumn errands: she fetches each thing from the stump, and buries it or hangs it up.
import random { Rng }
import ./crops { Pick }
import ./food { NutKind }
import ./glade { Glade }
import ./hiding
import ./jays
import ./memory { Memory }
import ./notes { tell_the_truth }
import ./soundness { is_sound }
import ./spot
import ./wood { Event, Wood, porch }

// How often she notices a jay without the player's help.
const alertness = 0.4

// She goes to her own tree first, if there's any picking to do.
pub fn begin(edit wood: Wood, picks: [Pick]) {
  if picks.first() is some(hers) {
    wood.move = wood.move.then(:going_to_pick, to: hers.spot)
  } else {
    fetch_next(edit wood)
  }
}

fn fetch_next(edit wood: Wood) {
  wood.move = if wood.pantry.carried().is_empty() and wood.fresh_mushrooms == 0 {
    wood.move.then(:going_home, to: porch)
  } else {
    wood.move.then(:fetching, to: glade.stump)
  }
}

// She takes the nuts first, and then the mushrooms.
pub fn pick_up(edit wood: Wood, edit rng: Rng) {
  claim if is_sound(old wood) and old wood.move.activity == :fetching {
    is_sound(wood) and tell_the_truth(wood, old wood)
  }

  if wood.pantry.carried().first() is some(kind) {
    carry_off(edit wood, kind, edit rng)
    if wood.is_burying() and wood.jay == :away and rng.chance(kind.jay_chance) {
      jays.land(edit wood)
    }
  } else {
    twig = wood.twigs.breeziest_bare() else panic("a mushroom was left with no twig for it")
    wood.move = wood.move.then(:taking_up(twig), to: glade.home)
  }
}

fn carry_off(edit wood: Wood, kind: NutKind, edit rng: Rng) {
  spot = hiding.choose_spot(kind, wood.memories + wood.decoys, wood.glade.sightings(), edit rng)
  if spot is some(free) {
    wood.move = wood.move.then(:carrying, to: free)
  } else {
    wood.journal.push(:ate_spare(kind))
    wood.move = wood.move.then(:eating_spare)
  }
}

pub fn eat_spare(edit wood: Wood) {
  spec is_last = (old wood).pantry.carried().size <= 1 and old wood.fresh_mushrooms == 0
  claim (wood.move.activity == :going_home) == is_last
  claim if is_sound(old wood) and old wood.move.activity == :eating_spare {
    is_sound(wood) and tell_the_truth(wood, old wood)
  }

  wood.pantry.eat()
  fetch_next(edit wood)
}

pub fn start_digging(edit wood: Wood, edit rng: Rng) {
  claim if is_sound(old wood) and old wood.move.activity == :carrying {
    is_sound(wood) and tell_the_truth(wood, old wood)
  }

  if wood.jay is :watching(perch, false) and rng.chance(alertness) {
    wood.jay = :watching(perch, true)
    wood.journal.push(:spotted_jay)
  }

  wood.move = wood.move.then(:digging)
}

pub fn finish_hole(edit wood: Wood) {
  claim if is_sound(old wood) and old wood.move.activity == :digging {
    is_sound(wood) and tell_the_truth(wood, old wood)
  }

  kind = wood.pantry.carried().first() else panic("she dug a hole with nothing to put in it")
  place = memory.memorize(kind, wood.move.to, wood.glade.sightings())
  hole = wood.pantry.dig_hole(wood.move.to, wood.sees_jay())
  if wood.sees_jay() {
    wood.decoys.push(place)
    wood.journal.push(:faked(kind))
  } else {
    wood.memories.push(place)
    wood.journal.push(burial(place, wood.glade))
  }

  if wood.jay is :watching(perch, _) { wood.jay = :lurking(perch, hole) }
  if wood.jay == :remembered { wood.jay = :away }
  wood.move = wood.move.then(:covering(hole))

  // A new hole touches all that makes a wood sound, so the prover takes the parts in turn.
  spec was_digging = is_sound(old wood) and old wood.move.activity == :digging
  prove if was_digging { soundness.parts_are_in_range(wood) }
  prove if was_digging { soundness.activity_fits(wood) }
  prove if was_digging { soundness.jay_fits(wood) }
  prove if was_digging { soundness.memories_fit(wood) }
  prove if was_digging { soundness.ground_is_known(wood) }
}

fn burial(place: Memory, surroundings: Glade) -> Event {
  claim result is :buried(kind, _, _) and kind == place.kind

  clue = place.clues[0]
  nearest = surroundings.find(clue.landmark) else panic("she measured from nowhere")
  :buried(place.kind, nearest.name, spot.hops(clue.distance()))
}

// After a decoy she still has the nut, and takes it somewhere else.
pub fn leave_hole(edit wood: Wood, hole: Int, edit rng: Rng) {
  claim if is_sound(old wood) and old wood.move.activity == :covering(hole) {
    is_sound(wood) and tell_the_truth(wood, old wood)
  }

  if wood.pantry.holes[hole].is_decoy and wood.pantry.carried().first() is some(kind) {
    carry_off(edit wood, kind, edit rng)
  } else {
    fetch_next(edit wood)
  }
}

pub fn hang(edit wood: Wood, twig: Int) {
  claim if is_sound(old wood) and old wood.move.activity == :hanging(twig) {
    is_sound(wood) and tell_the_truth(wood, old wood)
  }

  wood.fresh_mushrooms -= 1
  wood.twigs.hang(twig)
  wood.journal.push(:hung(twig))
  fetch_next(edit wood)
}
