// What the player can do in autumn, and how the squirrel and the jays answer.
import random { Rng }
import ./crops { Pick }
import ./food { Food, NutKind }
import ./glade { Glade }
import ./hiding
import ./laws
import ./memory { Memory }
import ./notes { tell_the_truth }
import ./pantry
import ./soundness { is_sound }
import ./spot { Spot }
import ./wood { Event, Wood, porch }

pub const stump_room = 5

// A cairn can't stand this close to where she sits, or to a hole.
const porch_clearance = 40
const hole_clearance = 30

// A jay won't perch this close to where she's going to dig.
const perch_clearance = 110

// How often she notices a jay without the player's help.
const alertness = 0.4

pub fn can_leave(wood: Wood, offering: [Food]) -> Bool {
  wood.awaits_player(:autumn)
    and offering.size <= stump_room
    and offering.count(food => food == :mushroom) <= wood.twigs.count(:bare)
}

// Puts food on the stump, with the day's crop after it, and starts her off.
pub fn leave(edit wood: Wood, offering: [Food]) -> Bool {
  claim wood.memories == old wood.memories and wood.pantry.holes == old wood.pantry.holes
  claim if is_sound(old wood) { is_sound(wood) }
  claim result == can_leave(old wood, offering)
  claim if not result { identical(wood, old wood) }
  claim laws.lets_a_clap_stand(wood, old wood)

  // The ledger gains your nuts, and then as many as were foretold, each from a ripe tree.
  spec with_gifts = old wood.pantry.nuts
    + food.nuts_in(offering).map(kind => pantry.Nut { kind, year: old wood.year, fate: :carried })
  claim if result {
    wood.pantry.nuts.size >= with_gifts.size and wood.pantry.nuts[..with_gifts.size] == with_gifts
  }

  claim if result and is_sound(old wood) {
    wood.pantry.nuts.size == with_gifts.size + crops.expected(old wood)
  }

  claim every i in with_gifts.size..wood.pantry.nuts.size {
    crops.is_freshly_picked(wood.pantry.nuts[i], wood, old wood)
  }

  claim crops.give_once(wood.glade, old wood.glade, wood.month, wood.year)
  claim if crops.add_up(old wood) { crops.add_up(wood) }

  if not can_leave(wood, offering) { return false }
  kinds = food.nuts_in(offering)
  for kind in kinds { wood.pantry.receive(kind, wood.year) }
  prove wood.pantry.carried().size == (old wood).pantry.carried().size + kinds.size
  wood.fresh_mushrooms = offering.size - kinds.size
  wood.journal.push(:left_food(kinds.size, wood.fresh_mushrooms))
  hands = crops.pickers(wood)
  picks = crops.pick(edit wood.glade, wood.month, wood.year, hands)
  bring_in(edit wood, picks)
  if picks.first() is some(hers) {
    wood.move = wood.move.then(:going_to_pick, to: hers.spot)
  } else {
    fetch_next(edit wood)
  }

  prove if is_sound(old wood) { soundness.parts_are_in_range(wood) }
  prove if is_sound(old wood) { soundness.activity_fits(wood) }
  prove if is_sound(old wood) { soundness.jay_fits(wood) }
  prove every sighting in (old wood).glade.sightings() { wood.glade.sightings().has(sighting) }
  prove every it: Memory {
    every hole: Spot {
      if it.is_true_of(hole, (old wood).glade.sightings()) {
        it.is_true_of(hole, wood.glade.sightings())
      }
    }
  }

  prove if is_sound(old wood) { soundness.memories_fit(wood) }
  prove if is_sound(old wood) { soundness.ground_is_known(wood) }
  true
}

// Enters the day's crop in the ledger and the notes.
fn bring_in(edit wood: Wood, picks: [Pick]) {
  claim identical(wood, Wood { ..old wood, pantry: wood.pantry, journal: wood.journal })
  claim wood.journal == old wood.journal + picks.map(it => Event.picked(it.kind, it.tree))
  claim wood.pantry.holes == old wood.pantry.holes
  claim wood.pantry.nuts
    == old wood.pantry.nuts + picks.map(it => pantry.Nut {
      kind: it.kind,
      year: wood.year,
      fate: :carried,
      tree: it.tree,
    })

  claim wood.pantry.carried().size == (old wood).pantry.carried().size + picks.size

  for pick in picks {
    wood.pantry.receive(pick.kind, wood.year, tree: pick.tree)
    wood.journal.push(:picked(pick.kind, pick.tree))
  }
}

// A cairn is a landmark that no snow can hide. The player has stones for one a year.
pub fn can_build_cairn(wood: Wood, spot: Spot) -> Bool {
  wood.awaits_player(:autumn)
    and not wood.glade.has_cairn()
    and wood.glade.has_room_at(spot)
    and not spot.is_within(porch_clearance, porch)
    and not wood.pantry.holes.any(hole => hole.spot.is_within(hole_clearance, spot))
}

pub fn build_cairn(edit wood: Wood, spot: Spot) -> Bool {
  claim identical(wood, Wood { ..old wood, glade: wood.glade, journal: wood.journal })
  claim if crops.add_up(old wood) { crops.add_up(wood) }
  claim if is_sound(old wood) { is_sound(wood) }

  if not can_build_cairn(wood, spot) { return false }
  wood.glade.add("your cairn", spot, :cairn)
  wood.journal.push(:built_cairn)
  prove every sighting in (old wood).glade.sightings() { wood.glade.sightings().has(sighting) }
  prove if is_sound(old wood) { soundness.ground_is_known(wood) }
  true
}

// Warns her of a jay, if its hole is still open.
pub fn whistle(edit wood: Wood) {
  claim wood.memories == old wood.memories
  claim if is_sound(old wood) { is_sound(wood) and tell_the_truth(wood, old wood) }
  claim wood.sees_jay() == (old wood.jay is :watching(_, _) | :remembered)
  claim identical(wood.pantry, old wood.pantry)
  claim laws.lets_a_clap_stand(wood, old wood)

  if wood.jay is :watching(perch, false) {
    wood.jay = :watching(perch, true)
    wood.journal.push(:whistled)
  }
}

pub fn can_clap(wood: Wood) -> Bool {
  not wood.has_clapped and wood.jay is :watching(_, _) | :lurking(_, _) | :raiding(_, _)
}

// Drives off a jay that has yet to dig. The player has one clap on each visit.
pub fn clap(edit wood: Wood) {
  // A clap is used up if it drives a jay off, and otherwise changes nothing at all.
  spec has_target = old wood.jay is not :away | :remembered | :leaving(_, _)
  claim if has_target and not old wood.has_clapped {
    wood.has_clapped and wood.journal == old wood.journal + [:clapped]
  } else {
    identical(wood, old wood)
  }

  // It never touches the ledger, what she's doing or what she knows.
  claim wood.sees_jay() == (old wood).sees_jay() and identical(wood, Wood {
    ..old wood,
    jay: wood.jay,
    has_clapped: wood.has_clapped,
    journal: wood.journal,
  })

  // It saves every hole so far, and the one that she was about to dig.
  claim if wood.has_clapped and not old wood.has_clapped {
    (every hole in 0..wood.pantry.holes.size { laws.is_out_of_reach(hole, wood) })
      and (not wood.is_burying() or laws.is_out_of_reach(wood.pantry.holes.size, wood))
  }

  claim if is_sound(old wood) { is_sound(wood) and tell_the_truth(wood, old wood) }

  if not can_clap(wood) { return }
  wood.jay = if wood.sees_jay() { :remembered } else { :away }
  wood.has_clapped = true
  wood.journal.push(:clapped)
}

fn fetch_next(edit wood: Wood) {
  wood.move = if wood.pantry.carried().is_empty() and wood.fresh_mushrooms == 0 {
    wood.move.then(:going_home, to: porch)
  } else {
    wood.move.then(:fetching, to: glade.stump)
  }
}

// She takes the nuts first, and then the mushrooms.
pub fn pick_up(edit wood: Wood, edit rng: Rng) {
  claim if is_sound(old wood) and old wood.move.activity == :fetching {
    is_sound(wood) and tell_the_truth(wood, old wood)
  }

  if wood.pantry.carried().first() is some(kind) {
    carry_off(edit wood, kind, edit rng)
    if wood.is_burying() and wood.jay == :away and rng.chance(kind.jay_chance) {
      land_jay(edit wood)
    }
  } else {
    twig = wood.twigs.breeziest_bare() else panic("a mushroom was left with no twig for it")
    wood.move = wood.move.then(:taking_up(twig), to: glade.home)
  }
}

fn carry_off(edit wood: Wood, kind: NutKind, edit rng: Rng) {
  spot = hiding.choose_spot(kind, wood.memories + wood.decoys, wood.glade.sightings(), edit rng)
  if spot is some(free) {
    wood.move = wood.move.then(:carrying, to: free)
  } else {
    wood.journal.push(:ate_spare(kind))
    wood.move = wood.move.then(:eating_spare)
  }
}

pub fn eat_spare(edit wood: Wood) {
  spec is_last = (old wood).pantry.carried().size <= 1 and old wood.fresh_mushrooms == 0
  claim (wood.move.activity == :going_home) == is_last
  claim if is_sound(old wood) and old wood.move.activity == :eating_spare {
    is_sound(wood) and tell_the_truth(wood, old wood)
  }

  wood.pantry.eat()
  fetch_next(edit wood)
}

// A jay takes the nearest perch that isn't right on top of her.
fn land_jay(edit wood: Wood) {
  hole = wood.move.to
  perch = wood.glade.landmarks
      .filter(landmark => not landmark.spot.is_within(perch_clearance, hole))
      .min_by(landmark => landmark.spot.squared_distance(hole))
    else return
  wood.jay = :watching(perch.id, false)
  wood.journal.push(:jay_landed(perch.name))
}

pub fn start_digging(edit wood: Wood, edit rng: Rng) {
  claim if is_sound(old wood) and old wood.move.activity == :carrying {
    is_sound(wood) and tell_the_truth(wood, old wood)
  }

  if wood.jay is :watching(perch, false) and rng.chance(alertness) {
    wood.jay = :watching(perch, true)
    wood.journal.push(:spotted_jay)
  }

  wood.move = wood.move.then(:digging)
}

pub fn finish_hole(edit wood: Wood) {
  claim if is_sound(old wood) and old wood.move.activity == :digging {
    is_sound(wood) and tell_the_truth(wood, old wood)
  }

  kind = wood.pantry.carried().first() else panic("she dug a hole with nothing to put in it")
  place = memory.memorize(kind, wood.move.to, wood.glade.sightings())
  hole = wood.pantry.dig_hole(wood.move.to, wood.sees_jay())
  if wood.sees_jay() {
    wood.decoys.push(place)
    wood.journal.push(:faked(kind))
  } else {
    wood.memories.push(place)
    wood.journal.push(burial(place, wood.glade))
  }

  if wood.jay is :watching(perch, _) { wood.jay = :lurking(perch, hole) }
  if wood.jay == :remembered { wood.jay = :away }
  wood.move = wood.move.then(:covering(hole))

  // A new hole touches all that makes a wood sound, so the prover takes the parts in turn.
  spec was_digging = is_sound(old wood) and old wood.move.activity == :digging
  prove if was_digging { soundness.parts_are_in_range(wood) }
  prove if was_digging { soundness.activity_fits(wood) }
  prove if was_digging { soundness.jay_fits(wood) }
  prove if was_digging { soundness.memories_fit(wood) }
  prove if was_digging { soundness.ground_is_known(wood) }
}

fn burial(place: Memory, surroundings: Glade) -> Event {
  clue = place.clues[0]
  nearest = surroundings.find(clue.landmark) else panic("she measured from nowhere")
  :buried(place.kind, nearest.name, spot.hops(clue.distance()))
}

// After a decoy she still has the nut, and takes it somewhere else.
pub fn leave_hole(edit wood: Wood, hole: Int, edit rng: Rng) {
  claim if is_sound(old wood) and old wood.move.activity == :covering(hole) {
    is_sound(wood) and tell_the_truth(wood, old wood)
  }

  if wood.pantry.holes[hole].is_decoy and wood.pantry.carried().first() is some(kind) {
    carry_off(edit wood, kind, edit rng)
  } else {
    fetch_next(edit wood)
  }
}

pub fn hang(edit wood: Wood, twig: Int) {
  claim if is_sound(old wood) and old wood.move.activity == :hanging(twig) {
    is_sound(wood) and tell_the_truth(wood, old wood)
  }

  wood.fresh_mushrooms -= 1
  wood.twigs.hang(twig)
  wood.journal.push(:hung(twig))
  fetch_next(edit wood)
}

pub fn move_jay(edit wood: Wood) {
  claim if is_sound(old wood) { is_sound(wood) and tell_the_truth(wood, old wood) }
  claim identical(wood, Wood {
    ..old wood,
    jay: wood.jay,
    pantry: wood.pantry,
    journal: wood.journal,
  })

  claim wood.pantry.carried() == (old wood).pantry.carried()
  claim laws.loses_no_nut(wood, old wood)
  claim laws.keeps_holes(wood, old wood) and wood.pantry.holes.size == old wood.pantry.holes.size

  match wood.jay {
    :away | :watching(_, _) | :remembered => {}
    :lurking(perch, hole) => wood.jay = :raiding(perch, hole)
    :raiding(_, hole) => {
      loot = wood.pantry.rob(hole)
      wood.journal.push(if loot is some(kind) { :robbed(kind) } else { :jay_fooled })
      wood.jay = :leaving(hole, loot)
      prove if is_sound(old wood) { soundness.memories_fit(wood) }
    }
    :leaving(_, _) => wood.jay = :away
  }
}
