// What the player can do in autumn. Her part is in errands.stet, and the jays' in jays.stet.
import ./crops { Pick }
import ./errands
import ./food { Food }
import ./laws
import ./memory
import ./notes { tell_the_truth }
import ./pantry { Nut }
import ./soundness { is_sound }
import ./spot { Spot }
import ./wood { Event, Wood, porch }

pub const stump_room = 5

// A cairn can't stand this close to where she sits, or to a hole.
const porch_clearance = 40
const hole_clearance = 30

pub fn can_leave(wood: Wood, offering: [Food]) -> Bool {
  wood.awaits_player(:autumn)
    and offering.size <= stump_room
    and offering.count(food => food == :mushroom) <= wood.twigs.count(:bare)
}

// Puts food on the stump, with the day's crop after it, and starts her off.
pub fn leave(edit wood: Wood, offering: [Food]) -> Bool {
  claim result == can_leave(old wood, offering)
  claim if result { gains_the_days_nuts(wood, old wood, offering) }
  claim if not result { identical(wood, old wood) }

  // Each tree that's picked gives one nut, and counts it.
  claim crops.give_once(wood.glade, old wood.glade, wood.month, wood.year)
  claim if crops.add_up(old wood) { crops.add_up(wood) }

  // Nothing is buried or stolen yet.
  claim wood.memories == old wood.memories and wood.pantry.holes == old wood.pantry.holes
  claim laws.lets_a_clap_stand(wood, old wood)
  claim if is_sound(old wood) { is_sound(wood) }

  if not can_leave(wood, offering) { return false }
  set_out(edit wood, offering)
  hands = crops.pickers(wood)
  picks = crops.pick(edit wood.glade, wood.month, wood.year, hands)
  bring_in(edit wood, picks)
  errands.begin(edit wood, picks)

  // Picking changes the trees, but moves none of them, so her memories are as true as they were.
  proof memory.stay_true(wood.glade.sightings(), (old wood).glade.sightings())

  // The prover takes the parts of a sound wood in turn.
  spec was_sound = is_sound(old wood)
  prove if was_sound { soundness.parts_are_in_range(wood) }
  prove if was_sound { soundness.activity_fits(wood) }
  prove if was_sound { soundness.jay_fits(wood) }
  prove if was_sound { soundness.memories_fit(wood) }
  prove if was_sound { soundness.ground_is_known(wood) }
  true
}

// The ledger gains your nuts, and then as many as were foretold, each from a ripe tree.
spec fn gains_the_days_nuts(after: Wood, before: Wood, offering: [Food]) -> Bool {
  nuts = after.pantry.nuts
  with_gifts = before.pantry.nuts + gifts(offering, before.year)
  nuts.size >= with_gifts.size
    and nuts[..with_gifts.size] == with_gifts
    and (if is_sound(before) { nuts.size == with_gifts.size + crops.expected(before) })
    and every i in with_gifts.size..nuts.size { crops.is_freshly_picked(nuts[i], after, before) }
}

spec fn gifts(offering: [Food], year: Int) -> [Nut] {
  food.nuts_in(offering).map(kind => Nut { kind, year, fate: :carried })
}

// Enters your food in the ledger and the notes.
fn set_out(edit wood: Wood, offering: [Food]) {
  claim wood.pantry.nuts == old wood.pantry.nuts + gifts(offering, wood.year)

  // Each thing takes one place, so `leave` can tell that the stump isn't overfilled.
  claim wood.pantry.carried().size + wood.fresh_mushrooms
    == (old wood).pantry.carried().size + offering.size

  kinds = food.nuts_in(offering)
  for kind in kinds { wood.pantry.receive(kind, wood.year) }
  wood.fresh_mushrooms = offering.size - kinds.size
  wood.journal.push(:left_food(kinds.size, wood.fresh_mushrooms))
}

// Enters the day's crop in the ledger and the notes.
fn bring_in(edit wood: Wood, picks: [Pick]) {
  claim identical(wood, Wood { ..old wood, pantry: wood.pantry, journal: wood.journal })
  claim wood.journal == old wood.journal + picks.map(it => Event.picked(it.kind, it.tree))
  claim wood.pantry.holes == old wood.pantry.holes
  claim wood.pantry.nuts
    == old wood.pantry.nuts
      + picks.map(it => Nut { kind: it.kind, year: wood.year, fate: :carried, tree: it.tree })

  claim wood.pantry.carried().size == (old wood).pantry.carried().size + picks.size

  for pick in picks {
    wood.pantry.receive(pick.kind, wood.year, tree: pick.tree)
    wood.journal.push(:picked(pick.kind, pick.tree))
  }
}

// A cairn is a landmark that no snow can hide. The player has stones for one a year.
pub fn can_build_cairn(wood: Wood, spot: Spot) -> Bool {
  wood.awaits_player(:autumn)
    and not wood.glade.has_cairn()
    and wood.glade.has_room_at(spot)
    and not spot.is_within(porch_clearance, porch)
    and not wood.pantry.holes.any(hole => hole.spot.is_within(hole_clearance, spot))
}

pub fn build_cairn(edit wood: Wood, spot: Spot) -> Bool {
  claim identical(wood, Wood { ..old wood, glade: wood.glade, journal: wood.journal })
  claim if crops.add_up(old wood) { crops.add_up(wood) }
  claim if is_sound(old wood) { is_sound(wood) }

  if not can_build_cairn(wood, spot) { return false }
  wood.glade.add("your cairn", spot, :cairn)
  wood.journal.push(:built_cairn)
  prove every sighting in (old wood).glade.sightings() { wood.glade.sightings().has(sighting) }
  prove if is_sound(old wood) { soundness.ground_is_known(wood) }
  true
}

// Warns her of a jay, if its hole is still open.
pub fn whistle(edit wood: Wood) {
  claim wood.memories == old wood.memories
  claim if is_sound(old wood) { is_sound(wood) and tell_the_truth(wood, old wood) }
  claim wood.sees_jay() == (old wood.jay is :watching(_, _) | :remembered)
  claim identical(wood.pantry, old wood.pantry)
  claim laws.lets_a_clap_stand(wood, old wood)

  if wood.jay is :watching(perch, false) {
    wood.jay = :watching(perch, true)
    wood.journal.push(:whistled)
  }
}

pub fn can_clap(wood: Wood) -> Bool {
  not wood.has_clapped and wood.jay is :watching(_, _) | :lurking(_, _) | :raiding(_, _)
}

// Drives off a jay that has yet to dig. The player has one clap on each visit.
pub fn clap(edit wood: Wood) {
  // A clap is used up if it drives a jay off, and otherwise changes nothing at all.
  spec has_target = old wood.jay is not :away | :remembered | :leaving(_, _)
  claim if has_target and not old wood.has_clapped {
    wood.has_clapped and wood.journal == old wood.journal + [:clapped]
  } else {
    identical(wood, old wood)
  }

  // It never touches the ledger, what she's doing or what she knows.
  claim wood.sees_jay() == (old wood).sees_jay() and identical(wood, Wood {
    ..old wood,
    jay: wood.jay,
    has_clapped: wood.has_clapped,
    journal: wood.journal,
  })

  // It saves every hole so far, and the one that she was about to dig.
  claim if wood.has_clapped and not old wood.has_clapped {
    (every hole in 0..wood.pantry.holes.size { laws.is_out_of_reach(hole, wood) })
      and (not wood.is_burying() or laws.is_out_of_reach(wood.pantry.holes.size, wood))
  }

  claim if is_sound(old wood) { is_sound(wood) and tell_the_truth(wood, old wood) }

  if not can_clap(wood) { return }
  wood.jay = if wood.sees_jay() { :remembered } else { :away }
  wood.has_clapped = true
  wood.journal.push(:clapped)
}
