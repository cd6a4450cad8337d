// The snow, the gale, and her search for what she put by.
import random { Rng }
import ./calendar { Month }
import ./crops
import ./glade { Landmark }
import ./laws
import ./notes { tell_the_truth }
import ./soundness { is_sound }
import ./wood { Wood, porch }

pub fn begin(edit wood: Wood) {
  claim if is_sound(old wood) and wood.month == :december { is_sound(wood) }

  wood.decoys.clear()
  wood.twigs.spoil_damp()
  moldy = wood.twigs.count(:moldy)
  if moldy > 0 { wood.journal.push(:molded(moldy)) }
}

// The snow is deepest in January, which also brings the gale.
pub fn begin_month(edit wood: Wood, edit rng: Rng) {
  claim if is_sound(old wood) and wood.month.season == :winter { is_sound(wood) }

  depth = match wood.month {
    :december => 1
    :january => rng.between(2, 3)
    else => 2
  }

  wood.glade.snow_on(depth)
  wood.journal.push(:snowed(wood.glade.landmarks.count(it => wood.glade.hides(it))))
  if wood.month == :january {
    for name in wood.glade.blow(wood.year, edit rng) { wood.journal.push(:felled(name)) }
  }

  // She spreads her stores evenly over the months that are left.
  months_left = Int(Month.april) - Int(wood.month)
  wood.searches_due = wood.memories.size.ceil_div(months_left)
  wood.mushrooms_due = wood.twigs.count(:dried).ceil_div(months_left)
}

// How many of her memories, counting from the oldest, she has yet to finish with on this visit.
pub fn memories_due(wood: Wood) -> Int {
  wood.searches_due + (if wood.is_searching() { 1 } else { 0 })
}

// The player may uncover one landmark after each snowfall. That lasts for one visit, so it's
// offered only for a landmark that she'll need today.
pub fn can_brush(wood: Wood, landmark: Landmark) -> Bool {
  today = wood.memories[..min(wood.searches_due, wood.memories.size)]
  wood.awaits_player(:winter)
    and wood.glade.brushed is none
    and wood.glade.hides(landmark)
    and today.any(memory => memory.clues.any(clue => clue.landmark == landmark.id))
}

pub fn brush(edit wood: Wood, id: Int) -> Bool {
  claim if crops.add_up(old wood) { crops.add_up(wood) }
  claim wood.memories == old wood.memories
  claim if is_sound(old wood) { is_sound(wood) }
  claim identical(wood.pantry, old wood.pantry)
  claim laws.lets_a_clap_stand(wood, old wood)

  landmark = wood.glade.find(id) else return false
  if not can_brush(wood, landmark) { return false }
  wood.glade.brushed = id
  wood.journal.push(:brushed(landmark.name))
  true
}

pub fn watch(edit wood: Wood) {
  claim if crops.add_up(old wood) { crops.add_up(wood) }
  claim wood.memories == old wood.memories
  claim if is_sound(old wood) { is_sound(wood) and tell_the_truth(wood, old wood) }
  claim identical(wood.pantry, old wood.pantry)
  claim laws.lets_a_clap_stand(wood, old wood)
  claim wood.move == old wood.move or wood.move.activity is not :seeking(_) | :probing(_)

  if wood.awaits_player(:winter) { look_for_food(edit wood) }
}

// She looks for her oldest memory first, and leaves the mushrooms until last.
pub fn look_for_food(edit wood: Wood) {
  if wood.searches_due > 0 and wood.memories.first() is some(memory) {
    wood.searches_due -= 1
    wood.journal.push(:recalled(memory.kind, memory.rings(wood.glade.sightings()).size))
    wood.move = wood.move.then(:recalling)
  } else if wood.mushrooms_due > 0 and wood.twigs.all.find(:dried) is some(twig) {
    wood.mushrooms_due -= 1
    wood.move = wood.move.then(:heading_for(twig), to: glade.home)
  } else {
    wood.move = wood.move.then(:going_home, to: porch)
  }
}

// Runs to the next place that her memory suggests, or gives up if there's none.
pub fn seek(edit wood: Wood, attempt: Int) {
  if wood.dig_sites().get(attempt) is some(site) {
    wood.move = wood.move.then(:seeking(attempt), to: site)
  } else {
    wood.journal.push(:gave_up(wood.memories[0].kind))
    wood.move = wood.move.then(:puzzled)
  }
}

// Only the hole that she's after can end her search early.
pub fn finish_probe(edit wood: Wood, attempt: Int) {
  claim if is_sound(old wood) and old wood.move.activity == :probing(attempt) {
    is_sound(wood) and tell_the_truth(wood, old wood)
  }

  // The hole that she's after is known to have had the kind of nut that she remembers.
  prove if is_sound(wood) and wood.move.activity == :probing(attempt) {
    wood.pantry.had(wood.hole_of(0), wood.memories[0].kind, wood.year)
  }

  find = wood.underfoot()
  wood.pits.push(wood.move.to)
  if wood.pantry.unearth(wood.move.to) is some(kind) {
    wood.journal.push(if find == :her_nut { :found(kind) } else { :found_other(kind) })
    wood.move = wood.move.then(if find == :her_nut { :eating } else { :eating_other(attempt) })
  } else if find == :robbed {
    wood.journal.push(:found_robbed(wood.memories[0].kind))
    wood.move = wood.move.then(:puzzled)
  } else {
    seek(edit wood, attempt + 1)
  }
}

// The nut that she has eaten wasn't the one that she's after.
pub fn search_on(edit wood: Wood, attempt: Int) {
  claim if is_sound(old wood) and old wood.move.activity == :eating_other(attempt) {
    is_sound(wood) and tell_the_truth(wood, old wood)
  }

  wood.pantry.eat()
  seek(edit wood, attempt + 1)
}

// Found or not, she doesn't look for the same nut again.
pub fn end_search(edit wood: Wood) {
  claim if is_sound(old wood) and old wood.move.activity is :eating | :puzzled {
    is_sound(wood) and tell_the_truth(wood, old wood)
  }

  if wood.move.activity == :eating { wood.pantry.eat() }
  _ = wood.memories.remove(0)
  look_for_food(edit wood)
}

pub fn eat_mushroom(edit wood: Wood, twig: Int) {
  claim if is_sound(old wood) and old wood.move.activity == :nibbling(twig) {
    is_sound(wood) and tell_the_truth(wood, old wood)
  }

  wood.twigs.pick(twig)
  wood.journal.push(:ate_mushroom)
  look_for_food(edit wood)
}
