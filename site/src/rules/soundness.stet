// What's true of every wood that comes from play. The rules and the picture rely on it, and a save
// that breaks it isn't loaded.
import ./autumn { stump_room }
import ./hiding { elbow_room }
import ./memory { Memory, clues_kept, most_tries }
import ./pantry { Pantry }
import ./spot { ground_depth, ground_width }
import ./spring { most_kits }
import ./twigs { breezes }
import ./wood { Event, Wood }

pub fn is_sound(wood: Wood) -> Bool {
  claim never panics
  claim terminates

  parts_are_in_range(wood)
    and activity_fits(wood)
    and jay_fits(wood)
    and memories_fit(wood)
    and ground_is_known(wood)
}

pub fn parts_are_in_range(wood: Wood) -> Bool {
  wood.glade.is_sound()
    and wood.twigs.is_sound()
    and wood.journal.all(event => event is not :hung(twig) or 0 <= twig < breezes.size)
    and wood.family.all(year => 1 <= year.kits <= most_kits)
    and wood.memories.all(is_plausible)
    and wood.decoys.all(is_plausible)
    and wood.searches_due >= 0
}

fn is_plausible(memory: Memory) -> Bool {
  corner_to_corner = ground_width * ground_width + ground_depth * ground_depth
  1 <= memory.clues.size <= clues_kept
    and memory.clues.all(clue => clue.squared_distance <= corner_to_corner)
}

// It's the season for what she's doing, and she has what she needs for it. Between errands, nothing
// is left on the stump or in her mouth.
pub fn activity_fits(wood: Wood) -> Bool {
  (nuts, mushrooms) = (wood.pantry.carried().size, wood.fresh_mushrooms)
  if not (0 <= mushrooms <= wood.twigs.count(:bare)
      and nuts + mushrooms <= stump_room + most_kits) {
    return false
  }

  (is_autumn, is_winter) = (wood.month.season == :autumn, wood.month.season == :winter)
  can_search = is_winter and mushrooms == 0 and not wood.memories.is_empty()
  match wood.move.activity {
    :settling | :going_home | :resting => nuts + mushrooms == 0
    :waiting => nuts + mushrooms == 0 and wood.month != :april
    :going_to_pick | :picking | :bringing => is_autumn and nuts > 0
    :fetching => is_autumn and nuts + mushrooms > 0
    :carrying | :digging | :eating_spare => is_autumn and nuts > 0
    :covering(hole) => is_autumn and 0 <= hole < wood.pantry.holes.size
    :taking_up(twig) | :hanging(twig) =>
      is_autumn and mushrooms > 0 and wood.twigs.all.get(twig) == :bare
    :recalling | :puzzled => can_search and nuts == 0
    :seeking(attempt) | :probing(attempt) => can_search and nuts == 0 and 0 <= attempt < most_tries
    :eating => can_search and nuts == 1
    :eating_other(attempt) => can_search and nuts == 1 and 0 <= attempt < most_tries
    :heading_for(twig) | :nibbling(twig) =>
      is_winter and nuts + mushrooms == 0 and wood.twigs.all.get(twig) == :dried
  }
}

// A jay watches only while there's a hole to see. If the notes say that she spotted it, then either
// she still has it in mind, or their next line but for a clap is that she left the hole empty.
pub fn jay_fits(wood: Wood) -> Bool {
  is_in_place = match wood.jay {
    :away => true
    :watching(_, _) | :remembered => wood.is_burying()
    :lurking(_, hole) | :raiding(_, hole) | :leaving(hole, _) =>
      wood.month.season == :autumn and 0 <= hole < wood.pantry.holes.size
  }

  lines = wood.journal.filter(event => event != :clapped)
  is_in_place and warnings_were_heeded(lines) and (wood.sees_jay() or not ends_in_warning(lines))
}

fn is_warning(event: Event) -> Bool { event is :spotted_jay | :whistled }

fn ends_in_warning(journal: [Event]) -> Bool { journal.last() is some(event) and is_warning(event) }

fn warnings_were_heeded(journal: [Event]) -> Bool {
  claim result
    == every i in 1..journal.size { not is_warning(journal[i - 1]) or journal[i] is :faked(_) }

  for i in 1..journal.size {
    if is_warning(journal[i - 1]) and journal[i] is not :faked(_) { return false }
  }

  true
}

// Each memory has a hole, and names the kind of nut that went into it. No earlier year has left a
// nut unsettled.
pub fn memories_fit(wood: Wood) -> Bool {
  wood.pantry.nuts.all(nut => nut.year == wood.year or nut.fate is not :carried | :buried(_))
    and if wood.month == :april {
      wood.pantry.holes.is_empty()
    } else {
      match_up(wood.memories, wood.pantry, wood.year)
    }
}

fn match_up(memories: [Memory], pantry: Pantry, year: Int) -> Bool {
  spec real = pantry.real_holes()
  claim result
    == (memories.size <= real.size and every i, memory in memories {
      pantry.had(real[real.size - memories.size + i], memory.kind, year)
    })

  holes = pantry.real_holes()
  if memories.size > holes.size { return false }
  for i, memory in memories {
    if not pantry.had(holes[holes.size - memories.size + i], memory.kind, year) { return false }
  }

  true
}

// In autumn she has a true memory of every hole, and isn't about to dig on the ground of any.
pub fn ground_is_known(wood: Wood) -> Bool {
  if wood.month.season != :autumn { return true }
  seen = wood.glade.sightings()
  wood.memories.size == wood.pantry.real_holes().size and wood.pantry.holes.all(hole => {
    (wood.memories.any(it => it.is_true_of(hole.spot, seen))
        or wood.decoys.any(it => it.is_true_of(hole.spot, seen)))
      and not (wood.is_burying() and hole.spot.is_within(elbow_room, wood.move.to))
  })
}
