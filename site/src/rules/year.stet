// Moves the wood along, one activity at a time.
import random
import ./errands
import ./glade
import ./jays
import ./laws
import ./notes { tell_the_truth }
import ./pantry { accounts_for }
import ./peeking  // Nothing calls it, but it has to be imported to be proved.
import ./soundness { is_sound }
import ./spring
import ./winter
import ./wood { Wood }

pub fn is_busy(wood: Wood) -> Bool { wood.move.activity is not :waiting | :resting }

// Ends the squirrel's activity, and starts her on the next.
pub fn advance(edit wood: Wood) {
  claim laws.of_any_wood(wood, old wood)
  claim if is_sound(old wood) { laws.of_a_sound_wood(wood, old wood) }
  claim if is_sound(old wood) { is_sound(wood) and tell_the_truth(wood, old wood) }

  if not is_busy(wood) { return }
  wood.steps += 1
  var rng = random.stream(wood.seed, wood.steps)
  jays.move_on(edit wood)
  end_activity(edit wood, edit rng)
}

// The laws are proved here for each activity, and `advance` adds the jay's move to that.
fn end_activity(edit wood: Wood, edit rng: random.Rng) {
  claim laws.of_any_wood(wood, old wood)
  claim if is_sound(old wood) { laws.of_a_sound_wood(wood, old wood) }
  claim if is_sound(old wood) { is_sound(wood) and tell_the_truth(wood, old wood) }

  // What the notes have just said of a raid is still true when the step ends.
  claim old wood.jay is not :leaving(_, _) or wood.jay == old wood.jay

  match wood.move.activity {
    :waiting | :resting => {}
    :settling => wood.move = wood.move.then(if wood.month == :april { :resting } else { :waiting })
    :going_to_pick => wood.move = wood.move.then(:picking)
    :picking => wood.move = wood.move.then(:bringing, to: glade.stump)
    :bringing => wood.move = wood.move.then(:fetching)
    :fetching => errands.pick_up(edit wood, edit rng)
    :carrying => errands.start_digging(edit wood, edit rng)
    :digging => errands.finish_hole(edit wood)
    :covering(hole) => errands.leave_hole(edit wood, hole, edit rng)
    :eating_spare => errands.eat_spare(edit wood)
    :taking_up(twig) => wood.move = wood.move.then(:hanging(twig))
    :hanging(twig) => errands.hang(edit wood, twig)
    :recalling => winter.seek(edit wood, 0)
    :seeking(attempt) => wood.move = wood.move.then(:probing(attempt))
    :probing(attempt) => winter.finish_probe(edit wood, attempt)
    :eating_other(attempt) => winter.search_on(edit wood, attempt)
    :eating | :puzzled => winter.end_search(edit wood)
    :heading_for(twig) => wood.move = wood.move.then(:nibbling(twig))
    :nibbling(twig) => winter.eat_mushroom(edit wood, twig)
    :going_home => wood.move = wood.move.then(:resting)
  }
}

// Plays the rest of the visit at once.
pub fn finish_visit(edit wood: Wood) {
  claim if is_sound(old wood) { is_sound(wood) }
  claim wood.has_clapped == old wood.has_clapped
  claim wood.pantry.nuts.size == old wood.pantry.nuts.size
  claim every i, nut in old wood.pantry.nuts {
    nut.fate is :carried | :buried(_) or wood.pantry.nuts[i] == nut
  }

  // A nut that no jay is after, as none is after a clap, is still there when an autumn visit ends.
  claim if is_sound(old wood) and old wood.month.season == :autumn {
    every i, nut in old wood.pantry.nuts {
      if nut.fate is :buried(hole) and laws.is_out_of_reach(hole, old wood) {
        wood.pantry.nuts[i] == nut
      }
    }
  }

  // Nothing is left on the stump or in her mouth.
  claim if is_sound(old wood) { not wood.pantry.nuts.any(nut => nut.fate == :carried) }

  while is_busy(wood) {
    // The month stays autumn, when she digs nothing up, and each step lets a clap stand.
    invariant wood.month == old wood.month
    invariant laws.lets_a_clap_stand(wood, old wood)
      or not is_sound(old wood)
      or wood.month.season != :autumn

    advance(edit wood)
  }
}

// Turns the calendar to the next visit, once this one is over.
pub fn next_month(edit wood: Wood) {
  claim if old wood.move.activity == :resting { wood.month == (old wood).month.next() }
  claim if old wood.month == :february and wood.month == :april {
    spring.have_come_up(wood, old wood)
  }

  // Only a new visit brings a new clap, and no jay waits over from the last.
  claim if wood.month == old wood.month {
    identical(wood, old wood)
  } else {
    not wood.has_clapped and wood.jay == :away
  }

  claim wood.glade.nuts_given() == (old wood).glade.nuts_given()
  claim wood.month.season != :autumn or wood.glade == old wood.glade
  claim wood.month == :september or wood.memories == old wood.memories
  claim if is_sound(old wood) { is_sound(wood) }
  claim accounts_for(wood.pantry.nuts, old wood.pantry.nuts)
  claim wood.month == :april or identical(wood.pantry, old wood.pantry)
  claim if old wood.month == :february and wood.month == :april {
    every i, nut in old wood.pantry.nuts {
      nut.fate is not :buried(_) or wood.pantry.nuts[i].fate == :sprouted
    }
  }

  if wood.move.activity != :resting { return }
  wood.steps += 1
  var rng = random.stream(wood.seed, wood.steps)
  if wood.month.season == :autumn { wood.twigs.air_for_a_month() }
  wood.month = wood.month.next()
  wood.move = wood.move.then(:settling)
  wood.jay = :away
  wood.has_clapped = false
  wood.pits.clear()
  if wood.month == :september { spring.hand_down(edit wood) }
  wood.journal.push(:month_began(wood.month))
  prove if is_sound(old wood) and wood.month != :april { is_sound(wood) }
  if wood.month == :april { spring.begin(edit wood) }
  if wood.month == :december { winter.begin(edit wood) }
  if wood.month.season == :winter { winter.begin_month(edit wood, edit rng) }
}
