// Moves the wood along, one activity at a time.
import random
import ./autumn
import ./pantry { accounts_for }
import ./wood { Wood }

pub fn is_busy(wood: Wood) -> Bool { wood.move.activity is not :waiting | :resting }

// Ends the squirrel's activity, and starts her on the next.
pub fn advance(edit wood: Wood) {
  // No nut appears or vanishes, and one that's eaten, stolen or sprouted stays so.
  claim accounts_for(wood.pantry.nuts, old wood.pantry.nuts)

  // While she knows that a jay is watching, no nut leaves her mouth, and she doesn't forget the jay
  // until she has closed the hole as a decoy.
  claim if (old wood).sees_jay() and old wood.move.activity is :carrying | :digging {
    wood.pantry.nuts == old wood.pantry.nuts
      and (wood.sees_jay()
        or wood.pantry.holes.last() == pantry.Hole { spot: old wood.move.to, is_decoy: true })
  }

  if not is_busy(wood) { return }
  wood.steps += 1
  var rng = random.stream(wood.seed, wood.steps)
  autumn.move_jay(edit wood)
  match wood.move.activity {
    :waiting | :resting => {}
    :settling => wood.move = wood.move.then(:waiting)
    :fetching => autumn.pick_up(edit wood, edit rng)
    :carrying => autumn.start_digging(edit wood, edit rng)
    :digging => autumn.finish_hole(edit wood)
    :covering(hole) => autumn.leave_hole(edit wood, hole, edit rng)
    :taking_up(twig) => wood.move = wood.move.then(:hanging(twig))
    :hanging(twig) => autumn.hang(edit wood, twig)
    :going_home => {
      wood.journal.push(:went_home)
      wood.move = wood.move.then(:resting)
    }
  }
}

// Plays the rest of the visit at once.
pub fn finish_visit(edit wood: Wood) {
  while is_busy(wood) { advance(edit wood) }
}
