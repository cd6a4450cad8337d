// What one step of hers may do to the wood. Only proofs use this, and year.stet claims it all.
import ./glade
import ./pantry { Hole }
import ./wood { Wood }

// To add a law, write it below and put it in this list or the next.
pub spec fn of_any_wood(after: Wood, before: Wood) -> Bool {
  pantry.accounts_for(after.pantry.nuts, before.pantry.nuts)
    and fools_the_jay(after, before)
    and buries_unseen(after, before)
    and keeps_holes(after, before)
    and picks_open_ground(after, before)
    and digs_where_she_ran(after, before)
    and finds_by_digging(after, before)
    and loses_no_nut(after, before)
    and keeps_memories(after, before)
    and lets_a_clap_stand(after, before)
    and follows_her_memory(after, before)
}

// These hold only if the wood was sound before the step.
pub spec fn of_a_sound_wood(after: Wood, before: Wood) -> Bool {
  searches_in_order(after, before) and digs_fresh_ground(after, before)
}

// While she knows that a jay is watching, no nut leaves her mouth, and she doesn't forget the jay
// until she has closed the hole as a decoy.
spec fn fools_the_jay(after: Wood, before: Wood) -> Bool {
  if before.sees_jay() and before.is_burying() {
    after.pantry.nuts == before.pantry.nuts
      and (after.sees_jay()
        or after.pantry.holes.last() == Hole { spot: before.move.to, is_decoy: true })
  }
}

// A nut goes into the ground only in the hole that she has just dug. Whatever she's doing, none
// does in front of a jay that she has seen.
spec fn buries_unseen(after: Wood, before: Wood) -> Bool {
  every i, nut in after.pantry.nuts {
    if nut.fate is :buried(hole) and before.pantry.nuts.get(i) != nut {
      hole == before.pantry.holes.size and not before.sees_jay()
    }
  }
}

// No hole moves, and a decoy stays a decoy, which the pantry keeps empty.
pub spec fn keeps_holes(after: Wood, before: Wood) -> Bool {
  after.pantry.holes.size >= before.pantry.holes.size and every i, hole in before.pantry.holes {
    after.pantry.holes[i].spot == hole.spot and after.pantry.holes[i].is_decoy == hole.is_decoy
  }
}

// She digs only where she has run to, in autumn and in winter.
spec fn digs_where_she_ran(after: Wood, before: Wood) -> Bool {
  (if after.move.activity == :digging {
    before.move.activity == :carrying and after.move.to == before.move.to
  })
    and (if after.move.activity is :probing(attempt) {
      before.move.activity == :seeking(attempt) and after.move.to == before.move.to
    })
    and every i in before.pantry.holes.size..after.pantry.holes.size {
      before.move.activity == :digging and after.pantry.holes[i].spot == before.move.to
    }
}

// A new hole is never on the ground of another, whether that's real or a decoy. The distance is
// written out here, so that a slip in hiding.stet can't shrink it too.
spec fn digs_fresh_ground(after: Wood, before: Wood) -> Bool {
  holes = after.pantry.holes
  every i in before.pantry.holes.size..holes.size {
    every j in 0..i { not holes[j].spot.is_within(36, holes[i].spot) }
  }
}

// She carries a nut only to open ground, and not to the stump, a stone or a trunk.
spec fn picks_open_ground(after: Wood, before: Wood) -> Bool {
  if after.move.activity == :carrying {
    not after.move.to.is_within(70, glade.stump)
      and every seen in before.glade.sightings() { not after.move.to.is_within(30, seen.spot) }
  }
}

// She gets a nut back only by digging beside it.
spec fn finds_by_digging(after: Wood, before: Wood) -> Bool {
  every i, nut in before.pantry.nuts {
    if nut.fate is :buried(_) and after.pantry.nuts.get(i)?.fate == :carried {
      before.move.activity is :probing(_) and before.pantry.lies_near(nut, before.move.to)
    }
  }
}

// A nut that she doesn't dig up stays in the ground to sprout, unless a jay raids that very hole.
// She eats nothing but what she has just dug up, or has found no ground for.
pub spec fn loses_no_nut(after: Wood, before: Wood) -> Bool {
  every i, nut in before.pantry.nuts {
    after.pantry.nuts.get(i) is some(now)
      and (now.fate == nut.fate or match now.fate {
        :stolen => before.jay is :raiding(_, hole) and nut.fate == :buried(hole)
        :eaten => before.move.activity is :eating | :eating_other(_) | :eating_spare
        :sprouted => false
        :carried | :buried(_) => true
      })
  }
}

// No jay is after this hole, which she has dug or is about to dig.
pub spec fn is_out_of_reach(hole: Int, wood: Wood) -> Bool {
  match wood.jay {
    :watching(_, _) => hole < wood.pantry.holes.size
    :lurking(_, wanted) | :raiding(_, wanted) if wanted == hole => false
    else => hole < wood.pantry.holes.size or (hole == wood.pantry.holes.size and wood.is_burying())
  }
}

// A clap isn't given back, and no jay comes back for a hole that's out of reach, or robs it.
pub spec fn lets_a_clap_stand(after: Wood, before: Wood) -> Bool {
  after.has_clapped == before.has_clapped
    and (every hole: Int {
      not is_out_of_reach(hole, before) or is_out_of_reach(hole, after)
    })
    and every i, nut in before.pantry.nuts {
      if nut.fate is :buried(hole) and is_out_of_reach(hole, before) {
        after.pantry.nuts.get(i)?.fate != :stolen
      }
    }
}

// In winter she runs only to a place that her memory and the landmarks give.
spec fn follows_her_memory(after: Wood, before: Wood) -> Bool {
  if after.move.activity is :seeking(attempt) { before.dig_sites().get(attempt) == after.move.to }
}

// She tries the places that her memory and the landmarks give, in their order, and goes to no
// other. Only her own nut, or its robbed hole, stops her before the last.
spec fn searches_in_order(after: Wood, before: Wood) -> Bool {
  next = match before.move.activity {
    :recalling => 0
    :eating_other(attempt) => attempt + 1
    :probing(attempt) => match before.underfoot() {
      :her_nut => return after.move.activity == :eating
      :other_nut => return after.move.activity == :eating_other(attempt)
      :robbed => return after.move.activity == :puzzled
      :nothing => attempt + 1
    }
    :seeking(attempt) => return after.move.activity == :probing(attempt)
    else => return not after.is_searching() or after.move.activity == :recalling
  }

  sites = before.dig_sites()
  if next >= sites.size { return after.move.activity == :puzzled }
  after.move.activity is :seeking(attempt) and attempt == next and after.move.to == sites[next]
}

// She gains a memory by burying a nut, and loses her oldest when she has searched for it. Nothing
// else touches them, or the landmarks.
spec fn keeps_memories(after: Wood, before: Wood) -> Bool {
  after.glade == before.glade and match before.move.activity {
    :digging if not before.sees_jay() => after.memories.last() is some(memory)
      and after.memories == before.memories + [memory]
      and memory.is_true_of(before.move.to, before.glade.sightings())
    :eating | :puzzled => before.memories.size > 0 and after.memories == before.memories[1..]
    else => after.memories == before.memories
  }
}
