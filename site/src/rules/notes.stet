// What has to have happened for each line of the field notes to be true. Only proofs use this.
import ./food { NutKind }
import ./pantry { Fate, Hole, sniff_range }
import ./wood { Event, Wood }

// The notes have only grown, and all that they've gained is true of this step.
pub spec fn tell_the_truth(after: Wood, before: Wood) -> Bool {
  after.journal.size >= before.journal.size
    and after.journal[..before.journal.size] == before.journal
    and every i in before.journal.size..after.journal.size {
      is_true(after.journal[i], after, before)
    }
}

pub spec fn is_true(event: Event, after: Wood, before: Wood) -> Bool {
  match event {
    :jay_landed(_) => after.is_spied_on()
    :spotted_jay | :whistled => after.sees_jay()
    :clapped => after.has_clapped and not before.has_clapped and after.jay is :away | :remembered
    :faked(kind) => after.pantry.holes.last() == Hole { spot: before.move.to, is_decoy: true }
      and after.pantry.carried() == before.pantry.carried()
      and before.pantry.carried().first() == kind
    :buried(kind, _, _) => not before.sees_jay()
      and moved(kind, :carried, :buried(before.pantry.holes.size), after, before)
    :robbed(kind) => after.jay is :leaving(hole, loot)
      and loot == kind
      and moved(kind, :buried(hole), :stolen, after, before)
    :jay_fooled => after.jay is :leaving(_, none)
    :ate_spare(kind) =>
      after.move.activity == :eating_spare and after.pantry.carried().first() == kind
    :found(kind) =>
      is_after(kind, before) and moved(kind, :buried(before.hole_of(0)), :carried, after, before)
    :found_other(kind) => before.is_searching() and any i, nut in before.pantry.nuts {
      nut.kind == kind
        and nut.fate is :buried(hole)
        and hole != before.hole_of(0)
        and after.pantry.nuts.get(i)?.fate == :carried
    }
    :found_robbed(kind) => is_after(kind, before)
      and before.pantry.holes[before.hole_of(0)].is_robbed
      and before.pantry.holes[before.hole_of(0)].spot.is_within(sniff_range, before.move.to)
      and before.pantry.shows_theft(kind, before.year)
    :gave_up(kind) => is_after(kind, before) and after.move.activity == :puzzled
    :recalled(kind, _) => is_after(kind, after)
    else => true  // The other lines are only tested.
  }
}

spec fn is_after(kind: NutKind, wood: Wood) -> Bool {
  wood.is_searching() and wood.memories.first()?.kind == kind
}

// A nut of this kind went from one fate to the other.
spec fn moved(kind: NutKind, from: Fate, to: Fate, after: Wood, before: Wood) -> Bool {
  any i, nut in before.pantry.nuts {
    nut.kind == kind and nut.fate == from and after.pantry.nuts.get(i)?.fate == to
  }
}
