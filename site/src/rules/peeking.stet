// Proofs that she can't peek. Each plays two woods side by side that she can't tell apart, though
// their nuts may lie anywhere, and shows that she still can't afterward. So nothing that's hidden
// from her can steer her, whether through her memories, her plans, the weather or the dice.
import ./autumn
import ./food { Food }
import ./pantry { Pantry }
import ./winter
import ./wood { Wood }
import ./year

// All of a wood but where the nuts are, what the jays took, and the player's notes. A field that's
// added to Wood counts as known to her, and so can't depend on those.
fn as_she_knows_it(wood: Wood) -> Wood {
  jay = if wood.jay is :leaving(hole, _) { :leaving(hole, none) } else { wood.jay }
  Wood { ..wood, pantry: Pantry(), journal: [], jay }
}

spec fn look_alike(a: Wood, b: Wood) -> Bool { identical(as_she_knows_it(a), as_she_knows_it(b)) }

// What she can tell of the pantry: what's on the stump or in her mouth, how many holes she has dug,
// whether she left the one that she's covering empty, and what's in the one that she's probing.
fn feel_alike(a: Wood, b: Wood) -> Bool {
  a.pantry.carried() == b.pantry.carried()
    and a.pantry.holes.size == b.pantry.holes.size
    and match a.move.activity {
      :covering(hole) => a.pantry.holes[hole].is_decoy == b.pantry.holes[hole].is_decoy
      :probing(_) => a.underfoot() == b.underfoot()
      else => true
    }
}

// This covers where she buries a nut, as well as where she looks for one.
pub fn on_a_step(take a: Wood, take b: Wood) -> ProofOnly<Bool> {
  claim result

  if as_she_knows_it(a) != as_she_knows_it(b) or not feel_alike(a, b) { return proof_only(true) }

  // No sound wood has a jay in winter, when it could rob the hole as she digs there.
  if a.is_searching() and a.jay != :away { return proof_only(true) }
  spec activity = a.move.activity
  year.advance(edit a)
  year.advance(edit b)

  // The prover needs the hard cases one at a time.
  prove if activity is :fetching { look_alike(a, b) }
  prove if activity is :covering(_) { look_alike(a, b) }
  prove if activity is :eating_spare { look_alike(a, b) }
  prove if activity is :digging { look_alike(a, b) }
  prove if activity is :probing(_) { look_alike(a, b) }
  prove if activity is :eating | :eating_other(_) | :puzzled { look_alike(a, b) }
  proof_only(look_alike(a, b))
}

// In April the nuts show where they were, by sprouting.
pub fn as_the_month_turns(take a: Wood, take b: Wood) -> ProofOnly<Bool> {
  claim result

  if as_she_knows_it(a) != as_she_knows_it(b) or a.month == :february { return proof_only(true) }
  year.next_month(edit a)
  year.next_month(edit b)
  proof_only(look_alike(a, b))
}

pub fn as_she_sets_out(take a: Wood, take b: Wood) -> ProofOnly<Bool> {
  claim result

  if as_she_knows_it(a) != as_she_knows_it(b) { return proof_only(true) }
  winter.watch(edit a)
  winter.watch(edit b)
  proof_only(look_alike(a, b))
}

pub fn as_food_is_left(take a: Wood, take b: Wood, offering: [Food]) -> ProofOnly<Bool> {
  claim result

  if as_she_knows_it(a) != as_she_knows_it(b) or not feel_alike(a, b) { return proof_only(true) }
  _ = autumn.leave(edit a, offering)
  _ = autumn.leave(edit b, offering)
  prove identical(a.glade, b.glade)
  prove a.move == b.move
  proof_only(look_alike(a, b))
}

pub fn as_the_player_brushes(take a: Wood, take b: Wood, landmark: Int) -> ProofOnly<Bool> {
  claim result

  if as_she_knows_it(a) != as_she_knows_it(b) { return proof_only(true) }
  _ = winter.brush(edit a, landmark)
  _ = winter.brush(edit b, landmark)
  proof_only(look_alike(a, b))
}

pub fn as_the_player_whistles(take a: Wood, take b: Wood) -> ProofOnly<Bool> {
  claim result

  if as_she_knows_it(a) != as_she_knows_it(b) { return proof_only(true) }
  autumn.whistle(edit a)
  autumn.whistle(edit b)
  proof_only(look_alike(a, b))
}

pub fn as_the_player_claps(take a: Wood, take b: Wood) -> ProofOnly<Bool> {
  claim result

  if as_she_knows_it(a) != as_she_knows_it(b) { return proof_only(true) }
  autumn.clap(edit a)
  autumn.clap(edit b)
  proof_only(look_alike(a, b))
}

// The proofs above let her go by what she can tell of the pantry, such as how many holes she has
// dug. The places that she'll try don't depend even on that.
pub proof fn dig_sites_ignore_the_pantry(wood: Wood, other: Pantry) {
  claim if wood.dig_sites() returns sites { Wood { ..wood, pantry: other }.dig_sites() == sites }
}
