// Where she buries a nut. As in winter, she has only her memories and what she can see to go on.
import random { Rng }
import ./food { NutKind }
import ./glade { home, stump }
import ./memory { Memory, Sighting }
import ./pantry { sniff_range }
import ./spot { Spot, ground_depth, ground_width }
import ./wood { porch }

// No two holes are this close, so no place is within a sniff of both.
pub const elbow_room = 2 * sniff_range

// The ground is no good for digging this close to the stump, or to a stone or a trunk.
const stump_reach = 70
const landmark_reach = 30

// She takes the best of the first few places, and looks further only if none of them will do.
const places_considered = 40
const most_places = 1000

// Any spot with this much space round it is as good as another.
const ample_room = 75.0

// She likes to keep the ground clear round the stump, and round and behind the home oak.
const kept_clear = [
  stump.moved(-50, 0),
  stump.moved(50, 0),
  stump.moved(0, 60),
  stump.moved(0, -40),
  porch,
  home.moved(90, 20),
  home.moved(-70, 40),
  home.moved(0, 90),
  home.moved(60, -90),
  home.moved(-20, -90),
  home.moved(0, -170),
]

// This is none if she finds no free ground.
pub fn choose_spot(kind: NutKind, used: [Memory], seen: [Sighting], edit rng: Rng) -> Spot? {
  claim if result is some(found) { can_dig(found, used, seen) }

  // Whichever hole a memory is of, the new one is clear of it.
  claim if result is some(found) {
    every memory in used {
      every hole: Spot {
        not memory.is_true_of(hole, seen) or not hole.is_within(elbow_room, found)
      }
    }
  }

  taken = seen.map(it => it.spot) + used.flat_map(it => it.dig_sites(seen)) + kept_clear
  var best: Spot? = none
  for count in 1..=most_places {
    invariant best is not some(kept) or can_dig(kept, used, seen)

    spot = anywhere(edit rng)
    is_better = best is not some(rival) or appeal(spot, kind, taken) > appeal(rival, kind, taken)
    if is_better and can_dig(spot, used, seen) { best = spot }
    if count >= places_considered and best is some(chosen) { return chosen }
  }

  none
}

fn can_dig(spot: Spot, used: [Memory], seen: [Sighting]) -> Bool {
  not spot.is_within(stump_reach, stump)
    and not seen.any(it => spot.is_within(landmark_reach, it.spot))
    and used.all(memory => memory.is_far_from(spot, elbow_room, seen))
}

fn anywhere(edit rng: Rng) -> Spot {
  Spot { x: rng.between(55, ground_width - 55), y: rng.between(30, ground_depth - 25) }
}

// Room matters most, so in a crowded glade she goes further than she'd like.
fn appeal(spot: Spot, kind: NutKind, taken: [Spot]) -> F64 {
  room = min(taken.map(other => other.distance(spot)).min() else ample_room, ample_room)
  if spot.is_within(kind.range, stump) { room } else { room - 15.0 }
}
