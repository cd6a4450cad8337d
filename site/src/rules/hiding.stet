// Where she buries a nut. As in winter, she has only her memories and what she can see to go on.
import random { Rng }
import ./food { NutKind }
import ./glade { home, stump }
import ./memory { Memory, Sighting }
import ./pantry { sniff_range }
import ./spot { Spot, ground_depth, ground_width }
import ./wood { porch }

// No two holes are this close, so no place is within a sniff of both.
pub const elbow_room = 2 * sniff_range

const places_considered = 40
const most_second_thoughts = 1000

// Any spot with this much space round it is as good as another.
const ample_room = 75.0

// She keeps the ground clear round the stump, and round and behind the home oak.
const kept_clear = [
  stump.moved(-50, 0),
  stump.moved(50, 0),
  stump.moved(0, 60),
  stump.moved(0, -40),
  porch,
  home.moved(90, 20),
  home.moved(-70, 40),
  home.moved(0, 90),
  home.moved(60, -90),
  home.moved(-20, -90),
  home.moved(0, -170),
]

pub fn choose_spot(kind: NutKind, used: [Memory], seen: [Sighting], edit rng: Rng) -> Spot {
  // Whichever hole a memory is of, the new one is clear of it.
  claim every memory in used {
    every hole: Spot {
      not memory.is_true_of(hole, seen) or not hole.is_within(elbow_room, result)
    }
  }

  taken = seen.map(it => it.spot) + used.flat_map(it => it.dig_sites(seen)) + kept_clear
  var best = anywhere(edit rng)
  for _ in 1..places_considered {
    spot = anywhere(edit rng)
    if appeal(spot, kind, taken) > appeal(best, kind, taken) { best = spot }
  }

  // The best of those could still be too near a hole, so she looks on until her clues rule that
  // out.
  for _ in 0..most_second_thoughts {
    if used.all(memory => memory.is_far_from(best, elbow_room, seen)) { return best }
    best = anywhere(edit rng)
  }

  panic("the glade has no free ground")
}

fn anywhere(edit rng: Rng) -> Spot {
  Spot { x: rng.between(55, ground_width - 55), y: rng.between(30, ground_depth - 25) }
}

// Room matters most, so in a crowded glade she goes further than she'd like.
fn appeal(spot: Spot, kind: NutKind, taken: [Spot]) -> F64 {
  room = min(taken.map(other => other.distance(spot)).min() else ample_room, ample_room)
  if spot.is_within(kind.range, stump) { room } else { room - 15.0 }
}
