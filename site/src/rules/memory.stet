// How the squirrel remembers a place, and how she works out where to dig. This file knows nothing
// of the pantry, and a memory holds no position, so she has no way to peek.
import json { Json }
import ./food { NutKind }
import ./spot { Room, Spot }

pub const clues_kept = 3
pub const most_tries = 2

// A spot agrees with a clue if it's out by no more than this.
const slack = 3.0

// A landmark that she can see now, and where she sees it.
pub data Sighting { landmark: Int, spot: Spot }

pub data Clue { landmark: Int, squared_distance: Int } where squared_distance >= 0
pub Clue is Json

pub data Memory { kind: NutKind, clues: List<Clue> }
pub Memory is Json

// All the places that are at a remembered distance from one landmark.
pub data Ring { landmark: Int, center: Spot, radius: F64 }

pub fn Clue.distance(self) -> F64 { F64(@squared_distance).sqrt() }

// Each clue is the exact distance from the hole to a landmark that's in sight.
pub fn Memory.is_true_of(self, hole: Spot, seen: [Sighting]) -> Bool {
  @clues.all(clue => {
    seen.any(sighting => {
      clue.landmark == sighting.landmark
        and clue.squared_distance == hole.squared_distance(sighting.spot)
    })
  })
}

// While she still sees each landmark where she did, her true memories stay true.
pub proof fn stay_true(now: [Sighting], before: [Sighting]) {
  require every sighting in before { now.has(sighting) }
  claim every memory: Memory {
    every hole: Spot {
      not memory.is_true_of(hole, before) or memory.is_true_of(hole, now)
    }
  }
}

// Whether one of its clues shows that the remembered hole is more than `room` from a spot.
pub fn Memory.is_far_from(self, spot: Spot, room: Room, seen: [Sighting]) -> Bool {
  claim if result {
    every hole: Spot {
      not @is_true_of(hole, seen) or not hole.is_within(room, spot)
    }
  }

  @clues.any(clue => seen.all(sighting => {
    sighting.landmark != clue.landmark
      or spot.is_off_ring(sighting.spot, clue.squared_distance, room)
  }))
}

// She notes how far the hole is from the nearest landmarks, and nothing else.
pub fn memorize(kind: NutKind, hole: Spot, seen: [Sighting]) -> Memory {
  claim result.clues.size == min(clues_kept, seen.size)
  claim result.kind == kind and result.is_true_of(hole, seen)

  nearest = seen.sorted_by(sighting => sighting.spot.squared_distance(hole))
  Memory { kind, clues: nearest[..min(clues_kept, seen.size)].map(it => measure(hole, it)) }
}

fn measure(hole: Spot, sighting: Sighting) -> Clue {
  Clue { landmark: sighting.landmark, squared_distance: sighting.spot.squared_distance(hole) }
}

// A clue is no use to her while its landmark is out of sight.
pub fn Memory.rings(self, seen: [Sighting]) -> List<Ring> {
  @clues.filter_map(clue => {
    sighting = try seen.first_where(it => it.landmark == clue.landmark)
    Ring { landmark: clue.landmark, center: sighting.spot, radius: clue.distance() }
  })
}

pub fn Ring.passes(self, spot: Spot) -> Bool { (@center.distance(spot) - @radius).abs() <= slack }

// Where she will dig, in order. She goes to where the most rings cross. If none cross, she can only
// guess along the smallest.
pub fn Memory.dig_sites(self, seen: [Sighting]) -> List<Spot> {
  claim result.size <= most_tries
  claim every site in result { @rings(seen).any(ring => ring.passes(site)) }

  rings = @rings(seen)
  smallest = rings.first() else return []
  crossed = all_crossings(rings)
  places = if crossed.is_empty() { guesses(smallest) } else { crossed }
  best = places.map(place => agreement(rings, place)).max() else 0
  sites = places.filter(place => best > 0 and agreement(rings, place) == best)
  sites[..min(most_tries, sites.size)]
}

pub fn Memory.has_crossing(self, seen: [Sighting]) -> Bool {
  not all_crossings(@rings(seen)).is_empty()
}

fn agreement(rings: [Ring], spot: Spot) -> Int { rings.count(ring => ring.passes(spot)) }

fn all_crossings(rings: [Ring]) -> List<Spot> {
  var found = List<Spot>()
  for i, first in rings {
    for second in rings[i + 1..] {
      for spot in crossings(first, second) {
        if not found.has(spot) { found.push(spot) }
      }
    }
  }

  found
}

// Two rings cross on a line that's square to the one between their centers, `along` from the first.
fn crossings(a: Ring, b: Ring) -> List<Spot> {
  apart = a.center.distance(b.center)
  if apart == 0.0 { return [] }
  along = (apart * apart + a.radius * a.radius - b.radius * b.radius) / (2.0 * apart)
  squared_aside = a.radius * a.radius - along * along

  // Rings that just touch can come out a hair below zero.
  if squared_aside < -0.01 { return [] }
  aside = max(squared_aside, 0.0).sqrt()
  (dx, dy) = (F64(b.center.x - a.center.x) / apart, F64(b.center.y - a.center.y) / apart)
  (x, y) = (F64(a.center.x) + along * dx, F64(a.center.y) + along * dy)
  [aside, -aside].filter_map(side => Spot.at(x - side * dy, y + side * dx))
}

const hunches = [(0.8, 0.6), (-0.96, 0.28), (0.28, -0.96), (-0.6, -0.8), (0.0, 1.0)]

fn guesses(ring: Ring) -> List<Spot> {
  (x, y) = (F64(ring.center.x), F64(ring.center.y))
  hunches.filter_map(((dx, dy)) => Spot.at(x + dx * ring.radius, y + dy * ring.radius))
}
