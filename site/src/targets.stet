// What lies at each point of the picture.
import ./art/stage { Point, at, point_of }
import ./art/trees
import ./rules/glade { Landmark }
import ./rules/memory { Memory }
import ./rules/spot { Spot }
import ./rules/winter
import ./rules/wood { Wood }

// A finger is wide, and on a phone the picture is small.
const landmark_reach = 46.0
const nut_reach = 24.0

// This close to a landmark's foot, it's meant even if a tree's crown is there too.
const foot_reach = 20.0

// This close to a hump's middle, it's meant unless a nut is closer still.
const middle_reach = 12.0

// The player points at one thing at a time, and both the picture and a click go by it. A hump is a
// landmark that can be brushed.
pub type Target = memory(Memory) | hump(Landmark) | landmark(Landmark)

pub fn find(wood: Wood, point: Point) -> Target? {
  nut = nut_at(wood, point)
  if hump_at(wood, point) is some(hump)
      and (nut is not some(it) or to_middle(hump, point) < to_nut(it.spot, point)) {
    return :hump(hump)
  }

  if nut?.memory is some(memory) { return :memory(memory) }
  landmark = try landmark_at(wood, point)
  if not winter.can_sweep(wood, landmark) { return :landmark(landmark) }

  // A nut that she has forgotten has no rings, but a look at it mustn't cost the brush either.
  if nut is none { :hump(landmark) } else { none }
}

// A place where a nut lies, or where she remembers one.
data Nut { spot: Spot, memory: Memory? }

fn nut_at(wood: Wood, point: Point) -> Nut? {
  // The holes are gone by April, whatever memories a save has.
  if wood.month == :april { return none }
  var nuts = List<Nut>()
  for i, memory in wood.memories {
    nuts.push(Nut { spot: wood.pantry.holes[wood.hole_of(i)].spot, memory })
  }

  for cache in wood.pantry.caches() {
    if not nuts.any(it => it.spot == cache.spot) {
      nuts.push(Nut { spot: cache.spot, memory: none })
    }
  }

  nuts.retain(it => to_nut(it.spot, point) <= nut_reach)
  nuts.min_by(it => to_nut(it.spot, point))
}

fn to_nut(hole: Spot, point: Point) -> F64 { (point_of(hole) - point).length() }

fn hump_at(wood: Wood, point: Point) -> Landmark? {
  wood.glade.landmarks
    .filter(it => to_middle(it, point) <= middle_reach and winter.can_sweep(wood, it))
    .min_by(it => to_middle(it, point))
}

fn to_middle(hump: Landmark, point: Point) -> F64 {
  (point_of(hump.spot) - at(0, 5) - point).length()
}

fn landmark_at(wood: Wood, point: Point) -> Landmark? {
  nearest = try wood.glade.landmarks.min_by(it => gap(it, point).to_int_clamped())
  is_near = gap(nearest, point) <= landmark_reach
  if gap(nearest, point) <= foot_reach or (is_near and winter.can_sweep(wood, nearest)) {
    return nearest
  }

  crowns = wood.glade.landmarks.filter(it => is_in_crown(point, it))
  if crowns.max_by(it => it.spot.y) is some(foremost) { return foremost }
  if is_near { nearest } else { none }
}

fn is_in_crown(point: Point, place: Landmark) -> Bool {
  :tree(tree) = place.form else return false
  foot = point_of(place.spot)
  trees.is_in_crown(tree, (point - foot) / stage.scale_at(foot))
}

fn gap(place: Landmark, point: Point) -> F64 {
  (point_of(place.seen_at()) - at(0, 12) - point).length()
}
