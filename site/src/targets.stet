// What lies at each point of the picture.
import ./art/frame { Frame }
import ./art/jay
import ./art/stage { Point, at, point_of }
import ./art/trees
import ./rules/glade { Landmark }
import ./rules/memory { Memory }
import ./rules/spot { Spot }
import ./rules/winter
import ./rules/wood { Wood }

// A finger is wide, and on a phone the picture is small.
const jay_reach = 60.0
const landmark_reach = 46.0
const burial_reach = 24.0

// This close to a landmark's foot, it's meant even if a tree's crown is there too.
const foot_reach = 20.0

// This close to a hump's middle, it's meant unless a nut is closer still.
const middle_reach = 12.0

// The player points at one thing at a time, and the rings, the label and the brush all go by it. A
// hump is a landmark that can be brushed.
pub type Target = memory(Memory) | hump(Landmark) | landmark(Landmark)

pub fn Target.landmark_id(self) -> Int? {
  if self is :hump(it) | :landmark(it) { it.id } else { none }
}

// Where things overlap, the first of these wins:
//   1. the middle of a hump, unless a nut is closer still
//   2. a nut that she remembers
//   3. the nearest landmark, if the point is at its foot, or anywhere near it if it's a hump
//   4. the foremost crown of a tree
//   5. the nearest landmark, if the point is near it
pub fn find(wood: Wood, point: Point) -> Target? {
  burial = burial_at(wood, point)
  centered = by_middle(wood, point, burial)
  if centered is none and burial?.memory is some(memory) { return :memory(memory) }
  landmark = try (centered else by_foot_or_crown(wood, point))
  if not winter.can_brush(wood, landmark) { return :landmark(landmark) }

  // A nut that she has forgotten has no rings, but a look at it mustn't cost the brush either.
  if centered is none and burial is not none { none } else { :hump(landmark) }
}

// The jay isn't a Target, since it only takes clicks. Pointing at it still names what's behind it.
pub fn is_on_jay(frame: Frame, point: Point) -> Bool {
  jay.of(frame) is some(bird) and (bird.middle() - point).length() < jay_reach
}

// A place where a nut lies, or where she remembers one.
data Burial { spot: Spot, memory: Memory? }

fn burial_at(wood: Wood, point: Point) -> Burial? {
  // The holes are gone by April, whatever memories a save has.
  if wood.month == :april { return none }
  var burials = List<Burial>()
  for i, memory in wood.memories {
    burials.push(Burial { spot: wood.pantry.holes[wood.hole_of(i)].spot, memory })
  }

  for cache in wood.pantry.caches() {
    if not burials.any(it => it.spot == cache.spot) {
      burials.push(Burial { spot: cache.spot, memory: none })
    }
  }

  burials.retain(it => to_burial(it, point) <= burial_reach)
  burials.min_by(it => to_burial(it, point))
}

fn by_middle(wood: Wood, point: Point, rival: Burial?) -> Landmark? {
  wood.glade.landmarks
    .filter(it => {
      to_middle(it, point) <= middle_reach
        and winter.can_brush(wood, it)
        and (rival is not some(burial) or to_middle(it, point) < to_burial(burial, point))
    })
    .min_by(it => to_middle(it, point))
}

fn by_foot_or_crown(wood: Wood, point: Point) -> Landmark? {
  nearest = try wood.glade.landmarks.min_by(it => to_foot(it, point).to_int_clamped())
  is_near = to_foot(nearest, point) <= landmark_reach
  if to_foot(nearest, point) <= foot_reach or (is_near and winter.can_brush(wood, nearest)) {
    return nearest
  }

  crowns = wood.glade.landmarks.filter(it => is_in_crown(point, it))
  if crowns.max_by(it => it.spot.y) is some(foremost) { return foremost }
  if is_near { nearest } else { none }
}

fn is_in_crown(point: Point, place: Landmark) -> Bool {
  :tree(tree) = place.form else return false
  foot = point_of(place.spot)
  trees.is_in_crown(tree, (point - foot) / stage.scale_at(foot))
}

fn to_burial(burial: Burial, point: Point) -> F64 { (point_of(burial.spot) - point).length() }

fn to_middle(hump: Landmark, point: Point) -> F64 {
  (point_of(hump.spot) - at(0, 5) - point).length()
}

fn to_foot(place: Landmark, point: Point) -> F64 {
  (point_of(place.seen_at()) - at(0, 12) - point).length()
}
