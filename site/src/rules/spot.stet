// Places on the floor of the glade, as seen from above.
import json { Json }

pub const ground_width = 1000
pub const ground_depth = 640

// A squirrel measures in hops, and one hop is this long.
const hop = 20.0

// x runs from left to right, and y from the back of the glade to the front.
pub data Spot { x: Int, y: Int } where 0 <= x <= ground_width and 0 <= y <= ground_depth
pub Spot is Json

// The spot nearest to a point, or none if the point is outside the glade.
pub fn Spot.at(x: F64, y: F64) -> Spot? {
  Spot { x: try x.round().to_int(0, ground_width), y: try y.round().to_int(0, ground_depth) }
}

// The rules compare squared distances, which are whole numbers and so are exact.
pub fn Spot.squared_distance(self, other: Spot) -> Int {
  (@x - other.x) * (@x - other.x) + (@y - other.y) * (@y - other.y)
}

pub fn Spot.distance(self, other: Spot) -> F64 { F64(@squared_distance(other)).sqrt() }

pub fn Spot.is_within(self, limit: Int, other: Spot) -> Bool {
  @squared_distance(other) <= limit * limit
}

pub type Room = Int where 0 <= it <= ground_width

// Whether this is more than `room` inside or outside a ring. With the distance and the radius
// squared, that's |√a − √b| > room, which is squared twice here to keep it exact.
pub fn Spot.is_off_ring(self, center: Spot, squared_radius: Int, room: Room) -> Bool {
  claim if result {
    every other: Spot {
      other.squared_distance(center) != squared_radius or not other.is_within(room, self)
    }
  }

  squared = @squared_distance(center)
  gap = squared + squared_radius - room * room
  prove every other: Spot {
    if other.squared_distance(center) == squared_radius and other.is_within(room, self) {
      gap <= 0 or gap * gap <= 4 * squared * squared_radius
    }
  } by {
    triangle(@x - center.x, @y - center.y, other.x - center.x, other.y - center.y, gap)
  }

  gap > 0 and gap * gap > 4 * squared * squared_radius
}

// The triangle inequality for the sides (x, y) and (u, v), in squares.
proof fn triangle(x: Int, y: Int, u: Int, v: Int, gap: Int) {
  require gap <= 2 * (x * u + y * v)
  claim gap <= 0 or gap * gap <= 4 * (x * x + y * y) * (u * u + v * v)

  (dot, cross) = (x * u + y * v, x * v - y * u)

  // By Lagrange's identity, the dot product's square is at most the product of the sides' squares.
  prove (x * x + y * y) * (u * u + v * v) == dot * dot + cross * cross
  product_grows(gap, gap, 2 * dot, 2 * dot)
}

// This stops at the edge of the glade.
pub fn Spot.moved(self, right: Int, forward: Int) -> Spot {
  Spot { x: (@x + right).clamp(0, ground_width), y: (@y + forward).clamp(0, ground_depth) }
}

pub fn hops(distance: F64) -> Int { (distance / hop).round().to_int_clamped(1, 999) }

expect Spot { x: 10, y: 10 }.distance(Spot { x: 40, y: 50 }) == 50.0
expect Spot.at(3.6, 640.4) == Spot { x: 4, y: 640 }
expect Spot.at(-1.0, 5.0) is none
expect hops(131.0) == 7

test "a spot is off a ring when it's more than the room inside or outside it" {
  center = Spot { x: 300, y: 300 }
  off = [0, 63, 64, 100, 136, 137].map(x => center.moved(x, 0).is_off_ring(center, 100 * 100, 36))
  expect off == [true, true, false, false, false, true]
}
