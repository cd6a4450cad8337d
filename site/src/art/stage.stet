// The picture's own coordinates, and where the glade's floor lies in them.
import ../rules/spot { Spot, ground_depth }

pub const width = 1000.0
pub const height = 620.0
pub const horizon = 215.0

// The floor is seen at a slant, so its depth is squashed by this much.
pub const slant = 0.57
const back_edge = 238.0

pub data Point { x: F64 = 0.0, y: F64 = 0.0 }
pub Point is vector

pub fn at(x: F64, y: F64) -> Point { Point { x, y } }

pub fn Point.length(self) -> F64 { @x.hypot(@y) }
pub fn Point.toward(self, other: Point, part: F64) -> Point { self + (other - self) * part }

// An angle of zero points straight up, and a positive one leans to the right.
pub fn heading(angle: F64) -> Point { at(angle.sin(), -angle.cos()) }

pub fn point_of(spot: Spot) -> Point { at(F64(spot.x), back_edge + F64(spot.y) * slant) }

pub fn spot_under(point: Point) -> Spot? { Spot.at(point.x, (point.y - back_edge) / slant) }

// Things that stand nearer the front are drawn larger.
pub fn scale_at(point: Point) -> F64 {
  0.82 + 0.3 * (point.y - back_edge) / (F64(ground_depth) * slant)
}

// How far `value` has got from `start` to `end`, as a number from 0 to 1.
pub fn phase(value: F64, start: F64, end: F64) -> F64 {
  ((value - start) / (end - start)).clamp(0.0, 1.0)
}

pub fn ease(part: F64) -> F64 { part * part * (3.0 - 2.0 * part) }

test "a click on a spot's picture finds that spot" (spot: Spot) {
  expect spot_under(point_of(spot)) == spot
}
