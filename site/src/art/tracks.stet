// The story that this visit has left in the snow.
import ../rules/wood { porch }
import ./frame { Frame }
import ./palette { earth, snow, snow_shade }
import ./pen { Pen }
import ./stage { Point, at, point_of }

const stride = 34.0

// `her` is where she has got to.
pub fn trail(pen: Pen, frame: Frame, her: Point) {
  if frame.wood.month.season != :winter { return }
  var from = point_of(porch)
  for pit in frame.wood.pits {
    footprints(pen, from, point_of(pit))
    from = point_of(pit)
  }

  if frame.wood.move.activity is :seeking(_) | :probing(_) { footprints(pen, from, her) }
}

pub fn pits(pen: Pen, frame: Frame) {
  for pit in frame.wood.pits {
    center = point_of(pit)
    pen.oval(center + at(0, 1), 18, 7.5, snow_shade)
    pen.oval(center - at(0, 1), 17, 7, snow)
    pen.oval(center, 12, 5, "#8fa0c6")
    pen.oval(center + at(0, 1), 8, 3, earth)
  }
}

fn footprints(pen: Pen, from: Point, to: Point) {
  length = (to - from).length()
  for step in 1..=(length / stride).to_int_clamped(0, 100) {
    middle = from.toward(to, F64(step) * stride / length)
    for paw in [at(-3.5, -2), at(-3, 2), at(3, -1.3), at(3.5, 1.3)] {
      pen.oval(middle + paw, 2, 1.1, "#a3b2d6")
    }
  }
}
