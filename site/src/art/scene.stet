// Puts one frame of the picture together.
import ../rules/glade
import ../rules/wood { Wood }
import ./pen { Pen }
import ./scenery { Scenery }
import ./stage { point_of }
import ./stones

pub fn draw(pen: Pen, edit scenery: Scenery, wood: Wood, clock: F64) {
  pen.stamp(scenery.backdrop)
  for landmark in wood.glade.landmarks.sorted_by(it => it.spot.y) {
    scenery.draw(pen, landmark, wood, clock)
  }

  pen.place(point_of(glade.stump), () => stones.stump(pen, wood.glade.snow > 0))
}
