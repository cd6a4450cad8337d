// Her kits, who chase each other in spring. They keep in front of her, so that she hides none.
import math { tau }
import ../rules/wood { porch }
import ./frame { Frame }
import ./pen { Pen }
import ./squirrel
import ./stage { Point, at, phase, point_of }

pub data Kit { feet: Point, faces_left: Bool, stride: F64 }

pub fn of(frame: Frame) -> List<Kit> {
  count = frame.wood.outcome()?.kits else 0
  List.filled_by(count, i => {
    angle = frame.clock * 0.6 + tau * F64(i) / F64(count)
    Kit {
      feet: point_of(porch) + at(30.0 + 135.0 * angle.sin(), 72.0 + 42.0 * angle.cos()),
      faces_left: angle.cos() < 0.0,
      stride: frame.clock * 2.4 + F64(i) * 0.37,
    }
  })
}

pub fn Kit.draw(self, pen: Pen, frame: Frame) {
  pen.faded(phase(frame.settled(), 0.6, 0.9), () => {
    pen.place(@feet, scale: 0.66, mirrored: @faces_left, () => {
      pen.glow(at(-22, -20), 62, "255 250 225", 0.5)
      pen.shadow(at(-14, 0), 22)
      squirrel.draw(pen, squirrel.bounding(@stride), frame.clock)
    })
  })
}
