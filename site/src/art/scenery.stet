// Draws any landmark, and keeps the sprites that this month needs.
import ../rules/calendar { Month }
import ../rules/food { NutKind }
import ../rules/glade { Landmark, Tree }
import ./backdrop
import ./frame { Frame }
import ./home_oak
import ./palette { earth, snow }
import ./pen { Pen, Sprite }
import ./stage { Point, at, ease, phase, point_of, scale_at }
import ./stones
import ./trees
import ./weather

pub type Scenery {
  month: Month,
  pub readonly backdrop: Sprite,
  oak: Sprite,
  trees: Map<(NutKind, Int), Sprite> = Map(),
  // The last picture of the month before, which dissolves into this one.
  last_month: Sprite?,
}

pub fn Scenery.new(month: Month, take last_month: Sprite? = none) -> Scenery {
  Scenery { month, backdrop: backdrop.paint(month), oak: home_oak.paint(month), last_month }
}

// Paints it afresh if the month has turned, or the browser has wiped any of it. `pen` is the
// picture's, and has yet to draw over the last frame.
pub fn Scenery.refresh(edit self, month: Month, pen: Pen) {
  if month != @month {
    self = Scenery(month, last_month: pen.snapshot())
  } else if @is_wiped() {
    self = Scenery(month, last_month: @last_month)
  }
}

pub fn Scenery.fade_out_last_month(self, pen: Pen, frame: Frame) {
  if @last_month is some(picture) {
    pen.faded(phase(frame.settled(), 0.35, 0), () => pen.stamp(picture))
  }
}

fn Scenery.is_wiped(self) -> Bool {
  @backdrop.is_wiped() or @oak.is_wiped() or @trees.any((_, sprite) => sprite.is_wiped())
}

fn Scenery.sprite(edit self, kind: NutKind, id: Int) -> Sprite {
  if @trees.get((kind, id)) is some(sprite) { return sprite }
  sprite = trees.paint(kind, id, @month)
  @trees[(kind, id)] = sprite
  sprite
}

// A tree turns see-through while its crown is round any of the points that are `kept_in_view`.
pub fn Scenery.draw(edit self, pen: Pen, landmark: Landmark, frame: Frame, kept_in_view: [Point]) {
  foot = point_of(landmark.spot)
  is_snowy = frame.wood.glade.snow > 0
  scale = if landmark.form == :home_oak { 1.0 } else { scale_at(foot) }
  pen.place(foot, scale: scale, () => match landmark.form {
    _ if frame.wood.glade.hides(landmark) => stones.hump(pen)
    :home_oak => pen.stamp(@oak)
    :stone(paws) => stones.stone(pen, paws, landmark.id, is_snowy)
    :cairn => stones.cairn(pen, is_snowy)
    :tree(tree) => {
      size = trees.growth(tree.age) * scale
      cover = kept_in_view.map(point => covering(point - foot, size)).max() else 0.0
      pen.faded(1.0 - 0.68 * cover, () => @standing(pen, tree, landmark, frame))
    }
    :log(kind, reach) => @fallen(pen, kind, landmark.id, F64(reach).sign(), frame)
  })
}

// How well a crown hides whatever is round a point, which is measured from the tree's foot.
fn covering(point: Point, size: F64) -> F64 {
  outside = (point - at(0, -95) * size).length() - 70.0 * size
  phase(outside, 45, 15)
}

fn Scenery.standing(edit self, pen: Pen, tree: Tree, landmark: Landmark, frame: Frame) {
  offset = F64(landmark.spot.x) * 0.02
  sway = 0.012 * (frame.clock * 0.9 + offset).sin()
    + weather.gale(frame) * (0.08 + 0.05 * (frame.clock * 7.0 + offset).sin())
  if tree.age == 0 {
    risen = if @month == :april { ease(phase(frame.settled(), 0.3, 0.8)) } else { 1.0 }
    pen.oval(at(0, 0), 12, 4.5, "rgb(90 63 40 / 0.5)")
    pen.place(
      at(0, 0),
      scale: 1.15 * risen,
      tilt: sway * 4.0,
      () => trees.seedling(pen, tree.kind, @month),
    )
  } else {
    size = trees.growth(tree.age)
    pen.shadow(at(-10.0 * size, 2), 52.0 * size)
    pen.place(at(0, 0), scale: size, tilt: sway, () => pen.stamp(@sprite(tree.kind, landmark.id)))
  }
}

// It topples as January begins, and then lies flattened where it fell. `side` is 1 or -1.
fn Scenery.fallen(edit self, pen: Pen, kind: NutKind, id: Int, side: F64, frame: Frame) {
  down = if @month == :january { phase(frame.settled(), 0.35, 0.7).powi(2) } else { 1.0 }
  pen.faded(down, () => pen.oval(at(side * 62.0, 2), 74, 12, "rgb(70 80 130 / 0.18)"))
  pen.flattened(1.0 - 0.55 * down, () => {
    pen.place(
      at(0, -10.0 * down),
      scale: 0.85,
      tilt: side * 1.54 * down,
      () => pen.stamp(@sprite(kind, id)),
    )
  })

  pen.faded(phase(down, 0.85, 1), () => {
    pen.line(at(0, -5), at(side * 52.0, -5), 10, palette.bark)
    pen.line(at(side * 6.0, -10), at(side * 52.0, -9), 4, snow)
    for root in -3..=3 {
      pen.line(at(0, -6), at(-side * 11.0, F64(root) * 5.5 - 8.0), 2, earth)
    }

    pen.oval(at(0, -7), 7, 14, earth)
  })
}
