// Draws any landmark, and keeps the sprites that this month needs.
import ../rules/calendar { Month }
import ../rules/food { NutKind }
import ../rules/glade { Landmark }
import ./backdrop
import ./frame { Frame }
import ./home_oak
import ./pen { Pen, Sprite }
import ./stage { at, point_of, scale_at }
import ./stones
import ./trees

pub type Scenery {
  month: Month,
  pub readonly backdrop: Sprite,
  oak: Sprite,
  trees: Map<Int, Sprite> = Map(),
}

pub fn Scenery.new(month: Month) -> Scenery {
  Scenery { month, backdrop: backdrop.paint(month), oak: home_oak.paint(month) }
}

fn Scenery.tree(edit self, kind: NutKind, id: Int) -> Sprite {
  if @trees.get(id) is some(sprite) { return sprite }
  sprite = trees.paint(kind, id, @month)
  @trees[id] = sprite
  sprite
}

pub fn Scenery.draw(edit self, pen: Pen, landmark: Landmark, frame: Frame) {
  wood = frame.wood
  foot = point_of(landmark.spot)
  if landmark.form == :home_oak { return pen.place(foot, () => pen.stamp(@oak)) }
  is_snowy = wood.glade.snow > 0
  sway = 0.012 * (frame.clock * 0.9 + foot.x * 0.02).sin()
  pen.place(foot, scale: scale_at(foot), () => match landmark.form {
    _ if wood.glade.hides(landmark) => stones.hump(pen)
    :stone(paws) => stones.stone(pen, paws, landmark.id, is_snowy)
    :cairn => stones.cairn(pen, is_snowy)
    :tree(tree) if tree.age == 0 => {
      pen.shadow(at(-2, 1), 12)
      pen.place(at(0, 0), tilt: sway * 5.0, () => trees.seedling(pen, tree.kind, @month))
    }
    :tree(tree) => {
      size = trees.growth(tree.age)
      pen.shadow(at(-10.0 * size, 2), 52.0 * size)
      pen.place(at(0, 0), scale: size, tilt: sway, () => pen.stamp(@tree(tree.kind, landmark.id)))
    }
    :home_oak | :log(_, _) => {}
  })
}
