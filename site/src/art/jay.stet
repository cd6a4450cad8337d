// The jay, as it flies in, watches, raids a hole and makes off.
import ../rules/food { NutKind }
import ../rules/glade { Landmark }
import ./foods
import ./frame { Frame }
import ./home_oak
import ./palette { earth }
import ./pen { Pen }
import ./stage { Point, at, ease, phase, point_of, scale_at }
import ./stones
import ./stores
import ./trees

pub data Bird {
  feet: Point,
  faces_left: Bool,
  is_flying: Bool,
  peck: F64 = 0.0,
  loot: NutKind? = none,
}

pub fn Bird.middle(self) -> Point { @feet - at(0, 20) }

pub fn of(frame: Frame) -> Bird? {
  wood = frame.wood
  match wood.jay {
    :away | :remembered => none
    :watching(perch, _) | :lurking(perch, _) => {
      seat = seat_on(try wood.glade.find(perch))
      landed = if wood.move.activity == :carrying { phase(frame.progress, 0, 0.7) } else { 1.0 }
      if landed < 1.0 { return flight(sky_above(seat), seat, landed) }
      peck = 0.15 + 0.12 * (frame.clock * 4.0).sin()
      Bird { feet: seat, faces_left: point_of(wood.move.to).x < seat.x, is_flying: false, peck }
    }
    :raiding(perch, hole) => {
      target = point_of(wood.pantry.holes[hole].spot)
      bird = flight(seat_on(try wood.glade.find(perch)), target, phase(frame.progress, 0.15, 0.55))
      if frame.progress < 0.55 { return Bird { ..bird, is_flying: frame.progress > 0.15 } }
      Bird { ..bird, is_flying: false, peck: 0.8 + 0.35 * (frame.clock * 18.0).sin() }
    }
    :leaving(hole, loot) => {
      from = point_of(wood.pantry.holes[hole].spot)
      Bird { ..flying_off(from, frame.progress), loot }
    }
  }
}

pub fn flying_off(from: Point, part: F64) -> Bird { flight(from, sky_above(from), part) }

fn flight(from: Point, to: Point, part: F64) -> Bird {
  arc = at(0, -110.0 * part * (1.0 - part))
  Bird { feet: from.toward(to, ease(part)) + arc, faces_left: to.x < from.x, is_flying: true }
}

fn sky_above(point: Point) -> Point {
  at(point.x + (if point.x > 600.0 { -320.0 } else { 320.0 }), -50)
}

fn seat_on(landmark: Landmark) -> Point {
  foot = point_of(landmark.spot)
  tall = match landmark.form {
    :home_oak => return home_oak.hook_of(4) - at(18, 0)
    :stone(paws) => stones.stone_height(paws)
    :cairn => 51.0
    :tree(tree) => trees.growth(tree.age) * (if tree.kind == :hazelnut { 110.0 } else { 150.0 })
    :log(_, _) => 0.0
  }

  foot - at(0, tall * scale_at(foot))
}

pub fn Bird.draw(self, pen: Pen, clock: F64) {
  pen.glow(@feet - at(0, 22), 46, "255 250 225", 0.7)
  if @peck > 0.4 { stores.spray(pen, @feet, @faces_left, earth, clock) }
  pen.place(@feet, scale: 1.2, mirrored: @faces_left, () => {
    if not @is_flying {
      for x in [-3.0, 1.0] { pen.line(at(x, 0), at(x - 1.0, -9), 1.4, "#5a4034") }
    }

    pen.place(at(-1, -14), tilt: if @is_flying { 0.3 } else { @peck }, () => @body(pen, clock))
  })
}

fn Bird.body(self, pen: Pen, clock: F64) {
  pen.polygon([at(-8, -1), at(-29, 9), at(-26, 14), at(-6, 5)], "#22252e")
  pen.oval(at(-8, 3), 6, 4, "#ffffff", tilt: -0.5)
  pen.oval(at(0, -1), 12.5, 8.4, "#c79a86", tilt: -0.55)
  pen.disc(at(9, -11), 6.6, "#d6ad98")
  pen.oval(at(8, -16), 5.4, 2.4, "#f1e6dc", tilt: -0.2)
  pen.oval(at(12, -6.4), 3, 2.2, "#ffffff")
  pen.line(at(13, -9.4), at(9, -6.4), 2.4, "#22252e")
  pen.polygon([at(14, -13), at(22, -10.4), at(14, -8.6)], "#22252e")
  pen.disc(at(11, -12.4), 2, "#e9f2ff")
  pen.disc(at(11.3, -12.4), 1.2, "#111318")
  if @loot is some(kind) {
    pen.place(at(22, -6), scale: 0.65, () => foods.nut(pen, kind))
  }

  flap = if @is_flying { 0.7 + 1.1 * (clock * 22.0).sin() } else { -0.45 }
  pen.place(at(3, -4), scale: if @is_flying { 1.35 } else { 1.0 }, tilt: flap, () => wing(pen))
}

fn wing(pen: Pen) {
  pen.blob([at(3, -5), at(3, 6), at(-12, 5), at(-23, 0), at(-23, 0), at(-10, -5)], "#22252e")
  pen.oval(at(-12, 0), 3, 2.4, "#ffffff")
  pen.oval(at(-4, 0.5), 6.4, 4.4, "#2f8bea")
  for x in [-7.0, -4.0, -1.0] { pen.line(at(x, -2), at(x, 3), 0.9, "#cfe8ff") }
}
