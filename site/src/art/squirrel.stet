// A red squirrel, who faces right with her front feet near the origin.
import math { pi, tau }
import ../rules/food { Food }
import ./foods
import ./pen { Pen }
import ./stage { Point, at }

const fur = "#cf5f26"
const dark_fur = "#a3431a"
const light_fur = "#ee9450"
const cream = "#fbebd0"

// The tail is a curve from the hip to `tail_tip`, which is pulled toward the two points between.
pub data Pose {
  hip: Point,
  shoulder: Point,
  head: Point,
  nod: F64,
  paw: Point,
  foot: Point,
  tail_low: Point,
  tail_high: Point,
  tail_tip: Point,
}

pub fn Pose.toward(self, other: Pose, part: F64) -> Pose {
  Pose {
    hip: @hip.toward(other.hip, part),
    shoulder: @shoulder.toward(other.shoulder, part),
    head: @head.toward(other.head, part),
    nod: @nod + (other.nod - @nod) * part,
    paw: @paw.toward(other.paw, part),
    foot: @foot.toward(other.foot, part),
    tail_low: @tail_low.toward(other.tail_low, part),
    tail_high: @tail_high.toward(other.tail_high, part),
    tail_tip: @tail_tip.toward(other.tail_tip, part),
  }
}

pub fn sitting(clock: F64) -> Pose {
  breath = at(0, 0.5 * (clock * 3.0).sin())
  flick = 2.5 * (clock * 1.7).sin() + 5.0 * (clock * 0.8).sin().powi(16)
  Pose {
    hip: at(-14, -10),
    shoulder: at(-8, -23) + breath,
    head: at(-4, -34) + breath,
    nod: 0.05,
    paw: at(3, -21) + breath,
    foot: at(-6, -1.5),
    tail_low: at(-48, -6),
    tail_high: at(-14, -50),
    tail_tip: at(-40.0 - flick, -47.0 + flick),
  }
}

pub fn nibbling(clock: F64) -> Pose {
  Pose { ..sitting(clock), nod: 0.3 + 0.09 * (clock * 26.0).sin(), paw: at(4, -25) }
}

// One bound takes `stride` from 0 to 1.
pub fn bounding(stride: F64) -> Pose {
  stretch = (stride * pi).sin().abs()
  wave = (stride * tau).sin()
  Pose {
    hip: at(-19.0 - 6.0 * stretch, -12.0 - 8.0 * stretch + 2.0 * wave),
    shoulder: at(-6.0 + 2.0 * stretch, -12.0 - 8.0 * stretch - 2.0 * wave),
    head: at(5.0 + 3.0 * stretch, -18.0 - 7.0 * stretch - 2.0 * wave),
    nod: 0.1,
    paw: at(-4.0 + 13.0 * stretch, -1.5 - 8.0 * stretch),
    foot: at(-12.0 - 22.0 * stretch, -1.5 - 6.0 * stretch),
    tail_low: at(-42, -12.0 - 8.0 * stretch),
    tail_high: at(-46, -34.0 + 7.0 * wave),
    tail_tip: at(-66, -29.0 - 6.0 * wave),
  }
}

pub fn digging(clock: F64) -> Pose {
  scrabble = (clock * 24.0).sin()
  Pose {
    hip: at(-26, -15),
    shoulder: at(-13, -12.0 + scrabble),
    head: at(-3, -13.0 + scrabble),
    nod: 0.7,
    paw: at(-6.0 + 5.0 * scrabble, 0),
    foot: at(-22, -1.5),
    tail_low: at(-50, -20),
    tail_high: at(-26, -52),
    tail_tip: at(-46.0 + 2.0 * scrabble, -54),
  }
}

pub fn draw(pen: Pen, pose: Pose, clock: F64, holding: Food? = none) {
  tail(pen, pose)
  pen.line(pose.shoulder + at(2, 1), pose.paw + at(2.5, -1), 3.4, dark_fur)
  pen.line(pose.hip, pose.shoulder, 17, fur)
  along = pose.shoulder - pose.hip
  bellyward = at(-along.y, along.x) / along.length() * 5.0
  pen.line(pose.hip + bellyward, pose.shoulder + bellyward, 8.5, cream)
  pen.line(pose.hip, pose.foot - at(3, 0), 6, dark_fur)
  pen.disc(pose.hip + at(-1, 0.3), 10.4, dark_fur)
  pen.disc(pose.hip + at(-1.6, -0.6), 9.8, fur)
  pen.oval(pose.foot, 6.5, 2.2, dark_fur)
  pen.place(pose.head, tilt: pose.nod, () => head(pen, clock, holding))
  pen.line(pose.shoulder, pose.paw, 4, fur, via: pose.shoulder.toward(pose.paw, 0.5) + at(-1, 3))
}

fn tail(pen: Pen, pose: Pose) {
  for (color, inset) in [(dark_fur, 0.0), (fur, 1.5), (light_fur, 6.0)] {
    for step in 0..=22 {
      part = F64(step) / 22.0
      radius = 4.0 + 7.5 * (part.powi(2) * 0.35 + part * 0.53).sqrt() * (1.0 - part.powi(6) * 0.45)
      if radius > inset { pen.disc(along_tail(pose, part), radius - inset, color) }
    }
  }
}

fn along_tail(pose: Pose, part: F64) -> Point {
  first = (pose.hip + at(-6, 3)).toward(pose.tail_low, part)
  second = pose.tail_low.toward(pose.tail_high, part)
  third = pose.tail_high.toward(pose.tail_tip, part)
  first.toward(second, part).toward(second.toward(third, part), part)
}

fn head(pen: Pen, clock: F64, holding: Food?) {
  ear(pen, at(1, -5), dark_fur)
  pen.blob([at(-10, 7), at(-9, -9), at(5, -8.5), at(15.5, 3), at(6, 8)], fur)
  pen.blob([at(-3, 8), at(2, 2), at(13, 3), at(7, 7.6)], cream)
  ear(pen, at(-4, -4), fur)
  is_blinking = clock.floor_mod(3.7) < 0.12
  pen.oval(at(3.4, -1.6), 3, 3.2, cream)
  pen.oval(at(3.5, -1.6), 2.2, if is_blinking { 0.5 } else { 2.4 }, "#21130d")
  if not is_blinking { pen.disc(at(4.2, -2.5), 0.8, "#ffffff") }
  pen.disc(at(12, 1.6), 1.4, "#3b2018")
  if holding is some(food) {
    pen.place(at(12, 9), scale: 0.72, () => foods.draw(pen, food))
  }
}

fn ear(pen: Pen, root: Point, color: Str) {
  pen.blob(
    [root + at(-4, 2), root + at(-4, -8), root + at(-1.5, -12), root + at(3, -6), root + at(3, 2)],
    color,
  )
  pen.line(root + at(-1.5, -10), root + at(-4, -16), 1.8, "#732d12")
}
