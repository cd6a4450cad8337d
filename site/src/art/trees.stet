// Each tree is grown from its own seed, so it keeps its shape from month to month.
import random { Rng }
import ../rules/calendar { Month }
import ../rules/food { NutKind }
import ../rules/glade { Tree }
import ./palette { bark, leaf_colors, leafiness, snow, sunlit_bark }
import ./pen { Pen, Sprite, roll, scatter }
import ./stage { Point, at, heading }

pub table growth(age: Int) -> F64 {
  0    => 0.23
  1    => 0.48
  2    => 0.7
  3    => 0.87
  else => 1.0
}

// The point is measured from the tree's foot.
pub fn is_in_crown(tree: Tree, point: Point) -> Bool {
  (height, wide, tall) = match tree.kind {
    :acorn => (105.0, 75.0, 55.0)
    :hazelnut => (75.0, 75.0, 48.0)
    :pine_nut => (100.0, 42.0, 82.0)
  }

  offset = point / growth(tree.age) + at(0, height)
  at(offset.x / wide, offset.y / tall).length() <= 1.0
}

// A tree is painted fully grown with its foot at the origin, and scaled when it's stamped.
pub fn paint(kind: NutKind, seed: Int, month: Month) -> Sprite {
  Sprite(at(-110, -200), at(220, 210), pen => {
    var rng = random.new(seed)
    var tips = List<Point>()
    match kind {
      :acorn => {
        pen.blob(
          [at(-15, 3), at(-15, 3), at(-4, -8), at(0, -40), at(4, -8), at(15, 3), at(15, 3)],
          bark,
        )
        grow(
          pen,
          Limb { from: at(0, -4), angle: 0, length: 54, forks: 4 },
          month,
          edit tips,
          edit rng,
        )
      }
      :hazelnut => for angle in [-0.36, 0.02, 0.38] {
        stem = Limb { from: at(angle * 9.0, 0), angle, length: 48, forks: 2 }
        grow(pen, stem, month, edit tips, edit rng)
      }
      :pine_nut => pine(pen, month, edit rng)
    }

    foliage(pen, tips, 19, kind, month, edit rng)
  })
}

pub data Limb { from: Point, angle: F64, length: F64, forks: Int }

// Draws a limb and all that branches from it, and collects the places where leaves will grow.
pub fn grow(pen: Pen, limb: Limb, month: Month, edit tips: List<Point>, edit rng: Rng) {
  to = limb.from + heading(limb.angle) * limb.length
  via = limb.from.toward(to, 0.5) + scatter(edit rng, limb.length * 0.14)
  thickness = 1.3 * 1.72.powi(limb.forks)
  if month.season == :winter and limb.angle.abs() > 0.3 {
    lift = at(0, -1.0 - thickness * 0.3)
    pen.line(limb.from + lift, to + lift, thickness + 0.6, snow, via: via + lift)
  }

  pen.line(limb.from, to, thickness, bark, via: via)
  if limb.forks >= 3 {
    side = at(thickness * 0.22, 0)
    pen.line(limb.from + side, to + side, thickness * 0.3, sunlit_bark, via: via + side)
  }

  if limb.forks <= 3 { tips.push(to) }
  if limb.forks == 0 { return }
  for turn in if rng.chance(0.6) { [-0.7, 0.0, 0.7][..] } else { [-0.5, 0.5][..] } {
    angle = limb.angle * 0.85 + turn + roll(edit rng, -0.18, 0.18)
    length = limb.length * roll(edit rng, 0.58, 0.74)
    grow(pen, Limb { from: to, angle, length, forks: limb.forks - 1 }, month, edit tips, edit rng)
  }
}

// Leaves grow in clumps, which are painted from the top down so that the lower ones overlap.
pub fn foliage(pen: Pen, tips: [Point], radius: F64, kind: NutKind, month: Month, edit rng: Rng) {
  var clumps = List<Point>()
  for tip in tips {
    if clumps.all(other => (other - tip).length() > radius * 0.95) { clumps.push(tip) }
  }

  for center in clumps.sorted_by(it => it.y) { clump(pen, center, radius, kind, month, edit rng) }
}

// A clump has three coats, each lighter, smaller and nearer to the sun than the last.
fn clump(pen: Pen, center: Point, radius: F64, kind: NutKind, month: Month, edit rng: Rng) {
  fullness = leafiness(month)
  for coat, color in leaf_colors(kind, month) {
    middle = center + at(0.12, -0.2) * (radius * F64(coat))
    spread = radius * [1.0, 0.85, 0.6][coat]
    if coat < 2 and fullness > 0.5 { pen.disc(middle, spread * 0.8 * fullness, color) }
    for _ in 0..(fullness * radius * [1.6, 1.4, 0.55][coat]).to_int_clamped() {
      leaf = middle + scatter(edit rng, spread)
      pen.oval(leaf, roll(edit rng, 3.5, 5.5), 2.7, color, tilt: roll(edit rng, -1.2, 1.2))
    }
  }
}

fn pine(pen: Pen, month: Month, edit rng: Rng) {
  [shade, needles, sunlit] = leaf_colors(:pine_nut, month)
  pen.polygon([at(-7, 2), at(-3, -90), at(3, -90), at(7, 2)], bark)
  for tier in 0..6 {
    top = at(roll(edit rng, -2, 2), -84.0 - 20.0 * F64(tier))
    wide = 52.0 - 7.2 * F64(tier)
    tall = 52.0 - 3.5 * F64(tier)
    bough(pen, top, wide, tall, shade, edit rng)
    bough(pen, top + at(2, 0), wide * 0.84, tall * 0.86, needles, edit rng)
    cap = if month.season == :winter { snow } else { sunlit }
    bough(pen, top + at(3, -1), wide * 0.6, tall * 0.68, cap, edit rng)
  }
}

// A cone with a ragged hem.
fn bough(pen: Pen, top: Point, wide: F64, tall: F64, color: Str, edit rng: Rng) {
  var outline: List<Point> = [
    top + at(wide * 0.4, tall * 0.55),
    top,
    top + at(-wide * 0.4, tall * 0.55),
  ]
  for i in 0..=12 {
    across = F64(i) / 6.0 - 1.0
    notch = if i % 2 == 0 { roll(edit rng, 0, 4) } else { -5.0 }
    outline.push(top + at(wide * across, tall + notch - 7.0 * across * across))
  }

  pen.polygon(outline, color)
}

// A tree in its first year is a stem and a few leaves, which is too little to need a sprite.
pub fn seedling(pen: Pen, kind: NutKind, month: Month) {
  [shade, leaf, sunlit] = leaf_colors(kind, if month.season == :winter { :november } else { month })
  pen.line(at(0, 0), at(1, -26), 2.2, bark, via: at(-3, -12))
  for (height, angle) in [
    (-11.0, -1.2), (-14.0, 1.15), (-21.0, -0.8), (-23.0, 0.8), (-26.0, 0.05),
  ] {
    pen.place(at(-0.5, height), tilt: angle, () => if kind == :pine_nut {
      for fan in -2..=2 {
        pen.line(at(0, 0), heading(F64(fan) * 0.25) * 12.0, 1.3, leaf)
      }
    } else {
      pen.oval(at(0, -8), 4.6, 8.2, shade)
      pen.oval(at(0.6, -8), 3.4, 7.2, if angle > 0.0 { sunlit } else { leaf })
    })
  }
}
