// The sky, the distant woods and the floor of the glade, which change only with the month.
import random { Rng }
import ../rules/calendar { Month }
import ./palette { leaf_colors }
import ./pen { Pen, Sprite, roll, scatter }
import ./stage { Point, at, height, horizon, scale_at, width }

const sun = at(640.0, 96.0)

pub fn paint(month: Month) -> Sprite {
  Sprite(at(0, 0), at(width, height), pen => {
    colors = palette.palette(month)

    // The seed is fixed, so that it's the same place in every month.
    var rng = random.new(7)
    pen.wash(0, horizon + 5.0, colors.sky, colors.haze)
    pen.glow(sun, 260, "255 246 214", 0.85)
    pen.disc(sun, 26, "rgb(255 253 240 / 0.9)")
    for _ in 0..5 {
      cloud(pen, at(roll(edit rng, 250, width), roll(edit rng, 25, 110)), edit rng)
    }

    pen.faded(0.45, () => hills(pen, colors.far_wood))
    tree_line(pen, horizon - 10.0, 52, colors.far_wood, edit rng)
    pen.wash(horizon - 60.0, horizon + 5.0, "{colors.haze}00", "{colors.haze}aa")
    tree_line(pen, horizon + 4.0, 38, colors.near_wood, edit rng)
    pen.wash(horizon, height, colors.far_ground, colors.ground)
    for x in 0..11 {
      pen.oval(at(F64(x) * 100.0, horizon + 1.0), 90, roll(edit rng, 2, 8), colors.far_ground)
    }

    if month.season == :winter { drifts(pen, edit rng) } else { turf(pen, month, edit rng) }
    pen.glow(at(560, 330), 430, "255 240 200", 0.2)
    pen.wash(height - 110.0, height, "rgb(30 30 50 / 0)", "rgb(30 30 50 / 0.14)")
  })
}

fn cloud(pen: Pen, center: Point, edit rng: Rng) {
  for _ in 0..5 {
    puff = center + at(roll(edit rng, -50, 50), roll(edit rng, -5, 5))
    pen.oval(puff, roll(edit rng, 30, 70), roll(edit rng, 4, 9), "rgb(255 255 255 / 0.17)")
  }
}

fn hills(pen: Pen, color: Str) {
  ridge = [at(-300, 260), at(150, 60), at(430, 170), at(620, 160), at(880, 60), at(1300, 260)]
  pen.blob(ridge, color)
}

fn tree_line(pen: Pen, base: F64, tallest: F64, color: Str, edit rng: Rng) {
  for i in 0..85 {
    foot = at(F64(i) * 12.0 + roll(edit rng, -5, 5), base)
    tall = roll(edit rng, 0.5, 1.0) * tallest
    if rng.chance(0.35) {
      pen.polygon([foot + at(-13, 12), foot - at(0, tall * 1.3), foot + at(13, 12)], color)
    } else {
      pen.oval(foot, 13, tall * 0.6, color)
      for _ in 0..4 {
        pen.disc(foot - at(0, tall * 0.6) + scatter(edit rng, 9), tall * 0.24, color)
      }
    }
  }
}

fn on_the_ground(edit rng: Rng) -> Point {
  at(roll(edit rng, 0, width), roll(edit rng, horizon + 10.0, height))
}

fn turf(pen: Pen, month: Month, edit rng: Rng) {
  for i in 0..110 {
    wide = roll(edit rng, 25, 90)
    tint = if i % 2 == 0 { "rgb(50 80 30 / 0.06)" } else { "rgb(255 240 160 / 0.07)" }
    pen.oval(on_the_ground(edit rng) + at(0, 8), wide, wide * 0.17, tint)
  }

  for i in 0..420 {
    blade = if i % 3 == 0 { "rgb(250 240 170 / 0.35)" } else { "rgb(55 85 35 / 0.3)" }
    tuft(pen, on_the_ground(edit rng), blade, edit rng)
  }

  if month == :april { flowers(pen, edit rng) } else { fallen_leaves(pen, month, edit rng) }
  for x in [10.0, 70.0, 135.0, 925.0, 990.0] {
    fern(pen, at(x, height + 26.0), if month == :april { "#3c7d42" } else { "#8a5526" }, edit rng)
  }
}

fn tuft(pen: Pen, foot: Point, color: Str, edit rng: Rng) {
  tall = roll(edit rng, 4, 10) * scale_at(foot).powi(2)
  for lean in [-0.5, 0.05, 0.55] {
    pen.line(foot + at(lean * 3.0, 0), foot + at(lean * tall * 1.3, -tall), 1.1, color)
  }
}

fn fallen_leaves(pen: Pen, month: Month, edit rng: Rng) {
  for _ in 0..14 + 26 * Int(month) {
    heap = on_the_ground(edit rng)
    colors = leaf_colors(if rng.chance(0.6) { :acorn } else { :hazelnut }, :october)
    for _ in 0..14 {
      offset = scatter(edit rng, 55)
      leaf = at(heap.x + offset.x, max(heap.y + offset.y * 0.4, horizon + 6.0))
      size = roll(edit rng, 2.4, 4.2) * scale_at(leaf).powi(2)
      pen.oval(leaf, size, size * 0.42, "{colors[rng.below(3)]}bb", tilt: roll(edit rng, -0.7, 0.7))
    }
  }
}

fn flowers(pen: Pen, edit rng: Rng) {
  for i in 0..60 {
    clump = on_the_ground(edit rng) + at(0, 12)
    for _ in 0..5 {
      offset = scatter(edit rng, 24)
      head = clump + at(offset.x, offset.y * 0.4)
      pen.place(head, scale: scale_at(head).powi(2), () => {
        pen.line(at(0, 0), at(0.5, 6), 0.9, "#4a8a40")
        for petal in 0..5 {
          pen.disc(
            stage.heading(F64(petal) * 1.257) * 1.9,
            1.4,
            ["#ffffff", "#fff1a0", "#a9a2f0"][i % 3],
          )
        }

        pen.disc(at(0, 0), 1.0, "#f0b429")
      })
    }
  }
}

fn fern(pen: Pen, foot: Point, color: Str, edit rng: Rng) {
  for frond in -2..=2 {
    var tip = foot, angle = F64(frond) * 0.3 + roll(edit rng, -0.1, 0.1)
    for step in 0..12 {
      angle += F64(frond) * 0.04
      tip += stage.heading(angle) * 5.5
      pen.oval(tip, 12.0 - F64(step) * 0.92, 1.9, color, tilt: angle)
    }
  }
}

fn drifts(pen: Pen, edit rng: Rng) {
  for _ in 0..70 {
    center = on_the_ground(edit rng) + at(0, 10)
    wide = roll(edit rng, 40, 130)
    pen.oval(center + at(-6, 4), wide, wide * 0.1, "rgb(140 160 210 / 0.07)")
    pen.oval(center, wide, wide * 0.1, "rgb(255 255 255 / 0.2)")
  }

  for _ in 0..26 {
    tuft(pen, on_the_ground(edit rng), "rgb(140 115 85 / 0.45)", edit rng)
  }

  for _ in 0..260 {
    pen.disc(on_the_ground(edit rng), roll(edit rng, 0.4, 1.1), "#ffffff")
  }
}
