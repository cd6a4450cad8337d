// Stones, the cairn and the stump. Each is drawn with its foot at the origin.
import random
import ./palette { bark, snow, snow_shade, sunlit_bark }
import ./pen { Pen, roll }
import ./stage { at }

pub fn stone_height(paws: Int) -> F64 { 9.0 + 10.0 * F64(paws) }

pub fn stone(pen: Pen, paws: Int, seed: Int, is_snowy: Bool) {
  var rng = random.new(seed)
  tall = stone_height(paws)
  wide = roll(edit rng, 24, 30) - F64(paws)
  peak = at(roll(edit rng, -7, 7), -tall * 1.12)
  (left, right) = (at(-wide * 0.85, -tall * 0.72), at(wide * 0.8, -tall * 0.78))
  pen.shadow(at(-5, 2), wide * 1.25)
  pen.blob([at(-wide * 1.15, 5), left, peak, right, at(wide * 1.15, 5), at(0, 7)], "#77787f")
  pen.blob([at(-wide * 0.45, -2), left * 0.9, peak, right, at(wide * 1.05, 1)], "#9c9b9d")
  pen.blob([peak * 0.55, peak * 0.98, right * 0.95, at(wide * 0.8, -tall * 0.3)], "#b9b6b1")
  if is_snowy {
    pen.blob([left + at(-2, 5), peak - at(0, 6), right + at(4, 3), peak * 0.6], snow)
  } else {
    for _ in 0..7 {
      moss = at(roll(edit rng, -wide * 0.75, 0), roll(edit rng, -tall * 0.4, 2))
      pen.oval(moss, roll(edit rng, 3, 6), 2.6, "rgb(104 132 58 / 0.75)")
    }
  }
}

// All that shows of a landmark under the snow.
pub fn hump(pen: Pen) {
  pen.blob([at(-44, 5), at(-16, -13), at(14, -15), at(42, 5)], snow_shade)
  pen.blob([at(-32, 2), at(-12, -14), at(14, -16), at(44, 5)], "#f9faff")
}

pub fn cairn(pen: Pen, is_snowy: Bool) {
  pen.shadow(at(-4, 2), 25)
  for level in 0..5 {
    wide = 20.0 - 3.3 * F64(level)
    center = at(F64(level % 2) * 3.0 - 1.5, -5.0 - 10.0 * F64(level))
    pen.oval(center, wide, 7, "#857a72")
    pen.oval(center + at(1.5, -1.8), wide - 2.5, 4.6, if is_snowy { snow } else { "#c9bba8" })
  }
}

pub const stump_top = at(0, -30)

pub fn stump(pen: Pen, is_snowy: Bool) {
  pen.shadow(at(-8, 6), 78)
  pen.blob(
    [
      at(-54, -32), at(-54, -32), at(-52, -4), at(-72, 10), at(-72, 10), at(-36, 10), at(-20, 22),
      at(8, 13), at(40, 19), at(46, 9), at(72, 8), at(72, 8), at(52, -5), at(54, -32), at(54, -32),
    ],
    bark,
  )
  for groove in -4..=4 {
    x = F64(groove) * 11.0
    pen.line(
      at(x, -16),
      at(x * 1.15, 10.0 - x.abs() * 0.1),
      2.4,
      if groove > 0 { sunlit_bark } else { "#463023" },
    )
  }

  pen.oval(stump_top, 55, 19, sunlit_bark)
  pen.oval(stump_top - at(0, 1), 51, 16.5, "#e6c48f")
  for ring in 1..=4 {
    pen.hoop(stump_top - at(0, 1), 10.5 * F64(ring), 3.3 * F64(ring), 0.9, "#c69c63")
  }

  if is_snowy {
    pen.oval(stump_top - at(0, 1), 57, 20, snow_shade)
    pen.oval(stump_top - at(-1, 5), 55, 19, snow)
  }
}
