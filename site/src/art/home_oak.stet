// The old oak where she lives, with the twigs that she hangs mushrooms on.
import random
import ../rules/calendar { Month }
import ../rules/glade
import ./palette { bark, snow, sunlit_bark }
import ./pen { Pen, Sprite, roll }
import ./stage { Point, at, point_of }
import ./trees { Limb }

pub const foot = point_of(glade.home)

// Where each twig leaves the trunk, and where a mushroom hangs from it. Higher ones are breezier.
const twigs = [
  (at(0, -140), at(150, -168)),
  (at(0, -140), at(105, -160)),
  (at(0, -104), at(-104, -130)),
  (at(0, -104), at(-62, -121)),
  (at(0, -66), at(104, -90)),
  (at(0, -66), at(62, -83)),
]

pub fn fork_of(twig: Int) -> Point { foot + twigs[twig].0 }
pub fn hook_of(twig: Int) -> Point { foot + twigs[twig].1 }

pub fn paint(month: Month) -> Sprite {
  Sprite(at(-140, -370), at(400, 410), pen => {
    var rng = random.new(11)
    var tips = List<Point>()
    pen.shadow(at(-8, 4), 100)
    for angle in [-0.85, -0.25, 0.3, 0.9] {
      limb = Limb { from: at(angle * 14.0, -180), angle, length: 66, forks: 4 }
      trees.grow(pen, limb, month, edit tips, edit rng)
    }

    for twig in [0, 2, 4] { side_branch(pen, twigs[twig].0, twigs[twig].1, month) }
    trunk(pen, edit rng)
    trees.foliage(pen, tips, 27, :acorn, month, edit rng)
    if month.season == :winter {
      pen.blob([at(-80, 16), at(-20, -8), at(30, -4), at(80, 16)], "#f1f3fa")
    }
  })
}

fn side_branch(pen: Pen, fork: Point, hook: Point, month: Month) {
  out = (hook - fork) * 0.16
  via = fork.toward(hook, 0.4) + at(0, -6)
  if month.season == :winter {
    pen.line(fork - at(0, 4), hook - at(0, 3), 4, snow, via: via - at(0, 4))
  }

  pen.line(fork, fork.toward(hook, 0.45) + at(0, -2), 7, bark)
  pen.line(fork, hook, 4, bark, via: via)
  pen.line(hook, hook + out + at(0, -9), 2, bark)
  pen.line(hook, hook + out + at(0, 7), 1.6, bark)
}

fn trunk(pen: Pen, edit rng: random.Rng) {
  left: List<Point> = [
    at(-62, 10), at(-62, 10), at(-26, -10), at(-23, -100), at(-15, -160), at(-27, -198),
  ]
  right: List<Point> = [
    at(0, -184), at(27, -198), at(15, -160), at(21, -100), at(25, -10), at(60, 10), at(60, 10),
  ]
  pen.blob(left + right + [at(18, 4), at(4, 18), at(-18, 4)], bark)
  pen.blob(
    [at(9, 4), at(10, -90), at(6, -185), at(15, -150), at(20, -90), at(22, -14), at(44, 7)],
    sunlit_bark,
  )
  for _ in 0..34 {
    from = at(roll(edit rng, -17, 15), roll(edit rng, -150, 0))
    pen.line(
      from,
      from + at(roll(edit rng, -2, 2), -22),
      1.3,
      "rgb(40 24 16 / 0.3)",
      via: from + at(3, -9),
    )
  }

  pen.oval(at(-1, -128), 13, 17, "#94704e")
  pen.oval(at(-1, -127), 9.5, 13.5, "#241610")
}
