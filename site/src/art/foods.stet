// Nuts and mushrooms, each about 18 tall and centered on the origin.
import ../rules/food { Food, NutKind }
import ../rules/twigs { Twig }
import ./pen { Pen }
import ./stage { at }

pub fn draw(pen: Pen, food: Food) {
  match food {
    :nut(kind) => nut(pen, kind)
    :mushroom => mushroom(pen, "#b5402c", "#f5e9d0")
  }
}

pub fn nut(pen: Pen, kind: NutKind) {
  match kind {
    :acorn => {
      pen.blob(
        [at(-6.5, -4), at(6.5, -4), at(6.5, 6), at(0, 10), at(0, 10), at(-6.5, 6)],
        "#c9852f",
      )
      pen.oval(at(2.4, 2), 1.3, 3.2, "#edbb6a")
      pen.line(at(0, -7), at(1.5, -10.5), 1.7, "#553a22")
      pen.blob([at(-8.5, 0), at(-6.5, -8.5), at(6.5, -8.5), at(8.5, 0)], "#6e4c2b")
      for x in [-3.6, 0.0, 3.6] { pen.disc(at(x, -3.6), 0.9, "#9b7448") }
    }
    :hazelnut => {
      pen.blob([at(0, -9), at(0, -9), at(9.5, -3), at(7, 8), at(-7, 8), at(-9.5, -3)], "#8f4520")
      pen.oval(at(0, 5.4), 6, 3, "#dcb883")
      pen.oval(at(3, -2.2), 1.4, 2.8, "#c47a45", tilt: -0.5)
    }
    :pine_nut => {
      pen.blob([at(1, -10), at(1, -10), at(8, 2), at(4, 10), at(-5, 10), at(-7, 1)], "#8d6b45")
      pen.blob(
        [at(1, -8), at(1, -8), at(6.3, 2), at(3.2, 8.4), at(-4, 8.4), at(-5.4, 1)],
        "#f3e2b8",
      )
      pen.line(at(1, -3), at(-1, 5), 1, "#cdb07c")
    }
  }
}

fn mushroom(pen: Pen, cap: Str, stem: Str) {
  pen.blob([at(-2.8, -3), at(2.8, -3), at(5.4, 10), at(-5.4, 10)], "#a08a66")
  pen.blob([at(-2, -3), at(2.2, -3), at(4.6, 9.2), at(-4.2, 9.2)], stem)
  pen.blob([at(-12, 1.5), at(-7, -9.5), at(7, -9.5), at(12, 1.5)], cap)
  pen.oval(at(3, -6), 3.4, 1.3, "rgb(255 255 255 / 0.3)", tilt: 0.35)
}

// A mushroom shrinks and darkens as it dries.
pub fn on_twig(pen: Pen, twig: Twig) {
  match twig {
    :bare => {}
    :drying(0) => draw(pen, :mushroom)
    :drying(_) => pen.place(at(0, 0), scale: 0.92, () => mushroom(pen, "#a5552c", "#e6cd9c"))
    :dried => pen.place(at(0, 0), scale: 0.82, () => mushroom(pen, "#7d4620", "#d9a856"))
    :moldy => pen.place(at(0, 2), tilt: 0.4, () => mushroom(pen, "#66806f", "#a9bcae"))
  }
}
