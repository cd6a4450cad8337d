// What the player can leave on the stump.
import json { Json }
import ./calendar { Month }

// `jay_chance` is how often a jay follows one of these, and `range` is the furthest that the
// squirrel likes to carry it from the stump.
pub table NutKind | label: Str | tree: Str | jay_chance: F64 | range: Int | ripens: Month {
  acorn           | "acorn"    | "oak"     | 0.65            | 480        | :october
  hazelnut        | "hazelnut" | "hazel"   | 0.35            | 330        | :september
  pine_nut        | "pine nut" | "pine"    | 0.2             | 700        | :november
}

pub NutKind is Json

pub type Food = nut(NutKind) | mushroom
pub Food is Json

pub fn Food.label(self) -> Str {
  match self {
    :nut(kind) => kind.label
    :mushroom => "mushroom"
  }
}

pub fn nuts_in(foods: [Food]) -> List<NutKind> {
  foods.filter_map(food => if food is :nut(kind) { some(kind) } else { none })
}
