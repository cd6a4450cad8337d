// The twigs of the home oak, where she hangs mushrooms to dry.
import json { Json }

// How much each twig dries a mushroom in a month. They're in order from the breeziest.
pub const breezes = [3, 3, 2, 2, 1, 1]
pub const fully_dry = 3

pub type Twig = bare | drying(dryness: Int) | dried | moldy
pub Twig is Json

pub type Twigs { pub readonly all: List<Twig> } where all.size == breezes.size
pub Twigs is Json

pub fn Twigs.new() -> Twigs { Twigs { all: List.filled(breezes.size, Twig.bare) } }

pub fn Twigs.is_sound(self) -> Bool {
  @all.all(twig => twig is not :drying(dryness) or 0 <= dryness < fully_dry)
}

pub fn Twigs.count(self, state: Twig) -> Int { @all.count(twig => twig == state) }

pub fn Twigs.breeziest_bare(self) -> Int? {
  claim (result is none) == not @all.has(:bare)
  claim if result is some(chosen) {
    @all[chosen] == :bare
      and every i, twig in @all { twig != :bare or breezes[i] <= breezes[chosen] }
  }

  @all.find(:bare)
}

pub fn Twigs.hang(edit self, twig: Int) { @all[twig] = :drying(0) }

pub fn Twigs.pick(edit self, twig: Int) { @all[twig] = :bare }

pub fn Twigs.air_for_a_month(edit self) {
  claim if (old self).is_sound() { @is_sound() }

  for i in 0..breezes.size {
    :drying(before) = @all[i] else continue
    dryness = before + breezes[i]
    @all[i] = if dryness >= fully_dry { :dried } else { :drying(dryness) }
  }
}

// Whatever is still damp when the snow comes goes moldy.
pub fn Twigs.spoil_damp(edit self) {
  @all = @all.map(twig => if twig is :drying(_) { :moldy } else { twig })
}

test "a mushroom needs one month on the breeziest twigs, and three on the stillest" {
  months = each(1, 2, 3)
  var twigs = Twigs()
  while twigs.breeziest_bare() is some(twig) { twigs.hang(twig) }
  for _ in 0..months { twigs.air_for_a_month() }
  twigs.spoil_damp()
  expect twigs.all == List.filled(2 * months, Twig.dried) + List.filled(6 - 2 * months, Twig.moldy)
}
