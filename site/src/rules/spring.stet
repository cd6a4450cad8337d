// What she forgot sprouts, her kits are born, and a daughter takes over.
import ./calendar { ordinal }
import ./food { NutKind }
import ./glade { Glade, Landmark, Tree }
import ./pantry { Cache }
import ./soundness { is_sound }
import ./twigs { Twigs }
import ./wood { Generation, Wood }

// She always has one kit, and another for each of these numbers of meals that she reaches.
pub const meals_for_a_kit = [4, 8, 11, 16, 21]
pub const most_kits = 1 + meals_for_a_kit.size

// A year is wild if she has this many kits or more, though the player left no food at all.
const kits_for_a_wild_year = 4

pub fn kits_after(meals: Int) -> Int {
  claim 1 <= result <= most_kits

  1 + meals_for_a_kit.count(needed => meals >= needed)
}

pub fn begin(edit wood: Wood) {
  claim pantry.accounts_for(wood.pantry.nuts, old wood.pantry.nuts)
  claim every i, nut in old wood.pantry.nuts {
    wood.pantry.nuts[i].fate == if nut.fate is :buried(_) { :sprouted } else { nut.fate }
  }

  claim have_come_up(wood, old wood)
  claim wood.glade.nuts_given() == (old wood).glade.nuts_given()
  claim not wood.pantry.nuts.any(nut => nut.fate is :buried(_))

  // A year isn't called wild if she has under four kits, or if even one of its nuts was a gift.
  claim if wood.family.last()?.is_wild == true {
    (wood.family.last()?.kits else 0) >= 4
      and every nut in wood.pantry.nuts { nut.year != wood.year or nut.tree is not none }
  }

  // The calendar has turned, but the rest of the wood is as February left it.
  claim if is_sound(Wood { ..old wood, month: :february })
      and wood.month == :april
      and wood.move.activity == :settling
      and wood.jay == :away {
    is_sound(wood)
  }

  forgotten = wood.pantry.caches()
  wood.pantry.sprout()
  wood.glade.thaw()
  plant(edit wood.glade, forgotten, wood.squirrel())
  kits = kits_after(wood.meals())
  is_wild = kits >= kits_for_a_wild_year and not wood.was_fed()
  wood.family.push(Generation { mushrooms: wood.mushrooms_eaten(), kits, is_wild })
  wood.twigs = Twigs()
  wood.journal.push(:spring_came(forgotten.size, kits))
  prove wood.pantry.carried().size == (old wood).pantry.carried().size
}

fn plant(edit glade: Glade, forgotten: [Cache], squirrel: Str) {
  claim if (old glade).is_sound() { glade.is_sound() }
  claim glade.nuts_given() == (old glade).nuts_given()
  claim glade.landmarks.size == old glade.landmarks.size + forgotten.size
  claim every i, cache in forgotten {
    is_seedling_of(glade.landmarks[old glade.landmarks.size + i], cache)
  }

  for i, cache in forgotten {
    nth = 1 + forgotten[..i].count(other => other.kind == cache.kind)
    name = tree_name(squirrel, cache.kind, nth)
    glade.add(name, cache.spot, :tree(Tree { kind: cache.kind, age: 0, parent: cache.tree }))
  }
}

spec fn is_seedling_of(landmark: Landmark, cache: Cache) -> Bool {
  landmark.spot == cache.spot
    and landmark.form == :tree(Tree { kind: cache.kind, age: 0, parent: cache.tree })
}

// Each nut that was in the ground is now a seedling of its own kind and parent, just where it lay.
pub spec fn have_come_up(after: Wood, before: Wood) -> Bool {
  every nut in before.pantry.nuts {
    if nut.fate is :buried(hole) {
      any landmark in after.glade.landmarks {
        is_seedling_of(landmark, Cache {
          kind: nut.kind,
          spot: before.pantry.holes[hole].spot,
          tree: nut.tree,
        })
      }
    }
  }
}

// A tree is named for the squirrel who forgot it.
fn tree_name(squirrel: Str, kind: NutKind, nth: Int) -> Text {
  if nth == 1 { "{squirrel}’s {kind.tree}" } else { "{squirrel}’s {ordinal(nth)} {kind.tree}" }
}

// The daughter inherits the glade, but none of her mother's memories.
pub fn hand_down(edit wood: Wood) {
  wood.year += 1
  wood.memories.clear()
  wood.journal.clear()
}

expect [0, 3, 4, 7, 8, 10, 11, 15].map(kits_after) == [1, 1, 2, 2, 3, 3, 4, 4]
expect [16, 20, 21, 39].map(kits_after) == [5, 5, 6, 6]
