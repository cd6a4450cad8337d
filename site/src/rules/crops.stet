// The nuts that the trees offer, and which of them the family picks.
import ./calendar { Month }
import ./food { NutKind }
import ./glade { Glade, Landmark, grown_age }
import ./pantry { Nut }
import ./spot { Spot }
import ./wood { Wood }

// One nut, and the tree that it was picked from.
pub data Pick { kind: NutKind, tree: Text, spot: Spot }

// Her litter stays for the autumn, and she's one of them.
pub fn pickers(wood: Wood) -> Int { wood.family.last()?.kits else 1 }

pub fn is_ripe(landmark: Landmark, month: Month, year: Int) -> Bool {
  landmark.form is :tree(tree)
    and tree.age >= grown_age
    and tree.kind.ripens == month
    and not tree.picked_in.has(year)
}

pub fn count_ripe(glade: Glade, month: Month, year: Int) -> Int {
  glade.landmarks.count(it => is_ripe(it, month, year))
}

// How many nuts will come when the player steps back.
pub fn expected(wood: Wood) -> Int {
  min(pickers(wood), count_ripe(wood.glade, wood.month, wood.year))
}

// The trees that the pickers are out fetching from. The first is hers.
pub fn under_way(wood: Wood) -> List<Landmark> {
  if not wood.is_harvesting() { return [] }
  wood.pantry.crop().filter_map(nut => wood.glade.landmarks.first_where(it => nut.tree == it.name))
}

// Each picker in turn takes one ripe tree's nut.
pub fn pick(edit glade: Glade, month: Month, year: Int, hands: Int) -> List<Pick> {
  claim identical(glade, Glade { ..old glade, landmarks: glade.landmarks })
  claim give_once(glade, old glade, month, year)
  claim every it in result {
    is_off_a_tree(it.kind, it.tree, glade, old glade, month, year)
  }

  claim if hands >= 0 {
    result.size == min(hands, count_ripe(old glade, month, year))
  }

  claim glade.nuts_given() == (old glade).nuts_given() + result.size
  claim if (old glade).is_sound() { glade.is_sound() }
  claim every sighting in (old glade).sightings() { glade.sightings().has(sighting) }

  var picks = List<Pick>()
  while picks.size < hands and next_in_line(glade.landmarks, month, year) is some(place) {
    // The claims hold after each picker, since a tree that's picked stops being ripe.
    invariant give_once(glade, old glade, month, year)
    invariant every it in picks {
      is_off_a_tree(it.kind, it.tree, glade, old glade, month, year)
    }

    invariant picks.size <= max(hands, 0)
    invariant count_ripe(glade, month, year) + picks.size == count_ripe(old glade, month, year)
    invariant glade.nuts_given() == (old glade).nuts_given() + picks.size

    edit landmark = glade.landmarks[place]
    :tree(tree) = edit landmark.form else panic("only a tree can be ripe")
    tree.picked_in.push(year)
    picks.push(Pick { kind: tree.kind, tree: landmark.name, spot: landmark.spot })
  }

  picks
}

// The ripe tree that has given fewest, and then the oldest. A tie goes to the first in the list,
// since trees of one age were planted in the order of their numbers.
fn next_in_line(landmarks: [Landmark], month: Month, year: Int) -> Int? {
  claim match result {
    some(found) => landmarks.get(found) is some(it) and is_ripe(it, month, year)
    none => every it in landmarks { not is_ripe(it, month, year) }
  }

  var line = List<(Int, Int, Int)>()
  for place, landmark in landmarks {
    invariant every it in line { 0 <= it.2 < place and is_ripe(landmarks[it.2], month, year) }
    invariant if line.is_empty() {
      every it in landmarks[..place] { not is_ripe(it, month, year) }
    }

    if is_ripe(landmark, month, year) and landmark.form is :tree(tree) {
      line.push((tree.picked_in.size, -tree.age, place))
    }
  }

  line.min().map(it => it.2)
}

// Each landmark is as it was, or else was a ripe tree, and has now given its nut for the year.
pub spec fn give_once(after: Glade, before: Glade, month: Month, year: Int) -> Bool {
  after.landmarks.size == before.landmarks.size and every i, was in before.landmarks {
    after.landmarks[i] == was or has_given(after.landmarks[i], was, month, year)
  }
}

pub spec fn is_freshly_picked(nut: Nut, after: Wood, before: Wood) -> Bool {
  nut.year == before.year
    and nut.fate == :carried
    and nut.tree is some(name)
    and is_off_a_tree(nut.kind, name, after.glade, before.glade, before.month, before.year)
}

// A tree of this kind and name has just given a nut.
spec fn is_off_a_tree(
  kind: NutKind,
  name: Str,
  after: Glade,
  before: Glade,
  month: Month,
  year: Int,
) -> Bool {
  any i, was in before.landmarks {
    was.name == name
      and was.form is :tree(tree)
      and tree.kind == kind
      and after.landmarks.get(i) is some(now)
      and has_given(now, was, month, year)
  }
}

// What makes a tree ripe is written out here, so that a slip in `is_ripe` can't change this too.
spec fn has_given(now: Landmark, was: Landmark, month: Month, year: Int) -> Bool {
  now == Landmark { ..was, form: now.form }
    and was.form is :tree(before)
    and now.form is :tree(after)
    and before.age >= 2
    and (before.kind, month) is (:hazelnut, :september)
      | (:acorn, :october)
      | (:pine_nut, :november)
    and not before.picked_in.has(year)
    and after.picked_in == before.picked_in + [year]
    and after == glade.Tree { ..before, picked_in: after.picked_in }
}

// The counts of all the trees, standing and fallen, add up to the picked nuts of all years.
pub spec fn add_up(wood: Wood) -> Bool { wood.glade.nuts_given() == count_picked(wood.pantry.nuts) }

pub spec fn count_picked(nuts: [Nut]) -> Int { nuts.count(nut => nut.is_picked()) }

// year.stet claims both conditions of each step and each turn of the month, so those keep the sum.
pub proof fn still_add_up(after: Wood, before: Wood) {
  require pantry.accounts_for(after.pantry.nuts, before.pantry.nuts)
  require after.glade == before.glade or after.glade.nuts_given() == before.glade.nuts_given()
  claim add_up(after) == add_up(before)
}
