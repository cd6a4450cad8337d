import random
import ./autumn
import ./calendar
import ./food { Food, NutKind }
import ./glade { Tree }
import ./players { play_on }
import ./scenes { six_oaks }
import ./soundness { is_sound }
import ./year

// Steps back, leaving nothing, and returns the names of the trees that are picked.
fn step_back(edit wood: Wood) -> List<Text> {
  before = wood.pantry.nuts.size
  expect autumn.leave(edit wood, [])
  wood.pantry.nuts[before..].filter_map(nut => nut.tree)
}

fn come_back(edit wood: Wood) {
  year.finish_visit(edit wood)
  year.next_month(edit wood)
  year.finish_visit(edit wood)
}

fn counts(wood: Wood) -> List<Int> {
  wood.glade.landmarks.filter_map(it => {
    :tree(tree) = it.form else return none
    some(Int(tree.picked_in.size))
  })
}

test "in a new wood she picks the hazel, the oak and the pine, each in its month" (seed: Int) {
  var wood = Wood(seed)
  for name in ["the wild hazel", "the crooked oak", "the lone pine"] {
    expect step_back(edit wood) == [name]
    come_back(edit wood)
  }

  expect wood.pantry.nuts.map(nut => nut.kind) == [NutKind.hazelnut, :acorn, :pine_nut]
  expect counts(wood) == [1, 1, 1]
}

test "she buries your nuts, then the picked one, and then hangs the mushrooms" (seed: Int) {
  var wood = Wood(seed)
  expect autumn.leave(edit wood, [
    :nut(:acorn), :mushroom, :nut(:pine_nut), :nut(:acorn), :mushroom,
  ])
  expect wood.pantry.nuts.map(nut => nut.is_picked()) == [false, false, false, true]
  expect wood.pantry.carried().size == 4
  year.finish_visit(edit wood)
  put_away = wood.journal.filter_map(event => match event {
    :buried(kind, _, _) => some(Food.nut(kind))
    :hung(_) => some(Food.mushroom)
    else => none
  })

  expect put_away
    == [Food.nut(:acorn), :nut(:pine_nut), :nut(:acorn), :nut(:hazelnut), :mushroom, :mushroom]
}

fn oaks_of(years: [Int]) -> List<Text> { years.map(it => "{calendar.squirrel_name(it)}’s oak") }

test "the trees that have given fewest go first, then the oldest, and the rest don't keep" {
  var wood = six_oaks(3)
  expect step_back(edit wood) == oaks_of([6, 3, 4])
  expect counts(wood) == [3, 2, 2, 1, 1, 0]
  come_back(edit wood)
  expect wood.month == :november and step_back(edit wood).is_empty()
}

test "six pickers bring only the five acorns that are ripe" {
  var wood = six_oaks(6)
  expect step_back(edit wood) == oaks_of([6, 3, 4, 5, 2])
}

test "a whole day's crop takes none of your five places" {
  var wood = six_oaks(6)
  wood.glade.add("a sixth ripe oak", glade.home.moved(0, 300), :tree(Tree { kind: :acorn, age: 2 }))
  expect autumn.leave(edit wood, List.filled(5, :nut(:hazelnut)))
  expect wood.pantry.carried().size == 11 and is_sound(wood)
}

// A slow model of the picking, which goes by the trees' names and the ledger, and not by the ages,
// the counts or the order that the glade keeps.
fn picked_by_hand(wood: Wood) -> List<Text> {
  (noun, first) = match wood.month {
    :september => ("hazel", "the wild hazel")
    :october => ("oak", "the crooked oak")
    else => ("pine", "the lone pine")
  }

  var oldest_first: List<Text> = [first]
  for sprouted in 1..=wood.year - 3 {
    squirrel = calendar.squirrel_name(sprouted)
    oldest_first.push("{squirrel}’s {noun}")
    for nth in 2..=33 {
      oldest_first.push("{squirrel}’s {calendar.ordinal(nth)} {noun}")
    }
  }

  var ripe = oldest_first.filter(name => wood.glade.trees().any(it => it.name == name))
  ripe.sort_by(name => wood.pantry.nuts.count(nut => nut.tree == name))
  ripe.truncate(if wood.year == 1 { 1 } else { wood.family[wood.year - 2].kits })
  ripe
}

test "in played years, nuts are picked as the rules say, and only when you step back" {
  set_time_limit(120s)
  seed = each(0..4)
  var wood = Wood(seed), rng = random.new(seed)
  while wood.year <= 14 {
    before = copy wood
    play_on(edit wood, edit rng)
    picked = wood.pantry.nuts[before.pantry.nuts.size..].filter_map(nut => nut.tree)
    has_stepped_back = before.awaits_player(:autumn) and year.is_busy(wood)
    expect picked == if has_stepped_back { picked_by_hand(before) } else { [] }
  }

  expect wood.pantry.nuts.count(nut => nut.is_picked()) > 60
}
