import random
import ./players { onlooker, play_on }
import ./scenes { orphaned_acorn }
import ./wood { Generation }

test "left alone for a year, the first three trees give a nut each, and she has one kit" (
  seed: Int,
) {
  wood = onlooker.play_through(Wood(seed), :april)
  expect record(wood)[..3].map(it => (it.origin, it.given)) == List.filled(3, (Origin.first, 1))
  expect wood.family == [Generation { mushrooms: 0, kits: 1, is_wild: false }]
}

test "a fallen oak stays in the record, and its child first gives an acorn in year 4" {
  var wood = orphaned_acorn()
  for given in [0, 0, 1] {
    wood = onlooker.play_through(wood, :october)
    oaks = record(wood).filter(it => it.name.ends_with("oak"))
    expect oaks == [
      Entry { id: 9, name: "the crooked oak", origin: :first, given: 1, fell: 1 },
      Entry {
        id: 11,
        name: "Bramble’s oak",
        origin: :sprouted(1, "the crooked oak"),
        given,
        fell: none,
      },
    ]
  }
}

test "in played years, the record agrees with the notes and the ledger" {
  set_time_limit(120s)
  seed = each(0..3)
  var wood = Wood(seed), rng = random.new(seed), falls = Map<Text, Int>()
  while wood.year <= 14 {
    play_on(edit wood, edit rng)
    if wood.move.activity != :resting { continue }
    for event in wood.journal {
      if event is :felled(name) { falls[name] = wood.year }
    }

    (trees, nuts) = (record(wood), wood.pantry.nuts)
    sprouted =
      nuts.filter(nut => nut.fate == :sprouted).map(nut => Origin.sprouted(nut.year, nut.tree))
    expect trees.map(it => it.origin) == List.filled(3, Origin.first) + sprouted
    expect trees.sum(it => it.given) == nuts.count(nut => nut.is_picked())
    for tree in trees {
      years = nuts.filter(nut => nut.tree == tree.name).map(nut => nut.year)
      expect tree.given == years.size and Set.of(years).size == years.size
      expect tree.fell == falls.get(tree.name)
    }
  }

  expect falls.size > 10
}
