fn fresh() -> Glade {
  var rng = random.new(1)
  Glade(edit rng)
}

fn hidden(glade: Glade) -> List<Text> {
  seen = glade.sightings().map(it => it.landmark)
  glade.landmarks.filter(it => not seen.has(it.id)).map(it => it.name)
}

test "snow hides the stones that are no taller than it, and new seedlings" {
  var glade = fresh()
  glade.add("seedling", Spot { x: 5, y: 5 }, :tree(Tree { kind: :acorn, age: 0 }))
  glade.add("cairn", Spot { x: 90, y: 5 }, :cairn)
  expect hidden(glade).is_empty()
  glade.snow_on(1)
  expect hidden(glade) == ["the Toad", "the Button", "the Pillow"]
  glade.snow_on(2)
  expect hidden(glade)
    == ["the Toad", "the Loaf", "the Hedgehog", "the Button", "the Pillow", "seedling"]
  glade.snow_on(3)
  expect hidden(glade).size == 7 and not hidden(glade).has("cairn")
}

test "a brushed landmark shows until it snows again" {
  var glade = fresh()
  glade.snow_on(1)
  glade.brushed = 1
  expect hidden(glade) == ["the Button", "the Pillow"]
  glade.snow_on(1)
  expect hidden(glade).has("the Toad")
}

test "a felled tree is seen in the wrong place, and is gone by spring" {
  var glade = fresh(), rng = random.new(2)
  [name] = glade.blow(1, edit rng) else panic("one tree should fall")
  log = glade.landmarks.first_where(it => it.name == name) else panic("it should lie there")
  sighting = glade.sightings().first_where(it => it.landmark == log.id) else panic("it's hidden")
  expect sighting.spot.distance(log.spot) == 60.0
  glade.thaw()
  expect glade.find(log.id) is none and glade.trees().size == 2
  expect glade.blow(1, edit rng).is_empty()
}

test "a gale thins a crowded glade, and spares the saplings" {
  var glade = fresh(), rng = random.new(3)
  for i in 0..26 {
    glade.add("age {i % 2 + 1}", Spot { x: 30 * i, y: 5 }, :tree(Tree {
      kind: :acorn,
      age: i % 2 + 1,
    }))
  }

  fallen = glade.blow(1, edit rng)
  expect fallen.size == 4 and not fallen.has("age 1")
}
