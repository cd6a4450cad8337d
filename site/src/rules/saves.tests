import random
import ./damage { damaged_save, two_years }
import ./players { play_on }
import ./scenes { january_wood }
import ./winter

test "whatever comes of play is loaded as it was saved" (seed: Int) {
  set_time_limit(120s)
  var wood = Wood(seed), rng = random.new(seed)
  while wood.year <= 2 {
    expect load(json.encode(wood)) == wood
    play_on(edit wood, edit rng)
  }
}

test "a save calls a brushed landmark swept, as every save so far has" {
  var wood = january_wood()
  expect winter.brush(edit wood, 1)
  save = json.encode(wood)
  expect save.contains(`"swept":1,`) and save.contains(`{"swept":"the Toad"}`)
  expect load(save) == wood
}

test "a save in which she recalls a nut with no memory is refused" {
  var wood = Wood { ..Wood(1), month: :december }
  expect load(json.encode(wood)) == wood
  wood.move = wood.move.then(:recalling)
  expect load(json.encode(wood)) is none
}

test "a damaged save is refused, or else can be played into the next year" {
  set_time_limit(120s)
  seed = each(0..4)
  woods = two_years(seed)
  var rng = random.new(seed), loaded = 0, refused = 0
  for _ in 0..500 {
    save = damaged_save(woods, edit rng)
    if load(save) is some(start) {
      loaded += 1
      var wood = copy start
      while wood.year == start.year { play_on(edit wood, edit rng) }
      expect is_sound(wood)
    } else if json.try_decode<Wood>(save) is not none {
      refused += 1
    }
  }

  expect loaded > 100 and refused > 50
}
