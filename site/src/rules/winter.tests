import random
import ./autumn
import ./food { Food, NutKind }
import ./glade { Glade, Tree }
import ./pantry { Pantry, tally }
import ./players { play_on }
import ./scenes { bury }
import ./spot { Spot }
import ./year { finish_visit, next_month }

const hole = Spot { x: 300, y: 300 }

// A winter visit, with one acorn buried among two stones and a tree.
fn with_an_acorn(snow: Int, pine: Spot = Spot { x: 250, y: 420 }) -> Wood {
  var place = Glade { landmarks: [], next_id: 0 }
  place.add("low", Spot { x: 270, y: 260 }, :stone(1))
  place.add("tall", Spot { x: 392, y: 260 }, :stone(2))
  place.add("pine", pine, :tree(Tree { kind: :pine_nut, age: 3 }))
  var wood = Wood { seed: 0, glade: place, month: :december, searches_due: 1 }
  bury(edit wood, :acorn, hole)
  wood.glade.snow_on(snow)
  wood
}

fn searched(take wood: Wood) -> Wood {
  watch(edit wood)
  finish_visit(edit wood)
  wood
}

test "with every clue in sight, she digs once and eats" {
  wood = searched(with_an_acorn(0))
  expect wood.pits == [hole] and tally(wood.pantry.nuts).eaten == 1 and wood.memories.is_empty()
}

test "when snow hides two clues, she digs twice in vain and the nut stays buried" {
  wood = searched(with_an_acorn(2))
  expect wood.pits == [Spot { x: 354, y: 498 }, Spot { x: 125, y: 456 }]
  expect tally(wood.pantry.nuts).buried == 1 and wood.journal.has(:gave_up(:acorn))
}

test "brushing one of those stones saves the meal" {
  var wood = with_an_acorn(2)
  expect brush(edit wood, 0)
  expect tally(searched(wood).pantry.nuts).eaten == 1
}

test "only a hidden landmark can be brushed, and only one after each snowfall" {
  var wood = with_an_acorn(2)
  expect not brush(edit wood, 2)  // The pine is showing already.
  expect brush(edit wood, 0)
  expect not brush(edit wood, 1)
  wood.glade.snow_on(2)
  expect brush(edit wood, 1)
}

test "the snow can't be brushed once she has set out" {
  var wood = with_an_acorn(2)
  watch(edit wood)
  expect not brush(edit wood, 0)
}

test "a fallen tree leads her to the wrong place" {
  var wood = with_an_acorn(0)

  // The nearest landmark now seems to be 98 from the hole, and not 50.
  wood.glade.landmarks[0].form = :log(:pine_nut, -60)
  after = searched(wood)
  expect after.pits.size == 2 and tally(after.pantry.nuts).buried == 1
}

test "she goes straight to a hole that a jay has emptied, and digs no further" {
  var wood = with_an_acorn(0)
  _ = wood.pantry.rob(0)
  after = searched(wood)
  expect after.pits == [hole] and after.journal.has(:found_robbed(:acorn))
}

test "moving the nut behind her back doesn't change where she first digs" (elsewhere: Spot) {
  snow = each(0, 1, 2)
  var moved = with_an_acorn(snow)
  moved.pantry = Pantry()
  moved.pantry.receive(:acorn, 1)
  _ = moved.pantry.dig_hole(elsewhere, false)
  expect searched(moved).pits[0] == searched(with_an_acorn(snow)).pits[0]
}

test "early mushrooms dry and are eaten, and a late one on a still twig goes moldy" {
  var wood = Wood(1)
  for count in [2, 2, 1] {
    expect autumn.leave(edit wood, List.filled(count, Food.mushroom))
    finish_visit(edit wood)
    next_month(edit wood)
    finish_visit(edit wood)
  }

  expect wood.twigs.all == [:dried, :dried, :dried, :dried, :moldy, :bare]
  expect searched(wood).twigs.all == [:bare, :bare, :dried, :dried, :moldy, :bare]
}

test "the brush can't be wasted on a landmark that she won't need today" {
  var wood = with_an_acorn(2)
  wood.glade.add("unused", Spot { x: 900, y: 600 }, :stone(1))
  expect not brush(edit wood, 3) and brush(edit wood, 1)
}

// The snow hides the low stone, and the other two clues send her first to the hole's mirror image.
const mirror = Spot { x: 484, y: 300 }

// As well as the acorn, she has buried a hazelnut just where she'll first dig for the acorn.
fn with_a_hazelnut_in_the_way() -> Wood {
  var wood = with_an_acorn(0, pine: Spot { x: 392, y: 140 })
  bury(edit wood, :hazelnut, mirror)
  wood.glade.snow_on(1)
  wood
}

test "another nut's robbed hole doesn't stop her, and isn't taken for her own" {
  var wood = with_a_hazelnut_in_the_way()
  _ = wood.pantry.rob(1)
  after = searched(wood)
  expect after.pits == [mirror, hole]
  expect after.journal[1..] == [:recalled(:acorn, 2), :found(:acorn)]
}

test "if she turns up another nut, she eats it and goes on to her own" {
  after = searched(with_a_hazelnut_in_the_way())
  expect after.pits == [mirror, hole] and tally(after.pantry.nuts).eaten == 2
  expect after.journal[1..] == [:recalled(:acorn, 2), :found_other(:hazelnut), :found(:acorn)]
  expect after.memories.map(it => it.kind) == [NutKind.hazelnut]
}

test "the jay is blamed only at the hole of the nut that she's after" {
  var wood = with_a_hazelnut_in_the_way()
  for robbed in 0..2 { _ = wood.pantry.rob(robbed) }
  after = searched(wood)
  expect after.pits == [mirror, hole]
  expect after.journal[1..] == [:recalled(:acorn, 2), :found_robbed(:acorn)]
}

// What an onlooker saw her bury, and the landmarks that she measured it from.
data Burial { nut: Int, spot: Spot, landmarks: List<Int> }

// At least two of its landmarks show, and none has fallen to mislead her.
fn has_sound_clues(burial: Burial, glade: Glade) -> Bool {
  showing = glade.landmarks.filter(it => burial.landmarks.has(it.id) and not glade.hides(it))
  showing.size >= 2 and not showing.any(it => it.form is :log(_, _))
}

test "in played years, two sound clues lead her to the hole, and what's said of it is true" {
  set_time_limit(120s)
  seed = each(0..12)
  var wood = Wood(seed), rng = random.new(seed), burials = List<Burial>(), dug = List<Spot>()
  while wood.year <= 12 {
    before = copy wood
    play_on(edit wood, edit rng)
    if wood.memories.size > before.memories.size {
      burials.push(Burial {
        nut: before.pantry.nuts.find_where(it => it.fate == :carried) else panic("she had none"),
        spot: before.move.to,
        landmarks: wood.memories.last()?.clues.map(it => it.landmark) else [],
      })
    }

    if before.move.activity is :probing(_) {
      dug.push(before.move.to)
      sought = burials[0]
      (was, now) = (before.pantry.nuts[sought.nut], wood.pantry.nuts[sought.nut])
      is_there = before.move.to.distance(sought.spot) <= 18.0
      said = wood.journal[before.journal.size..]
      expect (said.first() is some(:found(_))) == (was.fate != now.fate)
      expect (said.first() is some(:found_robbed(_))) == (is_there and was.fate == :stolen)
      if said is [:found(kind) | :found_robbed(kind) | :gave_up(kind)] { expect kind == was.kind }
    }

    if wood.memories.size < before.memories.size {
      sought = burials.remove(0)
      if has_sound_clues(sought, wood.glade) {
        expect dug.any(pit => pit.distance(sought.spot) <= 18.0)
        expect wood.pantry.nuts[sought.nut].fate is :eaten | :stolen
      }

      dug.clear()
    }

    if wood.month == :april { expect burials.is_empty() }
  }
}
