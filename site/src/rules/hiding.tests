import ./glade { Glade }
import ./memory { memorize }
import ./players { Player, play_on }
import ./wood { Wood }

fn grid(left: Int, right: Int, step: Int) -> List<Spot> {
  var spots = List<Spot>()
  for x in left..=right by step {
    for y in 0..=ground_depth by step { spots.push(Spot { x, y }) }
  }

  spots
}

test "she'd sooner squeeze in among the stones than dig on the ground of an old hole" {
  var rng = random.new(each(0..5))
  (holes, stones) = (grid(0, 750, 50), grid(800, 1000, 50))
  corners = [Spot { x: 0, y: 0 }, Spot { x: 0, y: 640 }, Spot { x: 1000, y: 0 }]
  far = List.filled_by(3, i => Sighting { landmark: i, spot: corners[i] })
  near = List.filled_by(stones.size, i => Sighting { landmark: 3 + i, spot: stones[i] })
  spot = choose_spot(:acorn, holes.map(hole => memorize(:acorn, hole, far)), far + near, edit rng)
    else panic("she found no ground")
  expect holes.all(hole => hole.distance(spot) > 36.0)
  expect stones.all(stone => stone.distance(spot) > 30.0)
}

test "even when a year's holes are all dug, most of the ground is free" {
  seed = each(0..6)
  var wood = Wood(seed), rng = random.new(seed)
  while wood.year <= 8 {
    play_on(edit wood, edit rng)
    if wood.month != :november or wood.move.activity != :resting { continue }
    (used, seen, spots) = (wood.memories + wood.decoys, wood.glade.sightings(), grid(55, 945, 40))
    free = spots.count(spot => used.all(memory => memory.is_far_from(spot, elbow_room, seen)))
    expect free * 2 > spots.size
  }
}

// The seventh autumn is over, for a player who leaves five hazelnuts each time and always whistles.
fn crowded(seed: Int) -> Wood {
  player = Player { gift: List.filled(5, :nut(:hazelnut)), whistles: true }
  player.play_until(Wood(seed), it => it.year == 7 and it.month == :december)
}

test "when the roomiest spot won't do, she doesn't dig into the stump or a stone" {
  wood = crowded(each(3, 11))
  holes = wood.pantry.holes.map(hole => hole.spot)
  expect holes.filter(hole => hole.distance(stump) < 45.0) == []
  expect holes.filter(hole => wood.glade.landmarks.any(it => it.spot.distance(hole) < 20.0)) == []
}

test "even in a crowded glade, a third of the ground is left for digging" {
  wood = crowded(each(0..6))
  seen = Glade { ..wood.glade, snow: 0 }.sightings()
  used = wood.pantry.holes.map(hole => memorize(:hazelnut, hole.spot, seen))
  spots = grid(55, 945, 40)
  expect spots.count(spot => can_dig(spot, used, seen)) * 3 > spots.size
}
