// These are 50, 100 and 130 from the hole, and the last is further still.
const hole = Spot { x: 300, y: 300 }
const west = Sighting { landmark: 1, spot: Spot { x: 270, y: 260 } }
const east = Sighting { landmark: 2, spot: Spot { x: 392, y: 260 } }
const south = Sighting { landmark: 3, spot: Spot { x: 250, y: 420 } }
const far = Sighting { landmark: 4, spot: Spot { x: 900, y: 600 } }
const memory = memorize(:acorn, hole, [far, south, west, east])

test "she remembers the three nearest landmarks, nearest first" {
  expect memory.clues.map(clue => clue.landmark) == [1, 2, 3]
  expect memory.clues.map(clue => clue.distance().round()) == [50.0, 100.0, 130.0]
}

test "three clues lead to one place" { expect memory.dig_sites([west, east, south, far]) == [hole] }

test "two clues lead to the hole and to its mirror image" {
  expect memory.dig_sites([west, east, far]) == [hole, Spot { x: 300, y: 220 }]
}

test "with one clue she guesses at the right distance" {
  expect memory.dig_sites([west, far]) == [Spot { x: 310, y: 290 }, Spot { x: 222, y: 274 }]
}

test "with no clues she doesn't dig at all" { expect memory.dig_sites([far]).is_empty() }

test "if all the landmarks moved, she would follow them and not the nut" {
  moved = [west, east, south].map(it => Sighting { ..it, spot: it.spot.moved(200, 10) })
  expect memory.dig_sites(moved) == [Spot { x: 500, y: 310 }]
}

test "a hole on the line between two landmarks is found, though their rings only touch" {
  between = Spot { x: 301, y: 260 }
  expect memorize(:acorn, between, [west, east]).dig_sites([west, east]) == [between]
}

test "two sound clues always lead her to the hole" (buried: Spot, a: Spot, b: Spot) {
  if a == b { return }
  seen = [Sighting { landmark: 1, spot: a }, Sighting { landmark: 2, spot: b }]
  expect memorize(:acorn, buried, seen).dig_sites(seen).has(buried)
}

test "three sound clues always lead her to the hole" (buried: Spot, a: Spot, b: Spot, c: Spot) {
  if a == b and b == c { return }
  seen = [(1, a), (2, b), (3, c)].map(((landmark, spot)) => Sighting { landmark, spot })
  expect memorize(:acorn, buried, seen).dig_sites(seen).has(buried)
}
