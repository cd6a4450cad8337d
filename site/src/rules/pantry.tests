const here = Spot { x: 100, y: 100 }
const there = Spot { x: 400, y: 300 }

fn holding(kinds: [NutKind]) -> Pantry {
  var pantry = Pantry()
  for kind in kinds { pantry.receive(kind, 1) }
  pantry
}

test "a decoy stays empty, and the jay that opens it gets nothing" {
  var pantry = holding([:acorn])
  decoy = pantry.dig_hole(here, true)
  _ = pantry.dig_hole(there, false)
  expect pantry.rob(decoy) is none
  expect pantry.caches() == [Cache { kind: :acorn, spot: there }]
}

test "a jay takes the nut from a real hole, and only once" {
  var pantry = holding([:acorn, :hazelnut])
  _ = pantry.dig_hole(here, false)
  hole = pantry.dig_hole(there, false)
  expect pantry.rob(hole) == NutKind.hazelnut
  expect pantry.rob(hole) is none
  expect pantry.caches() == [Cache { kind: :acorn, spot: here }]
}

test "she finds a nut that's within a sniff of where she digs, and no further" {
  var pantry = holding([:pine_nut])
  _ = pantry.dig_hole(here, false)
  expect pantry.unearth(here.moved(19, 0)) is none
  expect pantry.unearth(here.moved(18, 0)) == NutKind.pine_nut
  expect pantry.carried() == [NutKind.pine_nut]
}

test "the tally follows each nut to its end" {
  var pantry = holding(List.filled(10, NutKind.acorn))
  for i in 0..6 { _ = pantry.dig_hole(here.moved(50 * i, 0), false) }
  _ = pantry.rob(0)
  for i in 1..3 {
    _ = pantry.unearth(here.moved(50 * i, 0))
    pantry.eat()
  }

  expect tally(pantry.nuts) == Tally { carried: 4, buried: 3, eaten: 2, stolen: 1, sprouted: 0 }
  pantry.sprout()
  expect tally(pantry.nuts) == Tally { carried: 4, buried: 0, eaten: 2, stolen: 1, sprouted: 3 }
}

test "a saved pantry with a nut in a decoy is refused" {
  var pantry = holding([:acorn])
  _ = pantry.dig_hole(here, false)
  saved = json.encode(pantry)
  expect json.try_decode<Pantry>(saved) == pantry
  expect json.try_decode<Pantry>(saved.replace("false", "true")) is none
}
